#!/bin/sh
# Measures a long practice run against board 0. Its cables are all alike, so each channel's delay is
# the reference's own 30 ticks, give or take rounding.
. "$(dirname "$0")/helpers.sh"

boards=16
channels=16
markers=100
particles=$((markers * 1000))
simulate $boards $markers > run.drb

# Channel 1.1's delay is wrong, so it's replaced. The other two entries are kept.
printf 'delay 0 30\ndelay 1.1 300\nmask 3.15\n' > setup
kept_entries=2
right_delay='^delay [0-9]+\.[0-9]+ (29|30|31) # '

# Every channel of the other boards is compared, but for the masked one. Each channel 0 has noise.
other_boards=$((boards - 1))
compared=$((other_boards * channels - 1))
without_noise=$((compared - other_boards))

# The noise comes halfway between two particles, which makes a second peak.
expect_exit 0 "$PROGRAM" run.drb --setup setup --measure 0
expect_equal 'kept entries' "$(printf 'delay 0 30\nmask 3.15')" "$(head -n $kept_entries out)"
expect_count 'right delays, with noise in reach' $without_noise out "$right_delay"
expect_count 'unmeasured channels' $other_boards out '^# [0-9]+\.0 unmeasured: '
expect_count 'lines, with noise in reach' $((kept_entries + compared)) out

# A shorter reach leaves the noise out.
expect_exit 0 "$PROGRAM" run.drb --setup setup --measure 0 --reach 100
expect_count 'right delays, with a short reach' $compared out "$right_delay"
mv err health

# The channels take turns at the particles, and the boards at the noise. So the noise doubles each
# channel 0's count, and a limit between the two counts masks just those, even the reference's.
usual_count=$((particles / channels))
noisy_count=$((usual_count + particles / boards))
limit=$(((usual_count + noisy_count) / 2))
expect_exit 0 "$PROGRAM" run.drb --setup setup --measure 0 --mask-above $limit
expect_same 'the report, with new masks' health err
expect_count 'new masks' $boards out "^mask [0-9]+\.0 # pulses: $noisy_count\$"
expect_count 'right delays, with new masks' $without_noise out "$right_delay"
expect_count 'lines, with new masks' $((kept_entries + boards + without_noise)) out

mv out new_setup
expect_exit 0 "$PROGRAM" run.drb --setup new_setup --measure 0 --mask-above $limit
expect_same 'measuring again' new_setup out
