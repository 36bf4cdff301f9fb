#!/bin/sh
# Reads a long practice run from the old writer, whose true events are known (see drb_simulate.c).
set -eu
legacy=$(dirname "$0")/../legacy
cc -O2 -Wall -Wextra -o drb_simulate \
  "$legacy/drb_simulate.c" "$legacy/drb_writer.c" "$legacy/drb_crc.c"

./drb_simulate 16 100 > run.drb
"$PROGRAM" run.drb > lines 2> health

# Each particle is one event, with a whole pulse from each board that was in sync. The clocks drift
# by up to 40 ticks between markers, but every pulse is within 2 ticks of its true time.
awk '
  function refuse(why) { print "particle " particle ": " why ": " $0; failed = 1; exit 1 }
  /"type":"event"/ {
    particle = events++
    count = split($0, pulses, /[{]"board":/) - 1
    for (i = 2; i <= count + 1; i++) {
      # The fields are board, channel, time, tick, is_cut and the samples.
      gsub(/"[a-z_]*":|[][{}]/, "", pulses[i])
      sub(/,$/, "", pulses[i])
      if (split(pulses[i], field, ",") != 5 + 8) refuse("a pulse is not whole")
      error = field[3] - (particle * 1000 + 101)
      if (error < -2 || error > 2) refuse("a time is wrong")
      if (field[2] != particle % 16 || field[8] != 500 + particle % 1000) refuse("a stray pulse")
      if ((field[1] == 1 || field[1] == 2) && particle >= 1500 && particle < 2000) {
        refuse("a board is out of sync")
      }
    }

    # The block that board 1 loses begins with particle 1491.
    expected = particle < 1491 || particle >= 2000 ? 16 : particle < 1500 ? 15 : 14
    if (count != expected) refuse("expected " expected " pulses")
  }
  END { if (!failed && events != 100000) { print events " events"; exit 1 } }
' lines

grep -q '^0  *in sync .* -40.0  none$' health
grep -q '^1  *in sync .* -3.0  1 broken_stream$' health
grep -q '^2  *in sync .* 34.0  1 unlock$' health

# There are 17 pulses of 8 samples for each particle, less the 10 in the lost block.
test "$(grep -o '"board":' lines | wc -l)" -eq 1699990
grep -q 'agree with the old reader: 13599920,' health

# The practice run's cables are all alike, so each channel's delay is the reference's own, give or
# take rounding. The masked channel gets no line, and the wrong delay is dropped.
printf 'delay 0 30\ndelay 1.1 300\nmask 3.15\n' > setup
"$PROGRAM" run.drb --setup setup --measure 0 > measured 2> health
test "$(head -n 2 measured)" = "$(printf 'delay 0 30\nmask 3.15')"
test "$(grep -cE '^delay [0-9]+\.[0-9]+ (29|30|31) # ' measured)" -eq 224
test "$(wc -l < measured)" -eq 241

# The noise on each channel 0 comes halfway between two particles, which makes a second peak unless
# it's out of reach.
test "$(grep -cE '^# [0-9]+\.0 unmeasured: ' measured)" -eq 15
"$PROGRAM" run.drb --setup setup --measure 0 --reach 100 > measured 2> health
test "$(grep -cE '^delay [0-9]+\.[0-9]+ (29|30|31) # ' measured)" -eq 239

# That noise doubles each channel 0's count. Those are masked, even the reference's, so the rest are
# all measured, and measuring again changes nothing.
"$PROGRAM" run.drb --setup setup --measure 0 --mask-above 9000 > masked 2> masked_health
cmp health masked_health
test "$(grep -cE '^mask [0-9]+\.0 # pulses: 12(499|500)$' masked)" -eq 16
test "$(grep -cE '^delay [0-9]+\.[0-9]+ (29|30|31) # ' masked)" -eq 224
test "$(wc -l < masked)" -eq 242
"$PROGRAM" run.drb --setup masked --measure 0 --mask-above 9000 > measured 2> health
cmp masked measured

# The most boards that the format allows.
./drb_simulate 256 1 > wide.drb
"$PROGRAM" wide.drb --window 100 > lines 2> health
grep -q '^255  *in sync' health
grep -q '^events: 1000, unmatched pulses: 1000,' health

# Every channel can be noisy, which leaves no reference.
code=0
"$PROGRAM" wide.drb --measure 0 --mask-above 0 > masked 2> health || code=$?
test "$code" = 6
test "$(head -n 1 health)" = 'readout: --measure 0: no usable pulse to measure against'
test "$(grep -c '^mask ' masked)" -eq 4096
test "$(wc -l < masked)" -eq 4096

# Every place can have a delay, and the setup can come from a pipe.
awk 'BEGIN {
  for (board = 0; board < 256; board++) {
    print "delay", board, -1000000
    for (channel = 0; channel < 16; channel++) print "delay", board "." channel, 1000000
  }
}' | "$PROGRAM" wide.drb --window 100 --setup /dev/stdin > lines 2> health
grep -q '^events: 1000, unmatched pulses: 1000,' health
head -n 1 lines | grep -q '^{"type":"event","time":-999899,'

code=0
"$PROGRAM" wide.drb --measure 0 > /dev/full 2> error || code=$?
test "$code" = 3
grep -q 'the output is incomplete' error

code=0
"$PROGRAM" wide.drb > /dev/full 2> error || code=$?
test "$code" = 3
grep -q 'the output is incomplete' error

# Having no reference gives way to lost output.
code=0
"$PROGRAM" wide.drb --measure 0 --mask-above 0 > /dev/full 2> error || code=$?
test "$code" = 3

# Time going back exits with 5, unless output was lost too.
./drb_simulate 2 2 > short.drb
code=0
"$PROGRAM" short.drb short.drb > lines 2> health || code=$?
test "$code" = 5
test "$(head -n 2 health | grep -c '^readout: board [01]: shared time went back: ')" = 2

code=0
"$PROGRAM" short.drb short.drb > /dev/full 2> health || code=$?
test "$code" = 3

code=0
"$PROGRAM" short.drb short.drb > lines 2> /dev/full || code=$?
test "$code" = 3
