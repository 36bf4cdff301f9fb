#!/bin/sh
# Reads a run of the most boards that the format allows, and gives every channel a mask or a delay.
. "$(dirname "$0")/helpers.sh"

boards=256
channels=16
simulate $boards 1 > wide.drb

# One marker's period has 1,000 particles, and as many pulses of noise. It can't show a clock's
# drift, so the window has to allow for that.
totals='^events: 1000, unmatched pulses: 1000,'
expect_exit 0 "$PROGRAM" wide.drb --window 100
expect_line err "^$((boards - 1)) +in sync"
expect_line err "$totals"

# Every channel can be noisy, which leaves no reference.
expect_exit 6 "$PROGRAM" wide.drb --measure 0 --mask-above 0
expect_equal 'the first message' 'readout: --measure 0: no usable pulse to measure against' \
  "$(head -n 1 err)"
expect_count 'new masks' $((boards * channels)) out '^mask '
expect_count 'lines of the new setup' $((boards * channels)) out

# Every place can have a delay, and the setup can come from a pipe.
max_delay=1000000
awk -v boards=$boards -v channels=$channels -v delay=$max_delay 'BEGIN {
  for (board = 0; board < boards; board++) {
    print "delay", board, -delay
    for (channel = 0; channel < channels; channel++) print "delay", board "." channel, delay
  }
}' | expect_exit 0 "$PROGRAM" wide.drb --window 100 --setup /dev/stdin
expect_line err "$totals"

# The first particle's pulses begin at time 101.
head -n 1 out > first_event
expect_line first_event "^[{]\"type\":\"event\",\"time\":$((101 - max_delay)),"
