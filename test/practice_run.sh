#!/bin/sh
# Reads a long practice run from the old writer, whose true events are known (see drb_simulate.c).
. "$(dirname "$0")/helpers.sh"

boards=16
markers=100
particles=$((markers * 1000))
simulate $boards $markers > run.drb
expect_exit 0 "$PROGRAM" run.drb

# Each particle is one event, with a whole pulse from each board that was in sync. The clocks drift
# by up to 40 ticks between markers, but every pulse is within 2 ticks of its true time.
awk -v boards=$boards -v particles=$particles '
  function refuse(why) { print "particle " particle ": " why ": " $0; failed = 1; exit 1 }
  /"type":"event"/ {
    particle = events++
    count = split($0, pulses, /[{]"board":/) - 1
    for (i = 2; i <= count + 1; i++) {
      # The fields are board, channel, time, tick, is_cut and the samples.
      gsub(/"[a-z_]*":|[][{}]/, "", pulses[i])
      sub(/,$/, "", pulses[i])
      if (split(pulses[i], field, ",") != 5 + 8) refuse("a pulse is not whole")
      error = field[3] - (particle * 1000 + 101)
      if (error < -2 || error > 2) refuse("a time is wrong")
      if (field[2] != particle % 16 || field[8] != 500 + particle % 1000) refuse("a stray pulse")
      if ((field[1] == 1 || field[1] == 2) && particle >= 1500 && particle < 2000) {
        refuse("a board is out of sync")
      }
    }

    # The block that board 1 loses begins with particle 1491.
    expected = boards - (particle < 1491 || particle >= 2000 ? 0 : particle < 1500 ? 1 : 2)
    if (count != expected) refuse("expected " expected " pulses")
  }
  END { if (!failed && events != particles) { print events " events, not " particles; exit 1 } }
' out

expect_line err '^0 +in sync .* -40.0  none$'
expect_line err '^1 +in sync .* -3.0  1 broken_stream$'
expect_line err '^2 +in sync .* 34.0  1 unlock$'

# Each particle has a pulse on every board, and one of noise follows it. The lost block held 10
# pulses, and every pulse has 8 samples.
pulses=$((particles * (boards + 1) - 10))
expect_equal 'pulses printed' $pulses "$(grep -o '"board":' out | grep -c '')"
expect_text err "agree with the old reader: $((pulses * 8)),"
