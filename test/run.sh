#!/bin/sh
# Tests the built program's messages and exit codes, on real files and a full device.
. "$(dirname "$0")/helpers.sh"

echo 'not a block' > noise
expect_exit 1 "$PROGRAM" noise
expect_text err 'skipped 12 damaged bytes at offset 0'

expect_exit 2 "$PROGRAM" missing
expect_text err 'no such file or folder'

expect_exit 0 "$PROGRAM" --help
expect_text out usage

: > empty
expect_exit 1 "$PROGRAM" empty
expect_equal 'the first message' 'readout: empty: empty file' "$(head -n 1 err)"

# Lost output exits with 3, whether it's the events, a new setup or the health report.
simulate 256 1 > wide.drb
expect_exit 3 sh -c '"$PROGRAM" wide.drb > /dev/full'
expect_text err 'the output is incomplete'
expect_exit 3 sh -c '"$PROGRAM" wide.drb --measure 0 > /dev/full'
expect_text err 'the output is incomplete'
expect_exit 3 sh -c '"$PROGRAM" empty 2> /dev/full'

# Having no reference gives way to lost output.
expect_exit 3 sh -c '"$PROGRAM" wide.drb --measure 0 --mask-above 0 > /dev/full'

# Time going back exits with 5, unless output was lost too.
simulate 2 2 > short.drb
expect_exit 5 "$PROGRAM" short.drb short.drb
head -n 2 err > warnings
expect_count 'boards that went back' 2 warnings '^readout: board [01]: shared time went back: '
expect_exit 3 sh -c '"$PROGRAM" short.drb short.drb > /dev/full'
expect_exit 3 sh -c '"$PROGRAM" short.drb short.drb 2> /dev/full'
