# Reviews

## 2027-01-08, of 3bfecae
**No bug found.**

### What was tried
All of it was on the built command, with blocks from the C writer or from a separate one.
- 1,700 random runs of up to four boards, with wrapping clocks, split pulses, unlocks and blocks cut short, interleaved anew for each call. The samples matched what was written. Events under a random setup, measuring and `--mask-above` matched a separate model, and measuring again gave the same setup.
- 8,600 files with extreme and illegal fields under good checksums, read with extreme options. None panicked, and the two readers always agreed.
- About 30 runs whose true events were known: misread and missing markers, slips, unlocks, restarts, and blocks and files that were lost, swapped or repeated.
- README.md's examples, the edges of each option, odd setups and file names, links, a block inside another's samples, and the command's own output as its input. Pipes that stall for 70 seconds, a closed standard output, and signals.
- Size: a 2.3 GB file (70 s, 7 GB of memory), 2 million small blocks, a million gaps, a pulse of 90 million samples, and 30,000 files. None was out of proportion.

### Known gaps that could hurt, for the owner to decide
README.md or NOTES.md allows for each of these, so none is counted as a bug. The worst come first. Unless it says otherwise, a run has two boards, five markers 1,000,000 ticks apart, a particle every 10,000 ticks, and the default options. The *practice run* is README.md's.

1. **Hits that no next marker checks can make false events, with exit code 0.** Every run ends with such a stretch. A slip of 10,000 ticks after one board's last marker gave 79 false events, and the faults `none`. A last marker that read 10,000 early gave 100, though the report showed `1 slip`. A slip before an unlock gave 60. Two slips that cancel within an interval also gave 60, and no fault. Nothing in the output tells these events from true ones.
2. **Measuring can print a wrong delay that looks certain.** With a particle every 1,000 ticks, a true delay of 900 gave `delay 1.0 -100 # 1999 of 1999`. On the practice run, `--measure 0` gives `delay 1.0 500 # 641 of 1092`, where the truth is 0.
3. **A measuring with no reference exits with 0.** On the practice run, `--measure 0.0 --reach 200` measures three channels. Adding `--mask-above 500` masks the reference, and all 60 other channels are `0 of 0`. The ticket has them measured "as today": see the open question in NOTES.md. A mistyped `--measure 9` also gives only `0 of 0`.
4. **A healthy-looking board can lose most of its events.** With one marker, and clocks at -40 and +40 ppm, 13 of 100 events were found. With two markers and a slip of 90 ticks, 35 of 200 were. A board that sent only the last fifth of a run, or stopped just after the last marker but one, lost the rest. Each time, every row said `in sync` and `none`, and the exit code was 0.
5. **One marker that reads far too late can cost a board the rest of the run,** if an unlock or a repeated block follows soon. With marker 4 of 20 misread, 200 of 2,000 events were left. The exit code is 5, but the message blames the files' order or the timing unit. With two such markers in a row, the good board is also called `STOPPED`. A late marker that's the run's last but one spoils the last too, which NOTES.md doesn't list, and that exits with 0.
6. **Two runs can pass for one.** If no board recorded both sides of a restart, hits from the two sides are matched, with no fault and exit code 0. A restart with just one marker after it also exits with 0, though the report shows a `stale_marker`.
7. **A setup can lose what the crew wrote, or keep what they didn't mean.** `--setup s --measure 0 > s` loses every mask, and exits with 0. Measuring drops lines that are only a comment, and the comment on a delay that it replaces. On the practice run, `--mask-above 200` masks all 64 channels, and they stay masked when that setup is measured again with 500.
8. **A crafted file is slow.** 1 MB of overlapping headers took 10 seconds. Ordinary damage didn't do this.
