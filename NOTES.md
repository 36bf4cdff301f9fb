# Notes

## Rules that must always hold
1. Every decoded pulse is in exactly one event, or once in the unmatched list.
2. A board that has lost synchronization contributes to no event until its next marker.
3. The way different boards' blocks are interleaved never changes the events.
4. No pulse is printed unless every sample agrees with the old reader.
5. An event holds only unmasked hits that happened together on separate boards, and two such hits are never both left unmatched.
6. A pulse comes out whole wherever the blocks were cut, and is never joined across missing data.
7. Damage is always reported, and loses only the samples of the blocks that it touches.
8. A board's times never go back, before delays are subtracted.
9. The exit code is never 0 if one of the run's files is empty, and never 0 or 1 if a board's shared time went back or a measuring had no usable reference.
10. Boards whose clocks each keep one rate, and which all record every marker correctly and in order, get no warning that time went back, no `stopped_early` and no `rate_change`.
11. A setup never changes which pulses there are, their samples, or which have a time.
12. Measuring again, with only the setup replaced by the one just printed, prints exactly the same setup.
13. The new setup masks every noisy channel, keeps every given mask, and masks nothing else. A noisy channel is never a reference.

## Other rules
### Events
- The earliest free hit opens a window. If another board has a hit in it, everything in it is one event, apart from masked pulses. Otherwise just that hit is `alone`. A window never stretches, so a hit just past an event's can be `alone`.
- Only a pulse's first sample decides its time and whether it's in sync. A cut pulse can be in an event. A marker counts from its own tick.

### Clocks and markers
- Between two markers, drift is spread evenly. Where no next marker can be used, the board's last measured rate is used, or else its first, for at most the length of the interval that measured it. If its rate was never measured, the clock is taken to be exact.
- A slip puts in doubt all of the interval before the marker that shows it. That marker starts a new synchronization, unless it's stale.
- A marker is stale in these three cases. The first two find a marker that reads too late, and take the markers as recorded, trusted or not.
  - It's *outvoted*: the next is no later and agrees with the one after, while the one before doesn't agree with it. No unlock or jump may lie between it and those two.
  - It *overshoots*: it shows a slip against the marker before it, and the board's next marker reads strictly after that one and strictly before this one. No unlock or jump may lie between the first two, but anything may before the third.
  - It isn't *fresh*, which means later than every marker that its board has trusted. So a repeated block or file makes no second event, and a run in which the timing unit restarted has to be read in two parts.

### Blocks and files
- A block can't continue from one file into the next, but a pulse can.
- A break is a *gap* if the sequence number skips ahead by less than half its range, and otherwise a *jump*. The markers on either side of a gap are still compared with the clock, so a gap longer than one turn of the clock shows as a slip. None are compared across an unlock or a jump.
- A break's length is unknown, so `tick` goes on by the least amount that fits the board's clock.
- The pulses of a repeated block or file count again toward `--mask-above`, as they do in the health report.

### Messages
- The lines about shared time going back, stuck channels and having no reference come in that order. They're written with the health report, so a run that ends before its report has none. Those about damage and empty files are written as each file is read.
- A setup is read before the run's files, so a mistake in it is the only thing that's reported.

### Options and setups
- A number in a setup and COUNT in `--mask-above` may have leading zeros, and a delay and COUNT may have a `+`. So `01.3` and `1.3` are one place, which messages call `1.3`. A place may be masked twice.
- A comment may hold any bytes but CR and LF, and `--measure` prints them back as they are. A byte-order mark makes line 1 a bad line.
- `--help` prints the help at once, so an option that's repeated after it isn't refused.
- `--reach` does nothing without `--measure`.
