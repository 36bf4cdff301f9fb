# Notes

## Open questions
- Does "the next marker reads strictly between those two" also make a marker stale if it reads *earlier* than the one before? It's taken not to. Otherwise, in the readings 0, 9, 2, 3, the good 2 would be stale as well as the 9, and one misread marker would exit with 5.
- Should a late marker be stale if its own block is repeated? Its next marker is then its own copy, which doesn't read strictly between. So it's trusted, and can still cost the board the rest of the run, with exit code 5.

## Rules that must always hold
1. Every decoded pulse is in exactly one event, or once in the unmatched list.
2. A board that has lost synchronization contributes to no event until its next marker.
3. The way different boards' blocks are interleaved never changes the events.
4. No pulse is printed unless every sample agrees with the old reader.
5. An event holds only hits that happened together on separate boards, and two such hits are never both left unmatched, unless one is masked.
6. A pulse comes out whole wherever the blocks were cut, and is never joined across missing data.
7. Damage is always reported, and loses only the samples of the blocks that it touches.
8. A board's times never go back, before delays are subtracted.
9. A run in which a board's shared time went back never exits with 0 or 1.
10. Boards whose clocks each keep one rate, and which all record every marker correctly and in order, get no warning that time went back, no `stopped_early` and no `rate_change`.
11. Those three warnings and `stuck_channel` never change standard output.
12. A setup never changes which pulses there are, their samples, or which have a time.
13. No masked pulse is in an event.
14. Measuring again, with only the setup replaced by the one just printed, prints exactly the same setup.
15. The new setup masks every noisy channel, keeps every given mask, and masks nothing else. A channel is noisy if it has more pulses in the run, of any kind, than `--mask-above` gives.
16. A noisy channel is never a reference. `--mask-above` changes neither a measuring's health report nor its exit code, except by leaving it with no usable reference.
17. A measuring with no usable reference never exits with 0 or 1.
18. A run with an empty file never exits with 0.

## Other rules
- The earliest free hit opens a window. If another board has a hit in it, everything in it is one event, apart from masked pulses. Otherwise just that hit is `alone`. A window never stretches, so a hit just past an event's can be `alone`.
- Only a pulse's first sample decides its time and whether it's in sync. A cut pulse can be in an event. A marker counts from its own tick.
- Between two markers, drift is spread evenly. Where no next marker can be used, the board's last measured rate is used, or else its first, for at most the length of the interval that measured it. If its rate was never measured, the clock is taken to be exact, so its times may be off by its drift.
- A slip puts in doubt all of the interval before the marker that shows it. That marker starts a new synchronization, unless it's stale. A stale marker counts as showing a slip, since it can't vouch for the marker before it.
- A marker is stale if the next is no later and agrees with the one after, while the one before doesn't agree with it. No unlock or jump may lie between it and those two.
- A marker is also stale if it shows a slip against the marker before it, and the board's next marker reads strictly after that one and strictly before this one. No unlock or jump may lie between the first two, but anything may before the third. Both of these rules take the markers as recorded, trusted or not.
- Any other marker must be later than every one that its board has trusted. So a repeated block or file makes no second event, and a run in which the timing unit restarted has to be read in two parts.
- A block can't continue from one file into the next, but a pulse can.
- A break is a *gap* if the sequence number skips ahead by less than half its range, and otherwise a *jump*. The markers on either side of a gap are still compared with the clock, so a gap longer than one turn of the clock shows as a slip. None are compared across an unlock or a jump.
- A break's length is unknown, so `tick` goes on by the least amount that fits the board's clock.
- Lost synchronization and missing blocks show in the health report, and don't change the exit code unless a board's shared time went back. A board that has no intact block has no row there.
- The lines about shared time going back, stuck channels and having no reference come in that order. They're written with the health report, so a run that ends before its report has none. Those about damage and empty files are written as each file is read.
- A setup is read before the run's files, so a mistake in it is the only thing that's reported.
- A number in a setup may have leading zeros, and a delay may have a `+`. So `01.3` and `1.3` are one place, which messages call `1.3`. A place may be masked twice.
- A comment may hold any bytes but CR and LF, and `--measure` prints them back as they are. A byte-order mark makes line 1 a bad line.
- `--help` prints the help at once, so an option that's repeated after it isn't refused.
- `--reach` does nothing without `--measure`.
- COUNT in `--mask-above` may have leading zeros or a `+`.
- The pulses of a repeated block or file count again toward `--mask-above`, as they do in the health report.
