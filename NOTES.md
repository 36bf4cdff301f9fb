# Notes

## Open questions
- **Is this the boards' real format?** SPEC.md gives none, so legacy/FORMAT.md defines one.
- **Are the defaults right for this laboratory?** They assume a marker every 1,000,000 ticks, clocks that are good to 100 parts per million, and hits that belong together within 10 ticks.

## Rules that must always hold
1. Every decoded pulse is in exactly one event, or once in the unmatched list.
2. A board that has lost synchronization contributes to no event until its next marker.
3. The way different boards' blocks are interleaved never changes the events.
4. No pulse is printed unless every sample agrees with the old reader.
5. An event holds only hits that happened together on separate boards, and two such hits are never both left unmatched.
6. A pulse comes out whole wherever the blocks were cut, and is never joined across missing data.
7. Damage is always reported, and costs only the blocks that it touches.
