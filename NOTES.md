# Notes

## Open questions about the spec
- **When is a lane "clear" for a wide sheet?** We take the strict reading: everything ahead of it in that lane has reached the end of the machine. Narrow pieces only wait for a gap.
- **How close is "equally well"?** The beams can misread a width by 5 mm, so an exact tie can look like a 10 mm lead. A lead of 10 mm or less counts as a tie.
- **What is the "required packet size" of a piece that has shrunk below it?** A side that's already no longer than the packet's is left unfolded, and the piece is stacked, since it still suits the shelf.
- **Does the real folder have a protocol, or dimensions, to match?** The spec gives neither, so both are our own.

## Rules that must always hold
1. No piece is lost or counted twice: pieces fed equal pieces in transit, stacked and rejected.
2. A stack holds only one kind of linen.
3. A piece that fits two catalog entries equally well is rejected.
4. A wide sheet waits until every lane it covers is clear, and narrow pieces run side by side.
5. Every packet suits its shelf: the folds give the packet size in the catalog.
6. Pieces that overlap are never stacked, even if together they're the size of some other linen.
7. A poll never silently skips a finished stack or a reject.
