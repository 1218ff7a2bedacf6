# Notes

## Open questions about the spec
None.

## Rules that must always hold
1. No piece is lost or counted twice: pieces fed equal pieces in transit, stacked and rejected.
2. A stack holds only one kind of linen. Whatever the catalog, a piece fed at an entry's size, with any `shrink=` that the entry allows, is stacked as that entry or rejected. README.md gives the limit for a piece that has shrunk unevenly, or more than its entry allows.
3. A piece that fits two catalog entries equally well is rejected. A lead of 10 mm or less over any rival is a tie.
4. A wide sheet waits until every lane it covers is clear, which means empty. Narrow pieces run side by side.
5. Every packet suits its shelf: it's reported at the packet size in the catalog, and a side that's already below it stays unfolded. The length folds give just the reported length. Every cross fold falls inside the piece's true width, and the packet is from 5 mm narrower to 9 mm wider than reported.
6. Pieces that overlap are never stacked, even if together they're the size of some other linen.
7. Within a run, a poll never silently skips a finished stack or a reject.
8. A caller that polls with its run's name gets the very next reports of that run, or is refused. It never gets another run's.
9. A piece is never stacked as one entry when its true size fits another, give or take the usual 10 mm, and is as close or closer to that one.
10. With an outfeed, each finished stack waits until it's taken, and is taken at most once. No more wait than there are places.
11. The belt is stopped exactly while the piece that's due to leave lacks room for the stacks that it would finish.
12. A stop loses no piece, and changes no piece's identity, fold positions or spacing on the belt.
13. An open stack is always shorter than its linen's present height.
14. A stack is reported `full` exactly when its count is the height in force as it's finished.
15. HEIGHT changes no piece's identity or fold positions, and no other catalog entry.
16. A caller that names its run gets that run's waiting stacks, or is refused.
17. A packer is told `yours` only for a stack that was taken in its name.

## Other rules that a user would notice
- In each lane, loads go in the order that they were fed. So a narrow piece never passes a waiting sheet, even if its own lane is empty.
- A narrow piece may follow 200 mm behind a wide sheet. Overlapping pieces are as wide as the widest of them.
- Pieces overlap only when they're fed in one request. Separate feeds are always kept apart.
- A rejected piece rides to the end of the belt, and is in transit until then.
- Loads that leave at the same moment are reported in the order that they were fed.
- A new stack takes the free stacker with the lowest number.
- A catalog may have entries that the beams can't tell apart. Their pieces are rejected as ambiguous.
- Shrunken sizes are rounded down, and a feed that would shrink a side below 50 mm is refused.
- Numbers of pieces and reports start again at 1 when the server restarts. A poll past the latest report is refused.
- A POLL's or a TAKE's number is read before its run, so one that's negative or over 2^63 - 1 is `range`, whatever run it names.
- A CATALOG line whose count can't be read is refused by itself, and the lines after it are read as commands.
- A FEED that's sent again after a lost reply feeds another piece.
- OUTFEED's number is read first, so a bad one is `range` even when the machine is busy. A good one is `busy` then, even if it's the present number of places.
- `OUTFEED 0` takes the outfeed away again. No OUTFEED resets the downtime.
- A HEIGHT with bytes that aren't UTF-8 is `syntax`, and a TAKE with a `by=` treats them like any other wrong character. Any other request that begins with such a line is `command`, which closes the connection.
