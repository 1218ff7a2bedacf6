# Notes

## Rules that must always hold
1. No piece is lost or counted twice: pieces fed equal pieces in transit, stacked and rejected.
2. A stack holds only one kind of linen. Whatever the catalog, a piece fed at an entry's size, with any `shrink=` that the entry allows, is stacked as that entry or rejected. Pieces that overlap are never stacked, even if together they're the size of some other linen. README.md gives the limit for a piece that has shrunk unevenly, or more than its entry allows.
3. A piece that fits two catalog entries equally well is rejected, and a lead of 10 mm or less over any rival is a tie. So a piece is never stacked as one entry when its true size fits another, give or take the usual 10 mm, and is as close or closer to that one.
4. A wide sheet waits until every lane it covers is clear, which means empty. Narrow pieces run side by side.
5. Every packet suits its shelf: it's reported at the packet size in the catalog, and a side that's already below it stays unfolded. The length folds give just the reported length. Every cross fold falls inside the piece's true width, and the packet is from 5 mm narrower to 9 mm wider than reported.
6. Within a run, a poll never silently skips a finished stack or a reject. A caller that names its run gets that run's very next reports or its waiting stacks, or is refused. It never gets another run's.
7. With an outfeed, each finished stack waits until it's taken, and no more wait than there are places. A stack is taken at most once, and a packer is told `yours` only for one that was taken in its name.
8. The belt is stopped exactly while the piece that's due to leave lacks room for the stacks that it would finish. A stop loses no piece, and changes no piece's identity, fold positions or spacing on the belt.
9. An open stack is always shorter than its linen's present height, and a stack is reported `full` exactly when its count is the height in force as it's finished. HEIGHT changes no piece's identity or fold positions, and no other catalog entry.

## Other rules that a user would notice
- In each lane, loads go in the order that they were fed. So a narrow piece never passes a waiting sheet, even if its own lane is empty.
- Pieces overlap only when they're fed in one request, and are then as wide as the widest of them.
- A rejected piece rides to the end of the belt, and is in transit until then.
- A catalog may have entries that the beams can't tell apart. Their pieces are rejected as ambiguous.
- A FEED rounds shrunken sizes down, and is refused if it would shrink a side below 50 mm.
- Pieces are numbered from 1 again when the server restarts.
- A POLL's or a TAKE's number is read before its run, so one that's negative or over 2^63 - 1 is `range`, whatever run it names.
- OUTFEED's number is read first, so a bad one is `range` even when the machine is busy. A good one is `busy` then, even if it's the present number of places.
- A CATALOG line whose count can't be read is refused by itself, and the lines after it are read as commands.
- Bytes that aren't UTF-8 make a HEIGHT `syntax`. A catalog's entry, and a TAKE with a `by=`, treat them like any other wrong character. Any other request that begins with such a line is `command`, which closes the connection.
