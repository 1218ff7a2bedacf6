# Reviews

## 2027-01-08, after HEIGHT was added
**No bug found.**

### What I tried
All of this was on the built server.
- 400 random sessions (318,000 requests), against a model written for this review. They had near ties, the smallest and largest sizes, overlaps, stops, and HEIGHT during stops. Every answer and refusal code agreed.
- Malformed words and numbers, bytes that aren't UTF-8, CRLF, lines of 1,024 and 1,025 bytes, requests and catalogs that were cut short, and a caller that sent 5,000 LINENS before reading.
- 16 callers at once on the real clock, feeding, taking and changing heights. Each of 22,979 pieces was accounted for once, and no stack was taken twice.
- Killing the server during a stop. After the restart, a POLL and a TAKE with the old run's name were refused.
- 600,000 pieces on one connection, in 16 s and 36 MB. The heaviest ADVANCE, with 500 entries and 1,000 loads, took 0.07 s.

### For the owner to decide
README.md or NOTES.md allows each of these, but they could hurt a user.
1. **A blocked HEIGHT lets a stack finish at the old height.** With `stack=5`, four packets on the stack and the outfeed full, `HEIGHT a 2` is `blocked`. The fifth piece then stops the belt. README.md says to take a stack and send HEIGHT again, but that TAKE lands the fifth piece first, and gives `cause=full count=5`. The ticket's "at once" would have given a stack of four. This is the open question in NOTES.md.
2. **A STACK can come between STOPPED and RESUMED.** With one free place and a held piece that needs two, a HEIGHT gave `11 STOPPED`, `12 STACK`, and after a TAKE, `13 RESUMED`. Packing software that was written before HEIGHT may not expect it.
3. **A piece can be given a fold that it doesn't need,** since folds go by the measured width. With `towel 305x1000 shrink=0 packet=305x250 stack=5`, `FEED 1 305x1000` measures 310 and has `cross_folds=305@9250`, on its very edge. A piece 495 wide with a packet 497 wide is "folded" at 497, off the cloth. Rule 5 in NOTES.md, that a side already below the packet's stays unfolded, holds only for the measured width.
4. **A piece that's fed sideways can land on another linen's stack.** With `towel 500x1000` and `mat 1000x500`, a turned towel (`FEED 1 1000x500`) is folded as a mat.
5. **A packer that loses TAKE's reply can't tell whether it got the stack.** Sent again, the TAKE is `absent`, just as if another packer had taken it.

Uneven shrinkage, a plain POLL after a restart and a repeated FEED behave as README.md and NOTES.md say. Earlier tickets settled those.

### Noticed
On the real clock, refusals are slow when many pieces have arrived since the last accepted request, and stay so until one is accepted. With 1,000 such pieces that each fit all of 500 entries, 100 refused POLLs took 12 s, against 1 ms after a REPORTS. With an ordinary catalog of 20 they took 0.2 s, so I don't count it as a bug.
