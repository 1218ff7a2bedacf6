# Reviews

## 2027-01-08, a second look
**No bug found.** The review below checked the machine's rules against a model, so this one looked at connections, time, long runs and the gaps that it didn't list.

### What I tried
All of this was on the built server.
- Good requests sent together with a bad line, a line that's too long, half a request or a half-close. Each good one was answered, in order, and no partial one was run. An HTTP POST with a FEED in its body fed nothing.
- Silence before, between and inside requests, which closed the connection at 60 s. A line and a catalog that each took two minutes to arrive were accepted.
- 5,000 open connections, and running out of file descriptors, which gave `overloaded`. SIGTERM and SIGINT with 900 FEEDs just sent, all of which were answered. A restart on the same port, and a second server on a port in use.
- Freezing the process for 14 s on the real clock. The stop still began when its piece arrived.
- 150 shifts, each run once with no outfeed, and once with a slow packer and a shuffled catalog. Over 26,879 stops, the reports differed only by the stops' lengths, in every fold's time too. I didn't compare `between=`, which goes by catalog order.
- 3,318 requests on the real clock, with refusals around the moments when pieces were due, replayed at the same times on the manual clock. The replies and reports agreed.
- 6.6 million pieces, 6,000 of the largest catalogs, 200,000 HEIGHTs and a catalog of 2 million lines, on one connection. Memory peaked at 54 MB. While one caller flooded the server with the heaviest ADVANCEs, another never waited over 0.13 s.

### For the owner to decide
README.md or NOTES.md allows each of these, but they could hurt a user. The five in the review below are still open.
1. **A linen that isn't in the catalog can land on another's stack.** With only `blanket 1680x2290 shrink=10 packet=420x380 stack=2` listed, `FEED 1 1680x2290` and a bath blanket, `FEED 1 1780x2290 shrink=6`, make one stack, `linen=blanket count=2`. Earlier tickets settled uneven and excessive shrinkage, but not this.
2. **A catalog whose count is too low is loaded short.** `CATALOG 1` followed by two entries gets `OK`, and replaces the catalog with the first entry alone. The second gets `ERR command` and closes the connection, but the short catalog stays for every caller. Leaving out the bath blanket that way gave the mixed stack above.
3. **WAITING can't show a restart.** README.md says that a packer may watch for stacks by WAITING alone. A restarted server has no outfeed, so if the feeder sends its catalog again but not `OUTFEED n`, stacks vanish and WAITING keeps giving `OK 0`. The packer has nothing to TAKE, so it's never told `restarted`. It has to ask REPORTS or OUTFEED when it reconnects.
4. **Five linens fed in turn make only stacks of one.** With `stack=10` for each, 50 pieces finished 46 stacks, all with `count=1`. The stack that was added to longest ago is always the next one needed.

### Noticed
- README.md's table of reasons says that a piece is `skewed` over a twentieth of "its width". That's the measured width, as "What's proved" says, so `495x1000 skew=25` is folded.
- The slow refusals noticed below don't lock other callers out. With a contrived catalog of 500, 300 refusals took 24 s. In a second run, another caller's STATUS was answered in 0.2 s, which also ended the slowness.

## 2027-01-08, after HEIGHT was added
**No bug found.**

### What I tried
All of this was on the built server.
- 400 random sessions (318,000 requests), against a model written for this review. They had near ties, the smallest and largest sizes, overlaps, stops, and HEIGHT during stops. Every answer and refusal code agreed.
- Malformed words and numbers, bytes that aren't UTF-8, CRLF, lines of 1,024 and 1,025 bytes, requests and catalogs that were cut short, and a caller that sent 5,000 LINENS before reading.
- 16 callers at once on the real clock, feeding, taking and changing heights. Each of 22,979 pieces was accounted for once, and no stack was taken twice.
- Killing the server during a stop. After the restart, a POLL and a TAKE with the old run's name were refused.
- 600,000 pieces on one connection, in 16 s and 36 MB. The heaviest ADVANCE, with 500 entries and 1,000 loads, took 0.07 s.

### For the owner to decide
README.md or NOTES.md allows each of these, but they could hurt a user.
1. **A blocked HEIGHT lets a stack finish at the old height.** With `stack=5`, four packets on the stack and the outfeed full, `HEIGHT a 2` is `blocked`. The fifth piece then stops the belt. README.md says to take a stack and send HEIGHT again, but that TAKE lands the fifth piece first, and gives `cause=full count=5`. The ticket's "at once" would have given a stack of four. This is the open question in NOTES.md.
2. **A STACK can come between STOPPED and RESUMED.** With one free place and a held piece that needs two, a HEIGHT gave `11 STOPPED`, `12 STACK`, and after a TAKE, `13 RESUMED`. Packing software that was written before HEIGHT may not expect it.
3. **A piece can be given a fold that it doesn't need,** since folds go by the measured width. With `towel 305x1000 shrink=0 packet=305x250 stack=5`, `FEED 1 305x1000` measures 310 and has `cross_folds=305@9250`, on its very edge. A piece 495 wide with a packet 497 wide is "folded" at 497, off the cloth. Rule 5 in NOTES.md, that a side already below the packet's stays unfolded, holds only for the measured width.
4. **A piece that's fed sideways can land on another linen's stack.** With `towel 500x1000` and `mat 1000x500`, a turned towel (`FEED 1 1000x500`) is folded as a mat.
5. **A packer that loses TAKE's reply can't tell whether it got the stack.** Sent again, the TAKE is `absent`, just as if another packer had taken it.

Uneven shrinkage, a plain POLL after a restart and a repeated FEED behave as README.md and NOTES.md say. Earlier tickets settled those.

### Noticed
On the real clock, refusals are slow when many pieces have arrived since the last accepted request, and stay so until one is accepted. With 1,000 such pieces that each fit all of 500 entries, 100 refused POLLs took 12 s, against 1 ms after a REPORTS. With an ordinary catalog of 20 they took 0.2 s, so I don't count it as a bug.
