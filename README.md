# Laundry Sheet Folder

This is a simulated folding machine, so that a laundry can test its packing software without tying up the real folder. Callers connect over TCP, load a catalog of linens and feed in pieces. The machine measures each piece with light beams, identifies it, folds it to the catalog's packet size and stacks it, or else rejects it and says why. The protocol and the dimensions are our own, and not those of a real folder.

It's proved that no piece is lost or counted twice, that a stack holds one kind of linen as far as size can tell, and that a poll skips no report unless the server has restarted. The wording of replies and the handling of connections are only tested. [What's proved](#whats-proved) and [What's only tested](#whats-only-tested) have the details.

## Your first session
Build the server and start it. It prints `listening on 127.0.0.1:7000`, and runs until you press Ctrl-C.

    stet build
    tmp/main --listen 127.0.0.1:7000 --manual-clock

With `--manual-clock`, the belt moves only on ADVANCE, so a test gets the same answers every time. Without it, the belt also runs in real time. All callers share one machine. It saves nothing and has no sign-in, so listen only where you trust every caller.

In a second terminal, paste this into bash. It connects, loads a catalog of two linens, feeds two towels and a badly skewed sheet, runs the belt for 30 seconds, and asks what happened.

```bash
exec 3<>/dev/tcp/127.0.0.1/7000
cat >&3 <<END
CATALOG 2
towel 500x1000 shrink=5 packet=250x300 stack=2
sheet 1800x2800 shrink=8 packet=450x700 stack=10
FEED 1 500x1000 shrink=3
FEED 2 500x1000 skew=20
FEED 1 1800x2800 skew=200
ADVANCE 30000
POLL 0
END
head -n 10 <&3
```

It prints the replies to the catalog, the three feeds, the ADVANCE and the POLL. The POLL's four reports say that both towels were folded and made a full stack, and that the sheet was rejected.

    OK
    OK pieces=1 lanes=1-1 enters=0 leaves=10970
    OK pieces=2 lanes=2-2 enters=0 leaves=11020
    OK pieces=3 lanes=1-3 enters=11020 leaves=24020
    OK time=30000 fed=3 in_transit=0 stacked=2 rejected=1
    OK 4
    1 FOLDED time=10970 piece=1 linen=towel measured=490x970 skew=0 length_folds=600@5100,300@7000 cross_folds=250@9300 packet=250x300 stacker=1
    2 FOLDED time=11020 piece=2 linen=towel measured=500x1000 skew=20 length_folds=600@5100,300@7000 cross_folds=250@9300 packet=250x300 stacker=1
    3 STACK time=11020 stacker=1 linen=towel cause=full count=2 pieces=1,2
    4 REJECT time=24020 piece=3 reason=skewed measured=1800x2800 skew=200

To type requests by hand, use any client that sends lines, such as `nc 127.0.0.1 7000`. The server closes a connection after a minute of silence, but the machine stays as it was, so just connect again.

## The machine
Sizes are `WxL` in millimeters, from 50 to 3200 across the belt, by 50 to 4000 along it. Times are milliseconds since the server started, on the machine's clock.

- **Lanes.** The belt has four lanes of 800 mm, is 10 m long, and runs at 1 m/s. A piece lies against the left edge of the lane it's fed into. A narrow one follows the one ahead by 200 mm. One that covers several lanes waits until they're all empty.
- **Beams** are 10 mm apart, so a width is measured to within 5 mm. Length and skew are exact. Skew is how far the right corner trails the left.
- **Identifying.** A piece fits an entry if each measured side is between the entry's fully shrunken size and its new size, give or take 10 mm. An entry's possible sizes are its new size shrunk by each whole percent from 0 to its `shrink`, both sides alike, rounded down. A piece's distance from it is the difference in measured width plus the difference in length, to the nearest of those. Of the entries that fit, the closest wins if it leads every rival by more than 10 mm. Its rivals are all the other entries that would fit if the measured width were allowed 15 mm either way, with the length still allowed 10. So where one linen shrinks to another's size, pieces of that size are rejected, even new ones.
- **Uneven shrinkage.** Size can't settle what an unevenly shrunken piece really is. It follows the same rule, and so can land on another linen's stack: a 1780x2290 bath blanket that has lost 100 mm of width and no length is taken for a 1680x2290 blanket. A piece that's fed sideways, has shrunk more than its entry allows, or isn't in the catalog also goes by its size, and can be taken for another linen.
- **Folds.** The first fold on a side takes up the shrinkage and skew, and each later one halves the piece. A side that's no longer than the packet's isn't folded. Folds go by the measured width, and by the length plus the skew. The beams can't give the true width, so a cross fold is made only if its position is more than 5 mm below the measured width. Otherwise it's left out, and the other folds and `packet=` stay as they are. A packet's true width can be from 5 mm narrower to 9 mm wider than the one that's reported.
- **Blades.** The length blades stand 4500, 6700, 7800 and 8400 mm along the belt, and the cross blades at 9000, 9300, 9600 and 9900. The first fold that's made on a side uses that side's first blade, and so on. A length blade strikes as the fold's line reaches it, at the piece's `enters` time plus the blade's place plus the fold's position, since the belt moves a millimeter a millisecond. A cross blade strikes as the packet's tail reaches it, at `enters` plus the blade's place plus the packet's length. So the first towel above is folded at 4500 + 600, 6700 + 300 and 9000 + 300. A long packet may overhang the belt's end while it's cross-folded. A stop delays any fold that's due after its first moment.
- **Stackers.** There are four, and a new stack takes the free one with the lowest number. A stack is finished when it's `full`, when it's `flushed`, or when it's `displaced` because a fifth linen needs a stacker. The one that's displaced is the one that was added to longest ago, so five linens that are fed in turn make only stacks of one.
- **The outfeed** is where finished stacks wait. Each frees its stacker, and fills one place until it's taken. It's known by its STACK report's number. The server starts with no outfeed, and then stacks vanish as they're finished.
- **Stops.** When a piece reaches the belt's end and there's no room for all the stacks that it would finish, the whole belt stops. One piece can finish two, by displacing one and filling its own. Rejects and pieces that finish no stack need no room. Loads that are due together leave in the order that they were fed, up to the one that stops the belt. The clock runs on, but nothing enters, is folded or leaves until a TAKE makes enough room, or a HEIGHT leaves the piece needing no more than there is. Then the held piece leaves at once, and all that was still to happen is later by the stop's length. Reports give the times when things really happened.

## The protocol
A request is a line of words, of up to 1,024 bytes. A reply is `OK …` or `ERR code message`, and a listing is `OK n` followed by n lines.

| Request | What it does |
|-|-|
| `CATALOG n`, then n lines of `name WxL shrink=percent packet=WxL stack=count` | Replaces the catalog with up to 500 entries, and flushes the stacks. A name is 1 to 32 of `a-z 0-9 - _`. `shrink` is the most that the linen shrinks, up to 50. Each side of the packet is from an eighth of the linen's to all of it. A full stack has 1 to 100 packets. |
| `LINENS` | Lists the catalog. |
| `HEIGHT name n` | Sets that linen's `stack=` to n, from 1 to 100, at once, even while pieces are in transit. See [Changing a height](#changing-a-height). |
| `FEED lane WxL [shrink=percent] [skew=mm]` | Feeds a piece into lane 1 to 4, after shrinking it by up to 50% and skewing it by up to 1000 mm. The reply has its number, its lanes, and when it will enter and leave the belt if that runs from now on without stopping. |
| `FEED lane piece OVERLAP mm piece …` | Feeds up to 8 pieces as one load, each lying on the last `mm` of the one before. |
| `STATUS` | Gives the time and the counts of pieces. Those that wait for a lane are in transit, and those on a stack are stacked, whether it's open, waiting or taken. |
| `ADVANCE ms` | Skips ahead by up to a day, and replies as STATUS does. |
| `FLUSH` | Finishes every open stack. |
| `OUTFEED n` | Gives the outfeed 4 to 100 places, or with 0 takes it away. Open stacks stay open. |
| `OUTFEED` | Replies `OK places=N waiting=W belt=B downtime=D`. B is `running` or `stopped`, and D is all the milliseconds that the belt has stood in this run, including any present stop. |
| `WAITING` | Lists the waiting stacks' STACK reports, oldest first, even if they've expired. It can't notice a restart. |
| `WAITING run=R` | Answers as `WAITING` does if R is this run's name. Otherwise it's refused as `restarted`. |
| `TAKE n run=R [by=P]` | Takes stack n away. R has to be this run's name. Any caller may take any waiting stack. P is the packer's own name, in 1 to 32 of `a-z 0-9 - _`. See [Sending a TAKE again](#sending-a-take-again). |
| `REPORTS` | Replies `OK run=R gone=G latest=N`. R names this run of the server, in 1 to 32 of `a-z 0-9`, and is new at each start. G is how many reports are no longer kept, and N is the latest report's number, or 0. |
| `POLL n` | Lists up to 100 reports after number n. Start with 0, and then pass the last number that you got. The latest 100,000 are kept, and a number past the latest is `range`. It can't notice a restart. |
| `POLL n run=R` | Answers as `POLL n` does if R is this run's name. Otherwise it's refused as `restarted`, even if n is expired or past the latest. |

A FOLDED report gives each fold as `position@time`, measured from the piece's first corner or its left edge. A STACK lists its pieces from the bottom up. `STOPPED time=T piece=P` names the piece that has no room, and `RESUMED time=T after=M` gives that stop's length, which may be 0. Taking a stack has no report. A REJECT has the first of these reasons that applies:

| Reason | Meaning |
|-|-|
| `overlap` | The beams saw two layers. Every piece in the load is rejected. |
| `skewed` | Its skew is over a twentieth of its measured width. |
| `unknown` | It fits no entry. |
| `ambiguous` | The closest entry that it fits doesn't lead every rival by more than 10 mm. `between=` names that entry and its closest rival, closer first. Catalog order settles equal distances throughout. |

A catalog is as long as its count says. With a count that's too low, it gets `OK` and is loaded short, for every caller, and the lines that are left over are read as commands.

A FEED that's sent again after a lost reply feeds another piece.

A refused request changes nothing. A catalog's n lines are all read before it's refused, even if there are too many. The server closes the connection after the last three of these codes, and after a minute of silence.

| Code | Meaning |
|-|-|
| `syntax` | The request isn't in its command's form. |
| `range` | A number is outside its limits. |
| `duplicate` | A catalog has the same name twice. |
| `busy` | A CATALOG or an `OUTFEED n` came while pieces were in transit, or an `OUTFEED n` came while stacks waited. |
| `blocked` | A FLUSH, or a CATALOG that's otherwise good, has no room for all the open stacks, or a HEIGHT has none for the one that it would finish. |
| `absent` | That stack isn't waiting, or that linen isn't in the catalog. |
| `yours` | That stack has already been taken in this packer's name. |
| `full` | There are already 1,000 loads in transit. |
| `expired` | The reports are gone. |
| `restarted` | A POLL, a WAITING or a TAKE names another run. |
| `command` | The line isn't a command. |
| `too_long` | The line has more than 1,024 bytes. |
| `overloaded` | The server has no room for this connection. |

## Writing packing software
Each example here begins on a fresh server with `--manual-clock`, unless it says otherwise. The lines marked `>` are the caller's. A run is one start of the server, and yours will have another name, so use the one that REPORTS gives you.

### Polling safely
Reports are numbered from 1 again after a restart, so a plain `POLL 3` would miss the new run's first three without warning. Instead, send `REPORTS` once, start with `POLL G run=R`, and then pass the last number that you got. Keep the same R when you reconnect. If a poll is refused as `restarted` or `expired`, any reports that you were due next are gone, so begin again with `REPORTS`.

    > REPORTS
    OK run=5be0c1f7a2d94e6380b1c47d9f3a6e25 gone=0 latest=0
    > FEED 1 500x1000
    OK pieces=1 lanes=1-1 enters=0 leaves=11000
    > ADVANCE 11000
    OK time=11000 fed=1 in_transit=0 stacked=0 rejected=1
    > POLL 0 run=5be0c1f7a2d94e6380b1c47d9f3a6e25
    OK 1
    1 REJECT time=11000 piece=1 reason=unknown measured=500x1000 skew=0

Now restart the server, and connect again.

    > POLL 1 run=5be0c1f7a2d94e6380b1c47d9f3a6e25
    ERR restarted that isn't this run's name
    > REPORTS
    OK run=c83d1a90e47b4f52a6d0397be1f8c264 gone=0 latest=0

### Keeping the belt running
Get the run's name once. Then watch for stacks, by `WAITING run=R` or by polling, and take each as packing is ready for it. One piece needs at most two free places. Here the outfeed has four places, and each of five towels is a full stack. The fifth is due at 15800, and would stop the belt if nothing had been taken by then.

    > REPORTS
    OK run=c83d1a90e47b4f52a6d0397be1f8c264 gone=0 latest=0
    > CATALOG 1
    > towel 500x1000 shrink=0 packet=250x250 stack=1
    OK
    > OUTFEED 4
    OK
    > FEED 1 500x1000
    OK pieces=1 lanes=1-1 enters=0 leaves=11000
    > FEED 1 500x1000
    OK pieces=2 lanes=1-1 enters=1200 leaves=12200
    > FEED 1 500x1000
    OK pieces=3 lanes=1-1 enters=2400 leaves=13400
    > FEED 1 500x1000
    OK pieces=4 lanes=1-1 enters=3600 leaves=14600
    > FEED 1 500x1000
    OK pieces=5 lanes=1-1 enters=4800 leaves=15800
    > ADVANCE 13000
    OK time=13000 fed=5 in_transit=3 stacked=2 rejected=0
    > WAITING run=c83d1a90e47b4f52a6d0397be1f8c264
    OK 2
    2 STACK time=11000 stacker=1 linen=towel cause=full count=1 pieces=1
    4 STACK time=12200 stacker=1 linen=towel cause=full count=1 pieces=2
    > TAKE 2 run=c83d1a90e47b4f52a6d0397be1f8c264
    OK
    > TAKE 4 run=c83d1a90e47b4f52a6d0397be1f8c264
    OK
    > ADVANCE 7000
    OK time=20000 fed=5 in_transit=0 stacked=5 rejected=0
    > OUTFEED
    OK places=4 waiting=3 belt=running downtime=0

A restarted server has no catalog and no outfeed. Until somebody sends `OUTFEED n` again, stacks vanish, and a plain `WAITING` gives `OK 0` as if none had been made. So name the run every time, and keep the same R when you reconnect. If that's refused as `restarted`, the old run's stacks are gone, so begin again with `REPORTS`, and check `OUTFEED`. To see that, restart the server after the example above.

    > WAITING run=c83d1a90e47b4f52a6d0397be1f8c264
    ERR restarted that isn't this run's name

### Sending a TAKE again
Give each packer a name of its own, and send it with every TAKE. If a reply is lost, send the same TAKE again, on any connection. `OK` or `yours` means that the stack is this packer's, and `absent` means that it isn't. Here p1 takes a stack, and then asks again as if it had never got the reply.

    > REPORTS
    OK run=c83d1a90e47b4f52a6d0397be1f8c264 gone=0 latest=0
    > CATALOG 1
    > towel 500x1000 shrink=0 packet=250x250 stack=1
    OK
    > OUTFEED 4
    OK
    > FEED 1 500x1000
    OK pieces=1 lanes=1-1 enters=0 leaves=11000
    > ADVANCE 11000
    OK time=11000 fed=1 in_transit=0 stacked=1 rejected=0
    > TAKE 2 run=c83d1a90e47b4f52a6d0397be1f8c264 by=p1
    OK
    > TAKE 2 run=c83d1a90e47b4f52a6d0397be1f8c264 by=p1
    ERR yours stack 2 was taken by p1
    > TAKE 2 run=c83d1a90e47b4f52a6d0397be1f8c264 by=p2
    ERR absent stack 2 isn't waiting

The server remembers only the last 1,000 stacks that were taken in this run, with or without `by=`, and no other request clears them. An older one is `absent` even to the packer that took it, so ask again promptly. A TAKE with no `by=` never gets `yours`. Names aren't checked, so two packers that share one would both be told that the stack is theirs.

The number is read first, then the run, and then P. So a malformed P is `syntax`, whatever run is named.

### Changing a height
A piece goes by the height that's in force when it lands on its stack, whenever it was fed. A height lasts until another HEIGHT for that linen, or a new catalog, and LINENS shows it.

If the linen's open stack has fewer than n packets, it stays open and fills to n, and HEIGHT doesn't count as adding to it. Otherwise it's finished at once and whole, as `full` if it has exactly n, or `flushed` if it has more. HEIGHT has no report of its own. Here three towels are on an open stack when its height is lowered from 5 to 2.

    > CATALOG 1
    > towel 500x1000 shrink=0 packet=250x250 stack=5
    OK
    > FEED 1 500x1000
    OK pieces=1 lanes=1-1 enters=0 leaves=11000
    > FEED 2 500x1000
    OK pieces=2 lanes=2-2 enters=0 leaves=11000
    > FEED 3 500x1000
    OK pieces=3 lanes=3-3 enters=0 leaves=11000
    > ADVANCE 20000
    OK time=20000 fed=3 in_transit=0 stacked=3 rejected=0
    > HEIGHT towel 2
    OK
    > POLL 3
    OK 1
    4 STACK time=20000 stacker=1 linen=towel cause=flushed count=3 pieces=1,2,3

With an outfeed, that stack needs a place. If there's none, HEIGHT is refused as `blocked` and the old height stays, so take a stack and send it again. But if the belt has stopped by then, the TAKE that makes room may land the held piece at the old height. The refusals come in the order `syntax`, `range`, `absent`, `blocked`.

HEIGHT works during a stop too. A stack that it finishes is then reported between STOPPED and RESUMED. If the held piece has enough room at its new height, the belt starts at once.

## What's proved
A laundry can rely on these promises.

1. **No piece is lost or counted twice.** Pieces fed equal pieces in transit, stacked and rejected.
2. **A stack holds one kind of linen,** as far as size can tell. A piece is rejected unless one catalog entry clearly fits it best.
3. **A wide sheet waits** until every lane that it covers is empty.
4. **A packet suits its shelf.** It's folded to the catalog's size, or less on a side that was already shorter. Its width may be from 5 mm under that to 9 mm over.
5. **With an outfeed, a finished stack waits until it's taken,** and is taken at most once.
6. **A poll skips nothing** within a run, and one that names another run is refused.

They hold for every catalog and every sequence of requests, within one run of the server. They're about what the machine does and records. That the replies show it correctly is only tested. The proofs also don't rule out a request that crashes or never finishes. The rest of this section says exactly what's proved, on the same terms.

### Counting pieces
- Each piece's number is in just one place: in transit, on an open stack, in one STACK report or in one REJECT report.
- A piece that has reached a stack has one FOLDED report, and no other piece has any.
- Nothing is carried past the end of the belt, or stays there unless the belt is stopped.

### Identifying pieces
- A piece's width is measured to within 5 mm, and its length and skew exactly.
- A piece is accepted exactly when it's by itself, its skew is at most a twentieth of its measured width, and one entry wins by the rule under [The machine](#the-machine).
- Every piece on a stack, open or reported, was accepted as that stack's linen by the catalog that it was fed under.
- A piece fed at an entry's size, with a `shrink=` that the entry allows, is never on another linen's stack. One that's sideways, has shrunk unevenly or too much, or isn't in the catalog can be, since the machine goes by size alone.
- A piece is never stacked as one entry when its true size fits another, give or take 10 mm, and is as close or closer to that one.
- A REJECT gives the first reason that applies to what was fed, with the right measurements and, for a tie, the right two names.

### Lanes and folds
- A wide load enters only when everything ahead in its lanes has left.
- A load waits only for those that were fed before it in its own lanes, including a sheet that's still waiting itself.
- A FOLDED report gives its linen's packet, apart from a side that measured shorter, and its length folds make just that length.
- Every cross fold is more than 5 mm below the measured width, and falls inside the piece's true width.
- The packet is really from 5 mm narrower to 9 mm wider than reported, and a piece that's no wider than its reported packet has no cross fold.
- A piece's folds are made one at a time, after it's measured and before it leaves, each when the cloth is at its blade.

### Stacks and heights
- No two open stacks are on one stacker, and no linen has two. A new stack takes the lowest free stacker.
- Only a fifth linen displaces a stack, which is the one that was added to longest ago.
- An open stack is always shorter than its linen's present height.
- A stack is reported `full` exactly when its count is the height in force as it's finished, and only a HEIGHT can finish one that's taller.
- A FLUSH or a new catalog that's accepted leaves no stack open.
- HEIGHT changes just that one number in the catalog. A piece in transit is still identified, rejected or folded by the rules above.
- A stack that has reached the new height is reported at once and whole, as `full` or `flushed`. Unless HEIGHT starts the belt, every other open stack stays as it was, and keeps its turn to be displaced.

### The outfeed
- Only a TAKE with a stack's number and this run's name takes it.
- No more stacks wait than there are places, and they're kept as they were reported, oldest first.
- Only `OUTFEED n` changes the places, and never while a stack waits.
- A packer is told `yours` exactly when its TAKE names this run, and the stack is one of the last 1,000 that were taken, and was taken with the same `by=`.

### Stops and times
- The belt is stopped exactly while the piece that's due to leave lacks room for the stacks that it would finish.
- STOPPED names that piece, and RESUMED gives the time since then. The only report that can come between the two is a STACK that a HEIGHT makes.
- A TAKE or a HEIGHT never starts the belt without a load leaving.
- A stop only delays things. A load keeps the numbers, lanes and place on the belt that it was given when it was fed, and all the rules above hold through any stops.
- The clock moves by just the real time that it's told has passed, and by ADVANCE.
- A FOLDED or REJECT report has the time that its piece left the belt, and a STOPPED has the time that its piece was due to leave. Those times allow for every earlier stop.
- The times of folds allow for the stops that were reported, and no fold is made after a stop's first moment until the belt starts again.

### Polls and runs
- A poll gets the machine's very next reports, in order and with their numbers: 100 of them, or all that there are.
- A WAITING gets the stacks that wait in this run.
- A POLL, a WAITING or a TAKE that names another run is refused as `restarted`.
- A run's name never changes, and the counts of reports made and gone are always right.

### Requests
Values are read as they were sent in a catalog entry, a HEIGHT, a POLL, a WAITING, a TAKE, an `OUTFEED n` or a FEED of one piece that's accepted. A FEED with OVERLAP is never read as one piece.

Once a request has been read, it's refused only with cause. LINENS, REPORTS, STATUS, ADVANCE, a plain WAITING and a plain OUTFEED never are.

| Request | It's refused only if |
|-|-|
| CATALOG | the open stacks lack room, or pieces are in transit. |
| HEIGHT | its linen isn't listed, or the stack that it would finish lacks room. |
| FEED | it hangs off the belt, or 1,000 loads are in transit. |
| FLUSH | the open stacks lack room. |
| `OUTFEED n` | pieces are in transit, or stacks wait. |
| POLL | it names another run, its reports are older than the latest 100,000, or it asks past the latest. |
| WAITING | it names another run. |
| TAKE | it names another run, or its stack isn't waiting. |

## What's only tested
Generated sessions compare each reply with a plain version of the server (src/model.tests), and test/run.stet runs the built server at its limits. `stet test --scripts` runs all the tests, and `stet prove` checks the proofs. These things are tested but not proved:

- That each reply shows the right values, in the right words. That includes the numbers in STATUS, ADVANCE, REPORTS and OUTFEED, the lines of LINENS, WAITING and POLL, and that a FEED's forecast allows for the downtime so far.
- The connection: reading lines, gathering a catalog's entries, timeouts and shutdown.
- Reading ADVANCE, a CATALOG's count, the pieces of an overlapping load, and requests of one word, such as FLUSH.
- Which requests are refused as `syntax` or `range`, and which code comes first when several apply to a CATALOG, a HEIGHT, an OUTFEED or a TAKE.
- That each start has a new name. It's 128 random bits, so a repeat is too unlikely to matter.
- That the stacker in a FOLDED report is the one that took the packet, the time in a STACK report that isn't a HEIGHT's, whether a short stack is called `flushed` or `displaced`, that no other command flushes the stacks, and that reports come in order of time.
- That HEIGHT has no report of its own, and that in real time the pieces that were due before it land before it.
- That a refused request changes nothing, callers that act at once, and reading the real clock.

Indexes and arithmetic that the compiler can't prove safe are checked as the server runs. If one failed during a request, it would end that connection and undo the request.
