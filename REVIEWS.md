# Reviews

## 2027-01-09, at 5645c1b
I found two bugs, both where urgent and ordinary requests mix. I saw no wrong byte, no lost or
repeated reply, and no drive read twice.

### Bugs
**1. Marking requests urgent can make them wait far longer than leaving them ordinary.**
- *Input:* `Layout.grid(3, 3)`, with data drives of one length and none failed. Before each of 1,000
  rounds, make six requests, each for a row that nobody has asked for, on drives 5, 6, 1, 5, 3 and
  1, in that order. The one for drive 3 is ordinary, and the other five are urgent. Then run rounds
  until there's no work.
- *Right answer:* the urgent requests are served at once, or nearly. Each waits 1 round if none of
  the six is urgent, if all are, or if the ordinary one is never made. So the mirror can keep up
  with this load, and still serve the oldest in every round. The ticket has ordinary requests share
  what's left over, and the only price that NOTES.md gives for serving the oldest is that urgency
  sometimes "makes no difference".
- *What it did:* the urgent requests waited 57.1 rounds on average, and up to 126. Over 10,000
  rounds, that's 563.3 and 1,251, so they fall ever further behind.
- *In a single round:* on `simplex(3)`, ask for row 0 of drive 1, and then urgently for rows 1, 2
  and 3 of drive 0. Row 3 waits 2 rounds, but with none urgent, all four wait 1. On `grid(12, 4)`,
  ask for row 0 of drive 0, and then urgently for row d + 1 of each data drive d. Round 1 serves 36
  of those 49, but 48 with none urgent.

**2. README.md's numbers for what a round serves are false once some requests are urgent.**
- *Input:* on `simplex(3)`, with drives of one length, ask urgently for rows 0, 1 and 2 of drive 0,
  and then ordinarily for row 3 of drive 1.
- *Right answer:* README.md says that "`simplex(3)` serves any 4 requests in one round", and makes
  no exception. The ticket's order seems to call for what the program does here, so it may be the
  sentence that's wrong.
- *What it did:* it served 3. So did 117 of the 1,296 ways to order and mark 4 requests for
  different rows. With marks, `simplex(4)` serves all of 8 in 80% of the ways, where README.md says
  97%. It still never serves fewer than 6.

### For the owner to decide
These follow README.md and NOTES.md, but could hurt a user.
- **An urgent request can still wait out a whole rush,** since the oldest request wins (the open
  question in NOTES.md). On `grid(12, 4)` with drives 0 and 48 failed, one behind 4,000 requests for
  drive 0 waited 4,001 rounds. That isn't only where a round serves one block, as both pages
  suggest. On `simplex(2)` with drive 2 failed, and 4,000 requests for each data drive made in turn,
  rounds served two blocks each, and an urgent one for drive 0 waited 4,001 too.
- **A drive that's one row behind protects none of its rows.** On `simplex(2)` with 1,000 rows, fail
  drive 2, publish one byte to drive 0, restore drive 2, and fail drive 1 before the next round.
  None of drive 1's blocks can be recovered, though the parity is right for 999 of them. Drive 2
  can't catch up either, until drive 1 is back.
- **Catching up can stall while most drives are idle,** though README.md only warns of a mirror with
  none. On `grid(12, 4)`, drive 48 stayed one row behind for all 5,000 rounds of a rush on drive 0,
  in which no round read more than 12 of the 64 drives. On `simplex(2)` with no requests at all, a
  drive that was one row behind still was after 1,000 rounds, with a byte published to another row
  before each.
- **`mirror.rows` panics if it's given a parity drive's number,** where `rows_behind` and the
  mirror's other calls refuse a bad drive with an error.

### What I tried
All of it was from a separate project, which added the package as README.md says.
- README.md's examples and the demo, which print what it shows.
- 6,000 random runs of requests, urgent ones, publishes and failures, on up to 64 drives that are
  uneven or empty, against a model of my own. That checked the bytes, waits, reads and missed rows,
  rules 8, 9 and 11 of NOTES.md, and each line's mean and percentiles.
- Every order and marking of 4 requests on `simplex(3)`, and of 8 on `simplex(4)`, and millions of
  samples with shared rows and uneven drives. With nothing urgent, README.md's numbers held.
- Steady loads with and without their urgent marks, and every set of up to 4 failed drives on three
  small grids and `simplex(3)`, and up to 10 on `simplex(4)`.
- The largest block size, and the largest and smallest Int as a drive, row, position or layout size.
- Queues of half a million and of 4 million: stuck behind failed drives, on drives that keep
  growing, and in comparisons. Also a million requests for eight 16 MiB blocks, and 57 drives
  catching up at once. The average round cost no more with the longer queue, though single rounds
  took up to 10 ms with it. The slowest load was whole drives asked for in row order, on 48 or 63
  data drives of different lengths with a few failed, at about 7 µs a request.

## 2027-01-09, at 3f427b3
This second review is of the same code, and looks where the first didn't. I found two more bugs, and
again no wrong byte.

### Bugs
**1. A program that uses a `Mirror` can't be released.**
- *Input:* make a project with `stet new . tool`, and empty its src/ and test/. Add the package with
  `stet add path/to/batchcode mirror/batchcode`, save README.md's first example unchanged as
  src/main.stet, and run `stet release`. This was with stet 20270105-b000e3838.
- *Right answer:* it's released. SPEC.md asks for "a package that other programs import", these are
  README.md's steps, and the example has no claims of its own. `stet build` works and prints what
  README.md shows, but a build isn't for shipping.
- *What it did:* after about a minute, it printed "release: FAILED: 4 claims aren't proved", and
  built nothing. All four are the package's: src/recovery.stet:331 and 340, src/mixing.stet:142 and
  src/proofs/scheduler.stet:85. For each, the search reached its limit. The caller's `stet prove`
  fails on the same four, and so does the release of a program that just makes one request and runs
  one round. One that only uses `Layout.simplex` is released.
- *What didn't help:* an empty cache, `--thorough`, copying this project's proofs/found/ to the
  caller, or first running `stet prove deps`, which passes. In this project, `stet prove`,
  `stet release` and a release of the demo all pass. I don't know whether the package or the
  toolchain is at fault.

**2. Urgent requests can slow the ordinary ones far more than README.md says.**
- *Input:* `simplex(4)`, with drives of one length and none failed. Before each of 1,000 rounds,
  make 16 urgent requests for drive 0, and then an ordinary one for drive 1, each for a row that
  nobody has asked for.
- *Right answer:* README.md says that "a stream of urgent requests can slow the ordinary ones to one
  block a round, but can't stop them", which would serve all 1,000. The ticket and NOTES.md seem to
  call for what the program does here, so it may be the sentence that's wrong.
- *What it did:* it served 470 of them in those rounds, and none at all in 765 of the rounds. With
  79 urgent requests a round, it served 100. After a burst of 4,000 urgent requests for drive 0, an
  ordinary one for drive 1 waited 501 rounds. Without the marks, each of these waits 1.

### For the owner to decide
These follow README.md and NOTES.md, but could hurt a user.
- **Copies can get far more space than parity, or less, if the drives differ in length.** SPEC.md
  compares "the same space", which NOTES.md takes to mean the same number of drives. On
  `grid(12, 4)`, give drive 0 4,000 blocks and the others 10 each, and compare a request for each of
  drive 0's. The spare drives hold 8,140 blocks for `parity`, 4,150 for `copies` and 64,000 for
  `planned`. The mean waits are 667.2, 1,000.5 and 118.1, and the table says nothing of the space.
- **A custom layout's shortfall "now and then" can be in every round.** Take
  `Layout.custom(6, [[0, 1, 3, 4], [0, 1, 2, 3, 5], [0, 2, 4, 5], [4, 5]])`, which lists 3 separate
  groups for drive 0, and ask for 3 new rows of that drive before each of 1,000 rounds. With drives
  of one length, each waits 1. With drive 2 empty, which should only help, rounds serve 2, and the
  mean wait is 251. Such cases are rare: 28 of 400,000 random layouts with some drives empty.

### What I tried
The callers were separate projects, which added the package as README.md says.
- Releasing and proving callers, as in bug 1, and streams and bursts of urgent requests.
- Blocks from 255 bytes to just over 2 MiB, on uneven drives, with failures and publishes. Four
  copies of each mirror ran on threads at once, kept replies, edited copies of them, and published
  their bytes back. All 681,457 replies had the right bytes, and no kept one changed.
- README.md's numbers, with nothing urgent, which held. That was every 4 requests on `simplex(3)`
  with up to 6 rows a drive, 177 million sets of 8 on `simplex(4)` with shared rows, longer queues,
  and a rush for one drive on 100,000 uneven simplexes and grids.
- Every steady load of 8 ordinary requests a round on `simplex(4)`, and samples of 16 and 32 on
  `simplex(5)` and `simplex(6)`. None fell behind. On small layouts, no brief outage left a lasting
  queue, and no load that fell behind kept up once a drive had failed.
- The benchmarks, whose times for serving and whose peak memory are close to README.md's. Appending
  a byte to a 256 MiB drive took up to 10 ms the first time, and added little to the peak.
- Dense custom parities with every data drive failed. The slowest, with 31 lengths, took 18 µs a
  request.
