# batchcode
This Stet package is for a download mirror on which everyone wants blocks from the same drive. It
serves several of them at once, by XORing pieces from drives that would otherwise sit idle. It also
compares the waits with those of plain copies on as many drives.

**The drives are simulated in memory.** The package reads no disk and saves nothing, and it counts
time in rounds.

You give a mirror the bytes of its *data drives*, and a *layout* that says which XORs of them its
other drives hold. Those are its *parity* or *spare* drives. Drives are numbered from 0, with the
data drives first.

- A **block** is what you ask for. Each data drive is cut into blocks of a size that you choose. Its
  last block may be short, and comes back at its own length.
- A **row** is a block's position on its drive, from 0. A parity drive's *piece* of a row is the XOR
  of its data drives' blocks in that row.
- A **round** is one step of time, in which each drive can read one piece. A request's *wait* is the
  number of rounds until it's served, counting that one, so the shortest is 1.
- A **group** is a set of drives whose pieces XOR to a block. A block can be *recovered* if it has a
  group whose drives all work.
- A **ticket** is the number that you get for a request, and its reply has the same one. Tickets
  count up from 0.

With data drives `a`, `b` and `c`, four parity drives can hold `a^b`, `a^c`, `b^c` and `a^b^c`.
A block of `a` can then come from any of four separate groups: `a` itself, `b` with `a^b`, `c` with
`a^c`, or `b^c` with `a^b^c`. So one round can serve four of `a`'s blocks. Plain copies, spread
evenly over the same seven drives, serve three at most.

## Using it
Make a project, and add this folder to it:

```sh
stet new my_mirror tool empty
cd my_mirror
stet add path/to/batchcode mirror/batchcode
```

Replace its src/main.stet with this program, and run `stet run`. The program sets up those seven
drives, fails the popular one, and still serves three of its blocks in the first round.

```stet
import mirror/batchcode { Block, Event, Layout, Mirror }

fn main() {
  // The bytes of three data drives, which are cut into blocks of 4.
  data = ["new release, out", "the old handbook", "last week's logs"].map(text => copy text.bytes)
  var mirror = Mirror.new(Layout.simplex(3), 4, data)

  mirror.fail_drive(0)
  for row in 0..4 { _ = mirror.request(Block { drive: 0, row }) }
  while mirror.has_work() {
    for reply in mirror.serve_round().replies {
      text = reply.bytes.utf8_lossy()
      Console.print("'{text}' from drives {reply.group()}, waited {reply.waited}")
    }
  }

  // A comparison starts afresh, with every drive working.
  rush = List.filled_by(4, row => Event.request(Block { drive: 0, row }))
  Console.print(mirror.compare(rush).table())
}
```
```text
'new ' from drives [1, 3], waited 1
'rele' from drives [2, 4], waited 1
'ase,' from drives [5, 6], waited 1
' out' from drives [1, 3], waited 2
         served  unserved  mean wait  99th  longest  drive reads
parity        4         0        1.0     1        1            7
copies        4         0        1.3     2        2            4
planned       4         0        1.3     2        2            4
```

The table at the end is explained under "Parity or copies?". To ship your program, run
`stet release`. The first release takes a few minutes, since it proves the package's claims that
your program needs.

The other examples on this page aren't whole programs. To run one, keep the `import` line above, and
put the example inside `fn main() { … }`.

| Call | What it does |
|-|-|
| `Layout.simplex(k)` | Stores every XOR of k data drives, on 2^k - 1 drives in all. Each block has 2^(k - 1) separate groups. |
| `Layout.grid(width, height)` | Adds a parity drive for each line of a grid of data drives. Each block has 3 separate groups. |
| `Layout.custom(k, parities)` | Adds a drive for each list of data drives to XOR. |
| `layout.separate_groups(drive)` | Lists a data drive's separate groups. |
| `layout.sources(drive)` | Lists the data drives whose XOR a drive stores. |
| `Mirror.new(layout, block_size, data)` | Stores the data and its parity. The drives may differ in length. |
| `request(block)` | Queues a request, and returns the ticket that its reply will have. |
| `request(block, :urgent)` | Does the same, for a request that goes ahead of the ordinary ones. |
| `publish(drive, position, bytes)` | Overwrites a data drive from a byte position on, and grows it if the bytes run past its end. |
| `serve_round()` | Runs a round, and returns its `reads`, its `replies` and the rows that `caught_up`. |
| `has_work()`, `waiting()` | Say whether a round would serve a request or catch up a row, and how many requests are unanswered. |
| `fail_drive(n)`, `restore_drive(n)` | Take a drive out of use, and put it back. |
| `rows(n)` | Says how many blocks a data drive has, even if it has failed. It refuses any other number, as `publish` does. |
| `rows_behind(n)` | Says how many different rows a drive has missed. |
| `can_recover(block)` | Says whether any XOR of the working drives gives the block. |
| `compare(events)` | Plays requests, publishes, failures and rounds on this layout and on two deals of plain copies with as many drives. Returns the waits of all three, and the two deals. |

A reply has its `ticket`, its `block`, that block's `bytes` and the rounds that it `waited`, and
`group()` lists the drives that it came from.

Each of a mirror's calls refuses a wrong drive with a `MirrorError`, and so do `separate_groups` and
`sources`.

Past its end, a short drive counts as zeros, so no group needs it there, even if it has failed. Once
`b` has ended, `a^b` is as good as a copy of `a`.

## Urgent requests
A round serves urgent requests ahead of the ordinary ones, apart from the oldest request of all.

```stet
// Drive 2 holds the XOR of drives 0 and 1. So while all three work, a round can serve two blocks
// of drive 0, urgent or not.
data = ["the big release fix!", "the handbook, vol. 1"].map(text => copy text.bytes)
var mirror = Mirror.new(Layout.simplex(2), 4, data)
for row in 0..4 { _ = mirror.request(Block { drive: 0, row }) }
_ = mirror.request(Block { drive: 0, row: 4 }, :urgent)

while mirror.has_work() {
  for reply in mirror.serve_round().replies {
    Console.print("ticket {reply.ticket}: '{reply.bytes.utf8_lossy()}', waited {reply.waited}")
  }
}
```
```text
ticket 4: 'fix!', waited 1
ticket 0: 'the ', waited 1
ticket 1: 'big ', waited 2
ticket 2: 'rele', waited 2
ticket 3: 'ase ', waited 3
```

**The oldest request that can be recovered is still served in every round, even if it's ordinary.**
It chooses just after the oldest urgent request, or just before, if that one's group would leave it
with none. Either kind of request can still wait a long time, as "Limits" shows.

## Publishing
You can publish while the mirror serves. Waiting requests keep their tickets and places, and get
each block as it stands in the round that serves them. Working parity drives are updated at once.
One that isn't working misses those rows, and once it's restored, it catches up a row at a time.

```stet
// Drive 2 holds the XOR of drives 0 and 1.
data = ["release 1.0", "the handbook"].map(text => copy text.bytes)
var mirror = Mirror.new(Layout.simplex(2), 4, data)
_ = mirror.request(Block { drive: 0, row: 2 })

mirror.fail_drive(2)
mirror.publish(0, 8, "2.0, out")
Console.print("drive 2 is {mirror.rows_behind(2)} rows behind")

mirror.restore_drive(2)
while mirror.has_work() {
  round = mirror.serve_round()
  for reply in round.replies {
    Console.print("round {round.number} served '{reply.bytes.utf8_lossy()}'")
  }

  for each in round.caught_up {
    Console.print("round {round.number} caught up row {each.row} of drive {each.drive}")
  }
}
```
```text
drive 2 is 2 rows behind
round 1 served '2.0,'
round 1 caught up row 2 of drive 2
round 2 caught up row 3 of drive 2
```

A drive that's catching up isn't read, and misses further publishes too. It never takes a drive from
a request.

A publish is refused if its drive isn't a data drive or has failed, or if its position is negative
or past the drive's length.

## How a round is chosen
Each step gets the drives and fetched pieces that are left, and leaves out the requests that can't
be recovered.

1. The oldest urgent request takes whichever drives it needs. But if its group would leave the
   oldest request of all with none, those two go the other way round.
2. The oldest request of all chooses next, if it hasn't been served yet, even if it's ordinary.
3. The other urgent requests follow:
   - Each data drive that's still idle serves its own oldest one.
   - The remaining drives go to the remaining ones, oldest first.
   - Those that were passed over are served if the pieces already fetched make that possible.
4. The other ordinary requests follow in the same way. One ordinary request a round chooses early,
   so if none chose in step 2, the oldest of these chooses first.
5. Each drive that's catching up, lowest number first, gets its lowest missed row if the idle drives
   and the fetched pieces can give it.

One fetch answers everyone who waits for the same block, urgent or not.

## Parity or copies?
A comparison plays a list of events three times, with the spare drives filled in three ways. Each
way is a *line* of its table.

| Line | What the spare drives hold |
|-|-|
| `parity` | What this mirror's layout stores. |
| `copies` | Copies of whole data drives, dealt evenly, for an operator who doesn't know what will be popular. Any left over go to the drives in most demand. |
| `planned` | Copies for an operator who does know. Each data drive gets one, if there are enough for all, and the rest follow the demand. |

NOTES.md has the exact rules, and says how demand is counted.

### Reading a comparison
Each event stands for one of a mirror's calls. They are `Event.request(block)`,
`Event.urgent_request(block)`, `Event.publish(drive, position, Frozen.of(bytes))`,
`Event.fail_drive(n)`, `Event.restore_drive(n)` and `Event.serve_round`. After the last one, rounds
go on until there's no work.

```stet
data = ["the big release fix!", "the handbook, vol. 1"].map(text => copy text.bytes)
mirror = Mirror.new(Layout.simplex(2), 4, data)
rush = List.filled_by(5, row => Event.request(Block { drive: 0, row }))
comparison = mirror.compare(rush)

outcome = comparison.parity
waits = outcome.waits
Console.print("{waits.served()} served in {outcome.rounds} rounds, by {outcome.reads} reads")
if waits.mean() is some(mean) and waits.percentile(50) is some(median) {
  Console.print("the mean wait is {mean}, and the median is {median}")
}

// This is the layout that the planned line had, which you can give to Mirror.new.
layout = Layout.custom(2, comparison.planned_deal.map(drive => [drive]))
Console.print("the plan makes drive 2 a copy of {layout.sources(2)}")
```
```text
5 served in 3 rounds, by 7 reads
the mean wait is 1.8, and the median is 2
the plan makes drive 2 a copy of [0]
```

A comparison's `parity`, `copies` and `planned` are each an `Outcome`, and `table()` returns all
three as text. Its `copies_deal` and `planned_deal` list the data drive that each spare drive
copies, in order.

| In an outcome | What it says |
|-|-|
| `rounds` | How many rounds ran, including those after the last event. |
| `reads` | How many pieces were read, for requests and for catching up. |
| `unserved` | How many requests couldn't be recovered by the end. The waits leave these out. |
| `waits.served()` | How many requests were served. If none was, the next three return `none`. |
| `waits.mean()` | The mean wait, in rounds. |
| `waits.percentile(p)` | The shortest wait that at least p percent of the served requests didn't exceed. **It panics unless p is from 1 to 100.** |
| `waits.longest()` | The longest wait. |

Always look at `unserved` too. With too few spare drives to copy every data drive, a plan may give
them all to the favorite. It can then have the lowest mean wait, and be the only line that loses a
failed drive's blocks.

### Which one wins
In this folder, `stet build demo/main.stet -o tmp/demo && tmp/demo` plays five days on 15 drives, 4
of them data. No request is urgent.

| Mean wait, in rounds | `parity` | `copies` | `planned` |
|-|-:|-:|-:|
| Release day: 7 requests a round, most for one drive | 1.0 | 43.9 | 1.0 |
| The same, with that drive and one other failed | 12.4 | 181.8 | 1.0 |
| No favorite: 11 requests a round, spread evenly | 45.1 | 1.2 | 1.2 |
| 7 requests a round, and a new favorite every 75 rounds | 1.0 | 17.3 | 17.3 |
| Release day, published while a spare drive is down | 1.0 | 89.8 | 1.0 |

- **Parity wins when the favorite changes,** or you can't tell which drive it will be. The same
  spare drives help whichever one is busy.
- **Planned copies win when you know the favorite, and it lasts.** On release day they match parity
  with fewer reads, and they beat it once the two drives have failed.
- **Evenly dealt copies win under a heavy load with no favorite,** where a plan does no better.
  A group takes two drives where a copy takes one, so parity falls behind. They also beat a plan
  when a sudden rush is for drives that are otherwise quiet.

On the last day, the even deal leaves the favorite's drives no idle round, so the copy that missed
the release is of no use until the rush is over.

## Limits
### Size
- **A layout has at most 64 drives,** because a set of drives is one machine word. For more, use
  several mirrors.
- **Every drive has to fit in memory,** parity included.

### How many requests a round serves
**The choice is greedy, so a round doesn't always serve the most that it could.** These counts are
for a mirror whose drives all work, with no other request waiting.

- `simplex(3)` serves any 4 requests in one round, if none is urgent or all are. If just some are
  urgent, it may serve only 3.
- `simplex(4)` serves 8 requests for one drive, whichever are urgent, if the drives are of one
  length.
- If none is urgent or all are, `simplex(4)` serves all of 8 requests for a mix of drives in 97% of
  orders, and never fewer than 6. That's for different rows, on drives of one length. If just some
  are urgent, it serves all 8 less often.
- If the drives are of one length, a rush for one of them gets as many blocks a round as
  `separate_groups` lists.
- **On a custom layout whose drives differ in length, a rush may get fewer in every round.**
  `Layout.custom(6, [[0, 1, 3, 4], [0, 1, 2, 3, 5], [0, 2, 4, 5], [4, 5]])` lists 3 separate groups
  for drive 0. If drive 2 is empty, each round serves only 2 of its blocks, so 3 new requests a
  round fall ever further behind.

### Urgency
- **An ordinary request can wait until every older request has been served,** of either kind, and
  till then a round may serve no ordinary one at all. At worst, that's one round for each request
  that's waiting when you make it, and one for itself, not counting the rounds in which it can't be
  recovered. Later requests can't take it past that. On `simplex(4)`, an ordinary request for drive
  1 waits 501 rounds behind 4,000 urgent ones for different blocks of drive 0.
- **An urgent request can wait out a whole rush too,** even where rounds serve several blocks, since
  each round's oldest request may take a drive that it can't do without. On `simplex(2)` with drive
  2 failed, ask for 4,000 blocks of each data drive in turn. Every round serves two, and an urgent
  request for drive 0 that's made after them still waits 4,001 rounds.
- **Urgency can lower how many requests a round serves,** since an urgent request's group may take
  drives that have requests of their own. On `grid(12, 4)`, ask for a block of drive 0, and then for
  one of each data drive, all in different rows. The next round serves 48 of those 49, but 46 if all
  but the first are urgent.

### Catching up
- **A drive that's one row behind protects none of its rows,** since it isn't read until it has
  caught up. It may also be unable to catch up while one of its data drives has failed.
- **Catching up can stall indefinitely, even while most drives are idle.** On `grid(3, 3)`, a rush
  for drive 0 reads 4 of the 15 drives a round, but keeps drive 9 from catching up a row that needs
  drive 0. And a drive only gains one row a round, so if it misses another row before each round,
  it stays behind, even with no requests at all.

### Comparing
- **The same number of drives can be very different amounts of space,** if the data drives differ in
  length. The three lines get the same number, and the table says nothing of space. Put 4,000 blocks
  on drive 0 of `grid(12, 4)`, and 10 on each other data drive. After a rush for drive 0, the spare
  drives hold 8,140 blocks for `parity`, 4,150 for `copies` and 64,000 for `planned`.
- **Copies whose rows are striped over the spare drives aren't compared,** and may do better than
  any of the three.
- **`percentile` only takes 1 to 100,** and panics if it's given any other number.

## Speed and memory
bench/release_day.stet serves 2 million requests for 4 KiB blocks from each of three mirrors, with
rushes and failed drives, to a caller who reads every byte. These times are from four cores of
a shared EPYC server, and are about a third longer when it's busy.

| Mirror | Drives | Store | Serve | Compare |
|-|-:|-:|-:|-:|
| `simplex(4)` | 15 of 64 MiB | 30 ms | 0.8 s | 90 ms |
| `simplex(6)` | 63 of 16 MiB | 30 ms | 0.8 s | 85 ms |
| `grid(12, 4)` | 64 of 16 MiB | 35 ms | 1.1 s | 130 ms |

- Most of serving is spent waiting for the pieces to come from memory. A round's cost doesn't grow
  with the queue: with 8-byte blocks and a million requests waiting, bench/main.stet measures 0.2
  to 0.3 µs a request, or 0.8 µs if 48 data drives all differ in length. With half of them urgent,
  those are 0.3 and 1.1 µs.
- A mirror's first urgent request sets up a second index, of up to 16 bytes for each stored block.
  From then on, a publish that grows a drive has to update both.
- On average, a publish's cost doesn't grow with the stored data or the queue. On `simplex(4)`,
  bench/publish.stet appends a 4 KiB block in 7 µs, and an 8-byte one in 0.4 µs with a million
  requests waiting. That takes 7 µs if 48 data drives all differ in length. A 4 KiB row catches up
  in 2 µs. While it runs, a publish holds one more copy of its bytes.
- `Mirror.new` and a long `compare` use several cores, and a round uses one.
- The peak is about 1,100 MiB, of which 1,024 are the drives and 70 are the caller's events.
- A mirror keeps a buffer for each block of its busiest round, and fills them again in later rounds.
  You can keep a reply for as long as you like, but one that you still hold at the next round costs
  an extra copy.

## What's proved
A rule that's proved is checked by the compiler for every input, and one that's only tested has been
tried on some. These hold for every layout, for drives of any lengths, and whatever has been
requested or published, or has failed. The claims are in src/mirror.stet and proved.stet, and `stet
prove --list-claims` lists them.

**Reads**
- A round reads no drive twice, and never reads one that has failed or is catching up. The reads
  that it reports are the ones that it makes, and they include every piece of each reply's group.
- A request's group only has working drives, and two groups only share a drive if they need the same
  piece from it. That holds in a comparison's rounds too (the claim is in src/plan.stet).

**Replies**
- A request is accepted exactly if its block is stored, and it gets a new ticket.
- `rows` counts the blocks that a data drive stores, and refuses any other number. It can't panic.
- A reply has the block that its ticket asked for, with exactly the bytes last stored or published
  there, whichever drives missed a publish, and the number of rounds that it waited.
- A request waits until it gets one reply, and never gets another.

**Who is served**
- The oldest request that any XOR of the working drives can recover is served in the next round,
  whichever requests are urgent.
- So is the oldest urgent one that they can recover, unless each of its groups needs a drive that
  isn't working, or one that the round gave to the oldest request. Which of those two chooses first
  is only tested.
- A request keeps the urgency that it was made with.
- An urgent request is only left waiting if each of its groups needs a drive that isn't working, or
  one that the round gave to another urgent request or to the oldest request.
- A round leaves no request waiting that its idle drives and fetched pieces could have served. Here,
  a drive that was only read for catching up counts as idle.
- `can_recover` is true exactly if some XOR of the working drives gives the block.
- `has_work` is true exactly if the next round serves a request or catches up a row.

**Publishing and catching up**
- A publish is refused in just the cases under "Publishing", and then changes nothing. Otherwise it
  changes just the bytes that it's given. Waiting requests keep their tickets and waits.
- A publish doesn't change a drive that isn't working. If that drive's XOR includes the one that you
  publish to, it misses just the rows that the bytes fall in.
- A drive works exactly if it hasn't failed and has no missed rows.
- In a round, a drive that's catching up gets its lowest missed row, unless the drives left idle and
  the fetched pieces can't give it. No other row catches up, and `caught_up` lists just those that
  did.

**Ending**
- A round always ends. It can't panic, unless the number of rounds overflows an Int.
- If you restore every drive, and then run rounds while there's work, that ends, with no request
  waiting and no drive behind.
- A comparison always ends. It can't panic, unless its events grow a drive past 2^56 bytes.

**Comparing** (most of these claims are in src/comparison.stet and src/deals.stet)
- A comparison is refused exactly if an event names a block or a drive that doesn't exist at that
  point, or is a publish that a real mirror would refuse.
- On each line, the served and unserved requests add up to those that were made.
- The three lines come from playing the same events, in the same way, on the same number of drives.
  The deals that you're given are the ones that were played.
- The demands and both deals follow the rules in NOTES.md, ties included.
- No copy is of a drive that's empty after the last event, unless every data drive is.
- If there are enough spare drives, both deals copy every data drive that isn't empty.

### Where the proofs stop
- Nothing limits how many drives a group takes, even one for the oldest request. So it isn't proved
  how many requests a round serves, or that urgency shortens a wait. It can lengthen one.
- Of a mirror's calls, only `serve_round`, `compare` and `rows` are proved not to panic. The rules
  for the others, such as `request` and `publish`, hold whenever they return. Running out of memory
  isn't covered.
- The rules for reads are about calls of `Drives.read`, the only function that gives out a drive's
  bytes. No claim would notice a second way to get them. So src/mirror.tests spoils every piece that
  a round didn't read, and the drives that miss a publish, and expects the same results.

### What's only tested
- A program that uses the package can be released. slow/release.sh releases this page's examples,
  and a program that makes every call. The gate doesn't run it, since it takes several minutes.
- `simplex`, `grid` and `custom` store the combinations that they say, and `separate_groups` lists
  as many groups as the table gives.
- How many requests a round serves, and the other examples under "Limits".
- The longest that a request can wait, though that follows from the oldest being served.
- No drive is read for a row that it has no bytes in, and nothing is read for a missed row that the
  round can't catch up.
- A round's replies are exactly those of a mirror whose catching-up drives are still failed.
- The oldest request and the oldest urgent one get the groups that they'd get if nobody else were
  waiting. If every request is urgent, the rounds are the same as if none were.
- Lower drives catch up first, and `rows_behind` counts each missed row once.
- Which reason a refusal gives.
- Each line of a comparison has the waits, reads and unserved requests of a real mirror that's set
  up with that layout or deal, and given the same events.
- The means, the percentiles and the printed table.
- Which groups a round picks, the order in which urgent requests choose, and the order of its reads
  and replies. These are compared with a plain version of the mirror, in tests/plain_mirror.tests.

tests/rules.tests also tries the rules of a round against a plain list of requests and a search of
every XOR, on random layouts with failing drives, publishes and urgent requests.
