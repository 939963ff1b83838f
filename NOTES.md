# Notes

## Rules that must always hold
1. No drive is read more than once in a round.
2. A drive that has failed, or is catching up, is never read.
3. Every block that I get back has exactly the bytes last stored or published there, whichever
   drives missed a publish.
4. The oldest request that the working drives can recover, by any XOR at all, is served in the next
   round, however popular or urgent the others are. The oldest recoverable urgent one is too, unless
   that would shut the first out.
5. My request, urgent or not, is never lost, and never answered twice.
6. My request doesn't wait while idle drives and the pieces already fetched could serve it.
7. A comparison's three lines get the same number of drives, the same events, and the same
   scheduler.
8. If I set up a real mirror with a deal that the comparison gave me, and play the same events on
   it, I get that line's waits, reads and unserved requests.
9. Catching up never takes a drive from a request: a round's replies are what they'd be if the
   drives that are catching up were still failed.
10. If I restore every drive, and then only run rounds, the work ends, with every request answered
    and no drive behind.
11. If none of my requests is urgent, or all of them are, a round has the same replies and reads:
    those of a mirror that knows nothing of urgency.
12. If I add the package as README.md says, I can release my program, with no extra steps.

## Other rules
- A drive's last block may be short, and comes back at its own length.
- Only a drive's length tells the mirror that it has nothing in a row. A block that happens to be
  all zeros is read, and needed, like any other.
- A failed drive keeps its bytes, so it only has to catch up on the rows that it missed. Failing a
  failed drive, or restoring one that hasn't failed, changes nothing.
- One fetch answers everyone who waits for a block, with parity or with copies.
- A request that can't be recovered keeps its place and holds nobody up. It can be served once
  enough drives are restored.
- A request can't be withdrawn.
- A request's wait counts the round that serves it, so the shortest is 1. A round that serves
  nothing still counts.
- A request for a block that isn't stored is refused, and takes no ticket.

### Urgent requests
- A request is ordinary unless I mark it urgent as I make it. Both kinds take their tickets from one
  series, are refused in the same cases, and have their waits counted in the same way.
- The oldest request and the oldest urgent one get the groups that they'd get if nobody else were
  waiting. No other ordinary request goes ahead of an urgent one.
- One ordinary request a round chooses ahead of the other ordinary ones. That's the oldest of all,
  if it chooses after the oldest urgent one, or nothing urgent can be recovered. Otherwise it's the
  oldest recoverable one that's left once the urgent ones have chosen.
- Among the urgent requests, a block's place is that of its oldest urgent ticket, and among the
  ordinary ones, that of its oldest ordinary ticket. One fetch answers both kinds, in ticket order.
- A request stays urgent until it's answered, through any failures and publishes. Once a block has
  been served, a later request for it is ordinary unless I mark that one too.
- A round's cost doesn't grow with the number of requests that wait, of either kind.

### Publishing
- A publish is refused, and changes nothing, if its drive isn't a data drive, if that has failed, or
  if its position is negative or past the drive's length. The reason is the first of those that
  applies. Otherwise, publishing no bytes succeeds and changes nothing.
- It takes no round, counts as no reads, and neither reads nor changes a drive that isn't working.
- Waiting requests keep their tickets, places and waits. A reply has the block as it stands in the
  round that serves it, and doesn't change afterward.
- A parity drive that includes the data drive, and isn't working, misses each row that the bytes
  fall in, even if they equal the old ones. A row that's missed twice counts once. A data drive is
  never behind.

### Catching up
- A drive that's restored while it's behind is *catching up*. It doesn't count as working, so it
  misses further publishes. Failing it again stops the catching up, and keeps its progress.
- After a round has chosen its requests' groups, each drive that's catching up, lowest number first,
  tries its lowest missed row and no other. It gets that row if any XOR of the idle working drives
  and the pieces already fetched gives its piece. If not, nothing is read for it.
- It uses the fetched pieces where it can, and then the idle drives with the lowest numbers, which
  isn't always the fewest reads. What it reads counts as fetched for the next drive.
- A round lists those reads after the ones for its requests.
- After its last row, a drive works again as soon as the round ends.
- A mirror has work if the next round would serve a request or catch up a row.

### In a comparison
- Each line starts from the mirror's present lengths, with no drive failed or behind and nothing
  waiting, and fails the same drive numbers. After the last event, it runs until it has no work.
- An urgent request is urgent on all three lines, and counts like any other in the waits.
- Requests that can't be recovered by the end are counted as unserved, and are left out of the
  waits.
- Copies fall behind and catch up just as parity does, and a line's reads and rounds include that.
- A comparison is refused if a real mirror would refuse any of its events at that point, with that
  mirror's reason for the first. It never changes the mirror.
- "The same space" means the same number of drives, and a copy is of a whole data drive.
- The events are cut at each round, into stretches that include those before the first round and
  after the last. A data drive's *demand* is the number of its different blocks that are asked for
  in each stretch, added up. So repeats, urgent or not, count once within a stretch, and again in a
  later one.
- The *candidates* for a copy are the data drives that have any bytes after the last event, or all
  of them if none has.
- `copies` lists the candidates by demand, highest first, with ties to the lower drive number. It
  deals the spare drives, in order of their numbers, round and round that list.
- `planned` first gives each candidate one spare drive, just as `copies` does, but only if there are
  enough for all of them. Each spare drive that's left then goes, in order, to the candidate with
  the highest demand per drive that holds it so far, counting the data drive itself. Those shares
  are compared exactly, and a tie goes to the lower drive number.
- A *deal* says which data drive each spare drive copies, in order. With no spare drives, both deals
  are empty. The table doesn't show them.
