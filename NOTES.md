# Notes

## Rules that must always hold
1. No drive is read more than once in a round.
2. A drive that has failed, or is catching up, is never read.
3. Every block that I get back has exactly the bytes last stored or published there, whichever
   drives missed a publish.
4. The oldest request that the working drives can recover, by any XOR at all, is served in the next
   round, however popular or urgent the others are. The oldest recoverable urgent one is too, unless
   that would shut the first out.
5. My request, urgent or not, is never lost, and never answered twice.
6. My request doesn't wait while idle drives and the pieces already fetched could serve it.
7. A comparison's three lines get the same number of drives, the same events, and the same
   scheduler.
8. If I set up a real mirror with a deal that the comparison gave me, and play the same events on
   it, I get that line's waits, reads and unserved requests.
9. Catching up never takes a drive from a request: a round's replies are what they'd be if the
   drives that are catching up were still failed.
10. If I restore every drive, and then only run rounds, the work ends, with every request answered
    and no drive behind.
11. If none of my requests is urgent, or all of them are, a round has the same replies and reads.
12. If I add the package as README.md says, I can release my program, with no extra steps.

## Other rules
These are the ones that neither SPEC.md nor README.md gives.

### Requests
- Only a drive's length tells the mirror that it has nothing in a row. A block that happens to be
  all zeros is read, and needed, like any other.
- A request that's refused takes no ticket.
- A round that serves nothing still counts toward a request's wait.
- A request can't be withdrawn. One that can't be recovered keeps its place and holds nobody up.
- Among the urgent requests, a block's place is that of its oldest urgent ticket, and among the
  ordinary ones, that of its oldest ordinary ticket. Once it's served, it has neither place.
- The replies for one block are in ticket order.

### Publishing
- If a publish has several of the faults that README.md lists, the reason is the first. Publishing
  no bytes is refused in the same cases, and otherwise changes nothing.
- A publish takes no round, counts as no reads, and doesn't read a drive that isn't working.
- A drive misses a row even if the published bytes equal the old ones. A data drive is never behind.

### Failing and catching up
- A failed drive keeps its bytes, so it only has to catch up on the rows that it missed. Failing it
  while it catches up keeps its progress.
- Failing a failed drive, or restoring one that hasn't failed, changes nothing.
- Catching up uses the fetched pieces where it can, and then the idle drives with the lowest
  numbers, which isn't always the fewest reads. What it reads counts as fetched for the next drive.
  A round lists those reads after the ones for its requests.
- After its last row, a drive works again as soon as the round ends.

### In a comparison
- Each line starts from the mirror's present lengths, with no drive failed or behind and nothing
  waiting. The mirror itself never changes.
- A refused comparison gives a real mirror's reason for the first event that it would refuse.
- The events are cut at each round, into stretches that include those before the first round and
  after the last. A data drive's *demand* is the number of its different blocks that are asked for
  in each stretch, added up. So repeats, urgent or not, count once within a stretch, and again in a
  later one.
- The *candidates* for a copy are the data drives that have any bytes after the last event, or all
  of them if none has.
- `copies` lists the candidates by demand, highest first, with ties to the lower drive number. It
  deals the spare drives, in order of their numbers, round and round that list.
- `planned` first gives each candidate one spare drive, just as `copies` does, but only if there are
  enough for all of them. Each spare drive that's left then goes, in order, to the candidate with
  the highest demand per drive that holds it so far, counting the data drive itself. Those shares
  are compared exactly, and a tie goes to the lower drive number.
