# Notes

## Open questions about the spec
None.

## Rules that must always hold
1. No drive is read more than once in a round.
2. A failed drive is never read.
3. Every block that I get back is byte for byte the one that was stored.
4. The oldest request that the working drives can recover, by any XOR at all, is served in the next
   round, however popular the others are.
5. My request is never lost, and never answered twice.
6. My request doesn't wait while idle drives and the pieces already fetched could serve it.
7. A comparison's three lines get the same number of drives, the same requests and failures, and the
   same scheduler.
8. If I set up a real mirror with a deal that the comparison gave me, and play the same events on
   it, I get that line's waits, reads and unserved requests.

## Other rules
- A mirror's data can't be changed once it's stored.
- A drive's last block may be short, and comes back at its own length.
- Only a drive's length tells the mirror that it has nothing in a row. A block that happens to be
  all zeros is read, and needed, like any other.
- A failed drive keeps its bytes, so it needs no rebuilding when it's restored. Failing a failed
  drive, or restoring a working one, changes nothing.
- One fetch answers everyone who waits for a block, with parity or with copies.
- A request that can't be recovered keeps its place and holds nobody up. It can be served once
  enough drives are restored.
- A request can't be withdrawn.
- A request's wait counts the round that serves it, so the shortest is 1. A round that serves
  nothing still counts.
- A request for a block that isn't stored is refused, and takes no ticket.

### In a comparison
- Each line starts with every drive working and nothing waiting, and fails the same drive numbers.
  Requests that can't be recovered by the end are counted as unserved, and are left out of the waits.
- "The same space" means the same number of drives, and a copy is of a whole data drive.
- The events are cut at each round, into stretches that include those before the first round and
  after the last. A data drive's *demand* is the number of its different blocks that are asked for
  in each stretch, added up. So repeats count once within a stretch, and again in a later one.
- The *candidates* for a copy are the data drives that have any bytes, or all of them if none has.
- `copies` lists the candidates by demand, highest first, with ties to the lower drive number. It
  deals the spare drives, in order of their numbers, round and round that list.
- `planned` first gives each candidate one spare drive, just as `copies` does, but only if there are
  enough for all of them. Each spare drive that's left then goes, in order, to the candidate with
  the highest demand per drive that holds it so far, counting the data drive itself. Those shares
  are compared exactly, and a tie goes to the lower drive number.
- A *deal* says which data drive each spare drive copies, in order. With no spare drives, both deals
  are empty. The table doesn't show them.
