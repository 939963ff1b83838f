# Notes

## Open questions about the spec
- **Do several reads of the very same block each need a group of their own?** The spec speaks of
  "simultaneous reads of one popular block", but also of "reusing pieces already fetched". Here one
  fetch answers everyone who waits for that block, and the separate groups go to different blocks
  of the same drive. Plain copies get the same reuse, so it doesn't tilt the comparison.
- **What becomes of a request that the working drives can't recover?** Here it keeps its place,
  holds nobody up, and can be served once enough drives are restored.
- **Which plain copies use "the same space"?** Here it's the same number of drives, each a whole
  copy of one data drive. Where they don't divide evenly, the most requested drives get the extra
  copies. Copies that are striped over the spare drives aren't compared. This can favor parity:
  - **Should copies follow demand?** On the demo's release day, the evenly dealt copies wait 43.9
    rounds. With 8 of the 11 on the popular drive they would wait 1.0, as parity does.
  - **Is space counted in drives or in bytes?** A short or empty drive gets its share of the copies.
    So `simplex(3)` with one full drive and two empty ones stores it four times, against three.
  - **Should repeats of one block make a drive "most requested"?** They do here, though one read
    answers them all, so an extra copy can go where it's no help.

## Rules that must always hold
1. No drive is read more than once in a round.
2. A failed drive is never read.
3. Every block that I get back is byte for byte the one that was stored.
4. The oldest request that the working drives can recover, by any XOR at all, is served in the next
   round, however popular the others are.
5. My request is never lost, and never answered twice.
6. My request doesn't wait while idle drives and the pieces already fetched could serve it.
7. The comparison gives parity and plain copies the same space, requests, failures and scheduler.

## Other rules
- A mirror's data can't be changed once it's stored.
- A drive's last block may be short, and comes back at its own length.
- Only a drive's length tells the mirror that it has nothing in a row. A block that happens to be
  all zeros is read, and needed, like any other.
- A failed drive keeps its bytes, so it needs no rebuilding when it's restored. Failing a failed
  drive, or restoring a working one, changes nothing.
- A request can't be withdrawn.
- A request's wait counts the round that serves it, so the shortest is 1. A round that serves
  nothing still counts.
- A request for a block that isn't stored is refused, and takes no ticket.
- A comparison starts with every drive working and nothing waiting, and fails the same drive numbers
  on both sides. Requests that can't be recovered by its end are counted as unserved, and are left
  out of the waits.
