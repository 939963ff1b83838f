// One data drive's waitlists, oldest first. One that's served leaves a gap, so that the others keep
// their places. The gaps are closed now and then, which keeps a short queue in the same few cache
// lines, where a ring would go round all the memory that a rush has left it.
//
// Each zone has a bookmark, so that a request that can't be served never hides one in a later zone
// that can. A bookmark only moves toward the back, so it passes each waitlist once.
import ./drive_set { DriveSet }
import ./request { Waitlist, Request }
import ./zones { are_starts, is_in_zone }

const prefetch_distance = 4
const fewest_gaps_to_close = 64

// The oldest of some requests for a data drive, and the index of its waitlist.
pub data Oldest { ticket: Int, row: Int, at: Size }

pub type Queue {
  waitlists: List<Waitlist?> = [],
  gaps: Size = 0,
  positions: List<Size>,  // The index of each row's waitlist, if it has one.
  oldest: List<Oldest?>,  // For each zone, the oldest request in it or in a later one.
  pub readonly starts: ProofOnly<List<Size>>,
  pub readonly by_row: ProofOnly<List<Waitlist?>>,
}
  claim @by_row.size == @positions.size and @oldest.size == @starts.size and are_starts(@starts)
  claim @gaps == @waitlists.count(slot => slot is none)
  claim every at, slot in @waitlists {
    if slot is some(waitlist) {
      0 <= waitlist.row < @by_row.size
        and @positions[waitlist.row] == at
        and identical(@by_row[waitlist.row], slot)
    }
  }
  claim every row, slot in @by_row {
    if slot is some(waitlist) {
      at = @positions[row]
      waitlist.row == row and at < @waitlists.size and identical(@waitlists[at], slot)
    }
  }
  claim are_in_order(@waitlists)
  claim every zone, found in @oldest { is_first(found, @waitlists, @starts[zone]) }

// It's for a drive whose zones begin at starts.
pub fn Queue.new(starts: [Size], row_count: Size) -> Queue {
  proved require are_starts(starts)
  claim result.starts == starts and result.by_row.size == row_count and result.has_nothing()

  Queue {
    positions: List.filled(row_count, Size(0)),
    oldest: List<Oldest?>.filled(starts.size, none),
    starts: proof_only(starts),
    by_row: proof_only(no_waitlists(row_count)),
  }
}

// Returns the oldest request in a zone or in a later one.
pub inline fn Queue.oldest_from(self, zone: Size) -> Oldest? {
  proved require zone < @starts.size
  claim is_oldest(result, @by_row, @starts[zone])

  @oldest[zone]
}

// Adds a request for a row that has no waitlist.
pub inline fn Queue.push(edit self, zone: Size, row: Int, request: Request) {
  proved require is_in_zone(@starts, zone, row) and row < @by_row.size and @by_row[row] is none
  proved require every slot in @by_row {
    if slot is some(older) { older.first.ticket < request.ticket }
  }

  claim identical(@by_row, (old @by_row).with_item_at(row, Waitlist { row, first: request }))

  if @gaps >= fewest_gaps_to_close and 2 * @gaps >= @waitlists.size { @close_gaps() }
  at = @waitlists.size
  @positions[row] = at
  @waitlists.push(Waitlist { row, first: request })
  @by_row = proof_only(@by_row.with_item_at(row, Waitlist { row, first: request }))
  for earlier in reverse 0..zone + 1 {
    if @oldest[earlier] is not none { break }
    @oldest[earlier] = Oldest { ticket: request.ticket, row, at }
  }
}

// Adds a request to a row's waitlist.
pub inline fn Queue.join(edit self, row: Int, request: Request) {
  proved require @has_waitlist(row)
  claim identical(@by_row, (old @by_row).with_item_at(row, @by_row[row]))
  claim (old @by_row)[row] is some(before)
    and @by_row[row] is some(after)
    and after.first == before.first
    and after.later == before.later + [request]

  at = @positions[row]
  edit waitlist = @waitlists[at] else panic("a wanted block has a waitlist")
  waitlist.later.push(request)
  @by_row = proof_only(@by_row.with_item_at(row, @waitlists[at]))
}

// Removes a row's waitlist.
pub inline fn Queue.remove(
  edit self,
  starts: [Size],
  zone: Size,
  row: Int,
  wanted_by_row: [DriveSet],
) -> Waitlist {
  proved require starts == @starts and is_in_zone(starts, zone, row) and @has_waitlist(row)
  claim identical((old @by_row)[row], some(result))
  claim identical(@by_row, (old @by_row).with_item_at(row, none))
  claim never panics

  // Rows are wanted in no order, so the tables that they index miss the cache.
  at = if @oldest[zone] is some(first) and first.row == row { first.at } else { @positions[row] }
  if @waitlists.get(at + 1 + prefetch_distance) is some(some(soon)) {
    wanted_by_row.prefetch(soon.row)
  }

  served = @waitlists[at].take() else panic("a wanted block has a waitlist")
  @gaps += 1
  @by_row = proof_only(@by_row.with_item_at(row, none))

  // The bookmarks that were on it move on in one pass, since each stops no later than the next.
  var lowest = zone + 1, start = at + 1
  while lowest > 0 and @oldest[lowest - 1]?.row == row { lowest -= 1 }
  for moved in lowest..zone + 1 {
    @oldest[moved] = first_from(@waitlists, start, starts[moved])
    start = @oldest[moved]?.at else @waitlists.size
  }

  if @gaps == @waitlists.size {
    @waitlists.clear()
    @gaps = 0
  }

  served
}

// Makes room for more rows, and moves the bookmarks to zones with other starts. Each new zone's
// search goes on from the bookmark of its item in old_zones, which is the zone that it starts in.
pub fn Queue.rezone(edit self, starts: [Size], old_zones: [Size], row_count: Size) {
  proved require are_starts(starts) and old_zones.size == starts.size and row_count >= @by_row.size
  proved require every zone, within in old_zones {
    within < @starts.size and @starts[within] <= starts[zone]
  }

  claim @starts == starts and @by_row.size == row_count
  claim identical(@by_row, old @by_row + no_waitlists(row_count - old @by_row.size))
  claim never panics

  @oldest = List.filled_by(starts.size, zone => {
    found = try @oldest[old_zones[zone]]
    if found.row >= starts[zone] { found } else { first_from(@waitlists, found.at, starts[zone]) }
  })

  @starts = proof_only(starts)
  @by_row = proof_only(@by_row + no_waitlists(row_count - @by_row.size))
  @positions.grow_to(row_count, 0)
}

// Finds the first waitlist for first_row or a later one. There's none before the index start.
inline fn first_from(waitlists: [Waitlist?], start: Size, first_row: Size) -> Oldest? {
  proved require has_none_before(waitlists, start, first_row)
  claim is_first(result, waitlists, first_row)

  for at in start..waitlists.size {
    if waitlists[at] is some(waitlist) and waitlist.row >= first_row {
      return Oldest { ticket: waitlist.first.ticket, row: waitlist.row, at }
    }
  }

  none
}

fn Queue.close_gaps(edit self) {
  @waitlists.retain(slot => slot is not none)
  @gaps = 0
  for at, slot in @waitlists {
    if slot is some(waitlist) { @positions[waitlist.row] = at }
  }

  for edit slot in @oldest {
    if edit slot is some(found) { found.at = @positions[found.row] }
  }
}

spec fn no_waitlists(row_count: Size) -> [Waitlist?] {
  range_list(0, row_count).map(_ => no_waitlist())
}

spec fn no_waitlist() -> Waitlist? { none }

spec fn are_in_order(waitlists: [Waitlist?]) -> Bool {
  every j in 0..waitlists.size {
    every i in 0..j {
      if waitlists[i] is some(older) and waitlists[j] is some(newer) {
        older.first.ticket < newer.first.ticket
      }
    }
  }
}

// Whether it's the first waitlist for the rows from first_row on, or none if they have none.
spec fn is_first(oldest: Oldest?, waitlists: [Waitlist?], first_row: Int) -> Bool {
  found = oldest else return has_none_before(waitlists, waitlists.size, first_row)
  found.at < waitlists.size
    and waitlists[found.at] is some(waitlist)
    and waitlist.row == found.row >= first_row
    and waitlist.first.ticket == found.ticket
    and has_none_before(waitlists, found.at, first_row)
}

spec fn has_none_before(waitlists: [Waitlist?], end: Int, first_row: Int) -> Bool {
  every at, slot in waitlists {
    if at < end and slot is some(waitlist) { waitlist.row < first_row }
  }
}

// Whether it's the oldest request in the rows from first_row on, or none if they have none.
pub spec fn is_oldest(oldest: Oldest?, by_row: [Waitlist?], first_row: Int) -> Bool {
  found = oldest else return every row, slot in by_row { row < first_row or slot is none }
  0 <= first_row <= found.row < by_row.size
    and by_row[found.row] is some(waitlist)
    and waitlist.first.ticket == found.ticket
    and every row, slot in by_row {
      if row >= first_row and slot is some(other) { found.ticket <= other.first.ticket }
    }
}

pub spec fn Queue.has_waitlist(self, row: Int) -> Bool {
  0 <= row < @by_row.size and @by_row[row] is not none
}

pub spec fn Queue.has_nothing(self) -> Bool {
  every slot in @by_row { slot is none }
}
