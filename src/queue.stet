// One data drive's demands, oldest first. One that's served leaves a gap, so that the others keep
// their places. The gaps are closed now and then, which keeps a short queue in the same few cache
// lines, where a ring would go round all the memory that a rush has left it.
//
// Each zone has a bookmark, so that a request that can't be served never hides one in a later zone
// that can. A bookmark only moves toward the back, so it passes each demand once.
import ./demand { Demand, Request }
import ./drive_set { DriveSet }
import ./zones { are_starts, is_in_zone }

const prefetch_distance = 4
const fewest_gaps_to_close = 64

// The oldest of some requests for a data drive, and the index of its demand.
pub data Oldest { ticket: Int, row: Int, at: Size }

pub type Queue {
  demands: List<Demand?> = [],
  gaps: Size = 0,
  positions: List<Size>,  // The index of each row's demand, if it has one.
  oldest: List<Oldest?>,  // For each zone, the oldest request in it or in a later one.
  pub readonly starts: ProofOnly<List<Size>>,
  pub readonly by_row: ProofOnly<List<Demand?>>,
}
  claim @by_row.size == @positions.size and @oldest.size == @starts.size and are_starts(@starts)
  claim @gaps == @demands.count(slot => slot is none)
  claim every at, slot in @demands {
    if slot is some(demand) {
      0 <= demand.row < @by_row.size
        and @positions[demand.row] == at
        and identical(@by_row[demand.row], slot)
    }
  }
  claim every row, slot in @by_row {
    if slot is some(demand) {
      at = @positions[row]
      demand.row == row and at < @demands.size and identical(@demands[at], slot)
    }
  }
  claim are_in_order(@demands)
  claim every zone, found in @oldest { is_first(found, @demands, @starts[zone]) }

// It's for a drive whose zones begin at starts.
pub fn Queue.new(starts: [Size], row_count: Size) -> Queue {
  proved require are_starts(starts)
  claim result.starts == starts and result.by_row.size == row_count and result.has_nothing()

  Queue {
    positions: List.filled(row_count, Size(0)),
    oldest: List<Oldest?>.filled(starts.size, none),
    starts: proof_only(starts),
    by_row: proof_only(no_demands(row_count)),
  }
}

// Returns the oldest request in a zone or in a later one.
pub inline fn Queue.oldest_from(self, zone: Size) -> Oldest? {
  proved require zone < @starts.size
  claim is_oldest(result, @by_row, @starts[zone])

  @oldest[zone]
}

// Adds a request for a row that has no demand.
pub inline fn Queue.push(edit self, zone: Size, row: Int, request: Request) {
  proved require is_in_zone(@starts, zone, row) and row < @by_row.size and @by_row[row] is none
  proved require every slot in @by_row {
    if slot is some(older) { older.first.ticket < request.ticket }
  }

  claim identical(@by_row, (old @by_row).with_item_at(row, Demand { row, first: request }))

  if @gaps >= fewest_gaps_to_close and 2 * @gaps >= @demands.size { @close_gaps() }
  at = @demands.size
  @positions[row] = at
  @demands.push(Demand { row, first: request })
  @by_row = proof_only(@by_row.with_item_at(row, Demand { row, first: request }))
  for earlier in reverse 0..zone + 1 {
    if @oldest[earlier] is not none { break }
    @oldest[earlier] = Oldest { ticket: request.ticket, row, at }
  }
}

// Adds a request to a row's demand.
pub inline fn Queue.join(edit self, row: Int, request: Request) {
  proved require @has_demand(row)
  claim identical(@by_row, (old @by_row).with_item_at(row, @by_row[row]))
  claim (old @by_row)[row] is some(before)
    and @by_row[row] is some(after)
    and after.first == before.first
    and after.later == before.later + [request]

  at = @positions[row]
  edit demand = @demands[at] else panic("a wanted block has a demand")
  demand.later.push(request)
  @by_row = proof_only(@by_row.with_item_at(row, @demands[at]))
}

// Removes a row's demand.
pub inline fn Queue.remove(
  edit self,
  starts: [Size],
  zone: Size,
  row: Int,
  wanted_by_row: [DriveSet],
) -> Demand {
  proved require starts == @starts and is_in_zone(starts, zone, row) and @has_demand(row)
  claim identical((old @by_row)[row], some(result))
  claim identical(@by_row, (old @by_row).with_item_at(row, none))
  claim never panics

  // Rows are wanted in no order, so the tables that they index miss the cache.
  at = if @oldest[zone] is some(first) and first.row == row { first.at } else { @positions[row] }
  if @demands.get(at + 1 + prefetch_distance) is some(some(soon)) {
    wanted_by_row.prefetch(soon.row)
  }

  served = @demands[at].take() else panic("a wanted block has a demand")
  @gaps += 1
  @by_row = proof_only(@by_row.with_item_at(row, none))

  // The bookmarks that were on it move on in one pass, since each stops no later than the next.
  var lowest = zone + 1, start = at + 1
  while lowest > 0 and @oldest[lowest - 1]?.row == row { lowest -= 1 }
  for moved in lowest..zone + 1 {
    @oldest[moved] = first_from(@demands, start, starts[moved])
    start = @oldest[moved]?.at else @demands.size
  }

  if @gaps == @demands.size {
    @demands.clear()
    @gaps = 0
  }

  served
}

// Makes room for more rows, and moves the bookmarks to zones with other starts. Each new zone's
// search goes on from the bookmark of its item in old_zones, which is the zone that it starts in.
pub fn Queue.rezone(edit self, starts: [Size], old_zones: [Size], row_count: Size) {
  proved require are_starts(starts) and old_zones.size == starts.size and row_count >= @by_row.size
  proved require every zone, within in old_zones {
    within < @starts.size and @starts[within] <= starts[zone]
  }

  claim @starts == starts and @by_row.size == row_count
  claim identical(@by_row, old @by_row + no_demands(row_count - old @by_row.size))
  claim never panics

  @oldest = List.filled_by(starts.size, zone => {
    found = try @oldest[old_zones[zone]]
    if found.row >= starts[zone] { found } else { first_from(@demands, found.at, starts[zone]) }
  })

  @starts = proof_only(starts)
  @by_row = proof_only(@by_row + no_demands(row_count - @by_row.size))
  @positions.grow_to(row_count, 0)
}

// Finds the first demand for first_row or a later one. There's none before the index start.
inline fn first_from(demands: [Demand?], start: Size, first_row: Size) -> Oldest? {
  proved require has_none_before(demands, start, first_row)
  claim is_first(result, demands, first_row)

  for at in start..demands.size {
    if demands[at] is some(demand) and demand.row >= first_row {
      return Oldest { ticket: demand.first.ticket, row: demand.row, at }
    }
  }

  none
}

fn Queue.close_gaps(edit self) {
  @demands.retain(slot => slot is not none)
  @gaps = 0
  for at, slot in @demands {
    if slot is some(demand) { @positions[demand.row] = at }
  }

  for edit slot in @oldest {
    if edit slot is some(found) { found.at = @positions[found.row] }
  }
}

spec fn no_demands(row_count: Size) -> [Demand?] { range_list(0, row_count).map(_ => no_demand()) }

spec fn no_demand() -> Demand? { none }

spec fn are_in_order(demands: [Demand?]) -> Bool {
  every j in 0..demands.size {
    every i in 0..j {
      if demands[i] is some(older) and demands[j] is some(newer) {
        older.first.ticket < newer.first.ticket
      }
    }
  }
}

// Whether it's the first demand for the rows from first_row on, or none if they have none.
spec fn is_first(oldest: Oldest?, demands: [Demand?], first_row: Int) -> Bool {
  found = oldest else return has_none_before(demands, demands.size, first_row)
  found.at < demands.size
    and demands[found.at] is some(demand)
    and demand.row == found.row >= first_row
    and demand.first.ticket == found.ticket
    and has_none_before(demands, found.at, first_row)
}

spec fn has_none_before(demands: [Demand?], end: Int, first_row: Int) -> Bool {
  every at, slot in demands {
    if at < end and slot is some(demand) { demand.row < first_row }
  }
}

// Whether it's the oldest request in the rows from first_row on, or none if they have none.
pub spec fn is_oldest(oldest: Oldest?, by_row: [Demand?], first_row: Int) -> Bool {
  found = oldest else return every row, slot in by_row { row < first_row or slot is none }
  0 <= first_row <= found.row < by_row.size
    and by_row[found.row] is some(demand)
    and demand.first.ticket == found.ticket
    and every row, slot in by_row {
      if row >= first_row and slot is some(other) { found.ticket <= other.first.ticket }
    }
}

pub spec fn Queue.has_demand(self, row: Int) -> Bool {
  0 <= row < @by_row.size and @by_row[row] is not none
}

pub spec fn Queue.has_nothing(self) -> Bool {
  every slot in @by_row { slot is none }
}
