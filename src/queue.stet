// One data drive's demands, oldest first. One that's served leaves a gap, so that the others keep
// their positions. The gaps before the front are cut off now and then, which keeps a short queue in
// the same few cache lines, where a ring would go round all the memory that a rush has left it.
import ./demand { Demand, Request }
import ./drive_set { DriveSet }

const prefetch_distance = 4
const fewest_gaps_to_cut = 64

// The oldest request for a data drive.
pub data Oldest { ticket: Int, row: Int }

pub type Queue {
  demands: List<Demand?> = [],
  front: Size = 0,       // The index of the first demand that isn't a gap.
  cut_off: Int = 0,      // A demand's index is its position less this.
  positions: List<Int>,  // Where each row's demand is, if it has one.
  pub readonly by_row: ProofOnly<List<Demand?>>,
}
  claim @by_row.size == @positions.size and @cut_off >= 0
  claim every pub method except [push] { @end() <= (old self).end() }
  claim if @demands.is_empty() {
    @front == 0
  } else {
    @front < @demands.size and @demands[@front] is not none
  }
  claim every at, slot in @demands {
    if slot is some(demand) {
      at >= @front
        and 0 <= demand.row < @positions.size
        and @positions[demand.row] == @cut_off + at
        and identical(@by_row[demand.row], slot)
    }
  }
  claim every row, slot in @by_row {
    at = @positions[row] - @cut_off
    if slot is some(demand) {
      demand.row == row and 0 <= at < @demands.size and identical(@demands[at], slot)
    }
  }
  claim every j in 0..@demands.size {
    every i in 0..j {
      if @demands[i] is some(older) and @demands[j] is some(newer) {
        older.first.ticket < newer.first.ticket
      }
    }
  }

pub fn Queue.new(rows: Size) -> Queue {
  claim result.by_row.size == rows and result.has_nothing()

  Queue {
    positions: List.filled(rows, 0),
    by_row: proof_only(range_list(0, rows).map(_ => no_demand())),
  }
}

spec fn no_demand() -> Demand? { none }

pub inline fn Queue.is_empty(self) -> Bool {
  claim result == @has_nothing()

  @demands.is_empty()
}

// Adds a request for a row that has no demand.
pub inline fn Queue.push(edit self, row: Int, request: Request) {
  proved require 0 <= row < @by_row.size and @by_row[row] is none
  proved require every slot in @by_row {
    if slot is some(older) { older.first.ticket < request.ticket }
  }

  claim identical(@by_row, (old @by_row).with_item_at(row, Demand { row, first: request }))
  claim @end() == (old self).end() + 1

  @positions[row] = @cut_off + @demands.size
  @demands.push(Demand { row, first: request })
  @by_row = proof_only(@by_row.with_item_at(row, Demand { row, first: request }))
}

// Adds a request to a row's demand.
pub inline fn Queue.join(edit self, row: Int, request: Request) {
  proved require @has_demand(row)
  claim identical(@by_row, (old @by_row).with_item_at(row, @by_row[row]))
  claim (old @by_row)[row] is some(before)
    and @by_row[row] is some(after)
    and after.first == before.first
    and after.later == before.later + [request]

  at = @positions[row] - @cut_off
  edit demand = @demands[at] else panic("a wanted block has a demand")
  demand.later.push(request)
  @by_row = proof_only(@by_row.with_item_at(row, @demands[at]))
}

// Removes a demand that isn't the oldest.
pub inline fn Queue.remove_later(edit self, row: Int, oldest: ProofOnly<Oldest>) -> Demand {
  proved require @has_demand(row) and @starts_with(oldest) and row != oldest.row
  claim identical((old @by_row)[row], some(result))
  claim identical(@by_row, (old @by_row).with_item_at(row, none))

  @by_row = proof_only(@by_row.with_item_at(row, none))
  @demands[@positions[row] - @cut_off].take() else panic("a wanted block has a demand")
}

// Removes the oldest demand, and returns it with the request that's oldest after it.
pub inline fn Queue.remove_oldest(
  edit self,
  wanted_by_row: [DriveSet],
  oldest: ProofOnly<Oldest>,
) -> (Demand, Oldest?) {
  proved require @starts_with(oldest)
  claim identical((old @by_row)[oldest.row], some(result.0))
  claim identical(@by_row, (old @by_row).with_item_at(oldest.row, none))
  claim if result.1 is some(next) { @starts_with(next) } else { @has_nothing() }

  served = @demands[@front].take() else panic("a wanted block has a demand")
  @by_row = proof_only(@by_row.with_item_at(oldest.row, none))
  for at in @front + 1..@demands.size {
    demand = @demands[at] else continue
    next = Oldest { ticket: demand.first.ticket, row: demand.row }

    // Rows are wanted in no order, so the table that they index misses the cache.
    if @demands.get(at + prefetch_distance) is some(some(soon)) { wanted_by_row.prefetch(soon.row) }
    @front = at
    if at >= fewest_gaps_to_cut and 2 * at >= @demands.size { @cut_gaps() }
    return (served, next)
  }

  @demands.clear()
  @front = 0
  (served, none)
}

fn Queue.cut_gaps(edit self) {
  @demands.remove_range(0, @front)
  @cut_off += @front
  @front = 0
}

pub spec fn Queue.has_demand(self, row: Int) -> Bool {
  0 <= row < @by_row.size and @by_row[row] is not none
}

pub spec fn Queue.has_nothing(self) -> Bool {
  every slot in @by_row { slot is none }
}

pub spec fn Queue.starts_with(self, oldest: Oldest) -> Bool {
  0 <= oldest.row < @by_row.size
    and @by_row[oldest.row] is some(demand)
    and demand.first.ticket == oldest.ticket
    and every slot in @by_row {
      if slot is some(other) { oldest.ticket <= other.first.ticket }
    }
}

// How many requests it has.
pub spec fn Queue.requests(self) -> Int {
  claim result >= 0

  @by_row.sum(slot => slot?.size() else 0)
}

// The position that its next demand would have.
pub spec fn Queue.end(self) -> Int { @cut_off + @demands.size }
