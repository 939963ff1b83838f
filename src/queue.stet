// One data drive's demands in one zone, oldest first. One that's served leaves a gap, so that the
// others keep their positions. The gaps before the front are cut off now and then, which keeps a
// short queue in the same few cache lines, where a ring would go round all the memory that a rush
// has left it.
import ./demand { Demand, Request }
import ./drive_set { DriveSet }

const prefetch_distance = 4
const fewest_gaps_to_cut = 64

// The oldest of some requests for a data drive.
pub data Oldest { ticket: Int, row: Int }

pub type Queue {
  demands: List<Demand?> = [],
  front: Size = 0,       // The index of the first demand that isn't a gap.
  cut_off: Int = 0,      // A demand's index is its position less this.
  positions: List<Int>,  // Where each row's demand is, if it has one, starting with first_row's.
  pub readonly first_row: Size,
  pub readonly oldest: Oldest? = none,
  pub readonly by_row: ProofOnly<List<Demand?>>,
}
  claim @by_row.size == @first_row + @positions.size and @cut_off >= 0
  claim every pub method except [push] { @end() <= (old self).end() }
  claim if @demands.is_empty() {
    @front == 0 and @oldest is none
  } else {
    @front < @demands.size
      and @demands[@front] is some(demand)
      and @oldest == Oldest { ticket: demand.first.ticket, row: demand.row }
  }
  claim every at, slot in @demands {
    if slot is some(demand) {
      at >= @front
        and @first_row <= demand.row < @by_row.size
        and @positions[demand.row - @first_row] == @cut_off + at
        and identical(@by_row[demand.row], slot)
    }
  }
  claim every row, slot in @by_row {
    if slot is some(demand) {
      at = (@positions.get(row - @first_row) else -1) - @cut_off
      demand.row == row and 0 <= at < @demands.size and identical(@demands[at], slot)
    }
  }
  claim every j in 0..@demands.size {
    every i in 0..j {
      if @demands[i] is some(older) and @demands[j] is some(newer) {
        older.first.ticket < newer.first.ticket
      }
    }
  }

// It's for the rows from first_row up to, but not including, end_row.
pub fn Queue.new(first_row: Size, end_row: Size) -> Queue {
  require first_row <= end_row
  claim result.first_row == first_row and result.by_row.size == end_row
  claim result.oldest is none and result.end() == 0 and every slot in result.by_row { slot is none }

  Queue {
    positions: List.filled(end_row - first_row, 0),
    first_row,
    by_row: proof_only(no_demands(end_row)),
  }
}

pub spec fn no_demands(rows: Size) -> [Demand?] { range_list(0, rows).map(_ => no_demand()) }

spec fn no_demand() -> Demand? { none }

// Adds a request for a row that has no demand.
pub inline fn Queue.push(edit self, row: Int, request: Request) {
  proved require @first_row <= row < @by_row.size and @by_row[row] is none
  proved require every slot in @by_row {
    if slot is some(older) { older.first.ticket < request.ticket }
  }

  claim identical(@by_row, (old @by_row).with_item_at(row, Demand { row, first: request }))
  claim @end() == (old self).end() + 1

  if @demands.is_empty() { @oldest = Oldest { ticket: request.ticket, row } }
  @positions[row - @first_row] = @cut_off + @demands.size
  @demands.push(Demand { row, first: request })
  @by_row = proof_only(@by_row.with_item_at(row, Demand { row, first: request }))
}

// Adds a request to a row's demand.
pub inline fn Queue.join(edit self, row: Int, request: Request) {
  proved require @has_demand(row)
  claim identical(@by_row, (old @by_row).with_item_at(row, @by_row[row]))
  claim (old @by_row)[row] is some(before)
    and @by_row[row] is some(after)
    and after.first == before.first
    and after.later == before.later + [request]

  at = @positions[row - @first_row] - @cut_off
  edit demand = @demands[at] else panic("a wanted block has a demand")
  demand.later.push(request)
  @by_row = proof_only(@by_row.with_item_at(row, @demands[at]))
}

// Removes a row's demand.
pub inline fn Queue.remove(edit self, row: Int, wanted_by_row: [DriveSet]) -> Demand {
  proved require @has_demand(row)
  claim identical((old @by_row)[row], some(result))
  claim identical(@by_row, (old @by_row).with_item_at(row, none))
  claim never panics

  @by_row = proof_only(@by_row.with_item_at(row, none))
  if @oldest?.row != row {
    at = @positions[row - @first_row] - @cut_off
    return @demands[at].take() else panic("a wanted block has a demand")
  }

  served = @demands[@front].take() else panic("a wanted block has a demand")
  for at in @front + 1..@demands.size {
    demand = @demands[at] else continue
    @oldest = Oldest { ticket: demand.first.ticket, row: demand.row }

    // Rows are wanted in no order, so the table that they index misses the cache.
    if @demands.get(at + prefetch_distance) is some(some(soon)) { wanted_by_row.prefetch(soon.row) }
    @front = at
    if at >= fewest_gaps_to_cut and 2 * at >= @demands.size { @cut_gaps() }
    return served
  }

  @demands.clear()
  @front = 0
  @oldest = none
  served
}

fn Queue.cut_gaps(edit self) {
  @demands.remove_range(0, @front)
  @cut_off += @front
  @front = 0
}

pub spec fn Queue.has_demand(self, row: Int) -> Bool {
  0 <= row < @by_row.size and @by_row[row] is not none
}

// Whether it's the oldest request in the rows from first_row on, or none if they have none.
pub spec fn is_oldest(oldest: Oldest?, by_row: [Demand?], first_row: Int) -> Bool {
  found = oldest else return every row, slot in by_row { row < first_row or slot is none }
  0 <= first_row <= found.row < by_row.size
    and by_row[found.row] is some(demand)
    and demand.first.ticket == found.ticket
    and every row, slot in by_row {
      if row >= first_row and slot is some(other) { found.ticket <= other.first.ticket }
    }
}

// The position that its next demand would have.
pub spec fn Queue.end(self) -> Int { @cut_off + @demands.size }

pub proof fn oldest_is_first(queue: Queue) {
  claim is_oldest(queue.oldest, queue.by_row, queue.first_row)
}
