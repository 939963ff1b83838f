// One data drive's demands. Each zone has a queue of its own, so that a request that can't be
// served never hides one in a later zone that can.
import ./demand { Demand, Request }
import ./drive_set { DriveSet }
import ./queue { Oldest, Queue, is_oldest, no_demands }
import ./zones { are_starts, is_in_zone }

part proofs/zoned_queue

pub type ZonedQueue {
  queues: List<Queue>,    // For each zone but the last, which has no blocks.
  oldest: List<Oldest?>,  // For each zone, the oldest request in it or in a later one.
  pub readonly starts: ProofOnly<List<Size>>,
  pub readonly by_row: ProofOnly<List<Demand?>>,
}
  claim @queues.size + 1 == @oldest.size == @starts.size and are_starts(@starts)
  claim @by_row.size <= @starts[@queues.size]
  claim every zone, queue in @queues {
    queue.first_row == min(@starts[zone], @by_row.size)
      and queue.by_row.size == min(@starts[zone + 1], @by_row.size)
  }
  claim every queue in @queues {
    every row in queue.first_row..queue.by_row.size { identical(queue.by_row[row], @by_row[row]) }
  }
  claim @oldest[@queues.size] is none
  claim every zone, queue in @queues { @oldest[zone] == older_of(queue.oldest, @oldest[zone + 1]) }

// It's for a drive with this many rows, whose zones begin at starts.
pub fn ZonedQueue.new(starts: [Size], rows: Size) -> ZonedQueue {
  proved require are_starts(starts) and rows <= starts[starts.size - 1]
  claim result.starts == starts and result.by_row.size == rows
  claim result.has_nothing() and result.ends_by(0)

  ZonedQueue {
    queues: List.filled_by(starts.size - 1, zone => {
      Queue.new(min(starts[zone], rows), min(starts[zone + 1], rows))
    }),
    oldest: List<Oldest?>.filled(starts.size, none),
    starts: proof_only(starts),
    by_row: proof_only(no_demands(rows)),
  }
}

// Returns the oldest request in a zone or in a later one.
pub inline fn ZonedQueue.oldest_from(self, zone: Size) -> Oldest? {
  proved require zone < @starts.size
  claim is_oldest(result, @by_row, @starts[zone])

  proof oldest_is_right(self, zone)
  @oldest[zone]
}

// Adds a request for a row that has no demand.
pub inline fn ZonedQueue.push(edit self, zone: Size, row: Int, request: Request) {
  proved require is_in_zone(@starts, zone, row) and row < @by_row.size and @by_row[row] is none
  proved require every slot in @by_row {
    if slot is some(older) { older.first.ticket < request.ticket }
  }

  claim identical(@by_row, (old @by_row).with_item_at(row, Demand { row, first: request }))

  @queues[zone].push(row, request)
  @by_row = proof_only(@by_row.with_item_at(row, Demand { row, first: request }))
  update_oldest(edit @oldest, @queues, zone)
}

// Adds a request to a row's demand.
pub inline fn ZonedQueue.join(edit self, zone: Size, row: Int, request: Request) {
  proved require is_in_zone(@starts, zone, row) and @has_demand(row)
  claim identical(@by_row, (old @by_row).with_item_at(row, @by_row[row]))
  claim (old @by_row)[row] is some(before)
    and @by_row[row] is some(after)
    and after.first == before.first
    and after.later == before.later + [request]

  @queues[zone].join(row, request)
  @by_row = proof_only(@by_row.with_item_at(row, @queues[zone].by_row[row]))
}

// Removes a row's demand.
pub inline fn ZonedQueue.remove(
  edit self,
  zone: Size,
  row: Int,
  wanted_by_row: [DriveSet],
) -> Demand {
  proved require is_in_zone(@starts, zone, row) and @has_demand(row)
  claim identical((old @by_row)[row], some(result))
  claim identical(@by_row, (old @by_row).with_item_at(row, none))

  demand = @queues[zone].remove(row, wanted_by_row)
  @by_row = proof_only(@by_row.with_item_at(row, none))
  update_oldest(edit @oldest, @queues, zone)
  demand
}

// Carries a change in one zone's queue back through the earlier zones, for as far as it matters.
inline fn update_oldest(edit oldest: [Oldest?], queues: [Queue], changed: Size) {
  proved require changed < queues.size and oldest.size == queues.size + 1
  proved require is_up_to_date_but_for(oldest, queues, changed)
  claim never panics
  claim is_up_to_date_but_for(oldest, queues, -1)

  for zone in reverse 0..changed + 1 {
    // Only the next zone to be visited can be out of date, which is why it may stop early.
    invariant is_up_to_date_but_for(oldest, queues, zone - 1)

    found = older_of(queues[zone].oldest, oldest[zone + 1])
    if found == oldest[zone] { return }
    oldest[zone] = found
  }
}

inline fn older_of(a: Oldest?, b: Oldest?) -> Oldest? {
  first = a else return b
  second = b else return a
  if first.ticket <= second.ticket { a } else { b }
}

pub spec fn ZonedQueue.has_demand(self, row: Int) -> Bool {
  0 <= row < @by_row.size and @by_row[row] is not none
}

pub spec fn ZonedQueue.has_nothing(self) -> Bool {
  every slot in @by_row { slot is none }
}

// How many requests it has.
pub spec fn ZonedQueue.requests(self) -> Int {
  claim result >= 0

  @by_row.sum(slot => slot?.size() else 0)
}

// Whether no zone has used more than this many positions.
pub spec fn ZonedQueue.ends_by(self, limit: Int) -> Bool {
  every queue in @queues { queue.end() <= limit }
}
