// The requests that are waiting. A round asks only for the oldest on each data drive, and for those
// in the rows that it reads, so its cost doesn't depend on how many are waiting.
import ./drive_set { Drive, DriveSet, members, only }

const prefetch_distance = 4

// A block's address: the data drive that holds it, and its position there, both from 0.
pub data Block { drive: Int, row: Int }

// Tickets rise, so the oldest request has the lowest.
pub data Request { ticket: Int, first_round: Int }

// Returns how many rounds a request has waited if it's served in this one, which is counted.
pub fn Request.wait_until(self, round: Int) -> Int { round - @first_round + 1 }

// All the requests for one block, oldest first. Most blocks have one, which needs no allocation.
pub data Demand { row: Int, first: Request, later: List<Request> = [] }

pub fn Demand.each_request(self, visit: fn(Request)) {
  visit(@first)
  for request in @later { visit(request) }
}

// One data drive's demands, oldest first. One that's served out of turn leaves a gap, so that the
// others keep their positions. There's never a gap at the front.
type Queue {
  demands: Deque<Demand?> = Deque(),
  front_position: Int = 0,
  positions: List<Int>,  // Where each row's demand is, if it has one.
}

pub type Backlog {
  queues: List<Queue>,
  wanted_by_row: List<DriveSet>,
  oldest_tickets: List<Int>,  // The ticket at the front of each queue that isn't empty.
  pub readonly wanted_drives: DriveSet = 0,
  pub readonly size: Size = 0,
  next_ticket: Int = 0,
}

// There's an item of rows for each data drive, which says how many blocks it has.
pub fn Backlog.new(rows: [Size]) -> Backlog {
  Backlog {
    queues: rows.map(count => Queue { positions: List.filled(count, 0) }),
    wanted_by_row: List.filled(rows.max() else 0, DriveSet(0)),
    oldest_tickets: List.filled(rows.size, 0),
  }
}

// Adds a request that could first be served in the given round, and returns its ticket.
pub fn Backlog.add(edit self, block: Block, first_round: Int) -> Int {
  request = Request { ticket: @next_ticket, first_round }
  edit queue = @queues[block.drive]
  if drive_set.has(@wanted_by_row[block.row], block.drive) {
    edit demand = queue.demands[queue.positions[block.row] - queue.front_position]
      else panic("a wanted block has a demand")
    demand.later.push(request)
  } else {
    if queue.demands.is_empty() { @oldest_tickets[block.drive] = request.ticket }
    queue.positions[block.row] = queue.front_position + queue.demands.size
    queue.demands.push_back(Demand { row: block.row, first: request })
    @wanted_by_row[block.row] |= only(block.drive)
    @wanted_drives |= only(block.drive)
  }

  @size += 1
  @next_ticket += 1
  request.ticket
}

// Removes all the requests for a block that's wanted.
pub fn Backlog.remove(edit self, block: Block) -> Demand {
  require drive_set.has(@wanted_by_row[block.row], block.drive)

  edit queue = @queues[block.drive]
  demand = queue.demands[queue.positions[block.row] - queue.front_position].take()
    else panic("a wanted block has a demand")
  @wanted_by_row[block.row] &= ~only(block.drive)
  @size -= 1 + demand.later.size

  while not queue.demands.is_empty() {
    if queue.demands[0] is some(front) {
      @oldest_tickets[block.drive] = front.first.ticket
      queue.prefetch_ahead(@wanted_by_row)
      return demand
    }

    queue.demands.pop_front()
    queue.front_position += 1
  }

  @wanted_drives &= ~only(block.drive)
  demand
}

// Rows are wanted in no order, so the tables that are indexed by row miss the cache. This starts
// loading the entries of a demand that will soon be served.
fn Queue.prefetch_ahead(self, wanted_by_row: [DriveSet]) {
  if @demands.size > prefetch_distance and @demands[prefetch_distance] is some(demand) {
    @positions.prefetch(demand.row)
    wanted_by_row.prefetch(demand.row)
  }
}

// Returns the data drives whose blocks in this row are wanted.
pub fn Backlog.wanted_in(self, row: Int) -> DriveSet { @wanted_by_row[row] }

// Returns the block of the oldest request for a drive that's wanted.
pub fn Backlog.oldest_on(self, drive: Drive) -> Block {
  front = @queues[drive].demands[0] else panic("a queue has no gap at its front")
  Block { drive, row: front.row }
}

// Returns the block of the oldest request for any of these data drives.
pub fn Backlog.oldest_among(self, drives: DriveSet) -> Block? {
  candidates = drives & @wanted_drives
  if candidates == 0 { return none }

  var oldest = drive_set.lowest(candidates)
  for drive in members(candidates) {
    if @oldest_tickets[drive] < @oldest_tickets[oldest] { oldest = drive }
  }

  @oldest_on(oldest)
}
