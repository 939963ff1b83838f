// The requests that are waiting. A round asks only for the oldest on each data drive, and for those
// in the rows that it reads, so its cost doesn't depend on how many are waiting.
import ./drive_set { Drive, DriveSet, max_drives, members, only }

const prefetch_distance = 4
const fewest_gaps_to_cut = 64

// A block's address: the data drive that holds it, and its position there, both from 0.
pub data Block { drive: Int, row: Int }

// Tickets rise, so the oldest request has the lowest.
pub data Request { ticket: Int, first_round: Int }

// Returns how many rounds a request has waited if it's served in this one, which is counted.
pub fn Request.wait_until(self, round: Int) -> Int { round - @first_round + 1 }

// All the requests for one block, oldest first. Most blocks have one, which needs no allocation.
pub data Demand { row: Int, first: Request, later: List<Request> = [] }

pub fn Demand.each_request(self, visit: fn(Request)) {
  visit(@first)
  for request in @later { visit(request) }
}

// One data drive's demands, oldest first. One that's served leaves a gap, so that the others keep
// their positions. The gaps before the front are cut off now and then, which keeps a short queue in
// the same few cache lines, where a ring would go round all the memory that a rush has left it.
type Queue {
  demands: List<Demand?> = [],
  front: Size = 0,       // The index of the first demand that isn't a gap.
  cut_off: Int = 0,      // A demand's index is its position less this.
  positions: List<Int>,  // Where each row's demand is, if it has one.
}

// The oldest request for a data drive.
data Oldest { ticket: Int, row: Int }

pub type Backlog {
  queues: List<Queue>,
  wanted_by_row: List<DriveSet>,
  oldest: [Oldest; max_drives] = [Oldest { ticket: 0, row: 0 }; max_drives],  // Of wanted drives.
  pub readonly wanted_drives: DriveSet = 0,
  pub readonly size: Size = 0,
  next_ticket: Int = 0,
}

// There's an item of rows for each data drive, which says how many blocks it has.
pub fn Backlog.new(rows: [Size]) -> Backlog {
  Backlog {
    queues: rows.map(count => Queue { positions: List.filled(count, 0) }),
    wanted_by_row: List.filled(rows.max() else 0, DriveSet(0)),
  }
}

// Adds a request that could first be served in the given round, and returns its ticket.
pub inline fn Backlog.add(edit self, block: Block, first_round: Int) -> Int {
  request = Request { ticket: @next_ticket, first_round }
  edit queue = @queues[block.drive]
  if drive_set.has(@wanted_by_row[block.row], block.drive) {
    edit demand = queue.demands[queue.positions[block.row] - queue.cut_off]
      else panic("a wanted block has a demand")
    demand.later.push(request)
  } else {
    if queue.demands.is_empty() {
      @oldest[block.drive] = Oldest { ticket: request.ticket, row: block.row }
    }

    queue.positions[block.row] = queue.cut_off + queue.demands.size
    queue.demands.push(Demand { row: block.row, first: request })
    @wanted_by_row[block.row] |= only(block.drive)
    @wanted_drives |= only(block.drive)
  }

  @size += 1
  @next_ticket += 1
  request.ticket
}

// Removes all the requests for a block that's wanted.
pub inline fn Backlog.remove(edit self, block: Block) -> Demand {
  require drive_set.has(@wanted_by_row[block.row], block.drive)

  edit queue = @queues[block.drive]
  is_oldest = @oldest[block.drive].row == block.row
  at = if is_oldest { queue.front } else { queue.positions[block.row] - queue.cut_off }
  demand = queue.demands[at].take() else panic("a wanted block has a demand")
  @wanted_by_row[block.row] &= ~only(block.drive)
  @size -= 1 + demand.later.size
  if not is_oldest { return demand }

  if queue.advance(@wanted_by_row) is some(oldest) {
    @oldest[block.drive] = oldest
  } else {
    @wanted_drives &= ~only(block.drive)
  }

  demand
}

// Moves the front past a demand that was served, and returns the next. If there's none, the list is
// left empty.
inline fn Queue.advance(edit self, wanted_by_row: [DriveSet]) -> Oldest? {
  for at in @front + 1..@demands.size {
    demand = @demands[at] else continue
    oldest = Oldest { ticket: demand.first.ticket, row: demand.row }

    // Rows are wanted in no order, so the table that they index misses the cache.
    if @demands.get(at + prefetch_distance) is some(some(soon)) { wanted_by_row.prefetch(soon.row) }
    @front = at
    if at >= fewest_gaps_to_cut and 2 * at >= @demands.size {
      @demands.remove_range(0, at)
      @cut_off += at
      @front = 0
    }

    return oldest
  }

  @demands.clear()
  @front = 0
  none
}

// Returns the data drives whose blocks in this row are wanted.
pub fn Backlog.wanted_in(self, row: Int) -> DriveSet { @wanted_by_row[row] }

// Returns the block of the oldest request for a drive that's wanted.
pub fn Backlog.oldest_on(self, drive: Drive) -> Block { Block { drive, row: @oldest[drive].row } }

// Returns the block of the oldest request for any of these data drives.
pub inline fn Backlog.oldest_among(self, drives: DriveSet) -> Block? {
  candidates = drives & @wanted_drives
  if candidates == 0 { return none }

  var oldest = drive_set.lowest(candidates), lowest_ticket = @oldest[oldest].ticket
  for drive in members(candidates ^ only(oldest)) {
    ticket = @oldest[drive].ticket
    oldest = if ticket < lowest_ticket { drive } else { oldest }
    lowest_ticket = min(lowest_ticket, ticket)
  }

  @oldest_on(oldest)
}
