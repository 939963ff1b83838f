// The requests that are waiting. A round asks only for the oldest on each data drive, and for those
// in the rows that it reads, so its cost doesn't depend on how many are waiting.
import ./demand { Block, Demand, Request }
import ./drive_set { Drive, DriveSet, max_drives, members, only }
import ./queue { Oldest, Queue }

pub type Backlog {
  queues: List<Queue>,
  wanted_by_row: List<DriveSet>,
  oldest: [Oldest; max_drives] = [Oldest { ticket: 0, row: 0 }; max_drives],  // Of wanted drives.
  pub readonly wanted_drives: DriveSet = 0,
  pub readonly size: Size = 0,
  next_ticket: Int = 0,
}

// There's an item of rows for each data drive, which says how many blocks it has.
pub fn Backlog.new(rows: [Size]) -> Backlog {
  Backlog {
    queues: rows.map(count => Queue.new(count)),
    wanted_by_row: List.filled(rows.max() else 0, DriveSet(0)),
  }
}

// Adds a request that could first be served in the given round, and returns its ticket.
pub inline fn Backlog.add(edit self, block: Block, first_round: Int) -> Int {
  request = Request { ticket: @next_ticket, first_round }
  edit queue = @queues[block.drive]
  if drive_set.has(@wanted_by_row[block.row], block.drive) {
    queue.join(block.row, request)
  } else {
    if queue.is_empty() {
      @oldest[block.drive] = Oldest { ticket: request.ticket, row: block.row }
    }

    queue.push(block.row, request)
    @wanted_by_row[block.row] |= only(block.drive)
    @wanted_drives |= only(block.drive)
  }

  @size += 1
  @next_ticket += 1
  request.ticket
}

// Removes all the requests for a block that's wanted.
pub inline fn Backlog.remove(edit self, block: Block) -> Demand {
  require drive_set.has(@wanted_by_row[block.row], block.drive)

  edit queue = @queues[block.drive]
  oldest = @oldest[block.drive]
  demand = if oldest.row != block.row {
    queue.remove_later(block.row, proof_only(oldest))
  } else {
    (served, next) = queue.remove_oldest(@wanted_by_row, proof_only(oldest))
    if next is some(request) {
      @oldest[block.drive] = request
    } else {
      @wanted_drives &= ~only(block.drive)
    }

    served
  }

  @wanted_by_row[block.row] &= ~only(block.drive)
  @size -= 1 + demand.later.size
  demand
}

// Returns the data drives whose blocks in this row are wanted.
pub fn Backlog.wanted_in(self, row: Int) -> DriveSet { @wanted_by_row[row] }

// Returns the block of the oldest request for a drive that's wanted.
pub fn Backlog.oldest_on(self, drive: Drive) -> Block { Block { drive, row: @oldest[drive].row } }

// Returns the block of the oldest request for any of these data drives.
pub inline fn Backlog.oldest_among(self, drives: DriveSet) -> Block? {
  candidates = drives & @wanted_drives
  if candidates == 0 { return none }

  var oldest = drive_set.lowest(candidates), lowest_ticket = @oldest[oldest].ticket
  for drive in members(candidates ^ only(oldest)) {
    ticket = @oldest[drive].ticket
    oldest = if ticket < lowest_ticket { drive } else { oldest }
    lowest_ticket = min(lowest_ticket, ticket)
  }

  @oldest_on(oldest)
}
