// The requests that are waiting. A round asks only for the oldest on each data drive, and for those
// in the rows that it reads, so its cost doesn't depend on how many are waiting.
import ./demand { Asked, Block, Demand, Request }
import ./drive_set { Drive, DriveSet, is_below, max_drives, members, only }
import ./plan { Pick }
import ./queue { Oldest, Queue }

part proofs/backlog

pub type Backlog {
  queues: List<Queue>,
  wanted_by_row: List<DriveSet>,
  oldest: [Oldest; max_drives] = [Oldest { ticket: 0, row: 0 }; max_drives],  // Of wanted drives.
  pub readonly wanted_drives: DriveSet = 0,
  pub readonly size: Size = 0,
  next_ticket: Int = 0,
  pub readonly rows: ProofOnly<List<Size>>,
  pub readonly asked: ProofOnly<List<Asked>> = proof_only([]),
}
  claim @queues.size == @rows.size <= max_drives and @asked.size == @next_ticket
  claim every drive, queue in @queues { queue.by_row.size == @rows[drive] <= @wanted_by_row.size }
  claim every drive, queue in @queues {
    every row, slot in queue.by_row {
      if slot is some(demand) { demand.is_for(Block { drive, row }, @asked) }
    }
  }
  claim @size <= @next_ticket and every queue in @queues { queue.end() <= @next_ticket }
  // The other fields only sum up the queues.
  claim @size == @queues.sum(queue => queue.requests())
  claim every row, wanted in @wanted_by_row {
    every drive in 0..max_drives {
      has_bit(wanted, drive) == (drive < @queues.size and @queues[drive].has_demand(row))
    }
  }
  claim is_below(@wanted_drives, @queues.size)
  claim every drive, queue in @queues {
    if has_bit(@wanted_drives, drive) {
      queue.starts_with(@oldest[drive])
    } else {
      queue.has_nothing()
    }
  }

// There's an item of rows for each data drive, which says how many blocks it has.
pub fn Backlog.new(rows: [Size]) -> Backlog {
  require rows.size <= max_drives
  claim result.rows == rows and result.asked.is_empty() and result.size == 0

  Backlog {
    queues: rows.map(count => Queue.new(count)),
    wanted_by_row: List.filled(rows.max() else 0, DriveSet(0)),
    rows: proof_only(rows),
  }
}

// Adds a request that could first be served in the given round, and returns its ticket.
pub inline fn Backlog.add(edit self, block: Block, first_round: Int) -> Int {
  require @size < 1 << 56, @next_ticket < Int.max_value()  // These are their types' limits.
  proved require block.is_in(@rows)
  claim never panics
  claim result == old @asked.size and @asked == old @asked + [Asked { block, first_round }]
  claim every ticket: Int {
    @is_waiting(ticket) == ((old self).is_waiting(ticket) or ticket == result)
  }

  claim @size == old @size + 1

  request = Request { ticket: @next_ticket, first_round }
  edit queue = @queues[block.drive]
  if drive_set.has(@wanted_by_row[block.row], block.drive) {
    queue.join(block.row, request)
  } else {
    if queue.is_empty() {
      @oldest[block.drive] = Oldest { ticket: request.ticket, row: block.row }
    }

    queue.push(block.row, request)
    proof drive_set.with_drive(@wanted_by_row[block.row], block.drive)
    proof drive_set.with_drive(@wanted_drives, block.drive)
    @wanted_by_row[block.row] |= only(block.drive)
    @wanted_drives |= only(block.drive)
  }

  @size += 1
  @next_ticket += 1
  @asked = proof_only(@asked + [Asked { block, first_round }])
  request.ticket
}

// Removes all the requests for a block that's wanted.
pub inline fn Backlog.remove(edit self, block: Block) -> Demand {
  require drive_set.has(@wanted_by_row[block.row], block.drive)
  proved require @is_wanted(block)
  claim identical((old self).demand_for(block), some(result))
  claim every other: Block {
    identical(@demand_for(other), if other == block { none } else { (old self).demand_for(other) })
  }

  claim @size == old @size - result.size()
  claim @wanted_drives | (u64(1) << block.drive) == old @wanted_drives
  claim never panics

  proof drive_set.without_drive(@wanted_drives, block.drive)
  edit queue = @queues[block.drive]
  oldest = @oldest[block.drive]
  demand = if oldest.row != block.row {
    queue.remove_later(block.row, proof_only(oldest))
  } else {
    (served, next) = queue.remove_oldest(@wanted_by_row, proof_only(oldest))
    if next is some(request) {
      @oldest[block.drive] = request
    } else {
      @wanted_drives &= ~only(block.drive)
    }

    served
  }

  @wanted_by_row[block.row] &= ~only(block.drive)
  @size -= 1 + demand.later.size
  demand
}

// Returns the data drives whose blocks in this row are wanted.
pub fn Backlog.wanted_in(self, row: Int) -> DriveSet {
  proved require has_row(@rows, row)
  claim never panics
  claim every drive in 0..max_drives { has_bit(result, drive) == @is_wanted(Block { drive, row }) }

  @wanted_by_row[row]
}

// Returns the block of the oldest request for a drive that's wanted.
pub fn Backlog.oldest_on(self, drive: Drive) -> Block {
  claim result.drive == drive and if has_bit(@wanted_drives, drive) { @is_wanted(result) }

  Block { drive, row: @oldest[drive].row }
}

// Returns the block of the oldest request for any of these data drives.
pub inline fn Backlog.oldest_among(self, drives: DriveSet) -> Block? {
  claim (result is none) == (drives & @wanted_drives == 0)
  claim if result is some(block) { has_bit(drives, block.drive) and @is_wanted(block) }
  claim every ticket: Int {
    if @is_oldest_among(ticket, drives) { result == @asked[ticket].block }
  }

  candidates = drives & @wanted_drives
  if candidates == 0 { return none }

  var oldest = drive_set.lowest(candidates), lowest_ticket = @oldest[oldest].ticket
  for drive in members(candidates ^ only(oldest)) {
    invariant _rest.remaining & ~candidates == 0
    invariant has_bit(candidates, oldest) and lowest_ticket == @oldest[oldest].ticket
    invariant every done in 0..max_drives {
      if has_bit(candidates, done) and not has_bit(_rest.remaining, done) {
        lowest_ticket <= @oldest[done].ticket
      }
    }

    ticket = @oldest[drive].ticket
    oldest = if ticket < lowest_ticket { drive } else { oldest }
    lowest_ticket = min(lowest_ticket, ticket)
  }

  proof oldest_is_waiting(self, oldest)
  prove every ticket: Int {
    if @is_waiting(ticket) and has_bit(drives, @asked[ticket].block.drive) {
      lowest_ticket <= ticket
    }
  } by {
    none_is_older(self, ticket)
  }

  @oldest_on(oldest)
}

pub spec fn has_row(rows: [Size], row: Int) -> Bool {
  any count in rows { 0 <= row < count }
}

pub spec fn Backlog.demand_for(self, block: Block) -> Demand? {
  if block.is_in(@rows) { @queues[block.drive].by_row[block.row] } else { none }
}

pub spec fn Backlog.is_wanted(self, block: Block) -> Bool { @demand_for(block) is not none }

pub spec fn Backlog.is_waiting(self, ticket: Int) -> Bool {
  0 <= ticket < @asked.size
    and @demand_for(@asked[ticket].block) is some(demand)
    and demand.has(ticket)
}

pub spec fn Backlog.is_oldest_among(self, ticket: Int, drives: DriveSet) -> Bool {
  @is_waiting(ticket) and has_bit(drives, @asked[ticket].block.drive) and every older in 0..ticket {
    not (@is_waiting(older) and has_bit(drives, @asked[older].block.drive))
  }
}

// Whether each pick has the whole demand for its block, and no two have the same block.
pub spec fn Backlog.has_demands_of(self, picks: [Pick]) -> Bool {
  every j, pick in picks {
    identical(@demand_for(pick.block), some(pick.demand))
      and every i in 0..j { picks[i].block != pick.block }
  }
}

pub spec fn Backlog.is_served_by(self, picks: [Pick], ticket: Int) -> Bool {
  @is_waiting(ticket) and any pick in picks { pick.block == @asked[ticket].block }
}
