// The requests that are waiting. A round asks only for the oldest on each data drive, and for those
// in the rows that it reads, so its cost doesn't depend on how many are waiting.
import ./demand { Asked, Block, Demand, Request }
import ./drive_set { Drive, DriveSet, is_below, max_drives, members, only }
import ./plan { Pick }
import ./queue { Queue }
import ./zones { BlockSet, Zones }

const no_ticket = Int.max_value()  // Every ticket is lower.

pub type Backlog {
  pub readonly zones: Zones,
  queues: List<Queue>,
  wanted_by_row: List<DriveSet>,
  pub readonly wanted_drives: DriveSet = 0,
  pub readonly size: Size = 0,
  next_ticket: Int = 0,
  pub readonly rows: List<Size>,  // How many blocks each data drive has.
  pub readonly asked: ProofOnly<List<Asked>> = proof_only([]),
}
  claim @queues.size == @rows.size <= max_drives and @asked.size == @next_ticket
  claim @zones.rows == @rows and every queue in @queues { queue.starts == @zones.starts }
  claim every drive, queue in @queues { queue.by_row.size == @rows[drive] <= @wanted_by_row.size }
  claim every drive, queue in @queues {
    every row, slot in queue.by_row {
      if slot is some(demand) { demand.is_for(Block { drive, row }, @asked) }
    }
  }
  claim @size <= @next_ticket
  // The other fields only sum up the queues.
  claim @size == @queues.sum(queue => queue.requests())
  claim every row, wanted in @wanted_by_row {
    every drive in 0..max_drives {
      has_bit(wanted, drive) == (drive < @queues.size and @queues[drive].has_demand(row))
    }
  }
  claim is_below(@wanted_drives, @queues.size)
  claim every drive, queue in @queues { has_bit(@wanted_drives, drive) != queue.has_nothing() }

// There's an item of rows for each data drive, which says how many blocks it has.
pub fn Backlog.new(rows: [Size]) -> Backlog {
  require rows.size <= max_drives
  claim result.rows == rows and result.asked.is_empty() and result.size == 0

  zones = Zones.new(rows)
  Backlog {
    queues: rows.map(count => Queue.new(zones.starts, count)),
    zones,
    wanted_by_row: List.filled(rows.max() else 0, DriveSet(0)),
    rows,
  }
}

// Gives a data drive more rows. Every request keeps its place.
pub fn Backlog.grow(edit self, drive: Drive, rows: Size) {
  proved require drive < @rows.size and rows > @rows[drive]
  claim @rows == (old @rows).with_item_at(drive, rows)
  claim every block: Block { identical(@demand_for(block), (old self).demand_for(block)) }
  claim never panics

  @rows[drive] = rows
  zones = Zones.new(@rows)
  old_zones = zones.starts.map(start => @zones.of_row(start))
  for each, edit queue in @queues { queue.rezone(zones.starts, old_zones, @rows[each]) }
  @zones = zones
  @wanted_by_row.grow_to(rows, 0)
}

// Adds a request that could first be served in the given round, and returns its ticket.
pub inline fn Backlog.add(edit self, block: Block, first_round: Int) -> Int {
  require @size < 1 << 56, @next_ticket < Int.max_value()  // These are their types' limits.
  proved require block.is_in(@rows)
  claim never panics
  claim result == old @asked.size and @asked == old @asked + [Asked { block, first_round }]
  claim every ticket: Int {
    @is_waiting(ticket) == ((old self).is_waiting(ticket) or ticket == result)
  }

  claim @size == old @size + 1

  request = Request { ticket: @next_ticket, first_round }
  zone = @zones.of(block)
  edit queue = @queues[block.drive]
  if drive_set.has(@wanted_by_row[block.row], block.drive) {
    queue.join(block.row, request)
  } else {
    queue.push(zone, block.row, request)
    proof drive_set.with_drive(@wanted_by_row[block.row], block.drive)
    proof drive_set.with_drive(@wanted_drives, block.drive)
    @wanted_by_row[block.row] |= only(block.drive)
    @wanted_drives |= only(block.drive)
  }

  @size += 1
  @next_ticket += 1
  @asked = proof_only(@asked + [Asked { block, first_round }])
  request.ticket
}

// Removes all the requests for a block that's wanted.
pub inline fn Backlog.remove(edit self, block: Block) -> Demand {
  require drive_set.has(@wanted_by_row[block.row], block.drive)
  proved require @is_wanted(block)
  claim identical((old self).demand_for(block), some(result))
  claim every other: Block {
    identical(@demand_for(other), if other == block { none } else { (old self).demand_for(other) })
  }

  claim @size == old @size - result.size()
  claim @wanted_drives | (u64(1) << block.drive) == old @wanted_drives
  claim never panics

  proof drive_set.without_drive(@wanted_drives, block.drive)
  zone = @zones.of(block)
  edit queue = @queues[block.drive]
  demand = queue.remove(@zones.starts, zone, block.row, @wanted_by_row)
  if queue.oldest_from(0) is none { @wanted_drives &= ~only(block.drive) }
  @wanted_by_row[block.row] &= ~only(block.drive)
  @size -= 1 + demand.later.size
  demand
}

// Returns the data drives whose blocks in this row are wanted.
pub fn Backlog.wanted_in(self, row: Int) -> DriveSet {
  proved require has_row(@rows, row)
  claim never panics
  claim every drive in 0..max_drives { has_bit(result, drive) == @is_wanted(Block { drive, row }) }

  @wanted_by_row[row]
}

// Returns the block of the oldest request for a drive that's wanted.
pub fn Backlog.oldest_on(self, drive: Drive) -> Block {
  proved require has_bit(@wanted_drives, drive)
  claim never panics
  claim result.drive == drive and @is_wanted(result)

  oldest = @queues[drive].oldest_from(0) else panic("a wanted drive has a request")
  Block { drive, row: oldest.row }
}

// Returns the block of the oldest request for any of these blocks.
pub inline fn Backlog.oldest_among(self, blocks: BlockSet) -> Block? {
  proved require blocks.fits(@zones.starts)
  claim never panics
  claim if result is some(block) {
    blocks.covers(@zones.starts, block) and @is_wanted(block)
  } else {
    every block: Block {
      not (blocks.covers(@zones.starts, block) and @is_wanted(block))
    }
  }

  claim every ticket: Int {
    if @is_oldest_among(ticket, blocks) { result == @asked[ticket].block }
  }

  var found = Block { drive: 0, row: 0 }, lowest_ticket = no_ticket
  for drive in members(blocks.drives & @wanted_drives) {
    invariant _rest.remaining & ~(blocks.drives & @wanted_drives) == 0
    invariant lowest_ticket == no_ticket
      or (blocks.covers(@zones.starts, found) and @demand_for(found)?.first.ticket == lowest_ticket)
    invariant every block: Block {
      if blocks.covers(@zones.starts, block) and @demand_for(block) is some(demand) {
        has_bit(_rest.remaining, block.drive) or lowest_ticket <= demand.first.ticket
      }
    }

    oldest = @queues[drive].oldest_from(blocks.first_zones[drive]) else continue
    found = if oldest.ticket < lowest_ticket { Block { drive, row: oldest.row } } else { found }
    lowest_ticket = min(lowest_ticket, oldest.ticket)
  }

  if lowest_ticket == no_ticket { none } else { found }
}

pub spec fn has_row(rows: [Size], row: Int) -> Bool {
  any count in rows { 0 <= row < count }
}

pub spec fn Backlog.demand_for(self, block: Block) -> Demand? {
  if block.is_in(@rows) { @queues[block.drive].by_row[block.row] } else { none }
}

pub spec fn Backlog.is_wanted(self, block: Block) -> Bool { @demand_for(block) is not none }

pub spec fn Backlog.is_waiting(self, ticket: Int) -> Bool {
  0 <= ticket < @asked.size
    and @demand_for(@asked[ticket].block) is some(demand)
    and demand.has(ticket)
}

pub spec fn Backlog.is_waiting_for(self, ticket: Int, blocks: BlockSet) -> Bool {
  @is_waiting(ticket) and blocks.covers(@zones.starts, @asked[ticket].block)
}

pub spec fn Backlog.is_oldest_among(self, ticket: Int, blocks: BlockSet) -> Bool {
  @is_waiting_for(ticket, blocks)
    and every older in 0..ticket { not @is_waiting_for(older, blocks) }
}

// Whether each pick has the whole demand for its block, and no two have the same block.
pub spec fn Backlog.has_demands_of(self, picks: [Pick]) -> Bool {
  every j, pick in picks {
    identical(@demand_for(pick.block), some(pick.demand))
      and every i in 0..j { picks[i].block != pick.block }
  }
}

pub spec fn Backlog.is_served_by(self, picks: [Pick], ticket: Int) -> Bool {
  @is_waiting(ticket) and any pick in picks { pick.block == @asked[ticket].block }
}
