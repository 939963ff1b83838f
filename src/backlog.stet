// The requests that are waiting, and the tickets that they're given.
import ./demand { Asked, Block, Demand, Request }
import ./drive_set { Drive, max_drives }
import ./lane { Lane }
import ./plan { Pick }
import ./zones { BlockSet, Zones }

pub type Backlog {
  pub readonly zones: Zones,
  pub readonly lane: Lane,
  pub readonly size: Size = 0,
  next_ticket: Int = 0,
  pub readonly rows: List<Size>,  // How many blocks each data drive has.
  pub readonly asked: ProofOnly<List<Asked>> = proof_only([]),
}
  claim @rows.size <= max_drives and @asked.size == @next_ticket and @size <= @next_ticket
  claim @zones.rows == @rows and @lane.rows == @rows and @lane.starts == @zones.starts
  claim every block: Block {
    if @demand_for(block) is some(demand) { demand.is_for(block, @asked) }
  }
  claim @size == @lane.requests()

// There's an item of rows for each data drive, which says how many blocks it has.
pub fn Backlog.new(rows: [Size]) -> Backlog {
  require rows.size <= max_drives
  claim result.rows == rows and result.asked.is_empty() and result.size == 0

  zones = Zones.new(rows)
  Backlog { lane: Lane.new(zones.starts, rows), zones, rows }
}

// Gives a data drive more rows. Every request keeps its place.
pub fn Backlog.grow(edit self, drive: Drive, rows: Size) {
  proved require drive < @rows.size and rows > @rows[drive]
  claim @rows == (old @rows).with_item_at(drive, rows)
  claim every block: Block { identical(@demand_for(block), (old self).demand_for(block)) }
  claim never panics

  @rows[drive] = rows
  zones = Zones.new(@rows)
  old_zones = zones.starts.map(start => @zones.of_row(start))
  @lane.grow(drive, @rows, zones.starts, old_zones)
  @zones = zones
}

// Adds a request that could first be served in the given round, and returns its ticket.
pub inline fn Backlog.add(edit self, block: Block, first_round: Int) -> Int {
  require @size < 1 << 56, @next_ticket < Int.max_value()  // These are their types' limits.
  proved require block.is_in(@rows)
  claim never panics
  claim result == old @asked.size and @asked == old @asked + [Asked { block, first_round }]
  claim every ticket: Int {
    @is_waiting(ticket) == ((old self).is_waiting(ticket) or ticket == result)
  }

  claim @size == old @size + 1

  request = Request { ticket: @next_ticket, first_round }
  @lane.add(@zones.of(block), block, request)
  @size += 1
  @next_ticket += 1
  @asked = proof_only(@asked + [Asked { block, first_round }])
  request.ticket
}

// Removes all the requests for a block that's wanted.
pub inline fn Backlog.remove(edit self, block: Block) -> Demand {
  proved require @is_wanted(block)
  claim identical((old self).demand_for(block), some(result))
  claim every other: Block {
    identical(@demand_for(other), if other == block { none } else { (old self).demand_for(other) })
  }

  claim @size == old @size - result.size()
  claim @lane.wanted_drives | (u64(1) << block.drive) == old @lane.wanted_drives
  claim never panics

  demand = @lane.remove(@zones.starts, @zones.of(block), block)
  @size -= 1 + demand.later.size
  demand
}

// Returns the block of the oldest request for any of these blocks.
pub inline fn Backlog.oldest_among(self, blocks: BlockSet) -> Block? {
  proved require blocks.fits(@zones.starts)
  claim never panics
  claim if result is some(block) {
    blocks.covers(@zones.starts, block) and @is_wanted(block)
  } else {
    every block: Block {
      not (blocks.covers(@zones.starts, block) and @is_wanted(block))
    }
  }

  claim every ticket: Int {
    if @is_oldest_among(ticket, blocks) { result == @asked[ticket].block }
  }

  @lane.oldest_among(blocks)?.block
}

pub spec fn Backlog.demand_for(self, block: Block) -> Demand? { @lane.demand_for(block) }

pub spec fn Backlog.is_wanted(self, block: Block) -> Bool { @demand_for(block) is not none }

pub spec fn Backlog.is_waiting(self, ticket: Int) -> Bool {
  0 <= ticket < @asked.size
    and @demand_for(@asked[ticket].block) is some(demand)
    and demand.has(ticket)
}

pub spec fn Backlog.is_waiting_for(self, ticket: Int, blocks: BlockSet) -> Bool {
  @is_waiting(ticket) and blocks.covers(@zones.starts, @asked[ticket].block)
}

pub spec fn Backlog.is_oldest_among(self, ticket: Int, blocks: BlockSet) -> Bool {
  @is_waiting_for(ticket, blocks)
    and every older in 0..ticket { not @is_waiting_for(older, blocks) }
}

// Whether each pick has the whole demand for its block, and no two have the same block.
pub spec fn Backlog.has_demands_of(self, picks: [Pick]) -> Bool {
  every j, pick in picks {
    identical(@demand_for(pick.block), some(pick.demand))
      and every i in 0..j { picks[i].block != pick.block }
  }
}

pub spec fn Backlog.is_served_by(self, picks: [Pick], ticket: Int) -> Bool {
  @is_waiting(ticket) and any pick in picks { pick.block == @asked[ticket].block }
}
