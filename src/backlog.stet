// The requests that are waiting, and the tickets that they're given.
//
// Each kind of request has a lane, in which a block's place is that of its oldest request of that
// kind. Later requests of either kind join it there. So if a block is in both lanes, the one that
// it entered first has all of its requests, in order, and nothing has to be merged.
import ./block { Block, has_row }
import ./drive_set { Drive, DriveSet, max_drives }
import ./lane { Lane }
import ./plan { Pick }
import ./request { Asked, Waitlist, Request, Urgency }
import ./zones { BlockSet, Zones, is_in_zone }

part proofs/backlog

pub type Backlog {
  pub readonly zones: Zones,
  pub readonly ordinary: Lane,
  pub readonly urgent: Lane,  // It's closed until it's needed, so that it costs nothing till then.
  pub readonly size: Size = 0,
  next_ticket: Int = 0,
  pub readonly row_counts: List<Size>,
  pub readonly asked: ProofOnly<List<Asked>> = proof_only([]),
}
  claim @row_counts.size <= max_drives and @asked.size == @next_ticket and @size <= @next_ticket
  claim @zones.row_counts == @row_counts
    and @ordinary.row_counts == @row_counts
    and @ordinary.starts == @zones.starts
  claim @urgent.row_counts.is_empty()
    or (@urgent.row_counts == @row_counts and @urgent.starts == @zones.starts)
  claim every block: Block {
    if @ordinary.waitlist_for(block) is some(waitlist) { waitlist.is_for(block, @asked) }
  }
  claim every block: Block {
    if @urgent.waitlist_for(block) is some(waitlist) { waitlist.is_for(block, @asked) }
  }
  claim @size == requests_in(@ordinary, @urgent, @row_counts, @row_counts.size)
  // The urgent lane has just the blocks that an urgent request waits for, each in its oldest's
  // place.
  claim every block: Block {
    if @urgent.waitlist_for(block) is some(waitlist) { @is_urgent(waitlist.first.ticket) }
  }
  claim every ticket: Int {
    if @is_urgent(ticket) {
      @urgent.waitlist_for(@asked[ticket].block) is some(waitlist)
        and waitlist.first.ticket <= ticket
    }
  }

pub fn Backlog.new(row_counts: [Size]) -> Backlog {
  require row_counts.size <= max_drives
  claim result.row_counts == row_counts and result.asked.is_empty() and result.size == 0

  zones = Zones.new(row_counts)
  Backlog {
    ordinary: Lane.new(zones.starts, row_counts),
    urgent: Lane.new(zones.starts, []),
    zones,
    row_counts,
  }
}

// Gives a data drive more rows. Every request keeps its place.
pub fn Backlog.grow(edit self, drive: Drive, row_count: Size) {
  proved require drive < @row_counts.size and row_count > @row_counts[drive]
  claim @row_counts == (old @row_counts).with_item_at(drive, row_count)
  claim every block: Block {
    identical(@waitlist_for(block), (old self).waitlist_for(block))
  }

  claim never panics

  @row_counts[drive] = row_count
  zones = Zones.new(@row_counts)
  old_zones = zones.starts.map(start => @zones.of_row(start))
  @ordinary.grow(drive, @row_counts, zones.starts, old_zones)
  if @urgent.is_open() { @urgent.grow(drive, @row_counts, zones.starts, old_zones) }
  @zones = zones
  proof one_block_changed(old self, @ordinary, @urgent, @row_counts, @row_counts.size, Block {
    drive,
    row: 0,
  })
}

// Adds a request that could first be served in the given round, and returns its ticket.
pub inline fn Backlog.add(
  edit self,
  block: Block,
  first_round: Int,
  urgency: Urgency = :ordinary,
) -> Int {
  require @size < 1 << 56, @next_ticket < Int.max_value()  // These are their types' limits.
  proved require block.is_in(@row_counts)
  claim never panics
  claim result == old @asked.size and @asked == old @asked + [Asked { block, first_round, urgency }]
  claim every ticket: Int {
    @is_waiting(ticket) == ((old self).is_waiting(ticket) or ticket == result)
  }

  claim @size == old @size + 1

  request = Request { ticket: @next_ticket, first_round }
  if urgency is :urgent or @urgent.wants(block) {
    add_urgent(edit @urgent, @zones, @row_counts, block, request)
  }

  if urgency is :ordinary or @ordinary.wants(block) {
    @ordinary.add(@zones.of(block), block, request)
  }

  proof one_block_changed(old self, @ordinary, @urgent, @row_counts, @row_counts.size, block)
  @size += 1
  @next_ticket += 1
  @asked = proof_only(@asked + [Asked { block, first_round, urgency }])
  request.ticket
}

// This and remove_urgent aren't inline, which keeps them out of the ordinary requests' loops.
fn add_urgent(edit urgent: Lane, zones: Zones, row_counts: [Size], block: Block, request: Request) {
  proved require zones.row_counts == row_counts and block.is_in(row_counts)
  proved require urgent.row_counts.is_empty()
    or (urgent.row_counts == row_counts and urgent.starts == zones.starts)
  proved require urgent.can_take(request)
  claim urgent.row_counts == row_counts and urgent.starts == zones.starts
  claim urgent.has_added(old urgent, block, request)
  claim never panics

  if not urgent.is_open() { urgent = Lane.new(zones.starts, row_counts) }
  urgent.add(zones.of(block), block, request)
}

// Removes all the requests for a block that's wanted, of both kinds.
pub inline fn Backlog.remove(edit self, block: Block) -> Waitlist {
  proved require @is_wanted(block)
  claim identical((old self).waitlist_for(block), some(result))
  claim every other: Block {
    identical(
      @waitlist_for(other),
      if other == block { none } else { (old self).waitlist_for(other) },
    )
  }

  claim @ordinary.has_removed(old @ordinary, block) and @urgent.has_removed(old @urgent, block)
  claim @size == old @size - result.size() and @keeps_other_drives_of(old self, block.drive)
  claim never panics

  zone = @zones.of(block)
  waitlist = if @urgent.wants(block) {
    remove_urgent(edit @ordinary, edit @urgent, @zones.starts, zone, block)
  } else {
    @ordinary.remove(@zones.starts, zone, block)
  }

  proof one_block_changed(old self, @ordinary, @urgent, @row_counts, @row_counts.size, block)
  @size -= 1 + waitlist.later.size
  waitlist
}

fn remove_urgent(
  edit ordinary: Lane,
  edit urgent: Lane,
  starts: [Size],
  zone: Size,
  block: Block,
) -> Waitlist {
  proved require ordinary.starts == starts and urgent.starts == starts
  proved require ordinary.row_counts == urgent.row_counts
  proved require is_in_zone(starts, zone, block.row) and urgent.is_wanted(block)
  claim identical(whole_waitlist(old ordinary, old urgent, block), some(result))
  claim ordinary.has_removed(old ordinary, block) and urgent.has_removed(old urgent, block)
  claim ordinary.keeps_other_drives_of(old ordinary, block.drive)
    and urgent.keeps_other_drives_of(old urgent, block.drive)
  claim never panics

  waitlist = urgent.remove(starts, zone, block)
  if not ordinary.wants(block) { return waitlist }
  other = ordinary.remove(starts, zone, block)
  if waitlist.first.ticket < other.first.ticket { waitlist } else { other }
}

pub inline fn Backlog.lane(self, urgency: Urgency) -> read Lane {
  if urgency is :urgent { @urgent } else { @ordinary }
}

pub inline fn Backlog.wants(self, block: Block) -> Bool {
  proved require block.is_in(@row_counts)
  claim never panics
  claim result == @is_wanted(block)

  @ordinary.wants(block) or @urgent.wants(block)
}

// Returns the data drives whose blocks in this row are wanted, by either kind of request.
pub inline fn Backlog.wanted_in(self, row: Int) -> DriveSet {
  proved require has_row(@row_counts, row)
  claim never panics
  claim every drive in 0..max_drives { has_bit(result, drive) == @is_wanted(Block { drive, row }) }

  @ordinary.wanted_in(row) | @urgent.wanted_in(row)
}

// Returns the block of the oldest request, of either kind, for any of these blocks.
pub inline fn Backlog.oldest_among(self, blocks: BlockSet) -> Block? {
  proved require blocks.fits(@zones.starts)
  claim never panics
  claim if result is some(block) {
    blocks.covers(@zones.starts, block) and @is_wanted(block)
  } else {
    every block: Block {
      not (blocks.covers(@zones.starts, block) and @is_wanted(block))
    }
  }

  claim every ticket: Int {
    if @is_oldest_among(ticket, blocks) { result == @asked[ticket].block }
  }

  claim if result is some(block) { @has_oldest_among(block, blocks) }

  ordinary = @ordinary.oldest_among(blocks)
  urgent = @urgent.oldest_among(blocks) else return ordinary?.block
  if ordinary is some(place) and place.ticket < urgent.ticket { place.block } else { urgent.block }
}

// The same, but only of the urgent requests.
pub inline fn Backlog.oldest_urgent_among(self, blocks: BlockSet) -> Block? {
  proved require blocks.fits(@zones.starts)
  claim never panics
  claim if result is some(block) {
    blocks.covers(@zones.starts, block) and @urgent.is_wanted(block)
  }

  claim every ticket: Int {
    if @is_oldest_urgent_among(ticket, blocks) { result == @asked[ticket].block }
  }

  @urgent.oldest_among(blocks)?.block
}

pub spec fn Backlog.waitlist_for(self, block: Block) -> Waitlist? {
  whole_waitlist(@ordinary, @urgent, block)
}

spec fn whole_waitlist(ordinary: Lane, urgent: Lane, block: Block) -> Waitlist? {
  waitlist = urgent.waitlist_for(block) else return ordinary.waitlist_for(block)
  other = ordinary.waitlist_for(block) else return waitlist
  if waitlist.first.ticket < other.first.ticket { waitlist } else { other }
}

pub spec fn Backlog.is_wanted(self, block: Block) -> Bool { @waitlist_for(block) is not none }

pub spec fn Backlog.is_wanted_as(self, urgency: Urgency, block: Block) -> Bool {
  if urgency is :urgent { @urgent.is_wanted(block) } else { @ordinary.is_wanted(block) }
}

pub spec fn Backlog.is_waiting(self, ticket: Int) -> Bool {
  0 <= ticket < @asked.size
    and @waitlist_for(@asked[ticket].block) is some(waitlist)
    and waitlist.has(ticket)
}

// Whether a request waits, and was marked urgent.
pub spec fn Backlog.is_urgent(self, ticket: Int) -> Bool {
  @is_waiting(ticket) and @asked[ticket].urgency is :urgent
}

pub spec fn Backlog.is_waiting_for(self, ticket: Int, blocks: BlockSet) -> Bool {
  @is_waiting(ticket) and blocks.covers(@zones.starts, @asked[ticket].block)
}

pub spec fn Backlog.is_oldest_among(self, ticket: Int, blocks: BlockSet) -> Bool {
  @is_waiting_for(ticket, blocks)
    and every older in 0..ticket { not @is_waiting_for(older, blocks) }
}

pub spec fn Backlog.is_oldest_urgent_among(self, ticket: Int, blocks: BlockSet) -> Bool {
  @is_waiting_for(ticket, blocks)
    and @is_urgent(ticket)
    and every older in 0..ticket { not (@is_waiting_for(older, blocks) and @is_urgent(older)) }
}

pub spec fn Backlog.has_oldest_among(self, block: Block, blocks: BlockSet) -> Bool {
  @waitlist_for(block) is some(waitlist) and @is_oldest_among(waitlist.first.ticket, blocks)
}

// Whether each lane still wants the drives that it did earlier, apart from one.
pub spec fn Backlog.keeps_other_drives_of(self, earlier: Backlog, drive: Int) -> Bool {
  @ordinary.keeps_other_drives_of(earlier.ordinary, drive)
    and @urgent.keeps_other_drives_of(earlier.urgent, drive)
}

// Whether a block has an urgent request, or the oldest request for any of some blocks.
pub spec fn Backlog.goes_ahead(self, block: Block, blocks: BlockSet) -> Bool {
  @urgent.is_wanted(block) or @has_oldest_among(block, blocks)
}

// Whether each pick has the whole waitlist for its block, and no two have the same block.
pub spec fn Backlog.has_waitlists_of(self, picks: [Pick]) -> Bool {
  every j, pick in picks {
    identical(@waitlist_for(pick.block), some(pick.waitlist))
      and every i in 0..j { picks[i].block != pick.block }
  }
}

pub spec fn Backlog.is_served_by(self, picks: [Pick], ticket: Int) -> Bool {
  @is_waiting(ticket) and any pick in picks { pick.block == @asked[ticket].block }
}
