// The order in which one kind of request, urgent or ordinary, wants its blocks. A round asks only
// for the oldest on each data drive, and for those in the rows that it reads, so its cost doesn't
// depend on how many are waiting.
import ./block { Block, has_row }
import ./drive_set { Drive, DriveSet, is_below, max_drives, members, only }
import ./queue { Queue }
import ./request { Waitlist, Request }
import ./zones { BlockSet, are_starts, is_in_zone }

const no_ticket = Int.max_value()  // Every ticket is lower.

// A block that's wanted, and the ticket that gives it its place.
pub data Place { block: Block, ticket: Int }

pub type Lane {
  queues: List<Queue>,
  wanted_by_row: List<DriveSet>,
  pub readonly wanted_drives: DriveSet = 0,
  pub readonly starts: ProofOnly<List<Size>>,
  pub readonly row_counts: ProofOnly<List<Size>>,
}
  claim @queues.size == @row_counts.size <= max_drives
  claim every queue in @queues { queue.starts == @starts }
  claim every drive, queue in @queues {
    queue.by_row.size == @row_counts[drive] <= @wanted_by_row.size
  }
  claim every block: Block {
    if @waitlist_for(block) is some(waitlist) { waitlist.first.ticket < no_ticket }
  }
  // The other fields only sum up the queues.
  claim every row, wanted in @wanted_by_row {
    every drive in 0..max_drives {
      has_bit(wanted, drive) == (drive < @queues.size and @queues[drive].has_waitlist(row))
    }
  }
  claim is_below(@wanted_drives, @queues.size)
  claim every drive, queue in @queues { has_bit(@wanted_drives, drive) != queue.has_nothing() }

// It's for data drives whose zones begin at starts.
pub fn Lane.new(starts: [Size], row_counts: [Size]) -> Lane {
  proved require are_starts(starts) and row_counts.size <= max_drives
  claim result.starts == starts and result.row_counts == row_counts
  claim every block: Block { not result.is_wanted(block) }

  Lane {
    queues: row_counts.map(count => Queue.new(starts, count)),
    wanted_by_row: List.filled(row_counts.max() else 0, DriveSet(0)),
    starts: proof_only(starts),
    row_counts: proof_only(row_counts),
  }
}

// A lane that was made for no drives is closed, and wants nothing.
pub inline fn Lane.is_open(self) -> Bool {
  claim result == not @row_counts.is_empty()

  not @queues.is_empty()
}

// Gives a data drive more rows, and moves to zones with other starts, as Queue.rezone does.
pub fn Lane.grow(edit self, drive: Drive, row_counts: [Size], starts: [Size], old_zones: [Size]) {
  proved require drive < @row_counts.size == row_counts.size
    and row_counts[drive] > @row_counts[drive]
  proved require row_counts == @row_counts.with_item_at(drive, row_counts[drive])
  proved require are_starts(starts) and old_zones.size == starts.size
  proved require every zone, within in old_zones {
    within < @starts.size and @starts[within] <= starts[zone]
  }

  claim @starts == starts and @row_counts == row_counts
  claim every block: Block {
    identical(@waitlist_for(block), (old self).waitlist_for(block))
  }

  claim never panics

  for each, edit queue in @queues { queue.rezone(starts, old_zones, row_counts[each]) }
  @wanted_by_row.grow_to(row_counts[drive], 0)
  @starts = proof_only(starts)
  @row_counts = proof_only(row_counts)
}

// Adds a request to its block's waitlist. A block that has none goes to the back.
pub inline fn Lane.add(edit self, zone: Size, block: Block, request: Request) {
  proved require block.is_in(@row_counts) and is_in_zone(@starts, zone, block.row)
  proved require @can_take(request)
  claim @has_added(old self, block, request)
  claim never panics

  edit queue = @queues[block.drive]
  if drive_set.has(@wanted_by_row[block.row], block.drive) {
    queue.join(block.row, request)
  } else {
    prove every row, slot in queue.by_row {
      identical((old self).waitlist_for(Block { drive: block.drive, row }), slot)
    }

    queue.push(zone, block.row, request)
    proof drive_set.with_drive(@wanted_by_row[block.row], block.drive)
    proof drive_set.with_drive(@wanted_drives, block.drive)
    @wanted_by_row[block.row] |= only(block.drive)
    @wanted_drives |= only(block.drive)
  }
}

// Removes the waitlist for a block that's wanted.
pub inline fn Lane.remove(edit self, starts: [Size], zone: Size, block: Block) -> Waitlist {
  require drive_set.has(@wanted_by_row[block.row], block.drive)
  proved require starts == @starts and is_in_zone(starts, zone, block.row) and @is_wanted(block)
  claim identical((old self).waitlist_for(block), some(result))
  claim @has_removed(old self, block)
  claim @wanted_drives | (u64(1) << block.drive) == old @wanted_drives
  claim never panics

  proof drive_set.without_drive(@wanted_drives, block.drive)
  edit queue = @queues[block.drive]
  waitlist = queue.remove(starts, zone, block.row, @wanted_by_row)
  if queue.oldest_from(0) is none { @wanted_drives &= ~only(block.drive) }
  @wanted_by_row[block.row] &= ~only(block.drive)
  waitlist
}

pub inline fn Lane.wants(self, block: Block) -> Bool {
  proved require 0 <= block.drive < max_drives
    and (@row_counts.is_empty() or block.is_in(@row_counts))
  claim never panics
  claim result == @is_wanted(block)

  drive_set.has(@wanted_in(block.row), block.drive)
}

// Returns the data drives whose blocks in this row are wanted.
pub inline fn Lane.wanted_in(self, row: Int) -> DriveSet {
  proved require @row_counts.is_empty() or has_row(@row_counts, row)
  claim never panics
  claim every drive in 0..max_drives { has_bit(result, drive) == @is_wanted(Block { drive, row }) }

  if @wanted_drives == 0 { 0 } else { @wanted_by_row[row] }
}

// Returns the block of the oldest request for a drive that's wanted.
pub fn Lane.oldest_on(self, drive: Drive) -> Block {
  proved require has_bit(@wanted_drives, drive)
  claim never panics
  claim result.drive == drive and @is_wanted(result)

  oldest = @queues[drive].oldest_from(0) else panic("a wanted drive has a request")
  Block { drive, row: oldest.row }
}

// Returns the first place that any of these blocks has.
pub inline fn Lane.oldest_among(self, blocks: BlockSet) -> Place? {
  proved require @row_counts.is_empty() or blocks.fits(@starts)
  claim never panics
  claim if result is some(Place { block, ticket }) {
    blocks.covers(@starts, block) and @waitlist_for(block)?.first.ticket == ticket
  }

  claim every block: Block {
    if blocks.covers(@starts, block) and @waitlist_for(block) is some(waitlist) {
      result is some(first) and first.ticket <= waitlist.first.ticket
    }
  }

  var found = Block { drive: 0, row: 0 }, lowest_ticket = no_ticket
  for drive in members(blocks.drives & @wanted_drives) {
    invariant _rest.remaining & ~(blocks.drives & @wanted_drives) == 0
    invariant lowest_ticket == no_ticket
      or (blocks.covers(@starts, found) and @waitlist_for(found)?.first.ticket == lowest_ticket)
    invariant every block: Block {
      if blocks.covers(@starts, block) and @waitlist_for(block) is some(waitlist) {
        has_bit(_rest.remaining, block.drive) or lowest_ticket <= waitlist.first.ticket
      }
    }

    oldest = @queues[drive].oldest_from(blocks.first_zones[drive]) else continue
    found = if oldest.ticket < lowest_ticket { Block { drive, row: oldest.row } } else { found }
    lowest_ticket = min(lowest_ticket, oldest.ticket)
  }

  if lowest_ticket == no_ticket { none } else { Place { block: found, ticket: lowest_ticket } }
}

pub spec fn Lane.waitlist_for(self, block: Block) -> Waitlist? {
  if block.is_in(@row_counts) { @queues[block.drive].by_row[block.row] } else { none }
}

pub spec fn Lane.is_wanted(self, block: Block) -> Bool { @waitlist_for(block) is not none }

// Whether a request is newer than each that has a place.
pub spec fn Lane.can_take(self, request: Request) -> Bool {
  request.ticket < no_ticket and every block: Block {
    if @waitlist_for(block) is some(older) { older.first.ticket < request.ticket }
  }
}

pub spec fn Lane.has_added(self, before: Lane, block: Block, request: Request) -> Bool {
  @waitlist_for(block) is some(after)
    and after.adds(before.waitlist_for(block), request)
    and every other: Block {
      other == block or identical(@waitlist_for(other), before.waitlist_for(other))
    }
}

pub spec fn Lane.has_removed(self, before: Lane, block: Block) -> Bool {
  every other: Block {
    identical(@waitlist_for(other), if other == block { none } else { before.waitlist_for(other) })
  }
}

// Whether it still wants the drives that it did before, apart from one.
pub spec fn Lane.keeps_other_drives_of(self, before: Lane, drive: Int) -> Bool {
  every other in 0..max_drives {
    if other != drive and has_bit(before.wanted_drives, other) { has_bit(@wanted_drives, other) }
  }
}
