// What one round serves, and from which drives. Every round is built here, in a mirror and in a
// comparison, and this module only hands out idle drives.
import ./block { Block }
import ./drive_set { Drive, DriveSet, is_within, max_drives, members }
import ./request { Waitlist }

part proofs/plan

// A block that a round serves, the group that recovers it, and the requests that it answers.
pub data Pick { block: Block, group: DriveSet, waitlist: Waitlist }

// One drive reads its piece of one row.
pub data Read { drive: Drive, row: Int }

// A row that the round reads, and the drives whose pieces of it are fetched.
pub data OpenRow { row: Int, fetched: DriveSet }

pub type Plan {
  pub readonly working: DriveSet,
  pub readonly busy: DriveSet = 0,
  pub readonly picks: List<Pick> = [],

  // A row is only listed if another of its blocks is wanted, since nothing else can reuse its
  // pieces. That leaves most rounds with none to search.
  pub readonly open_rows: List<OpenRow> = [],
}
  // No group has a failed drive, and two groups only share a drive if they need the same piece.
  claim every pick in @picks { pick.group & ~@working == 0 }
  claim keeps_rows_apart(@picks)
  claim @busy == drives_of(@picks) and @busy & ~@working == 0
  claim every open in @open_rows { open.fetched == readers_of(@picks, open.row) }
  claim every j in 0..@open_rows.size {
    every i in 0..j { @open_rows[i].row != @open_rows[j].row }
  }

// The drives in the groups for one row's blocks.
pub spec fn readers_of(picks: [Pick], row: Int) -> DriveSet {
  claim result & ~drives_of(picks) == 0

  pick = picks.last() else return 0
  readers_of(picks[..picks.size - 1], row) | if pick.block.row == row { pick.group } else { 0 }
}

pub spec fn keeps_rows_apart(picks: [Pick]) -> Bool {
  every a: Int {
    every b: Int { a == b or readers_of(picks, a) & readers_of(picks, b) == 0 }
  }
}

pub spec fn drives_of(picks: [Pick]) -> DriveSet {
  pick = picks.last() else return 0
  drives_of(picks[..picks.size - 1]) | pick.group
}

pub spec fn reads_each_drive_once(reads: [Read]) -> Bool {
  every i in 0..reads.size {
    every j in 0..i { reads[i].drive != reads[j].drive }
  }
}

pub spec fn has_read(reads: [Read], drive: Int, row: Int) -> Bool {
  any read in reads { read.drive == drive and read.row == row }
}

pub spec fn reads_group(reads: [Read], group: DriveSet, row: Int) -> Bool {
  every drive in 0..max_drives {
    if has_bit(group, drive) { has_read(reads, drive, row) }
  }
}

pub spec fn fits_beside(reads: [Read], group: DriveSet, row: Int) -> Bool {
  every read in reads {
    if has_bit(group, read.drive) { read.row == row }
  }
}

// Whether a list of reads starts with an earlier one.
pub spec fn extends(reads: [Read], earlier: [Read]) -> Bool {
  earlier.size <= reads.size and every at, read in earlier { reads[at] == read }
}

pub spec fn Plan.is_open(self, row: Int) -> Bool {
  any open in @open_rows { open.row == row }
}

// Whether fetched_in has all the drives that read a row.
pub spec fn Plan.is_tracking(self, row: Int) -> Bool {
  @is_open(row) or readers_of(@picks, row) == 0
}

pub spec fn Plan.keeps_open_rows_of(self, earlier: Plan) -> Bool {
  earlier.open_rows.size <= @open_rows.size
    and every at, open in earlier.open_rows { @open_rows[at].row == open.row }
}

pub spec fn Plan.keeps_picks_of(self, earlier: Plan) -> Bool {
  earlier.picks.size <= @picks.size and every at, pick in earlier.picks {
    @picks[at].block == pick.block and @picks[at].group == pick.group
  }
}

// Whether one more group reads a row than in an earlier plan.
pub spec fn Plan.adds_group(self, earlier: Plan, row: Int, group: DriveSet) -> Bool {
  @working == earlier.working and @busy == earlier.busy | group and every each: Int {
    readers_of(@picks, each)
      == readers_of(earlier.picks, each) | if each == row { group } else { 0 }
  }
}

pub spec fn Plan.adds_pick_for(self, earlier: Plan, block: Block) -> Bool {
  @picks.size == earlier.picks.size + 1 and @picks[earlier.picks.size].block == block
}

// Whether the reads are just the picks' pieces on some drives.
pub spec fn Plan.lists(self, reads: [Read], drives: DriveSet) -> Bool {
  reads_each_drive_once(reads)
    and (every read in reads { read.is_for(@picks) })
    and (every read in reads {
      has_bit(drives, read.drive) and has_bit(readers_of(@picks, read.row), read.drive)
    })
    and every drive in 0..max_drives {
      if has_bit(drives, drive) {
        any read in reads { read.drive == drive }
      }
    }
}

// The drives that are idle, or that read this row.
pub spec fn Plan.usable_for(self, row: Int) -> DriveSet {
  (@working & ~@busy) | readers_of(@picks, row)
}

pub fn Plan.new(working: DriveSet) -> Plan { Plan { working } }

// Starts a new round, and keeps the lists' memory.
pub fn Plan.reset(edit self, working: DriveSet) {
  claim @working == working and @busy == 0 and @picks.is_empty()

  @working = working
  @busy = 0
  @picks.clear()
  @open_rows.clear()
}

pub fn Plan.idle(self) -> DriveSet { @working & ~@busy }

// Returns the drives whose pieces of a row can be reused.
pub inline fn Plan.fetched_in(self, row: Int) -> DriveSet {
  claim result == if @is_open(row) { readers_of(@picks, row) } else { 0 }

  @open_rows.first_where(open => open.row == row)?.fetched else 0
}

// Whether each drive of a group is idle, or has fetched this row already.
inline fn Plan.has_room_for(self, group: DriveSet, row: Int) -> Bool {
  claim if result {
    group & ~@working == 0 and group & @busy & ~readers_of(@picks, row) == 0
  }

  is_within(group, @idle()) or is_within(group, @idle() | @fetched_in(row))
}

// Adds a pick. Unless is_row_wanted, it has to be the round's last for its row.
pub inline fn Plan.add(edit self, take pick: Pick, is_row_wanted: Bool) {
  require @has_room_for(pick.group, pick.block.row)
  proved require @is_tracking(pick.block.row)
  claim every row: Int {
    @is_open(row) == ((old self).is_open(row) or (row == pick.block.row and is_row_wanted))
  }

  claim every row: Int {
    readers_of(@picks, row)
      == readers_of(old @picks, row) | if row == pick.block.row { pick.group } else { 0 }
  }

  claim @keeps_open_rows_of(old self)
  claim identical(@picks, old @picks + [pick]) and @busy == old @busy | pick.group

  (row, group) = (pick.block.row, pick.group)
  proof one_more_pick(@picks, pick)
  @busy |= group
  @picks.push(pick)
  if @open_rows.find_where(open => open.row == row) is some(at) {
    @open_rows[at].fetched |= group
  } else if is_row_wanted {
    @open_rows.push(OpenRow { row, fetched: group })
  }
}

// Lists the pieces that the groups need. A drive reads for the first pick whose group has it.
pub fn Plan.reads(self) -> List<Read> {
  claim reads_each_drive_once(result) and @lists(result, @busy)
  claim every pick in @picks { reads_group(result, pick.group, pick.block.row) }
  claim every read in result { read.is_for(@picks) }
  claim every read in result { has_bit(@working, read.drive) }

  var reads = List<Read>(), listed: DriveSet = 0
  reads.reserve_exact(@busy.count_ones())
  for done, Pick { block, group, .. } in @picks {
    invariant listed == drives_of(@picks[..done]) and listed & ~@busy == 0

    proof group_is_read(@picks, done)
    for drive in members(group & ~listed) {
      invariant _rest.remaining & ~group == 0 and _rest.remaining & listed == 0
      invariant @lists(reads, (listed | group) & ~_rest.remaining)

      reads.push(Read { drive, row: block.row })
    }

    listed |= group
  }

  prove every at, pick in @picks { reads_group(reads, pick.group, pick.block.row) } by {
    lists_group(self, reads, at)
  }

  reads
}

internal spec fn Read.is_for(self, picks: [Pick]) -> Bool {
  any pick in picks { pick.block.row == @row and has_bit(pick.group, @drive) }
}
