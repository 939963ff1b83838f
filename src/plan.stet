// The reads of one round. This module alone adds to them, and it only hands out idle drives.
import ./drive_set { Drive, DriveSet, members, only }

// One drive reads its piece of one row.
pub data Read { drive: Drive, row: Int }

// A row that the round reads, and the drives whose pieces of it are fetched.
pub data OpenRow { row: Int, fetched: DriveSet }

pub type Plan {
  pub readonly working: DriveSet,
  pub readonly idle: DriveSet,
  pub readonly reads: List<Read>,
  pub readonly open_rows: List<OpenRow>,
}
  claim reads_each_drive_once(@reads)
  claim every read in @reads {
    has_bit(@working, read.drive) and not has_bit(@idle, read.drive)
  }
  claim @idle & ~@working == 0

pub spec fn reads_each_drive_once(reads: [Read]) -> Bool {
  every i in 0..reads.size {
    every j in 0..i { reads[i].drive != reads[j].drive }
  }
}

pub fn Plan.new(working: DriveSet) -> Plan {
  Plan { working, idle: working, reads: [], open_rows: [] }
}

// Starts a new round, and keeps the lists' memory.
pub fn Plan.reset(edit self, working: DriveSet) {
  claim @working == working

  @working = working
  @idle = working
  @reads.clear()
  @open_rows.clear()
}

pub fn Plan.fetched_in(self, row: Int) -> DriveSet {
  @open_rows.first_where(open => open.row == row)?.fetched else 0
}

fn Plan.add_read(edit self, drive: Drive, row: Int) {
  require drive_set.has(@idle, drive)
  claim @working == old @working

  @reads.push(Read { drive, row })
  @idle &= ~only(drive)
}

// Has each of some idle drives read its piece of a row.
pub fn Plan.fetch(edit self, drives: DriveSet, row: Int) {
  claim @working == old @working

  for drive in members(drives) { @add_read(drive, row) }
  if edit @open_rows.first_where(open => open.row == row) is some(open) {
    open.fetched |= drives
  } else {
    @open_rows.push(OpenRow { row, fetched: drives })
  }
}
