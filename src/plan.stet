// The reads of one round. This module alone adds to them, and it only hands out idle drives.
import ./drive_set { Drive, DriveSet, is_within, members }

// One drive reads its piece of one row.
pub data Read { drive: Drive, row: Int }

// A row that the round reads, and the drives whose pieces of it are fetched.
pub data OpenRow { row: Int, fetched: DriveSet }

pub type Plan {
  pub readonly idle: DriveSet,
  pub readonly reads: List<Read>,
  pub readonly open_rows: List<OpenRow>,
}

pub fn Plan.new(working: DriveSet) -> Plan { Plan { idle: working, reads: [], open_rows: [] } }

// Starts a new round, and keeps the lists' memory.
pub fn Plan.reset(edit self, working: DriveSet) {
  @idle = working
  @reads.clear()
  @open_rows.clear()
}

pub fn Plan.fetched_in(self, row: Int) -> DriveSet {
  @open_rows.first_where(open => open.row == row)?.fetched else 0
}

// Has each of some idle drives read its piece of a row.
pub fn Plan.fetch(edit self, drives: DriveSet, row: Int) {
  require is_within(drives, @idle)

  for drive in members(drives) { @reads.push(Read { drive, row }) }
  @idle &= ~drives
  if edit @open_rows.first_where(open => open.row == row) is some(open) {
    open.fetched |= drives
  } else {
    @open_rows.push(OpenRow { row, fetched: drives })
  }
}
