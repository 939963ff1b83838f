// Decides which missed rows a round catches up, with what its requests have left over.
import ./drive_set { Drive, DriveSet, first_drives, is_below, members, only }
import ./lag { Lag }
import ./layout { Layout }
import ./plan { Read }
import ./recovery { can_give_piece, gives_piece }
import ./span { Span }
import ./zones { drives_ended_by }

// A drive got back a row that it had missed.
pub data CaughtUp { drive: Drive, row: Int }

// A missed row that a round catches up, and the group whose XOR gives the drive's piece of it.
pub data Repair { drive: Drive, row: Int, group: DriveSet }

// Lets each drive that's catching up try its lowest missed row. It's given the reads for the
// round's requests, and adds its own. There's an item of rows for each data drive, which says how
// many blocks it has.
pub fn choose_repairs(
  layout: Layout,
  rows: [Size],
  lag: Lag,
  catching_up: DriveSet,
  working: DriveSet,
  edit reads: List<Read>,
) -> List<Repair> {
  var repairs = List<Repair>()
  for drive in members(catching_up) {
    row = lag.lowest_missed(drive)
    (idle, fetched) = idle_and_fetched(reads, working, row)
    group = group_for_piece(layout, rows, drive, row, idle, fetched) else continue
    for reader in members(group & ~fetched) { reads.push(Read { drive: reader, row }) }
    repairs.push(Repair { drive, row, group })
  }

  repairs
}

// Whether a round that serves no request would catch up a row.
pub fn can_repair_any(
  layout: Layout,
  rows: [Size],
  lag: Lag,
  catching_up: DriveSet,
  working: DriveSet,
) -> Bool {
  for drive in members(catching_up) {
    row = lag.lowest_missed(drive)
    if group_for_piece(layout, rows, drive, row, working, 0) is not none { return true }
  }

  false
}

// Returns the working drives that read nothing, and the drives that read this row.
fn idle_and_fetched(reads: [Read], working: DriveSet, row: Int) -> (DriveSet, DriveSet) {
  var idle = working, fetched: DriveSet = 0
  for read in reads {
    idle &= ~only(read.drive)
    if read.row == row { fetched |= only(read.drive) }
  }

  (idle, fetched)
}

// Returns a group that gives a drive's piece of a row, and only has idle drives where it must.
fn group_for_piece(
  layout: Layout,
  rows: [Size],
  drive: Drive,
  row: Int,
  idle: DriveSet,
  fetched: DriveSet,
) -> DriveSet? {
  proved require rows.size == layout.data_drives and drive < layout.drives()
  proved require is_below(idle | fetched, layout.drives())
  claim (result is not none) == can_give_piece(layout.mixes, rows, idle | fetched, drive, row)
  claim if result is some(group) {
    group & ~(idle | fetched) == 0 and gives_piece(layout.mixes, rows, group, drive, row)
  }

  // A data drive that has ended has only zeros here, so its piece is as good as fetched.
  ended = drives_ended_by(rows, row)
  var span = Span.new(layout.mixes, first_drives(layout.data_drives))
  span.add(layout.mixes, fetched | ended)
  span.add(layout.mixes, idle)
  found = try span.group_for_mix(layout.mixes[drive])
  found & ~ended
}
