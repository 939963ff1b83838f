// Decides which missed rows a round catches up, with what its requests have left over.
import ./block { has_row }
import ./drive_set { Drive, DriveSet, first_drives, is_below, max_drives, members, only }
import ./lag { Lag }
import ./layout { Layout }
import ./plan { Read, extends, fits_beside, has_read, reads_each_drive_once, reads_group }
import ./recovery { can_give_piece, gives_piece }
import ./span { Span }
import ./zones { drives_ended_by }

// What a user is told: a drive got back a row that it had missed.
pub data CaughtUp { drive: Drive, row: Int }

// A missed row that a round catches up, and the group whose XOR gives the drive's piece of it.
pub data CatchUp { drive: Drive, row: Int, group: DriveSet }

// Lets each drive that's catching up try its lowest missed row. It's given the reads for the
// round's requests, and adds its own.
pub fn choose(
  layout: Layout,
  row_counts: [Size],
  lag: Lag,
  catching_up: DriveSet,
  working: DriveSet,
  edit reads: List<Read>,
) -> List<CatchUp> {
  proved require is_consistent(layout, row_counts, lag, catching_up, working)
  proved require are_allowed(reads, row_counts, working)
  claim are_allowed(reads, row_counts, working) and extends(reads, old reads)
  claim if result.is_empty() { reads == old reads }
  claim are_in_order(result)
  claim every catch_up in result {
    has_bit(catching_up, catch_up.drive)
      and lag.is_lowest_missed(catch_up.drive, catch_up.row)
      and catch_up.row == lag.next_row(catch_up.drive)
      and catch_up.is_made_from(reads, layout.mixes, row_counts, working)
  }

  claim every drive in 0..max_drives {
    if has_bit(catching_up, drive) and not has_catch_up_for(result, drive) {
      not could_catch_up_beside(
        layout.mixes,
        row_counts,
        working,
        reads,
        drive,
        lag.next_row(drive),
      )
    }
  }

  claim never panics
  claim terminates

  var catch_ups = List<CatchUp>()
  for drive in members(catching_up) {
    invariant _rest.remaining & ~catching_up == 0
    invariant every catch_up in catch_ups {
      every later in 0..max_drives {
        later > catch_up.drive or not has_bit(_rest.remaining, later)
      }
    }

    invariant every done in 0..max_drives {
      if has_bit(catching_up, done)
          and not has_bit(_rest.remaining, done)
          and not has_catch_up_for(catch_ups, done) {
        not could_catch_up_beside(
          layout.mixes,
          row_counts,
          working,
          reads,
          done,
          lag.next_row(done),
        )
      }
    }

    spec earlier = reads
    row = lag.lowest_missed(drive)
    group = fetch_piece(layout, row_counts, working, drive, row, edit reads) else continue
    proof plan.more_reads_keep_groups(earlier, reads)
    catch_ups.push(CatchUp { drive, row, group })
  }

  catch_ups
}

// Returns a group that gives a drive's piece of a row, and adds the reads that it still needs.
fn fetch_piece(
  layout: Layout,
  row_counts: [Size],
  working: DriveSet,
  drive: Drive,
  row: Int,
  edit reads: List<Read>,
) -> DriveSet? {
  proved require row_counts.size == layout.data_drives and drive < layout.drives()
  proved require is_below(working, layout.drives())
  proved require are_allowed(reads, row_counts, working) and has_row(row_counts, row)
  claim are_allowed(reads, row_counts, working) and extends(reads, old reads)
  claim if result is some(group) {
    (CatchUp { drive, row, group }).is_made_from(reads, layout.mixes, row_counts, working)
  } else {
    reads == old reads
      and not could_catch_up_beside(layout.mixes, row_counts, working, reads, drive, row)
  }

  claim never panics

  (idle, fetched) = idle_and_fetched(reads, working, row)
  prove every group: DriveSet {
    if group & ~working == 0 and fits_beside(reads, group, row) { group & ~(idle | fetched) == 0 }
  }

  group = try group_for_piece(layout, row_counts, drive, row, idle, fetched)
  for reader in members(group & ~fetched) {
    invariant _rest.remaining & ~idle == 0
    invariant every read in reads { not has_bit(_rest.remaining, read.drive) }
    invariant every each in 0..max_drives {
      if has_bit(group, each) { has_bit(_rest.remaining, each) or has_read(reads, each, row) }
    }

    reads.push(Read { drive: reader, row })
  }

  group
}

// Returns what a user is told of a round's catch-ups.
pub inline fn report(catch_ups: [CatchUp]) -> List<CaughtUp> {
  claim result.size == catch_ups.size and every at, catch_up in catch_ups {
    result[at] == CaughtUp { drive: catch_up.drive, row: catch_up.row }
  }

  catch_ups.map(catch_up => CaughtUp { drive: catch_up.drive, row: catch_up.row })
}

// Whether a round that serves no request would catch up a row.
pub fn can_catch_up_any(
  layout: Layout,
  row_counts: [Size],
  lag: Lag,
  catching_up: DriveSet,
  working: DriveSet,
) -> Bool {
  proved require is_consistent(layout, row_counts, lag, catching_up, working)
  claim result == any drive in 0..max_drives {
    has_bit(catching_up, drive)
      and can_give_piece(layout.mixes, row_counts, working, drive, lag.next_row(drive))
  }

  claim never panics
  claim terminates

  for drive in members(catching_up) {
    invariant _rest.remaining & ~catching_up == 0
    invariant every done in 0..max_drives {
      if has_bit(catching_up, done) and not has_bit(_rest.remaining, done) {
        not can_give_piece(layout.mixes, row_counts, working, done, lag.next_row(done))
      }
    }

    row = lag.lowest_missed(drive)
    if group_for_piece(layout, row_counts, drive, row, working, 0) is not none { return true }
  }

  false
}

// Returns the working drives that read nothing, and the drives that read this row.
fn idle_and_fetched(reads: [Read], working: DriveSet, row: Int) -> (DriveSet, DriveSet) {
  proved require every read in reads { has_bit(working, read.drive) }
  claim (result.0 | result.1) & ~working == 0
  claim every drive in 0..max_drives {
    has_bit(result.0, drive)
      == (has_bit(working, drive) and every read in reads { read.drive != drive })
  }

  claim every drive in 0..max_drives { has_bit(result.1, drive) == has_read(reads, drive, row) }

  var idle = working, fetched: DriveSet = 0
  for read in reads {
    idle &= ~only(read.drive)
    if read.row == row { fetched |= only(read.drive) }
  }

  (idle, fetched)
}

// Returns a group that gives a drive's piece of a row, and only has idle drives where it must.
fn group_for_piece(
  layout: Layout,
  row_counts: [Size],
  drive: Drive,
  row: Int,
  idle: DriveSet,
  fetched: DriveSet,
) -> DriveSet? {
  proved require row_counts.size == layout.data_drives and drive < layout.drives()
  proved require is_below(idle | fetched, layout.drives())
  claim (result is not none) == can_give_piece(layout.mixes, row_counts, idle | fetched, drive, row)
  claim if result is some(group) {
    group & ~(idle | fetched) == 0 and gives_piece(layout.mixes, row_counts, group, drive, row)
  }

  claim never panics

  // A data drive that has ended has only zeros here, so its piece is as good as fetched.
  ended = drives_ended_by(row_counts, row)
  var span = Span.new(layout.mixes, first_drives(layout.data_drives))
  span.add(layout.mixes, fetched | ended)
  span.add(layout.mixes, idle)
  proof recovery.ended_are_free(layout.mixes, ended, idle | fetched, layout.mixes[drive])
  found = try span.group_for_mix(layout.mixes[drive])
  proof recovery.without_ended(layout.mixes, row_counts, found, row)
  found & ~ended
}

// The claims are written in terms of these definitions, which are never compiled.

pub spec fn is_consistent(
  layout: Layout,
  row_counts: [Size],
  lag: Lag,
  catching_up: DriveSet,
  working: DriveSet,
) -> Bool {
  row_counts.size == layout.data_drives
    and lag.drives() == layout.drives()
    and is_below(working, layout.drives())
    and catching_up & ~lag.behind == 0
    and misses_only_parity(lag, row_counts)
}

// Whether no data drive is behind, and each missed row is one that some data drive has.
pub spec fn misses_only_parity(lag: Lag, row_counts: [Size]) -> Bool {
  opaque
  every drive: Int {
    every row: Int {
      if lag.has_missed(drive, row) { drive >= row_counts.size and has_row(row_counts, row) }
    }
  }
}

// Whether they only read working drives, each once, in rows that some data drive has.
pub spec fn are_allowed(reads: [Read], row_counts: [Size], working: DriveSet) -> Bool {
  reads_each_drive_once(reads) and every read in reads {
    has_bit(working, read.drive) and has_row(row_counts, read.row)
  }
}

pub spec fn are_in_order(catch_ups: [CatchUp]) -> Bool {
  every j in 0..catch_ups.size {
    every i in 0..j { catch_ups[i].drive < catch_ups[j].drive }
  }
}

pub spec fn has_catch_up_for(catch_ups: [CatchUp], drive: Int) -> Bool {
  any catch_up in catch_ups { catch_up.drive == drive }
}

internal spec fn CatchUp.is_made_from(
  self,
  reads: [Read],
  mixes: [DriveSet],
  row_counts: [Size],
  working: DriveSet,
) -> Bool {
  @group & ~working == 0
    and gives_piece(mixes, row_counts, @group, @drive, @row)
    and reads_group(reads, @group, @row)
}

// Whether some group gives a drive's piece, and only has working drives that read no other row.
pub spec fn could_catch_up_beside(
  mixes: [DriveSet],
  row_counts: [Size],
  working: DriveSet,
  reads: [Read],
  drive: Int,
  row: Int,
) -> Bool {
  any group: DriveSet {
    gives_piece(mixes, row_counts, group, drive, row)
      and group & ~working == 0
      and fits_beside(reads, group, row)
  }
}
