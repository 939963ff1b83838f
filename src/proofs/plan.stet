// Why a plan's groups never collide, and why its reads are the pieces that they need.
part of plan

proof fn group_is_read(picks: [Pick], at: Size) {
  require at < picks.size
  claim picks[at].group & ~readers_of(picks, picks[at].block.row) == 0

  if at < picks.size - 1 { group_is_read(picks[..picks.size - 1], at) }
}

proof fn lists_group(plan: Plan, reads: [Read], at: Size) {
  require plan.lists(reads, plan.busy), at < plan.picks.size
  claim reads_group(reads, plan.picks[at].group, plan.picks[at].block.row)

  group_is_read(plan.picks, at)
}

proof fn one_more_pick(picks: [Pick], pick: Pick) {
  require keeps_rows_apart(picks)
  require pick.group & drives_of(picks) & ~readers_of(picks, pick.block.row) == 0
  claim every row: Int {
    readers_of(picks + [pick], row)
      == readers_of(picks, row) | if row == pick.block.row { pick.group } else { 0 }
  }

  claim keeps_rows_apart(picks + [pick])

  prove every row: Int {
    row == pick.block.row or readers_of(picks, row) & pick.group == 0
  }
}

pub proof fn spare_drives_are_usable(plan: Plan, reads: [Read], row: Int) {
  require plan.lists(reads, plan.busy)
  claim every group: DriveSet {
    if group & ~plan.working == 0 and fits_beside(reads, group, row) {
      group & ~plan.usable_for(row) == 0
    }
  } by {
    unusable = group & ~plan.usable_for(row)
    if unusable != 0 {
      drive = unusable.trailing_zeros()
      prove has_bit(group, drive) and has_bit(plan.busy, drive)
    }
  }
}

// A group collides with a pick for another row, or else its busy drives all read its own row.
pub proof fn collides_or_fits(picks: [Pick], group: DriveSet, row: Int) {
  claim group & drives_of(picks) & ~readers_of(picks, row) == 0
    or any pick in picks { pick.block.row != row and pick.group & group != 0 }

  if not picks.is_empty() { collides_or_fits(picks[..picks.size - 1], group, row) }
}

pub proof fn more_reads_keep_groups(earlier: [Read], reads: [Read]) {
  require extends(reads, earlier)
  claim every group: DriveSet {
    every row: Int {
      (if reads_group(earlier, group, row) { reads_group(reads, group, row) })
        and (if fits_beside(reads, group, row) { fits_beside(earlier, group, row) })
    }
  }
}

pub proof fn no_more_reads_than_drives(reads: [Read]) {
  require reads_each_drive_once(reads)
  claim reads.size <= max_drives

  pigeonhole_in_range(reads, read => read.drive, 0, max_drives)
}
