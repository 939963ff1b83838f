// How the groups' mixes combine, and what follows about the blocks that drives can give.
part of recovery

pub proof fn mix_of_nothing(mixes: [DriveSet]) { claim mix_of(mixes, 0) == 0 }

pub proof fn mix_of_one(mixes: [DriveSet], drive: Drive) {
  require drive < mixes.size
  claim mix_of(mixes, u64(1) << drive) == mixes[drive]

  one_below(mixes, drive, max_drives)
}

pub proof fn mix_of_xor(mixes: [DriveSet], a: DriveSet, b: DriveSet) {
  claim mix_of(mixes, a ^ b) == mix_of(mixes, a) ^ mix_of(mixes, b)

  xor_below(mixes, a, b, max_drives)
}

// Splits a group into its lowest drive and the rest, for a proof by induction.
pub proof fn mix_of_lowest_and_rest(mixes: [DriveSet], group: DriveSet) {
  require group != 0, group.trailing_zeros() < mixes.size
  claim mix_of(mixes, group) == mixes[group.trailing_zeros()] ^ mix_of(mixes, group & (group - 1))

  drive_set.without_lowest(group)
  mix_of_one(mixes, group.trailing_zeros())
  mix_of_xor(mixes, u64(1) << group.trailing_zeros(), group & (group - 1))
}

pub proof fn mix_of_data_drives(mixes: [DriveSet], group: DriveSet) {
  require are_data_drives(mixes, group)
  decreases group
  claim mix_of(mixes, group) == group

  if group != 0 {
    drive_set.without_lowest(group)
    mix_of_lowest_and_rest(mixes, group)
    mix_of_data_drives(mixes, group & (group - 1))
  }
}

pub proof fn fewer_give_less(
  mixes: [DriveSet],
  row_counts: [Size],
  fewer: DriveSet,
  more: DriveSet,
) {
  require fewer & ~more == 0
  claim every block: Block {
    if can_give(mixes, row_counts, fewer, block) { can_give(mixes, row_counts, more, block) }
  }
}

pub proof fn none_give_nothing(mixes: [DriveSet], row_counts: [Size]) {
  claim every block: Block { not can_give(mixes, row_counts, 0, block) }

  mix_of_nothing(mixes)
}

// A group that gives a block also gives one of its drive's where at least the same have ended.
pub proof fn later_is_easier(
  mixes: [DriveSet],
  row_counts: [Size],
  drives: DriveSet,
  block: Block,
  later: Block,
) {
  require later.is_in(row_counts), later.drive == block.drive
  require ended_by(row_counts, block.row) & ~ended_by(row_counts, later.row) == 0
  claim if can_give(mixes, row_counts, drives, block) { can_give(mixes, row_counts, drives, later) }

  prove every group: DriveSet {
    if gives(mixes, row_counts, group, block) { gives(mixes, row_counts, group, later) }
  } by {
    more_ended(
      mix_of(mixes, group),
      ended_by(row_counts, block.row),
      ended_by(row_counts, later.row),
      later.drive,
    )
  }
}

// If a group has some mix but for the drives that have ended, those can make up the difference.
pub proof fn ended_are_free(mixes: [DriveSet], ended: DriveSet, drives: DriveSet, mix: DriveSet) {
  require are_data_drives(mixes, ended)
  claim every group: DriveSet {
    if group & ~drives == 0 and (mix_of(mixes, group) ^ mix) & ~ended == 0 {
      can_mix(mixes, drives | ended, mix)
    }
  } by {
    extra = mix_of(mixes, group) ^ mix
    mix_of_data_drives(mixes, extra)
    mix_of_xor(mixes, group, extra)
    prove mix_of(mixes, group ^ extra) == mix and (group ^ extra) & ~(drives | ended) == 0
  }
}

// A group doesn't need the drives that have ended, whether it's for a block or for a drive's piece.
pub proof fn without_ended(mixes: [DriveSet], row_counts: [Size], group: DriveSet, row: Int) {
  spec ended = ended_by(row_counts, row)

  require are_data_drives(mixes, ended)

  claim every block: Block {
    if block.row == row and block.is_in(row_counts) and isolates(mixes, group, block.drive) {
      gives(mixes, row_counts, group & ~ended, block)
    }
  }

  claim every target, mix in mixes {
    if mix_of(mixes, group) == mix { gives_piece(mixes, row_counts, group & ~ended, target, row) }
  }

  mix_of_data_drives(mixes, group & ended)
  mix_of_xor(mixes, group, group & ended)
  prove group ^ (group & ended) == group & ~ended
}

// Giving a block is the same as isolating its drive with the help of those that have ended.
pub proof fn giving_is_isolating(
  mixes: [DriveSet],
  row_counts: [Size],
  drives: DriveSet,
  block: Block,
) {
  spec ended = ended_by(row_counts, block.row)

  require block.is_in(row_counts), block.drive < max_drives, are_data_drives(mixes, ended)

  claim can_give(mixes, row_counts, drives, block)
    == can_isolate(mixes, drives | ended, block.drive)

  prove every group: DriveSet {
    if group & ~drives == 0 and gives(mixes, row_counts, group, block) {
      can_isolate(mixes, drives | ended, block.drive)
    }
  } by {
    prove (mix_of(mixes, group) ^ (u64(1) << block.drive)) & ~ended == 0
    ended_are_free(mixes, ended, drives, u64(1) << block.drive)
  }

  prove every group: DriveSet {
    if group & ~(drives | ended) == 0 and isolates(mixes, group, block.drive) {
      can_give(mixes, row_counts, drives, block)
    }
  } by {
    without_ended(mixes, row_counts, group, block.row)
    prove (group & ~ended) & ~drives == 0
  }
}

// The data drives in a drive's mix give its piece of any row.
pub proof fn sources_give_piece(
  mixes: [DriveSet],
  row_counts: [Size],
  drives: DriveSet,
  target: Drive,
  row: Int,
) {
  require target < mixes.size, are_data_drives(mixes, mixes[target]), mixes[target] & ~drives == 0
  claim can_give_piece(mixes, row_counts, drives, target, row)

  mix_of_data_drives(mixes, mixes[target])
}

pub proof fn own_drive_gives(
  mixes: [DriveSet],
  row_counts: [Size],
  drives: DriveSet,
  block: Block,
) {
  require block.is_in(row_counts), has_bit(drives, block.drive)
  require block.drive < mixes.size, mixes[block.drive] == u64(1) << block.drive
  claim can_give(mixes, row_counts, drives, block)

  mix_of_one(mixes, block.drive)
  prove gives(mixes, row_counts, u64(1) << block.drive, block)
}

// A drive that holds the target isolates it, along with a group that gives the rest of its mix.
pub proof fn holder_completes(mixes: [DriveSet], holder: Drive, rest: DriveSet, target: Drive) {
  require holder < mixes.size, not has_bit(rest, holder)
  require mix_of(mixes, rest) == mixes[holder] ^ (u64(1) << target)
  claim isolates(mixes, (u64(1) << holder) | rest, target)

  mix_of_one(mixes, holder)
  mix_of_xor(mixes, u64(1) << holder, rest)
  prove (u64(1) << holder) | rest == (u64(1) << holder) ^ rest
}

pub proof fn needs_a_holder(mixes: [DriveSet], holders: DriveSet, drives: DriveSet, target: Drive) {
  require has_holders(mixes, holders, target), holders & drives == 0
  claim not can_isolate(mixes, drives, target)

  prove every group: DriveSet {
    if group & ~drives == 0 { not has_bit(mix_of(mixes, group), target) }
  } by {
    absent_below(mixes, holders, group, target, max_drives)
  }
}

proof fn more_ended(mix: DriveSet, ended: DriveSet, more: DriveSet, target: Drive) {
  require mix & ~ended == u64(1) << target, ended & ~more == 0, not has_bit(more, target)
  claim mix & ~more == u64(1) << target by bits
}

proof fn absent_below(
  mixes: [DriveSet],
  holders: DriveSet,
  group: DriveSet,
  target: Drive,
  end: Int,
) {
  require has_holders(mixes, holders, target), holders & group == 0
  claim not has_bit(mix_below(mixes, group, end), target)

  if end > 0 { absent_below(mixes, holders, group, target, end - 1) }
}

proof fn one_below(mixes: [DriveSet], drive: Drive, end: Int) {
  require drive < mixes.size
  claim mix_below(mixes, u64(1) << drive, end) == if drive < end { mixes[drive] } else { 0 }

  if end > 0 {
    one_below(mixes, drive, end - 1)
    one_from(mixes, drive, end - 1)
  }
}

// An importer's release gives up on one_below if this step is folded into it.
proof fn one_from(mixes: [DriveSet], drive: Drive, other: Int) {
  require drive < mixes.size
  claim mix_from(mixes, u64(1) << drive, other) == if other == drive { mixes[drive] } else { 0 }
}

proof fn xor_below(mixes: [DriveSet], a: DriveSet, b: DriveSet, end: Int) {
  claim mix_below(mixes, a ^ b, end) == mix_below(mixes, a, end) ^ mix_below(mixes, b, end)

  if end > 0 {
    xor_below(mixes, a, b, end - 1)
    xor_from(mixes, a, b, end - 1)
    regroup(
      mix_below(mixes, a, end - 1),
      mix_below(mixes, b, end - 1),
      mix_from(mixes, a, end - 1),
      mix_from(mixes, b, end - 1),
    )
  }
}

// An importer's release gives up on xor_below if this step is folded into it.
proof fn xor_from(mixes: [DriveSet], a: DriveSet, b: DriveSet, drive: Int) {
  claim mix_from(mixes, a ^ b, drive) == mix_from(mixes, a, drive) ^ mix_from(mixes, b, drive)

  prove has_bit(a ^ b, drive) == (has_bit(a, drive) != has_bit(b, drive))
}

// This is for an importer's release, as xor_from is.
proof fn regroup(a: DriveSet, b: DriveSet, c: DriveSet, d: DriveSet) {
  claim (a ^ b) ^ (c ^ d) == (a ^ c) ^ (b ^ d) by bits
}
