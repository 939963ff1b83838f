// What it means for drives to recover a block. These definitions are for claims, and are never
// compiled. They share nothing with the code that searches for groups.
//
// A drive's *mix* is the set of data drives whose blocks are XORed together on it. A *group*
// *isolates* a data drive if the XOR of its members' mixes is that drive alone.
//
// Data drives may differ in length, and one that has *ended* adds only zeros to the rows after
// that. So a group *gives* a block if that XOR has the block's drive, and no other that has its
// row. A block can be *recovered* if some group of the working drives gives it.
import ./block { Block }
import ./drive_set { Drive, DriveSet, max_drives }

part proofs/recovery

// Whether any XOR at all of some drives gives a block.
pub spec fn can_give(
  mixes: [DriveSet],
  row_counts: [Size],
  drives: DriveSet,
  block: Block,
) -> Bool {
  any group: DriveSet {
    group & ~drives == 0 and gives(mixes, row_counts, group, block)
  }
}

pub spec fn gives(mixes: [DriveSet], row_counts: [Size], group: DriveSet, block: Block) -> Bool {
  0 <= block.drive < max_drives
    and mix_of(mixes, group) & ~ended_by(row_counts, block.row) == u64(1) << block.drive
}

// Whether any XOR at all of some drives gives another's piece of a row.
pub spec fn can_give_piece(
  mixes: [DriveSet],
  row_counts: [Size],
  drives: DriveSet,
  target: Int,
  row: Int,
) -> Bool {
  any group: DriveSet {
    group & ~drives == 0 and gives_piece(mixes, row_counts, group, target, row)
  }
}

pub spec fn gives_piece(
  mixes: [DriveSet],
  row_counts: [Size],
  group: DriveSet,
  target: Int,
  row: Int,
) -> Bool {
  0 <= target < mixes.size
    and (mix_of(mixes, group) ^ mixes[target]) & ~ended_by(row_counts, row) == 0
}

// The data drives that are too short to have a row.
pub spec fn ended_by(row_counts: [Size], row: Int) -> DriveSet {
  opaque

  claim every drive in 0..max_drives {
    has_bit(result, drive) == (drive < row_counts.size and row_counts[drive] <= row)
  }

  last = row_counts.last() else return 0
  others = ended_by(row_counts[..row_counts.size - 1], row)
  if last <= row and row_counts.size <= max_drives {
    others | (u64(1) << (row_counts.size - 1))
  } else {
    others
  }
}

// Whether any XOR at all of some drives isolates a data drive.
pub spec fn can_isolate(mixes: [DriveSet], drives: DriveSet, target: Int) -> Bool {
  any group: DriveSet { group & ~drives == 0 and isolates(mixes, group, target) }
}

// Whether any XOR at all of some drives has this mix.
pub spec fn can_mix(mixes: [DriveSet], drives: DriveSet, mix: DriveSet) -> Bool {
  any group: DriveSet { group & ~drives == 0 and mix_of(mixes, group) == mix }
}

pub spec fn isolates(mixes: [DriveSet], group: DriveSet, target: Int) -> Bool {
  0 <= target < max_drives and mix_of(mixes, group) == u64(1) << target
}

// The XOR of the mixes of a group's members.
pub spec fn mix_of(mixes: [DriveSet], group: DriveSet) -> DriveSet {
  opaque
  mix_below(mixes, group, max_drives)
}

spec fn mix_below(mixes: [DriveSet], group: DriveSet, end: Int) -> DriveSet {
  if end <= 0 { return 0 }
  mix_below(mixes, group, end - 1) ^ mix_from(mixes, group, end - 1)
}

// What one drive adds to a group's mix.
spec fn mix_from(mixes: [DriveSet], group: DriveSet, drive: Int) -> DriveSet {
  if has_bit(group, drive) and drive < mixes.size { mixes[drive] } else { 0 }
}

// Whether each of some drives stores its own data, and nothing else.
pub spec fn are_data_drives(mixes: [DriveSet], drives: DriveSet) -> Bool {
  every drive in 0..max_drives {
    if has_bit(drives, drive) { drive < mixes.size and mixes[drive] == u64(1) << drive }
  }
}

// Whether holders has every drive whose mix includes the target.
pub spec fn has_holders(mixes: [DriveSet], holders: DriveSet, target: Int) -> Bool {
  every drive, mix in mixes {
    if has_bit(mix, target) { has_bit(holders, drive) }
  }
}
