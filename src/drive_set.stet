// Sets of drives, each held in one machine word, so that testing two groups for a collision takes
// one instruction.

pub const max_drives = 64

pub type Drive = Int where 0 <= it < max_drives

// Drive d is bit d.
pub type DriveSet = u64

pub inline fn only(drive: Drive) -> DriveSet { u64(1) << drive }

// Returns the drives from 0 up to, but not including, count.
pub fn first_drives(count: Int) -> DriveSet {
  require 0 <= count <= max_drives

  if count == max_drives { u64.max_value() } else { only(count) - 1 }
}

pub inline fn has(set: DriveSet, drive: Drive) -> Bool { (set >> drive) & 1 == 1 }

pub inline fn is_within(set: DriveSet, outer: DriveSet) -> Bool { set & ~outer == 0 }

pub inline fn lowest(set: DriveSet) -> Drive {
  require set != 0

  set.trailing_zeros()
}

// Loops over a set's drives in rising order.
pub type Members { remaining: DriveSet }

pub inline fn members(set: DriveSet) -> Members { Members { remaining: set } }

pub Members is Iterator {
  fn next(edit self) -> Drive? {
    if @remaining == 0 { return none }
    drive = lowest(@remaining)
    @remaining &= @remaining - 1
    drive
  }
}

pub fn to_list(set: DriveSet) -> List<Int> { members(set).map(drive => Int(drive)) }
