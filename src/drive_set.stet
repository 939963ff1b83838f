// Sets of drives, each held in one machine word, so that testing two groups for a collision takes
// one instruction.

pub const max_drives = 64

pub type Drive = Int where 0 <= it < max_drives

// Drive d is bit d.
pub type DriveSet = u64

pub inline fn only(drive: Drive) -> DriveSet { u64(1) << drive }

// Returns the drives from 0 up to, but not including, count.
pub fn first_drives(count: Int) -> DriveSet {
  require 0 <= count <= max_drives
  claim every drive in 0..max_drives { has_bit(result, drive) == (drive < count) }

  if count == max_drives { u64.max_value() } else { only(count) - 1 }
}

pub inline fn has(set: DriveSet, drive: Drive) -> Bool { (set >> drive) & 1 == 1 }

pub inline fn is_within(set: DriveSet, outer: DriveSet) -> Bool { set & ~outer == 0 }

pub inline fn lowest(set: DriveSet) -> Drive {
  require set != 0

  set.trailing_zeros()
}

// Loops over a set's drives in rising order.
pub type Members { pub readonly remaining: DriveSet }

pub inline fn members(set: DriveSet) -> Members { Members { remaining: set } }

pub Members is Iterator {
  fn next(edit self) -> Drive? {
    claim (result is none) == (old @remaining == 0)
    claim if result is some(drive) {
      has_bit(old @remaining, drive)
        and drive == (old @remaining).trailing_zeros()
        and @remaining < old @remaining
        and every other in 0..max_drives {
          has_bit(@remaining, other) == (has_bit(old @remaining, other) and other != drive)
        }
    }

    if @remaining == 0 { return none }
    drive = lowest(@remaining)
    @remaining &= @remaining - 1
    drive
  }
}

pub fn to_list(set: DriveSet) -> List<Int> {
  claim every drive: Int { result.has(drive) == has_bit(set, drive) }

  var drives = List<Int>()
  for drive in members(set) {
    invariant every each: Int {
      has_bit(set, each) == (drives.has(each) or has_bit(_rest.remaining, each))
    }

    drives.push(drive)
  }

  drives
}

// Whether each drive of a set is one of the first count.
pub spec fn is_below(set: DriveSet, count: Int) -> Bool {
  every drive in 0..max_drives {
    if has_bit(set, drive) { drive < count }
  }
}

// `set & (set - 1)` is the set without its lowest drive.
pub proof fn without_lowest(set: DriveSet) {
  require set != 0

  spec first = set.trailing_zeros()
  spec rest = set & (set - 1)
  claim first < max_drives and has_bit(set, first) and rest < set and rest & ~set == 0
  claim set == (u64(1) << first) ^ rest
  claim every drive in 0..max_drives {
    has_bit(rest, drive) == (has_bit(set, drive) and drive != first)
  }
}

pub proof fn with_drive(set: DriveSet, drive: Drive) {
  claim every other in 0..max_drives {
    has_bit(set | (u64(1) << drive), other) == (has_bit(set, other) or other == drive)
  }
}

pub proof fn without_drive(set: DriveSet, drive: Drive) {
  claim every other in 0..max_drives {
    has_bit(set & ~(u64(1) << drive), other) == (has_bit(set, other) and other != drive)
  }
}
