// Why XORing the drives' bytes does to the data what XORing their mixes says.
part of mixing

pub proof fn empty_mix_is_zeros(data: [List<u8>]) {
  claim every at: Int { mixed_byte(data, 0, at) == 0 }
}

pub proof fn lone_drive_is_itself(data: [List<u8>], drive: Drive) {
  require drive < data.size
  claim every at: Int {
    mixed_byte(data, u64(1) << drive, at) == byte_at(data[drive], at)
  } by {
    lone_below(data, drive, at, max_drives)
  }
}

// This is why parity works: a data drive that's in both mixes cancels out of their XOR.
pub proof fn mixing_is_linear(data: [List<u8>], a: DriveSet, b: DriveSet) {
  claim every at: Int {
    mixed_byte(data, a ^ b, at) == mixed_byte(data, a, at) ^ mixed_byte(data, b, at)
  } by {
    linear_below(data, a, b, at, max_drives)
  }
}

pub proof fn add_drive(data: [List<u8>], mix: DriveSet, drive: Drive) {
  require drive < data.size
  claim every at: Int {
    mixed_byte(data, mix ^ (u64(1) << drive), at)
      == mixed_byte(data, mix, at) ^ byte_at(data[drive], at)
  }

  lone_drive_is_itself(data, drive)
  mixing_is_linear(data, mix, u64(1) << drive)
}

// Drives that end before a position add nothing to a mix there.
pub proof fn ended_add_nothing(data: [List<u8>], mix: DriveSet, ended: DriveSet, start: Int) {
  require every drive, bytes in data {
    if has_bit(ended, drive) { bytes.size <= start }
  }

  claim every at: Int {
    if at >= start {
      mixed_byte(data, mix, at) == mixed_byte(data, mix & ~ended, at)
    }
  } by {
    ended_below(data, mix, ended, at, max_drives)
  }
}

// A change to one data drive changes the same bits of each mix that includes it.
pub proof fn change_drive(data: [List<u8>], drive: Drive, bytes: List<u8>) {
  require drive < data.size
  claim every mix: DriveSet {
    every at: Int {
      change = if has_bit(mix, drive) {
        byte_at(data[drive], at) ^ byte_at(bytes, at)
      } else {
        u8(0)
      }

      mixed_byte(data.with_item_at(drive, bytes), mix, at) == mixed_byte(data, mix, at) ^ change
    }
  } by {
    change_byte(data, drive, bytes, mix, at)
  }
}

proof fn change_byte(data: [List<u8>], drive: Drive, bytes: List<u8>, mix: DriveSet, at: Int) {
  require drive < data.size

  spec changed = data.with_item_at(drive, bytes)
  claim if has_bit(mix, drive) {
    mixed_byte(changed, mix, at)
      == mixed_byte(data, mix, at) ^ (byte_at(data[drive], at) ^ byte_at(bytes, at))
  } else {
    mixed_byte(changed, mix, at) == mixed_byte(data, mix, at)
  }

  if has_bit(mix, drive) {
    others = mix ^ (u64(1) << drive)
    unchanged_below(data, drive, bytes, others, at, max_drives)
    one_drive_apart(data, mix, drive, at)
    one_drive_apart(changed, mix, drive, at)

    // The XOR for the other drives is the same before and after, so only this one's change is left.
    cancel_out(mixed_byte(data, others, at), byte_at(data[drive], at), byte_at(bytes, at))
  }
}

// An importer's release gives up on change_byte if this step is folded into it.
proof fn one_drive_apart(data: [List<u8>], mix: DriveSet, drive: Drive, at: Int) {
  spec others = mix ^ (u64(1) << drive)

  require drive < data.size

  claim mixed_byte(data, mix, at) == mixed_byte(data, others, at) ^ byte_at(data[drive], at)

  prove others ^ (u64(1) << drive) == mix
  lone_below(data, drive, at, max_drives)
  linear_below(data, others, u64(1) << drive, at, max_drives)
}

// This is for an importer's release, as one_drive_apart is.
proof fn cancel_out(rest: u8, before: u8, after: u8) {
  claim rest ^ after == (rest ^ before) ^ (before ^ after) by bits
}

proof fn unchanged_below(
  data: [List<u8>],
  drive: Drive,
  bytes: List<u8>,
  mix: DriveSet,
  at: Int,
  end: Int,
) {
  require drive < data.size, not has_bit(mix, drive)
  claim mixed_below(data.with_item_at(drive, bytes), mix, at, end)
    == mixed_below(data, mix, at, end)

  if end > 0 { unchanged_below(data, drive, bytes, mix, at, end - 1) }
}

proof fn ended_below(data: [List<u8>], mix: DriveSet, ended: DriveSet, at: Int, end: Int) {
  require every drive, bytes in data {
    if has_bit(ended, drive) { bytes.size <= at }
  }

  claim mixed_below(data, mix, at, end) == mixed_below(data, mix & ~ended, at, end)

  if end > 0 { ended_below(data, mix, ended, at, end - 1) }
}

proof fn lone_below(data: [List<u8>], drive: Drive, at: Int, end: Int) {
  require drive < data.size
  claim mixed_below(data, u64(1) << drive, at, end)
    == if drive < end { byte_at(data[drive], at) } else { 0 }

  if end > 0 {
    lone_below(data, drive, at, end - 1)
    prove has_bit(u64(1) << drive, end - 1) == (drive == end - 1)
  }
}

proof fn linear_below(data: [List<u8>], a: DriveSet, b: DriveSet, at: Int, end: Int) {
  claim mixed_below(data, a ^ b, at, end)
    == mixed_below(data, a, at, end) ^ mixed_below(data, b, at, end)

  if end > 0 {
    linear_below(data, a, b, at, end - 1)
    linear_from(data, a, b, at, end - 1)
    regroup(
      mixed_below(data, a, at, end - 1),
      mixed_below(data, b, at, end - 1),
      byte_from(data, a, at, end - 1),
      byte_from(data, b, at, end - 1),
    )
  }
}

// An importer's release gives up on linear_below if this step is folded into it.
proof fn linear_from(data: [List<u8>], a: DriveSet, b: DriveSet, at: Int, drive: Int) {
  claim byte_from(data, a ^ b, at, drive)
    == byte_from(data, a, at, drive) ^ byte_from(data, b, at, drive)

  prove has_bit(a ^ b, drive) == (has_bit(a, drive) != has_bit(b, drive))
}

// This is for an importer's release, as linear_from is.
proof fn regroup(a: u8, b: u8, c: u8, d: u8) {
  claim (a ^ b) ^ (c ^ d) == (a ^ c) ^ (b ^ d) by bits
}
