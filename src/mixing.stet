// What a mix means in bytes. These definitions are for claims, and are never compiled.
import ./drive_set { Drive, DriveSet, max_drives }

part proofs/mixing

// Bytes past the end count as zeros.
pub spec fn byte_at(bytes: [u8], at: Int) -> u8 { bytes.get(at) else 0 }

// The XOR of the bytes at one position on each data drive of a mix.
pub spec fn mixed_byte(data: [List<u8>], mix: DriveSet, at: Int) -> u8 {
  mixed_below(data, mix, at, max_drives)
}

spec fn mixed_below(data: [List<u8>], mix: DriveSet, at: Int, end: Int) -> u8 {
  if end <= 0 { return 0 }
  mixed_below(data, mix, at, end - 1) ^ byte_from(data, mix, at, end - 1)
}

// What one data drive adds to a mix's byte.
spec fn byte_from(data: [List<u8>], mix: DriveSet, at: Int, drive: Int) -> u8 {
  if has_bit(mix, drive) and drive < data.size { byte_at(data[drive], at) } else { 0 }
}
