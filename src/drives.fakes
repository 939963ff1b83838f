import random { Rng }

// Overwrites the pieces that a test picks with noise, which no real mirror ever does. A reply has
// the same bytes whichever drives it's made from, so this is how a test tells which those were.
pub fn spoil(edit drives: Drives, edit rng: Rng, is_spoiled: fn(Int, Int) -> Bool) {
  for drive, edit bytes in drives.contents {
    for at, edit byte in bytes {
      if is_spoiled(drive, at / drives.block_size) { byte ^= u8(1 + rng.below(255)) }
    }
  }
}

// Lets a test look at a drive that no round would read.
pub fn contents_of(drives: Drives, drive: Int) -> [u8] { drives.contents[drive] }
