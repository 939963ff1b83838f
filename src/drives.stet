// The simulated drives, and the XOR that puts a block back together from their pieces.
//
// Drives may differ in length. Bytes past a drive's end count as zeros, so nothing is padded, and a
// parity drive is as long as the longest of its data drives.
import ./backlog { Block }
import ./drive_set { DriveSet, members, only }
import ./layout { Layout }
import ./mixing { byte_at, mixed_byte }
import ./plan { Read }

pub type BlockSize = Int where it >= 1

pub type Drives {
  data_drives: Size,
  mixes: List<DriveSet>,
  pub readonly block_size: BlockSize,
  contents: List<List<u8>>,
  pub readonly stored: ProofOnly<List<List<u8>>>,  // The data that the caller gave.
}
  claim @data_drives == @stored.size <= @contents.size and @contents.size == @mixes.size
  claim every drive, bytes in @stored { @contents[drive].size == bytes.size }
  claim every drive, bytes in @contents { holds_mix(bytes, @stored, @mixes[drive]) }

spec fn holds_mix(bytes: [u8], data: [List<u8>], mix: DriveSet) -> Bool {
  every at: Int { byte_at(bytes, at) == mixed_byte(data, mix, at) }
}

// Whether some bytes are exactly a block of the data.
pub spec fn is_block(bytes: [u8], data: [List<u8>], block_size: Int, block: Block) -> Bool {
  start = block.row * block_size
  0 <= block.drive < data.size
    and start >= 0
    and bytes.size == max(0, min(block_size, data[block.drive].size - start))
    and every at, byte in bytes { byte == data[block.drive][start + at] }
}

// Keeps each data drive's bytes, and works out the parity drives'.
pub fn Drives.new(layout: Layout, block_size: BlockSize, take data: List<List<u8>>) -> Drives {
  require data.size == layout.data_drives
  claim result.stored == old data and result.block_size == block_size

  parities = layout.mixes[layout.data_drives..].map(mix => parity_of(data, mix))
  prove every drive, bytes in data { holds_mix(bytes, data, layout.mixes[drive]) } by {
    mixing.lone_drive_is_itself(data, drive)
  }

  Drives {
    data_drives: data.size,
    mixes: layout.mixes,
    block_size,
    stored: proof_only(data),
    contents: data + parities,
  }
}

fn parity_of(data: [List<u8>], mix: DriveSet) -> List<u8> {
  claim holds_mix(result, data, mix)

  var parity = List<u8>(), done: DriveSet = 0
  while done != mix {
    invariant holds_mix(parity, data, done)

    source = drive_set.lowest(mix ^ done)
    xor_into(edit parity, data[source])
    proof mixing.lone_drive_is_itself(data, source)
    proof mixing.mixing_is_linear(data, done, only(source))
    done ^= only(source)
  }

  parity
}

// Returns how many blocks a drive has. Its last may be short.
pub fn Drives.rows(self, drive: Int) -> Size { @contents[drive].size.ceil_div(@block_size) }

// What a drive has read in this round.
data Piece { row: Int, bytes: [u8] }

// What a round has read. Blocks are made from this alone, so a drive that isn't in the round's
// reads isn't touched, and one whose piece is in several groups is still read once.
pub type Fetched { pub readonly drives: read Drives, pieces: List<Piece?> }
  claim every drive, each in @pieces {
    if each is some(piece) { @drives.is_piece(drive, piece.row, piece.bytes) }
  }

spec fn Drives.is_piece(self, drive: Int, row: Int, bytes: [u8]) -> Bool {
  0 <= drive < @contents.size
    and row >= 0
    and bytes.size == max(0, min(@block_size, @contents[drive].size - row * @block_size))
    and every at in 0..@block_size {
      byte_at(bytes, at) == byte_at(@contents[drive], row * @block_size + at)
    }
}

pub fn Drives.fetch(self, reads: [Read]) -> Fetched {
  claim identical(result.drives, self)

  var pieces = List<Piece?>.filled(@contents.size, none)
  for Read { drive, row } in reads {
    bytes = @piece(drive, row)
    bytes.prefetch(0)  // This lets the drives' cache misses overlap.
    pieces[drive] = Piece { row, bytes }
  }

  Fetched { drives: self, pieces }
}

fn Drives.piece(self, drive: Int, row: Int) -> [u8] {
  claim @is_piece(drive, row, result)

  start = row * @block_size
  if start >= @contents[drive].size { return [] }
  @contents[drive][start..].first_items(@block_size)
}

// Returns a block's bytes. A wrong group would give plausible but wrong bytes, so it's checked.
pub fn Fetched.rebuild(self, block: Block, group: DriveSet) -> List<u8> {
  claim is_block(result, @drives.stored, @drives.block_size, block)

  if not 0 <= block.drive < @drives.data_drives { panic("a block is on a data drive") }
  size = @drives.piece(block.drive, block.row).size
  spec start = block.row * @drives.block_size
  var bytes = List<u8>(), mix: DriveSet = 0
  bytes.reserve_exact(size)
  proof mixing.empty_mix_is_zeros(@drives.stored)
  for drive in members(group) {
    invariant every at in 0..size {
      byte_at(bytes, at) == mixed_byte(@drives.stored, mix, start + at)
    }

    piece = @pieces[drive] else panic("a group's drives have all been read")
    if piece.row != block.row { panic("a group's pieces are all from its block's row") }
    xor_into(edit bytes, piece.bytes.first_items(size))
    proof mixing.mixing_is_linear(@drives.stored, mix, @drives.mixes[drive])
    mix ^= @drives.mixes[drive]
  }

  if mix != only(block.drive) or bytes.size != size { panic("a group's XOR is its block") }
  proof mixing.lone_drive_is_itself(@drives.stored, block.drive)
  bytes
}

// XORs more into total, and lengthens total if it's the shorter.
fn xor_into(edit total: List<u8>, more: [u8]) {
  claim total.size == max(old total.size, more.size)
  claim every at: Int {
    byte_at(total, at) == byte_at(old total, at) ^ byte_at(more, at)
  }

  common = min(total.size, more.size)
  xor_equal_lengths(edit total[..common], more[..common])
  total.extend(more[common..])
}

simd fn xor_equal_lengths(edit total: [u8], more: [u8]) {
  require total.size == more.size
  claim every at, byte in total { byte == (old total)[at] ^ more[at] }

  for at in 0..total.size { total[at] ^= more[at] }
}
