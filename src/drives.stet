// The simulated drives, and the XOR that puts a block back together from their pieces.
//
// Drives may differ in length. Bytes past a drive's end count as zeros, so nothing is padded, and a
// parity drive is as long as the longest of its data drives.
import ./backlog { Block }
import ./drive_set { DriveSet, members, only }
import ./layout { Layout }
import ./plan { Read }
import ./span

pub type BlockSize = Int where it >= 1

pub type Drives { mixes: List<DriveSet>, block_size: BlockSize, contents: List<List<u8>> }

// Keeps each data drive's bytes, and works out the parity drives'.
pub fn Drives.new(layout: Layout, block_size: BlockSize, take data: List<List<u8>>) -> Drives {
  require data.size == layout.data_drives

  var contents = data
  for mix in layout.mixes[layout.data_drives..] {
    var parity = List<u8>()
    for source in members(mix) { xor_into(edit parity, contents[source]) }
    contents.push(parity)
  }

  Drives { mixes: layout.mixes, block_size, contents }
}

// Returns how many blocks a drive has. Its last may be short.
pub fn Drives.rows(self, drive: Int) -> Size { @contents[drive].size.ceil_div(@block_size) }

// What a drive has read in this round.
data Piece { row: Int, bytes: [u8] }

// What a round has read. Blocks are made from this alone, so a drive that isn't in the round's
// reads isn't touched, and one whose piece is in several groups is still read once.
pub type Fetched { drives: read Drives, pieces: List<Piece?> }

pub fn Drives.fetch(self, reads: [Read]) -> Fetched {
  var pieces = List<Piece?>.filled(@contents.size, none)
  for Read { drive, row } in reads {
    bytes = @piece(drive, row)
    bytes.prefetch(0)  // This lets the drives' cache misses overlap.
    pieces[drive] = Piece { row, bytes }
  }

  Fetched { drives: self, pieces }
}

fn Drives.piece(self, drive: Int, row: Int) -> [u8] {
  start = row * @block_size
  if start >= @contents[drive].size { return [] }
  @contents[drive][start..].first_items(@block_size)
}

// Returns a block's bytes. A wrong group would give plausible but wrong bytes, so it's checked.
pub fn Fetched.rebuild(self, block: Block, group: DriveSet) -> List<u8> {
  require span.mix_of(@drives.mixes, group) == only(block.drive)

  size = @drives.piece(block.drive, block.row).size
  var bytes = List<u8>()
  bytes.reserve_exact(size)
  for drive in members(group) {
    piece = @pieces[drive] else panic("a group's drives have all been read")
    if piece.row != block.row { panic("a group's pieces are all from its block's row") }
    xor_into(edit bytes, piece.bytes.first_items(size))
  }

  bytes
}

// XORs more into total, and lengthens total if it's the shorter.
fn xor_into(edit total: List<u8>, more: [u8]) {
  claim total.size == max(old total.size, more.size)
  claim every at, byte in total { byte == ((old total).get(at) else 0) ^ (more.get(at) else 0) }

  common = min(total.size, more.size)
  xor_equal_lengths(edit total[..common], more[..common])
  total.extend(more[common..])
}

simd fn xor_equal_lengths(edit total: [u8], more: [u8]) {
  require total.size == more.size
  claim every at, byte in total { byte == (old total)[at] ^ more[at] }

  for at in 0..total.size { total[at] ^= more[at] }
}
