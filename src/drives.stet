// The simulated drives, and the XOR that puts a block back together from their pieces.
//
// Drives may differ in length. Bytes past a drive's end count as zeros, so nothing is padded, and a
// parity drive is as long as the longest of its data drives.
import ./backlog { Block }
import ./drive_set { DriveSet, is_within, max_drives, members, only }
import ./layout { Layout }
import ./mixing { byte_at, mixed_byte }
import ./plan { Read }
import ./scheduler { Pick }
import ./xor

const huge_page_size = 2 << 20

pub type BlockSize = Int where it >= 1

pub type Drives {
  data_drives: Size,
  mixes: List<DriveSet>,
  pub readonly block_size: BlockSize,
  contents: List<List<u8>>,
  pub readonly stored: ProofOnly<List<List<u8>>>,  // The data that the caller gave.
}
  claim @data_drives == @stored.size <= @contents.size and @contents.size == @mixes.size
  claim every drive, bytes in @stored { @contents[drive].size == bytes.size }
  claim every drive, bytes in @contents { holds_mix(bytes, @stored, @mixes[drive]) }

spec fn holds_mix(bytes: [u8], data: [List<u8>], mix: DriveSet) -> Bool {
  every at: Int { byte_at(bytes, at) == mixed_byte(data, mix, at) }
}

// Whether some bytes are exactly a block of the data.
pub spec fn is_block(bytes: [u8], data: [List<u8>], block_size: Int, block: Block) -> Bool {
  start = block.row * block_size
  0 <= block.drive < data.size
    and start >= 0
    and bytes.size == max(0, min(block_size, data[block.drive].size - start))
    and every at, byte in bytes { byte == data[block.drive][start + at] }
}

// Keeps each data drive's bytes, and works out the parity drives'.
pub fn Drives.new(layout: Layout, block_size: BlockSize, take data: List<List<u8>>) -> Drives {
  require data.size == layout.data_drives
  claim result.stored == old data and result.block_size == block_size

  parities = parities_of(data, layout.mixes[layout.data_drives..], huge_page_size)
  prove every drive, bytes in data { holds_mix(bytes, data, layout.mixes[drive]) } by {
    mixing.lone_drive_is_itself(data, drive)
  }

  Drives {
    data_drives: data.size,
    mixes: layout.mixes,
    block_size,
    stored: proof_only(data),
    contents: data + parities,
  }
}

// Works through all the drives a band at a time, so that the data is in the cache for every parity
// but the first that needs it.
fn parities_of(data: [List<u8>], mixes: [DriveSet], band_size: Size) -> List<List<u8>> {
  require band_size > 0
  tested claim result.size == mixes.size
  tested claim every at, bytes in result { holds_mix(bytes, data, mixes[at]) }

  var parities = mixes.map(mix => List.filled(longest_in(data, mix), u8(0)))
  for start in 0..(parities.map(bytes => bytes.size).max() else 0) by band_size {
    parities.parallel_each((at, edit bytes) => {
      if start < bytes.size {
        mix_into(edit bytes[start..].first_items(band_size), data, mixes[at], start)
      }
    })
  }

  parities
}

fn longest_in(data: [List<u8>], mix: DriveSet) -> Size {
  members(mix).map(drive => data[drive].size).max() else 0
}

// Overwrites out with a mix's bytes from start on.
fn mix_into(edit out: [u8], data: [List<u8>], mix: DriveSet, start: Size) {
  pieces = members(mix).filter_map(drive => data[drive].slice(start, data[drive].size))
  xor.combine(edit out, pieces, [])
}

// Returns how many blocks a drive has. Its last may be short.
pub fn Drives.rows(self, drive: Int) -> Size { @contents[drive].size.ceil_div(@block_size) }

spec fn Drives.is_piece(self, drive: Int, row: Int, bytes: [u8]) -> Bool {
  0 <= drive < @contents.size
    and row >= 0
    and bytes.size == max(0, min(@block_size, @contents[drive].size - row * @block_size))
    and every at in 0..@block_size {
      byte_at(bytes, at) == byte_at(@contents[drive], row * @block_size + at)
    }
}

fn Drives.piece(self, drive: Int, row: Int) -> [u8] {
  claim @is_piece(drive, row, result)

  start = row * @block_size
  if start >= @contents[drive].size { return [] }
  @contents[drive][start..].first_items(@block_size)
}

// Puts the bytes of each pick's block in the buffer at the same position. Buffers are kept from one
// round to the next, since allocating one costs as much as filling it. One that a caller still
// holds is left to the caller, and replaced.
pub fn Drives.rebuild(self, reads: [Read], picks: [Pick], edit buffers: List<Frozen<List<u8>>>) {
  tested claim every at, pick in picks {
    is_block(buffers[at].value, @stored, @block_size, pick.block)
  }

  pieces = @fetch(reads, picks)
  while buffers.size < picks.size { buffers.push(Frozen.of([])) }
  var start = 0
  for at, Pick { block, group, .. } in picks {
    end = start + group.count_ones()
    upcoming = if at + 1 < picks.size { picks[at + 1].group.count_ones() } else { 0 }
    size = @piece(block.drive, block.row).size
    buffers[at].edit_value(bytes => {
      if bytes.size != size { bytes = List.filled(size, 0) }
      xor.combine(edit bytes, pieces[start..end], pieces[end..end + upcoming])
    })

    start = end
  }
}

// Returns the pieces of each pick's group, one group after another. They all come from the round's
// reads, so no other drive is touched. A wrong group would give plausible but wrong bytes, so each
// is checked.
fn Drives.fetch(self, reads: [Read], picks: [Pick]) -> List<[u8]> {
  from self

  var read_drives: DriveSet = 0, row_read_by = [0; max_drives]
  for Read { drive, row } in reads {
    read_drives |= only(drive)
    row_read_by[drive] = row
  }

  var pieces = List<[u8]>()
  pieces.reserve(reads.size)
  for Pick { block, group, .. } in picks {
    if not is_within(group, read_drives) { panic("a group's drives have all been read") }
    var mix: DriveSet = 0
    for drive in members(group) {
      if row_read_by[drive] != block.row { panic("a group's pieces are all from its block's row") }
      piece = @piece(drive, block.row)
      piece.prefetch(0)  // This lets the pieces' page table walks overlap.
      pieces.push(piece)
      mix ^= @mixes[drive]
    }

    if mix != only(block.drive) { panic("a group's XOR is its block") }
  }

  pieces
}
