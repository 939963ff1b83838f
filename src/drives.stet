// The simulated drives, and the XOR that puts a block back together from their pieces.
//
// Drives may differ in length. Bytes past a drive's end count as zeros, so nothing is padded, and a
// parity drive is as long as the longest of its data drives.
import ./demand { Block }
import ./drive_set { DriveSet, is_within, max_drives, members, only }
import ./layout { Layout }
import ./mixing { byte_at, mixed_byte }
import ./plan { Pick, Read }
import ./xor { xor_at }

const huge_page_size = 2 << 20

pub type BlockSize = Int where it >= 1

pub type Drives {
  data_drives: Size,
  mixes: List<DriveSet>,
  pub readonly block_size: BlockSize,
  contents: List<List<u8>>,
  pub readonly stored: ProofOnly<List<List<u8>>>,  // The data that the caller gave.
}
  claim @data_drives == @stored.size <= @contents.size and @contents.size == @mixes.size
  claim every drive, bytes in @stored { @contents[drive].size == bytes.size }
  claim every drive, bytes in @contents { holds_mix(bytes, @stored, @mixes[drive]) }

spec fn holds_mix(bytes: [u8], data: [List<u8>], mix: DriveSet) -> Bool {
  every at: Int { byte_at(bytes, at) == mixed_byte(data, mix, at) }
}

// Whether some bytes are exactly a block of the data.
pub spec fn is_block(bytes: [u8], data: [List<u8>], block_size: Int, block: Block) -> Bool {
  start = block.row * block_size
  0 <= block.drive < data.size
    and start >= 0
    and bytes.size == max(0, min(block_size, data[block.drive].size - start))
    and every at, byte in bytes { byte == data[block.drive][start + at] }
}

// Keeps each data drive's bytes, and works out the parity drives'.
pub fn Drives.new(layout: Layout, block_size: BlockSize, take data: List<List<u8>>) -> Drives {
  require data.size == layout.data_drives
  claim result.stored == old data and result.block_size == block_size

  parities = parities_of(data, layout.mixes[layout.data_drives..], huge_page_size)
  prove every drive, bytes in data { holds_mix(bytes, data, layout.mixes[drive]) } by {
    mixing.lone_drive_is_itself(data, drive)
  }

  Drives {
    data_drives: data.size,
    mixes: layout.mixes,
    block_size,
    stored: proof_only(data),
    contents: data + parities,
  }
}

// Works through all the drives a band at a time, so that the data is in the cache for every parity
// but the first that needs it.
fn parities_of(data: [List<u8>], mixes: [DriveSet], band_size: Size) -> List<List<u8>> {
  require band_size > 0
  claim result.size == mixes.size
  claim every at, bytes in result { holds_mix(bytes, data, mixes[at]) }

  sizes = mixes.map(mix => longest_in(data, mix))
  longest = sizes.max() else 0
  var parities = sizes.map(size => List.filled(size, u8(0))), start: Size = 0
  while start < longest {
    end = min(start + band_size, longest)
    parities.parallel_each((at, edit bytes) => {
      invariant every k, each in parities {
        each.size == sizes[k]
          and is_mixed_up_to(each, data, mixes[k], if k < at { end } else { start })
      }

      if start < bytes.size {
        mix_into(edit bytes[start..min(end, bytes.size)], data, mixes[at], start)
      }
    })

    start = end
  }

  parities
}

spec fn is_mixed_up_to(bytes: [u8], data: [List<u8>], mix: DriveSet, end: Int) -> Bool {
  every at, byte in bytes { at >= end or byte == mixed_byte(data, mix, at) }
}

// Returns the size of a mix's longest drive.
fn longest_in(data: [List<u8>], mix: DriveSet) -> Size {
  claim every at: Int { 0 <= at < result or mixed_byte(data, mix, at) == 0 }

  var longest: Size = 0, done: DriveSet = 0
  while done != mix {
    invariant every at: Int { 0 <= at < longest or mixed_byte(data, done, at) == 0 }

    source = drive_set.lowest(mix ^ done)
    longest = max(longest, data[source].size)
    proof mixing.add_drive(data, done, source)
    done ^= only(source)
  }

  longest
}

// Overwrites out with a mix's bytes from start on.
fn mix_into(edit out: [u8], data: [List<u8>], mix: DriveSet, start: Size) {
  claim every at, byte in out { byte == mixed_byte(data, mix, start + at) }

  var pieces = List<[u8]>(), done: DriveSet = 0
  while done != mix {
    invariant every at in 0..out.size { xor_at(pieces, at) == mixed_byte(data, done, start + at) }

    source = drive_set.lowest(mix ^ done)
    pieces.push(data[source][min(start, data[source].size)..])
    proof mixing.add_drive(data, done, source)
    done ^= only(source)
  }

  xor.combine(edit out, pieces, [])
}

// Returns how many blocks a drive has. Its last may be short.
pub fn Drives.rows(self, drive: Int) -> Size { @contents[drive].size.ceil_div(@block_size) }

spec fn Drives.is_piece(self, drive: Int, row: Int, bytes: [u8]) -> Bool {
  0 <= drive < @contents.size
    and row >= 0
    and bytes.size == max(0, min(@block_size, @contents[drive].size - row * @block_size))
    and every at in 0..@block_size {
      byte_at(bytes, at) == byte_at(@contents[drive], row * @block_size + at)
    }
}

fn Drives.piece(self, drive: Int, row: Int) -> [u8] {
  claim @is_piece(drive, row, result)

  start = row * @block_size
  if start >= @contents[drive].size { return [] }
  @contents[drive][start..].first_items(@block_size)
}

// Puts the bytes of each pick's block in the buffer at the same position. Buffers are kept from one
// round to the next, since allocating one costs as much as filling it. One that a caller still
// holds is left to the caller, and replaced.
pub fn Drives.rebuild(self, reads: [Read], picks: [Pick], edit buffers: List<Frozen<List<u8>>>) {
  claim every at, pick in picks {
    is_block(buffers[at].value, @stored, @block_size, pick.block)
  }

  pieces = @fetch(reads, picks)
  while buffers.size < picks.size { buffers.push(Frozen.of([])) }
  var start = 0
  for at, Pick { block, group, .. } in picks {
    invariant start == start_of(picks, at) and buffers.size >= picks.size
    invariant every k in 0..at {
      is_block(buffers[k].value, @stored, @block_size, picks[k].block)
    }

    end = start + group.count_ones()
    upcoming = if at + 1 < picks.size { picks[at + 1].group.count_ones() } else { 0 }
    size = @piece(block.drive, block.row).size
    proof mixing.lone_drive_is_itself(@stored, block.drive)
    buffers[at].edit_value(bytes => {
      if bytes.size != size { bytes = List.filled(size, 0) }
      xor.combine(edit bytes, pieces[start..end], pieces[end..end + upcoming])
    })

    start = end
  }
}

// Returns the pieces of each pick's group, one group after another. They all come from the round's
// reads, so no other drive is touched.
fn Drives.fetch(self, reads: [Read], picks: [Pick]) -> List<[u8]> {
  from self
  claim every k, pick in picks {
    0 <= start_of(picks, k) <= start_of(picks, k + 1) <= result.size
      and @add_up_to(result[start_of(picks, k)..start_of(picks, k + 1)], pick.block)
  }

  var read_drives: DriveSet = 0, row_read_by = [0; max_drives]
  for Read { drive, row } in reads {
    read_drives |= only(drive)
    row_read_by[drive] = row
  }

  var pieces = List<[u8]>()
  pieces.reserve(reads.size)
  for done, Pick { block, group, .. } in picks {
    invariant pieces.size == start_of(picks, done)
    invariant every k in 0..done {
      0 <= start_of(picks, k) <= start_of(picks, k + 1) <= pieces.size
        and @add_up_to(pieces[start_of(picks, k)..start_of(picks, k + 1)], picks[k].block)
    }

    if not is_within(group, read_drives) { panic("a group's drives have all been read") }
    @fetch_group(block, group, row_read_by, edit pieces)
  }

  pieces
}

// Appends a group's pieces. A wrong group would give plausible but wrong bytes, so it's checked.
fn Drives.fetch_group(
  self,
  block: Block,
  group: DriveSet,
  row_read_by: [Int; max_drives],
  edit pieces: List<[u8]>,
) {
  from self
  spec first = old pieces.size
  claim pieces.size == first + group.count_ones() and identical(pieces[..first], (old pieces)[..])
  claim @add_up_to(pieces[first..], block)

  if not 0 <= block.drive < @data_drives { panic("a block is on a data drive") }
  spec start = block.row * @block_size
  var mix: DriveSet = 0, rest = group
  proof mixing.empty_mix_is_zeros(@stored)
  for _done in 0..group.count_ones() {
    // The pieces so far XOR to the bytes of their drives' combined mix.
    invariant pieces.size == first + _done and identical(pieces[..first], (old pieces)[..])
    invariant gives_mix(pieces[first..], @stored, mix, start, @block_size)

    drive = drive_set.lowest(rest)
    if row_read_by[drive] != block.row { panic("a group's pieces are all from its block's row") }
    piece = @piece(drive, block.row)
    piece.prefetch(0)  // This lets the pieces' page table walks overlap.
    spec earlier = pieces[first..]
    prove every at in 0..@block_size {
      byte_at(piece, at) == mixed_byte(@stored, @mixes[drive], start + at)
    }

    proof add_piece(earlier, piece, @stored, mix, @mixes[drive], start, @block_size)
    pieces.push(piece)
    mix ^= @mixes[drive]
    rest &= rest - 1
  }

  if mix != only(block.drive) { panic("a group's XOR is its block") }
}

// Where a pick's pieces start, in the list that fetch returns.
spec fn start_of(picks: [Pick], at: Int) -> Int {
  if 0 < at <= picks.size { start_of(picks, at - 1) + picks[at - 1].group.count_ones() } else { 0 }
}

// Whether the XOR of some pieces is a block of the data.
spec fn Drives.add_up_to(self, pieces: [[u8]], block: Block) -> Bool {
  0 <= block.drive < @data_drives
    and gives_mix(pieces, @stored, u64(1) << block.drive, block.row * @block_size, @block_size)
}

// Whether the XOR of some pieces has size bytes of a mix, from start on.
spec fn gives_mix(pieces: [[u8]], data: [List<u8>], mix: DriveSet, start: Int, size: Int) -> Bool {
  every at in 0..size { xor_at(pieces, at) == mixed_byte(data, mix, start + at) }
}

proof fn add_piece(
  pieces: [[u8]],
  piece: [u8],
  data: [List<u8>],
  mix: DriveSet,
  more: DriveSet,
  start: Int,
  size: Int,
) {
  require gives_mix(pieces, data, mix, start, size)
  require every at in 0..size { byte_at(piece, at) == mixed_byte(data, more, start + at) }
  claim gives_mix(pieces + [piece], data, mix ^ more, start, size)

  mixing.mixing_is_linear(data, mix, more)
  prove every at: Int {
    xor_at(pieces + [piece], at) == xor_at(pieces, at) ^ byte_at(piece, at)
  }
}
