// The simulated drives, which hold the data and its parity.
//
// Drives may differ in length. Bytes past a drive's end count as zeros, so nothing is padded, and a
// parity drive that's up to date is at least as long as each of its data drives. This module
// doesn't know which are up to date, so its callers have to prove that of each drive that they
// read.
import ./block { Block }
import ./drive_set { Drive, DriveSet, only }
import ./layout { Layout }
import ./mixing { byte_at, mixed_byte }
import ./xor { xor_at }

const huge_page_size = 2 << 20

pub type BlockSize = Int where it >= 1

pub type Drives {
  pub readonly layout: Layout,
  pub readonly block_size: BlockSize,
  pub readonly data_sizes: List<Size>,  // How many bytes each data drive has.
  contents: List<List<u8>>,
  pub readonly stored: ProofOnly<List<List<u8>>>,  // The data as last stored or published.
}
  claim @stored.size == @data_sizes.size == @layout.data_drives
    and @contents.size == @layout.mixes.size
  claim every drive, bytes in @stored {
    @contents[drive] == bytes and bytes.size == @data_sizes[drive]
  }

spec fn holds_mix(bytes: [u8], data: [List<u8>], mix: DriveSet) -> Bool {
  every at: Int { byte_at(bytes, at) == mixed_byte(data, mix, at) }
}

// Whether some bytes are exactly a block of the data.
pub spec fn is_block(bytes: [u8], data: [List<u8>], block_size: Int, block: Block) -> Bool {
  start = block.row * block_size
  0 <= block.drive < data.size
    and start >= 0
    and bytes.size == max(0, min(block_size, data[block.drive].size - start))
    and every at, byte in bytes { byte == data[block.drive][start + at] }
}

// Keeps each data drive's bytes, and works out the parity drives'.
pub fn Drives.new(layout: Layout, block_size: BlockSize, take data: List<List<u8>>) -> Drives {
  require data.size == layout.data_drives
  claim result.stored == old data and result.block_size == block_size
  claim identical(result.layout, layout)
  claim every drive in 0..layout.drives() {
    every row: Int { result.is_right_in(drive, row) }
  }

  parities = parities_of(data, layout.mixes[layout.data_drives..], huge_page_size)
  prove every drive, bytes in data { holds_mix(bytes, data, layout.mixes[drive]) } by {
    mixing.lone_drive_is_itself(data, drive)
  }

  Drives {
    layout,
    block_size,
    data_sizes: data.map(bytes => bytes.size),
    stored: proof_only(data),
    contents: data + parities,
  }
}

// Works through all the drives a band at a time, so that the data is in the cache for every parity
// but the first that needs it.
fn parities_of(data: [List<u8>], mixes: [DriveSet], band_size: Size) -> List<List<u8>> {
  require band_size > 0
  claim result.size == mixes.size
  claim every at, bytes in result { holds_mix(bytes, data, mixes[at]) }

  sizes = mixes.map(mix => longest_in(data, mix))
  longest = sizes.max() else 0
  var parities = sizes.map(size => List.filled(size, u8(0))), start: Size = 0
  while start < longest {
    end = min(start + band_size, longest)
    parities.parallel_each((at, edit bytes) => {
      invariant every k, each in parities {
        each.size == sizes[k]
          and is_mixed_up_to(each, data, mixes[k], if k < at { end } else { start })
      }

      if start < bytes.size {
        mix_into(edit bytes[start..min(end, bytes.size)], data, mixes[at], start)
      }
    })

    start = end
  }

  parities
}

spec fn is_mixed_up_to(bytes: [u8], data: [List<u8>], mix: DriveSet, end: Int) -> Bool {
  every at, byte in bytes { at >= end or byte == mixed_byte(data, mix, at) }
}

// Returns the size of a mix's longest drive.
fn longest_in(data: [List<u8>], mix: DriveSet) -> Size {
  claim every at: Int { 0 <= at < result or mixed_byte(data, mix, at) == 0 }

  var longest: Size = 0, done: DriveSet = 0
  while done != mix {
    invariant every at: Int { 0 <= at < longest or mixed_byte(data, done, at) == 0 }

    source = drive_set.lowest(mix ^ done)
    longest = max(longest, data[source].size)
    proof mixing.add_drive(data, done, source)
    done ^= only(source)
  }

  longest
}

// Overwrites out with a mix's bytes from start on.
fn mix_into(edit out: [u8], data: [List<u8>], mix: DriveSet, start: Size) {
  claim every at, byte in out { byte == mixed_byte(data, mix, start + at) }

  var pieces = List<[u8]>(), done: DriveSet = 0
  while done != mix {
    invariant every at in 0..out.size { xor_at(pieces, at) == mixed_byte(data, done, start + at) }

    source = drive_set.lowest(mix ^ done)
    pieces.push(data[source][min(start, data[source].size)..])
    proof mixing.add_drive(data, done, source)
    done ^= only(source)
  }

  xor.combine(edit out, pieces, [])
}

// Overwrites a data drive's bytes from a position on, and updates the working drives that include
// it. Those are changed by just the bits that differ, so no other data drive is needed.
pub fn Drives.publish(edit self, drive: Drive, position: Size, bytes: [u8], working: DriveSet) {
  proved require drive < @stored.size and position <= @data_sizes[drive]
  claim @stored
    == (old @stored).with_item_at(drive, overwritten((old @stored)[drive], position, bytes))
  claim every other: Drive {
    if other != drive and not has_bit(working, other) {
      @bytes_on(other) == (old self).bytes_on(other)
    }
  }

  claim every other: Drive {
    every row: Int {
      is_missed = other >= @stored.size
        and not has_bit(working, other)
        and @layout.includes(other, drive)
        and falls_in(position, position + bytes.size, row, @block_size)
      if (old self).is_right_in(other, row) and not is_missed { @is_right_in(other, row) }
    }
  }

  change = overwrite(edit @contents[drive], position, bytes)
  for parity in @layout.data_drives..@contents.size {
    invariant @contents.size == old @contents.size
    invariant @contents[drive] == overwritten((old @stored)[drive], position, bytes)
    invariant every other, each in @contents {
      if @stored.size <= other < parity
          and has_bit(working, other)
          and @layout.includes(other, drive) {
        is_changed_by(each, (old @contents)[other], position, change)
      } else {
        other == drive or each == (old @contents)[other]
      }
    }

    if drive_set.has(working, parity) and drive_set.has(@layout.mixes[parity], drive) {
      apply_change(edit @contents[parity], position, change)
    }
  }

  proof mixing.change_drive(@stored, drive, @contents[drive])
  @data_sizes[drive] = @contents[drive].size
  @stored = proof_only(@stored.with_item_at(drive, @contents[drive]))

  // A drive stays right wherever its bytes changed as the XOR of its data drives did.
  prove every mix in @layout.mixes {
    every at: Int {
      mixed_byte(@stored, mix, at)
        == mixed_byte(old @stored, mix, at) ^ change_to(mix, drive, change, at - position)
    }
  }

  prove every other, mix in @layout.mixes {
    every at: Int {
      is_missed = other >= @stored.size
        and not has_bit(working, other)
        and has_bit(mix, drive)
        and position <= at < position + bytes.size
      is_missed
        or byte_at(@contents[other], at)
          == byte_at((old @contents)[other], at) ^ change_to(mix, drive, change, at - position)
    }
  }
}

// Returns the XOR of the new bytes and the ones that they replace.
fn overwrite(edit contents: List<u8>, position: Size, bytes: [u8]) -> List<u8> {
  proved require position <= contents.size
  claim contents == overwritten(old contents, position, bytes)
  claim result.size == bytes.size and is_changed_by(contents, old contents, position, result)

  end = position + bytes.size
  contents.grow_to(end, 0)
  var change = copy bytes
  xor.add_into(edit change, contents[position..end])
  contents[position..end].copy_from(bytes)
  change
}

fn apply_change(edit contents: List<u8>, position: Size, change: [u8]) {
  claim is_changed_by(contents, old contents, position, change)

  end = position + change.size
  contents.grow_to(end, 0)
  xor.add_into(edit contents[position..end], change)
}

spec fn change_to(mix: DriveSet, drive: Int, change: [u8], offset: Int) -> u8 {
  if has_bit(mix, drive) { byte_at(change, offset) } else { 0 }
}

spec fn is_changed_by(after: [u8], before: [u8], position: Int, change: [u8]) -> Bool {
  every at: Int {
    byte_at(after, at) == byte_at(before, at) ^ byte_at(change, at - position)
  }
}

// Overwrites a parity drive's piece of a row.
pub fn Drives.catch_up(edit self, drive: Drive, row: Int, piece: [u8]) {
  proved require drive >= @stored.size and @has_row(row) and @is_piece(drive, row, piece)
  claim @is_right_in(drive, row)
  claim every each: Int {
    every other: Int {
      if (old self).is_right_in(each, other) { @is_right_in(each, other) }
    }
  }

  claim never panics

  start = row * @block_size
  edit bytes = @contents[drive]
  bytes.grow_to(start + piece.size, 0)
  size = min(@block_size, bytes.size - start)
  xor.combine(edit bytes[start..start + size], [piece], [])
  prove every at: Int {
    byte_at(@contents[drive], at)
      == if start <= at < start + @block_size {
        byte_at(piece, at - start)
      } else {
        byte_at((old @contents)[drive], at)
      }
  }

  prove every at: Int {
    if start <= at < start + @block_size { @is_right_at(drive, at) }
  }

  prove every each: Int {
    every at: Int {
      if (old self).is_right_at(each, at) { @is_right_at(each, at) }
    }
  }
}

// Whether any of the bytes from start up to, but not including, end is in a row.
pub spec fn falls_in(start: Int, end: Int, row: Int, block_size: Int) -> Bool {
  max(start, row * block_size) < min(end, row * block_size + block_size)
}

// What a drive has once some bytes are published at a position.
pub spec fn overwritten(before: [u8], position: Int, bytes: [u8]) -> List<u8> {
  require 0 <= position <= before.size

  before[..position] + bytes + before[min(position + bytes.size, before.size)..]
}

// Returns how many blocks a data drive has. Its last may be short.
pub fn Drives.row_count(self, drive: Int) -> Size {
  claim every row: Int { @has_block(Block { drive, row }) == (0 <= row < result) }

  @data_sizes[drive].ceil_div(@block_size)
}

// Returns a drive's piece of a row. No other function gives out a drive's bytes, and the claims on
// what a round reads are about this one's calls.
pub inline fn Drives.read(self, drive: Int, row: Int) -> [u8] {
  proved require @can_read(drive, row)
  claim @is_piece(drive, row, result)

  start = row * @block_size
  if start >= @contents[drive].size { return [] }
  @contents[drive][start..].first_items(@block_size)
}

pub spec fn Drives.row_counts(self) -> [Size] {
  @data_sizes.map(size => Size(size.ceil_div(@block_size)))
}

pub spec fn Drives.can_read(self, drive: Int, row: Int) -> Bool {
  @is_right_in(drive, row) and 0 <= row * @block_size <= Int.max_value()
}

pub spec fn Drives.bytes_on(self, drive: Int) -> [u8] { @contents.get(drive) else [] }

// Whether a drive's piece of a row is up to date.
pub spec fn Drives.is_right_in(self, drive: Int, row: Int) -> Bool {
  0 <= drive < @layout.mixes.size and every at: Int {
    if row * @block_size <= at < row * @block_size + @block_size { @is_right_at(drive, at) }
  }
}

// Whether a drive's byte is the XOR of its data drives' latest bytes there.
spec fn Drives.is_right_at(self, drive: Int, at: Int) -> Bool {
  0 <= drive < @layout.mixes.size
    and byte_at(@contents[drive], at) == mixed_byte(@stored, @layout.mixes[drive], at)
}

pub spec fn Drives.has_block(self, block: Block) -> Bool {
  0 <= block.drive < @stored.size
    and block.row >= 0
    and block.row * @block_size < @stored[block.drive].size
}

pub spec fn Drives.has_row(self, row: Int) -> Bool {
  any drive in 0..@stored.size { @has_block(Block { drive, row }) }
}

pub spec fn Drives.is_piece(self, drive: Int, row: Int, bytes: [u8]) -> Bool {
  0 <= drive < @layout.mixes.size and every at in 0..@block_size {
    byte_at(bytes, at) == mixed_byte(@stored, @layout.mixes[drive], row * @block_size + at)
  }
}
