// The pieces that one round reads, and the XOR that puts its blocks back together from them.
import ./block { Block }
import ./catch_up { CatchUp }
import ./drive_set { Drive, DriveSet, max_drives }
import ./drives { BlockSize, Drives, is_block }
import ./mixing { byte_at, mixed_byte }
import ./plan { Pick, Read, has_read, reads_each_drive_once, reads_group }
import ./recovery { ended_by, gives, gives_piece, mix_of }
import ./xor { xor_at }

// This has no way back to the drives, so a block can only be made from what was read.
pub type Fetched {
  block_size: BlockSize,
  data_sizes: [Size],
  pieces: [[u8]; max_drives],  // By drive.
  pub readonly drives: ProofOnly<Drives>,
  pub readonly reads: ProofOnly<List<Read>>,
}
  claim @block_size == @drives.block_size and @data_sizes == @drives.data_sizes
  claim every read in @reads { @drives.is_piece(read.drive, read.row, @pieces[read.drive]) }
  claim every drive, piece in @pieces {
    piece.is_empty() or any read in @reads { read.drive == drive }
  }

// Carries out a round's reads.
pub inline fn Fetched.new(drives: Drives, reads: [Read]) -> Fetched {
  from drives
  proved require reads_each_drive_once(reads)
  proved require every read in reads { drives.can_read(read.drive, read.row) }
  claim identical(result.drives, drives) and result.reads == reads
  claim Drives.read.calls.size == reads.size
  claim before Drives.read(_, drive, row) { has_read(reads, drive, row) }
  claim before Drives.read(_, again, _) { Drives.read(drive: again) never called }

  nothing: [u8] = []
  var pieces = [nothing; max_drives]
  for done, Read { drive, row } in reads {
    invariant every read in reads[..done] {
      drives.is_piece(read.drive, read.row, pieces[read.drive])
    }

    invariant every each, piece in pieces {
      piece.is_empty() or any read in reads { read.drive == each }
    }

    pieces[drive] = drives.read(drive, row)
    pieces[drive].prefetch(0)  // This lets the pieces' page table walks overlap.
  }

  Fetched {
    block_size: drives.block_size,
    data_sizes: drives.data_sizes,
    pieces,
    drives: proof_only(drives),
    reads: proof_only(reads),
  }
}

// Puts the bytes of each pick's block in the buffer at the same position. Buffers are kept from one
// round to the next, since allocating one costs as much as filling it. One that a caller still
// holds is left to the caller, and replaced.
pub fn Fetched.rebuild(self, picks: [Pick], edit buffers: List<Frozen<List<u8>>>) {
  proved require every pick in picks { can_rebuild(@drives, @reads, pick) }
  claim buffers.size >= picks.size
  claim every at, pick in picks {
    is_block(buffers[at].value, @drives.stored, @block_size, pick.block)
  }

  if picks.is_empty() { return }
  while buffers.size < picks.size { buffers.push(Frozen.of([])) }
  var pieces = List<[u8]>(), upcoming = List<[u8]>()
  @gather(picks[0].group, picks[0].block.row, edit upcoming)
  for at, Pick { block, .. } in picks {
    invariant at == picks.size or @add_up_to(upcoming, picks[at].block)

    swap(edit pieces, edit upcoming)
    if picks.get(at + 1) is some(next) {
      @gather(next.group, next.block.row, edit upcoming)
    } else {
      upcoming.clear()
    }

    size = min(@block_size, @data_sizes[block.drive] - block.row * @block_size)
    proof mixing.lone_drive_is_itself(@drives.stored, block.drive)
    buffers[at].edit_value(bytes => {
      if bytes.size != size { bytes = List.filled(size, 0) }
      xor.combine(edit bytes, pieces, upcoming)
    })
  }
}

// Returns the piece that a drive has missed.
pub fn Fetched.piece_for(self, catch_up: CatchUp) -> List<u8> {
  proved require can_make_piece(@drives, @reads, catch_up)
  claim @drives.is_piece(catch_up.drive, catch_up.row, result)

  var pieces = List<[u8]>()
  @gather(catch_up.group, catch_up.row, edit pieces)
  var bytes = List.filled(pieces.map(piece => piece.size).max() else 0, u8(0))
  xor.combine(edit bytes, pieces, [])
  spec mixes = @drives.layout.mixes
  spec ended = ended_by(@drives.row_counts(), catch_up.row)
  proof xor.ends_with_longest(pieces, bytes.size)
  proof drop_ended(@drives, mixes[catch_up.drive], catch_up.row)
  prove mix_of(mixes, catch_up.group) & ~ended == mixes[catch_up.drive] & ~ended
  prove catch_up.row * @block_size + @block_size <= Int.max_value()
  prove every at in 0..@block_size { byte_at(bytes, at) == xor_at(pieces, at) }
  bytes
}

// Replaces pieces with a group's pieces of a row.
inline fn Fetched.gather(self, group: DriveSet, row: Int, edit pieces: List<[u8]>) {
  from self
  proved require @drives.has_row(row) and reads_group(@reads, group, row)
  claim gives_mix(
    pieces,
    @drives.stored,
    mix_of(@drives.layout.mixes, group) & ~ended_by(@drives.row_counts(), row),
    row * @block_size,
    @block_size,
  )
  claim terminates

  spec start = row * @block_size
  spec mixes = @drives.layout.mixes
  spec var mix: DriveSet = 0
  var rest = group
  pieces.clear()
  prove 0 <= start and start + @block_size <= Int.max_value()
  proof mixing.empty_mix_is_zeros(@drives.stored)
  while rest != 0 {
    // The pieces so far XOR to the bytes of their drives' combined mix.
    invariant gives_mix(pieces, @drives.stored, mix, start, @block_size)
    invariant rest & ~group == 0 and mix ^ mix_of(mixes, rest) == mix_of(mixes, group)
    decreases rest

    drive = drive_set.lowest(rest)
    prove has_bit(group, drive)
    prove @drives.is_piece(drive, row, @pieces[drive])
    proof recovery.mix_of_lowest_and_rest(mixes, rest)
    proof add_piece(@drives, pieces, mix, row, drive, @pieces[drive])
    pieces.push(@pieces[drive])
    spec mix ^= mixes[drive]
    rest &= rest - 1
  }

  proof recovery.mix_of_nothing(mixes)
  proof drop_ended(@drives, mix, row)
}

// Whether a pick's block exists, its group gives it, and all of that group's pieces were read.
pub spec fn can_rebuild(drives: Drives, reads: [Read], pick: Pick) -> Bool {
  drives.has_block(pick.block)
    and gives(drives.layout.mixes, drives.row_counts(), pick.group, pick.block)
    and reads_group(reads, pick.group, pick.block.row)
}

// The same, for a row that a drive catches up.
pub spec fn can_make_piece(drives: Drives, reads: [Read], catch_up: CatchUp) -> Bool {
  drives.has_row(catch_up.row)
    and gives_piece(
      drives.layout.mixes,
      drives.row_counts(),
      catch_up.group,
      catch_up.drive,
      catch_up.row,
    )
    and reads_group(reads, catch_up.group, catch_up.row)
}

// Whether the XOR of some pieces is a block of the data.
spec fn Fetched.add_up_to(self, pieces: [[u8]], block: Block) -> Bool {
  0 <= block.drive < max_drives
    and gives_mix(
      pieces,
      @drives.stored,
      u64(1) << block.drive,
      block.row * @block_size,
      @block_size,
    )
}

// Whether the XOR of some pieces has size bytes of a mix, from start on.
spec fn gives_mix(pieces: [[u8]], data: [List<u8>], mix: DriveSet, start: Int, size: Int) -> Bool {
  every at in 0..size { xor_at(pieces, at) == mixed_byte(data, mix, start + at) }
}

proof fn add_piece(
  drives: Drives,
  pieces: [[u8]],
  mix: DriveSet,
  row: Int,
  drive: Drive,
  piece: [u8],
) {
  spec start = row * drives.block_size

  require gives_mix(pieces, drives.stored, mix, start, drives.block_size)
  require drives.is_piece(drive, row, piece)
  require 0 <= start, start + drives.block_size <= Int.max_value()

  claim gives_mix(
    pieces + [piece],
    drives.stored,
    mix ^ drives.layout.mixes[drive],
    start,
    drives.block_size,
  )

  mixing.mixing_is_linear(drives.stored, mix, drives.layout.mixes[drive])
}

// From a row on, the data drives that have ended make no difference to a mix's bytes.
proof fn drop_ended(drives: Drives, mix: DriveSet, row: Int) {
  spec ended = ended_by(drives.row_counts(), row)
  spec start = row * drives.block_size

  claim every at: Int {
    if at >= start {
      mixed_byte(drives.stored, mix, at) == mixed_byte(drives.stored, mix & ~ended, at)
    }
  }

  mixing.ended_add_nothing(drives.stored, mix, ended, start)
}
