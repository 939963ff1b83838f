import ./layout { Layout }
import ./plain
import ./request { Waitlist, Request }

fn rebuild_one(drives: Drives, reads: [Read], block: Block, group: DriveSet) -> List<u8> {
  waitlist = Waitlist { row: block.row, first: Request { ticket: 0, first_round: 1 } }
  var buffers: List<Frozen<List<u8>>> = [Frozen.of([0xff, 0xff])]
  Fetched.new(drives, reads).rebuild([Pick { block, group, waitlist }], edit buffers)
  buffers[0].value
}

test "every group gives back every block, whatever the drives' lengths" (
  data: [List<u8>; 3],
  small_size: u8,
) {
  block_size = 1 + Int(small_size) % 5
  layout = Layout.simplex(3)
  drives = Drives.new(layout, block_size, data.list())
  for drive, bytes in data {
    blocks = bytes.chunks(block_size).list()
    expect drives.row_count(drive) == blocks.size
    for row, expected in blocks {
      reads = List.filled_by(7, each => Read { drive: each, row })
      for group in u64(1)..128 {
        if plain.xor_all(plain.selected(layout.mixes, group)) != u64(1) << drive { continue }
        expect rebuild_one(drives, reads, Block { drive, row }, group) == expected
      }
    }
  }
}

test "a block may be larger than any drive" {
  drives = Drives.new(Layout.simplex(2), Int.max_value(), [[1, 2, 3], [7]])
  reads = [Read { drive: 0, row: 0 }, Read { drive: 2, row: 0 }]
  expect drives.row_count(0) == 1
  expect rebuild_one(drives, reads, Block { drive: 1, row: 0 }, 0b101) == [7]
}
