test "drives of one length have all their rows in one zone" {
  zones = Zones.new([5, 5, 5])
  expect zones.starts == [0, 5] and zones.ended == [0, 0b111]
}

test "a zone starts wherever a drive ends" {
  zones = Zones.new([7, 0, 2, 7, 3])
  expect zones.starts == [0, 2, 3, 7] and zones.ended == [0b00010, 0b00110, 0b10110, 0b11111]
  expect List.filled_by(7, row => Int(zones.of(Block { drive: 0, row }))) == [0, 0, 1, 2, 2, 2, 2]
}

test "each of 64 drives may end at a row of its own" {
  zones = Zones.new(List.filled_by(64, drive => Size(drive + 1)))
  expect zones.ended[zones.of(Block { drive: 63, row: 63 })] == u64.max_value() >> 1
}

test "passing over a block leaves its drive's later zones, and the other drives" {
  zones = Zones.new([4, 2, 6])
  var blocks = BlockSet { drives: 0b111 }
  blocks.pass_over(zones, Block { drive: 0, row: 0 })
  expect List.filled_by(4, row => blocks.has(zones, Block { drive: 0, row }))
    == [false, false, true, true]

  blocks.pass_over(zones, Block { drive: 0, row: 2 })
  expect blocks.drives == 0b110 and blocks.has(zones, Block { drive: 2, row: 0 })
}
