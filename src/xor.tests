import random

fn plain_combine(size: Size, pieces: [List<u8>]) -> List<u8> {
  List.filled_by(size, at => {
    var byte: u8 = 0
    for piece in pieces { byte ^= piece.get(at) else 0 }
    byte
  })
}

test "combine agrees with a byte at a time, on both sides of a line and of the prefetch distance" {
  set_time_limit(120s)
  var rng = random.new(1)
  size = each(0, 1, 63, 64, 65, 255, 256, 319, 1087, 1088, 2112, 3136, 4100)
  last_size = each(size, size + 70, size / 2)
  count = each(0..=9)
  pieces = List.filled_by(count, at => rng.bytes(if at == count - 1 { last_size } else { size }))
  var out = rng.bytes(size)
  combine(edit out, pieces.map(piece => piece[..]), [[], [1, 2, 3]])
  expect out == plain_combine(size, pieces)
}
