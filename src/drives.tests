import random

fn plain_xor(a: [u8], b: [u8]) -> List<u8> {
  List.filled_by(max(a.size, b.size), at => (a.get(at) else 0) ^ (b.get(at) else 0))
}

test "parities agree with a byte at a time, on both sides of a vector's width and of a band's" {
  var rng = random.new(1)
  a = rng.bytes(each(0, 1, 31, 32, 33, 200))
  b = rng.bytes(each(0, 1, 31, 32, 33, 200))
  expect parities_of([a, b], [0b11, 0b01, 0b10], each(1, 32, 70, 1000)) == [plain_xor(a, b), a, b]
}
