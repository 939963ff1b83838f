// Slow, obvious versions for the tests to compare with. They call none of the package's code.

// Returns every value that XORing some of the mixes can give.
pub fn every_xor(mixes: [u64]) -> Set<u64> {
  var found = Set.of([u64(0)])
  for mix in mixes {
    if found.has(mix) { continue }
    for value in found.keys() { found.add(value ^ mix) }
  }

  found
}

pub fn can_isolate(mixes: [u64], target: Int) -> Bool { every_xor(mixes).has(u64(1) << target) }

// Returns the items whose positions are bits of the mask.
pub fn selected(mixes: [u64], mask: u64) -> List<u64> {
  var items = List<u64>()
  for at, mix in mixes {
    if (mask >> at) & 1 == 1 { items.push(mix) }
  }

  items
}

pub fn xor_all(mixes: [u64]) -> u64 {
  var total: u64 = 0
  for mix in mixes { total ^= mix }
  total
}
