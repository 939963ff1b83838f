import random
import ./plain
import ./samples

test "a simplex gives each block a group for every two drives" {
  expect Layout.simplex(3).separate_groups(0) == [[0], [1, 3], [2, 4], [5, 6]]
  data_drives = each(1..=6)
  for target in 0..data_drives {
    expect Layout.simplex(data_drives).separate_groups(target).size == 1 << (data_drives - 1)
  }
}

test "a grid gives each block three groups" {
  expect Layout.grid(3, 2).separate_groups(4) == [[4], [1, 9], [3, 5, 7]]
  expect Layout.grid(7, 7).separate_groups(each(0..49)).size == 3
}

test "a group is found when every small one is broken" {
  // Drives 3, 5 and 2 store a^b, b^c and c, and no two of them give a.
  var groups = Groups.new(Layout.simplex(3))
  expect groups.choose(0, 0b0101100, 0) == 0b0101100
}

test "a fetched piece is preferred to a new read" {
  var groups = Groups.new(Layout.simplex(3))
  expect groups.choose(0, 0b1111110, 0) == 0b0001010
  expect groups.choose(0, 0b0111110, 0b1000000) == 0b1100000
}

test "choose agrees with trying every XOR" (seed: u32) {
  var rng = random.new(seed)
  layout = samples.random_layout(edit rng)
  var groups = Groups.new(layout)
  for _ in 0..20 {
    usable = rng.next() & first_drives(layout.drives())
    fetched = if rng.chance(0.5) { usable & rng.next() } else { 0 }
    target = rng.below(layout.data_drives)
    is_possible = plain.can_isolate(plain.selected(layout.mixes, usable), target)
    expect drive_set.has(groups.isolated_by(usable), target) == is_possible

    chosen = groups.choose(target, usable & ~fetched, fetched)
    expect (chosen is not none) == is_possible
    group = chosen else continue
    expect group & ~usable == 0
    expect plain.xor_all(plain.selected(layout.mixes, group)) == u64(1) << target
    if plain.can_isolate(plain.selected(layout.mixes, fetched), target) {
      expect group & ~fetched == 0
    }
  }
}

test "a piece that was fetched for one row isn't offered to the next" {
  var groups = Groups.new(Layout.simplex(3))
  idle = u64(each(0b0001000, 0b0001100))
  expect groups.choose(0, idle, 0b0000010) == 0b0001010
  expect groups.choose(0, idle, 0) is none
}
