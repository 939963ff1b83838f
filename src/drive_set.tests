test first_drives {
  0  => 0
  3  => 0b111
  64 => 0xffff_ffff_ffff_ffff
}

test "members lists exactly the drives that a set has, in order" (set: DriveSet) {
  var expected = List<Drive>()
  for drive in 0..max_drives {
    if has(set, drive) { expected.push(drive) }
  }

  expect members(set).list() == expected
}
