import ./plain

type Target = Int where 0 <= it < 8

test "a group is found exactly when some XOR gives the target" (
  small_mixes: [u8; 12],
  offered: u16,
  target: Target,
) {
  data_drives = each(0, 3, 8)
  mixes = List.filled_by(12, at => if at < data_drives { only(at) } else { u64(small_mixes[at]) })
  drives = u64(offered) & 0xfff
  var span = Span.new(mixes, drive_set.first_drives(data_drives))
  span.add(mixes, drives)
  found = span.group_for(target)
  expect (found is not none) == plain.can_isolate(plain.selected(mixes, drives), target)
  if found is some(group) {
    expect group & ~drives == 0
    expect plain.xor_all(plain.selected(mixes, group)) == u64(1) << target
  }
}

test "a group may need all 64 drives" {
  chain = List.filled_by(64, at => if at == 63 { u64(1) << 63 } else { u64(0b11) << at })
  var span = Span.new(chain, 0)
  span.add(chain, u64.max_value())
  expect span.group_for(0) == u64.max_value()
}

test "drives that were added first are preferred" {
  mixes: List<u64> = [0b01, 0b10, 0b11]
  var span = Span.new(mixes, 0b11)
  span.add(mixes, 0b110)
  span.add(mixes, 0b001)
  expect span.group_for(0) == 0b110
}
