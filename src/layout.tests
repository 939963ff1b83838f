fn all_sources(layout: Layout) -> List<List<Int>> {
  List.filled_by(layout.drives(), drive => layout.sources(drive))
}

test "a simplex stores every XOR once, after the data" {
  expect all_sources(Layout.simplex(3)) == [[0], [1], [2], [0, 1], [0, 2], [1, 2], [0, 1, 2]]
  expect Layout.simplex(1).drives() == 1
  expect Layout.simplex(6).drives() == 63
}

test "a grid has a parity for each line across and down" {
  expect all_sources(Layout.grid(3, 2))[6..] == [[0, 1, 2], [3, 4, 5], [0, 3], [1, 4], [2, 5]]
  expect Layout.grid(12, 4).drives() == 64
}

test "a layout needs a data drive" {
  count = each(0, -1, Int.min_value())
  expect Layout.simplex(count) fails :no_data_drives
  expect Layout.grid(count, 2) fails :no_data_drives
  expect Layout.grid(2, count) fails :no_data_drives
  expect Layout.custom(count, []) fails :no_data_drives
}

test "a layout has at most 64 drives" {
  expect Layout.custom(64, []).drives() == 64
  expect Layout.custom(64, [[0]]) fails :too_many_drives
  expect Layout.custom(Int.max_value(), [[0]]) fails :too_many_drives
  expect Layout.simplex(each(7, Int.max_value())) fails :too_many_drives
  expect Layout.grid(7, each(8, Int.max_value())) fails :too_many_drives
}

test "a parity lists some data drives, each once" {
  expect Layout.custom(2, [[0], []]) fails :empty_parity(1)
  expect Layout.custom(2, [[0, 2]]) fails :unknown_data_drive(2)
  expect Layout.custom(2, [[-1]]) fails :unknown_data_drive(-1)
  expect Layout.custom(2, [[1, 0, 1]]) fails :repeated_data_drive(1)
}

test "plain copies have as many drives, and each spare one copies what the deal says" {
  expect all_sources(Layout.simplex(3).plain_copies([2, 0, 1, 2]))
    == [[0], [1], [2], [2], [0], [1], [2]]
}
