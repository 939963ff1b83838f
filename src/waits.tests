test "the statistics agree with a sorted list" (rounds: List<u8>) {
  var waits = Waits.new()
  for each in rounds { waits.add(each) }
  sorted = rounds.map(each => Int(each)).sorted()
  expect waits.served() == sorted.size and waits.longest() == sorted.last()
  for percent in [1, 50, 99] {
    expected = sorted.first_where(wait => {
      100 * sorted.count(other => other <= wait) >= percent * sorted.size
    })

    expect waits.percentile(percent) == expected
  }

  expect waits.mean() == if sorted.is_empty() { none } else { F64(sorted.sum()) / F64(sorted.size) }
}
