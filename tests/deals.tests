// Which data drives a comparison copies, and the mean waits that come of it.
import batchcode { Comparison, Event, Layout, Mirror }
import ./helpers { blank_mirror, rush_for }

fn compare(layout: Layout, row_counts: [Int], events: [Event]) -> Comparison {
  blank_mirror(layout, row_counts).compare(events)
}

fn expect_all_served(result: Comparison, means: [F64]) {
  for at, outcome in [result.parity, result.copies, result.planned] {
    expect outcome.unserved == 0 and outcome.waits.mean() == means[at]
  }
}

test "a plan copies each drive once, and gives the rest to the popular one" {
  result = compare(Layout.simplex(4), [8, 8, 8, 8], rush_for(0, row_count: 8))
  expect result.copies_deal == [0, 1, 2, 3, 0, 1, 2, 3, 0, 1, 2]
  expect result.planned_deal == [0, 1, 2, 3, 0, 0, 0, 0, 0, 0, 0]
  expect_all_served(result, [1.0, 1.5, 1.0])
  expect (result.parity.reads, result.copies.reads, result.planned.reads) == (15, 8, 8)
}

test "a plan follows the demand per drive that holds the data" {
  events = rush_for(0, row_count: 2) + rush_for(1, row_count: 9) + rush_for(2, row_count: 6)
  result = compare(Layout.simplex(4), [9, 9, 9, 9], events)
  expect result.copies_deal == [1, 2, 0, 3, 1, 2, 0, 3, 1, 2, 0]
  expect result.planned_deal == [1, 2, 0, 3, 1, 1, 2, 1, 2, 1, 1]
  expect_all_served(result, [24.0 / 17.0, 25.0 / 17.0, 21.0 / 17.0])
}

test "equal shares go to the lower drive, even if the other is in more demand" {
  // The last spare drive finds shares of 2 / 2 and 3 / 3.
  layout = Layout.custom(2, List.filled(4, [0, 1]))
  expect compare(layout, [3, 3], rush_for(0, row_count: 2) + rush_for(1, row_count: 3)).planned_deal
    == [1, 0, 1, 0]
}

test "with too few spare drives for all, a plan may leave a drive without a copy" {
  events = [Event.fail_drive(1)] + rush_for(0, row_count: 6) + rush_for(1, row_count: 1)
  result = compare(Layout.grid(3, 2), List.filled(6, 6), events)
  expect result.copies_deal == [0, 1, 2, 3, 4] and result.planned_deal == [0, 0, 0, 0, 0]
  expect result.parity.waits.mean() == 12.0 / 7.0 and result.parity.unserved == 0
  expect result.copies.waits.mean() == 13.0 / 7.0 and result.copies.unserved == 0
  expect result.planned.waits.mean() == 1.0
  expect result.planned.waits.served() == 6 and result.planned.unserved == 1
}

test "with just enough spare drives for those that aren't empty, a plan copies each" {
  layout = Layout.custom(3, [[0, 1], [1, 2]])
  expect compare(layout, [1, 0, 9], rush_for(2, row_count: 9)).planned_deal == [2, 0]
}

test "no plan helps if the favorite keeps changing" {
  events =
    [0, 0, 1, 1, 2, 2, 3, 3].flat_map(drive => rush_for(drive, row_count: 8) + [Event.serve_round])
  result = compare(Layout.simplex(4), [8, 8, 8, 8], events)
  expect result.copies_deal == [0, 1, 2, 3, 0, 1, 2, 3, 0, 1, 2]
  expect result.planned_deal == result.copies_deal
  expect_all_served(result, [1.0, 102.0 / 64.0, 102.0 / 64.0])
}

test "even copies beat a plan when the rush is for the drives with the least demand overall" {
  steady = (rush_for(0, row_count: 3) + [Event.serve_round]).repeat(100)
  rush = [1, 2, 3].flat_map(drive => rush_for(drive, row_count: 24))
  result = compare(Layout.simplex(4), [24, 24, 24, 24], steady + rush)
  expect result.planned_deal == [0, 1, 2, 3, 0, 0, 0, 0, 0, 0, 0]
  expect result.copies.waits.longest() == 8 and result.planned.waits.longest() == 12
  expect (result.copies.waits.mean() else panic("none served"))
    < (result.planned.waits.mean() else panic("none served"))
}

test "the same number of spare drives can hold very different amounts" {
  layout = Layout.grid(12, 4)
  row_counts = List.filled_by(48, drive => if drive == 0 { 4000 } else { 10 })
  result = compare(layout, row_counts, rush_for(0, row_count: 4000))

  // A parity drive is as long as the longest of its data drives.
  parities = List.filled_by(16, spare => layout.sources(48 + spare).map(drive => row_counts[drive]))
  expect parities.sum(counts => counts.max() else 0) == 8140
  expect result.copies_deal.sum(drive => row_counts[drive]) == 4150
  expect result.planned_deal.sum(drive => row_counts[drive]) == 64_000
}

test "an empty drive gets no copy" {
  result = compare(Layout.simplex(3), [10, 0, 0], rush_for(0, row_count: 10))
  expect result.copies_deal == [0, 0, 0, 0] and result.planned_deal == [0, 0, 0, 0]
  expect_all_served(result, [1.8, 1.5, 1.5])
}

test "repeats of a block count once between two rounds" {
  result = compare(
    Layout.simplex(2),
    [4, 4],
    rush_for(0, row_count: 1).repeat(5) + rush_for(1, row_count: 2),
  )
  expect result.copies_deal == [1] and result.planned_deal == [1]
  expect_all_served(result, [8.0 / 7.0, 1.0, 1.0])
}

test "a block counts again after a round" {
  events = (rush_for(0, row_count: 2) + [Event.serve_round]).repeat(3) + rush_for(1, row_count: 3)
  result = compare(Layout.simplex(2), [4, 4], events)
  expect result.copies_deal == [0] and result.planned_deal == [0]
  expect_all_served(result, [10.0 / 9.0, 12.0 / 9.0, 12.0 / 9.0])
}

test "failing or restoring a drive doesn't make a block count again" {
  repeats =
    (rush_for(0, row_count: 1) + [each(Event.fail_drive(0), Event.restore_drive(0))]).repeat(3)
  expect compare(Layout.simplex(2), [4, 4], repeats + rush_for(1, row_count: 2)).copies_deal == [1]
}

test "with no events, every tie goes to the lower drive that isn't empty" {
  result = compare(Layout.simplex(3), [0, 4, 4], [])
  expect result.copies_deal == [1, 2, 1, 2] and result.planned_deal == [1, 2, 1, 1]
  for outcome in [result.parity, result.copies, result.planned] {
    expect outcome.waits.served() == 0 and outcome.unserved == 0 and outcome.waits.mean() is none
  }
}

test "a drive with less than a block isn't empty" {
  result = Mirror.new(Layout.simplex(2), 4, [[], [7]]).compare([])
  expect result.copies_deal == [1] and result.planned_deal == [1]
}

test "if every data drive is empty, they're all copied" {
  result = compare(Layout.simplex(3), [0, 0, 0], [:serve_round])
  expect result.copies_deal == [0, 1, 2, 0] and result.planned_deal == [0, 1, 2, 0]
}
