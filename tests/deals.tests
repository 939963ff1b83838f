// Which data drives a comparison copies, and the mean waits that come of it.
import batchcode { Block, Comparison, Event, Layout, Mirror }

// The lengths are in blocks.
fn compare(layout: Layout, lengths: [Int], events: [Event]) -> Comparison {
  Mirror.new(layout, 4, lengths.map(length => List.filled(4 * length, u8(0)))).compare(events)
}

// Asks for a drive's first few rows.
fn ask(drive: Int, rows: Int) -> List<Event> {
  List.filled_by(rows, row => Event.request(Block { drive, row }))
}

fn expect_all_served(result: Comparison, means: [F64]) {
  for at, outcome in [result.parity, result.copies] {
    expect outcome.unserved == 0 and outcome.waits.mean() == means[at]
  }
}

test "an empty drive gets no copy" {
  result = compare(Layout.simplex(3), [10, 0, 0], ask(0, rows: 10))
  expect result.copies_deal == [0, 0, 0, 0]
  expect_all_served(result, [1.8, 1.5])
}

test "repeats of a block count once between two rounds" {
  result = compare(Layout.simplex(2), [4, 4], ask(0, rows: 1).repeat(5) + ask(1, rows: 2))
  expect result.copies_deal == [1]
  expect_all_served(result, [8.0 / 7.0, 1.0])
}

test "a block counts again after a round" {
  events = (ask(0, rows: 2) + [Event.serve_round]).repeat(3) + ask(1, rows: 3)
  result = compare(Layout.simplex(2), [4, 4], events)
  expect result.copies_deal == [0]
  expect_all_served(result, [10.0 / 9.0, 12.0 / 9.0])
}

test "failing or restoring a drive doesn't make a block count again" {
  repeats = (ask(0, rows: 1) + [each(Event.fail_drive(0), Event.restore_drive(0))]).repeat(3)
  expect compare(Layout.simplex(2), [4, 4], repeats + ask(1, rows: 2)).copies_deal == [1]
}

test "with no events, every tie goes to the lower drive that isn't empty" {
  result = compare(Layout.simplex(3), [0, 4, 4], [])
  expect result.copies_deal == [1, 2, 1, 2]
  for outcome in [result.parity, result.copies] {
    expect outcome.waits.served() == 0 and outcome.unserved == 0 and outcome.waits.mean() is none
  }
}

test "a drive with less than a block isn't empty" {
  result = Mirror.new(Layout.simplex(2), 4, [[], [7]]).compare([])
  expect result.copies_deal == [1]
}

test "if every data drive is empty, they're all copied" {
  result = compare(Layout.simplex(3), [0, 0, 0], [:serve_round])
  expect result.copies_deal == [0, 1, 2, 0]
}
