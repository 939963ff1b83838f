fn scheduler_for(layout: Layout) -> Scheduler {
  Scheduler.new(layout, List.filled(layout.data_drives, Size(100)))
}

fn Scheduler.request_all(edit self, blocks: [(Int, Int)]) {
  for (drive, row) in blocks { _ = @request(Block { drive, row }) }
}

// Runs a round, and returns the drive and row of each block that it served.
fn Scheduler.served(edit self) -> List<(Int, Int)> {
  @next_round()
  @plan.picks.map(pick => (pick.block.drive, pick.block.row))
}

test "seven drives serve four blocks of one drive in a round" {
  var scheduler = scheduler_for(Layout.simplex(3))
  scheduler.request_all([(0, 0), (0, 1), (0, 2), (0, 3), (0, 4)])
  expect scheduler.served() == [(0, 0), (0, 1), (0, 2), (0, 3)]
  expect scheduler.served() == [(0, 4)]
  expect scheduler.served().is_empty()
}

test "a round serves one of a popular drive's blocks from each of its separate groups" {
  layout = each(Layout.simplex(4), Layout.simplex(6), Layout.grid(12, 4))
  for drive in 0..layout.data_drives {
    var scheduler = scheduler_for(layout)
    scheduler.request_all(List.filled_by(100, row => (drive, row)))
    expect scheduler.served().size == layout.separate_groups(drive).size
  }
}

test "one read answers everyone who wants the same block" {
  var scheduler = scheduler_for(Layout.simplex(3))
  scheduler.request_all([(1, 7)].repeat(1000))
  expect scheduler.served() == [(1, 7)]
  expect scheduler.read_count() == 1 and scheduler.waiting() == 0
}

test "a fetched piece serves a request from far back in its queue" {
  var scheduler = scheduler_for(Layout.simplex(2))
  scheduler.fail_drive(0)
  scheduler.request_all([(0, 9), (1, 0), (1, 1), (1, 9)])
  expect scheduler.served() == [(0, 9), (1, 9)]
  expect scheduler.read_count() == 2
}

test "a group doesn't take a drive that has a request of its own" {
  var scheduler = scheduler_for(Layout.grid(2, 2))
  scheduler.request_all([(0, 0), (0, 1), (0, 2), (1, 3), (2, 4), (3, 5)])
  expect scheduler.served() == [(0, 0), (1, 3), (2, 4), (3, 5)]
}

test "the oldest request takes a popular drive if it needs to" {
  var scheduler = scheduler_for(Layout.simplex(2))
  scheduler.fail_drive(1)
  scheduler.request_all([(1, 9), (0, 0), (0, 1), (0, 2)])
  expect scheduler.served() == [(1, 9)]
}

test "a request that can't be recovered holds nobody up, and keeps its place" {
  var scheduler = scheduler_for(Layout.simplex(2))
  scheduler.fail_drive(0)
  scheduler.fail_drive(2)
  scheduler.request_all([(0, 0), (1, 1)])
  expect scheduler.served() == [(1, 1)]
  expect not scheduler.has_work() and scheduler.waiting() == 1

  scheduler.request_all([(1, 2)])
  scheduler.restore_drive(2)
  expect scheduler.served() == [(0, 0)]
}

test "a request that can't be recovered doesn't hide one for a later row of its drive that can" {
  var scheduler = Scheduler.new(Layout.simplex(3), [30, 10, 20])
  for drive in 0..6 { scheduler.fail_drive(drive) }
  scheduler.request_all([(0, 9), (0, 19), (0, 21), (0, 20)])
  expect scheduler.served() == [(0, 21)]
  expect scheduler.served() == [(0, 20)]
  expect not scheduler.has_work()

  scheduler.restore_drive(2)
  expect scheduler.served() == [(0, 19)]
  expect not scheduler.has_work() and scheduler.waiting() == 1
}

// Request n is urgent if marks has bit n.
fn urgency_in(marks: Int, request: Int) -> Urgency {
  if (marks >> request) & 1 == 1 { :urgent } else { :ordinary }
}

// Tries every order of `count` requests for different rows, and returns how many of those orders
// had each number of requests served in one round.
fn served_counts(layout: Layout, count: Int, marks: Int) -> Map<Int, Int> {
  var scheduler = scheduler_for(layout), counts = Map<Int, Int>()
  for order in 0..layout.data_drives.pow(count) {
    var digits = order
    for row in 0..count {
      _ = scheduler.request(
        Block { drive: digits % layout.data_drives, row },
        urgency_in(marks, row),
      )
      digits /= layout.data_drives
    }

    counts.increment(scheduler.served().size)
    while scheduler.has_work() { scheduler.next_round() }
  }

  counts
}

test "seven drives serve any four requests in one round, if none is urgent or all are" {
  expect served_counts(Layout.simplex(3), 4, each(0, 0b1111)) == Map.of_pairs([(4, 81)])
}

test "seven drives serve at least three of any four requests, whichever are urgent" {
  expect served_counts(Layout.simplex(3), 4, each(0..16)).all((served, _) => served >= 3)
}

test "fifteen drives serve eight blocks of one drive, whichever are urgent" {
  var scheduler = scheduler_for(Layout.simplex(4))
  drive = each(0..4)
  for marks in 0..256 {
    for row in 0..8 {
      _ = scheduler.request(Block { drive, row }, urgency_in(marks, row))
    }

    expect scheduler.served().size == 8
  }
}

test "seven drives serve any four requests in one round, however long they are" {
  row_counts: List<Size> = [each(4, 8, 12), each(4, 8, 12), each(4, 8, 12)]
  starts = [0, 1, 2].flat_map(drive => List.filled_by(row_counts[drive] / 4, at => (drive, 4 * at)))
  var scheduler = Scheduler.new(Layout.simplex(3), row_counts)
  for order in 0..starts.size.pow(4) {
    for at in 0..4 {
      (drive, start) = starts[order / starts.size.pow(at) % starts.size]
      _ = scheduler.request(Block { drive, row: start + at })
    }

    expect scheduler.served().size == 4
  }
}

test "fifteen drives serve at least six of any eight of one kind, and nearly always all" {
  set_time_limit(120s)
  counts = served_counts(Layout.simplex(4), 8, each(0, 0b1111_1111))
  expect counts.all((served, _) => served >= 6)
  expect counts[8] * 100 >= 97 * 65_536
}
