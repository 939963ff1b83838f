// Urgent requests. Most blocks are 4 bytes.
import batchcode { Block, Event, Layout, Mirror, Reply, Round, Urgency }
import ./helpers { ask, even_mirror, groups, rush_for, text_mirror, tickets }

fn four_row_mirror() -> Mirror { text_mirror("aaaabbbbccccdddd", "eeeeffffgggghhhh") }

// Returns each reply's ticket, bytes and wait, by ticket.
fn answers(round: Round) -> List<(Int, Text, Int)> {
  round.replies.map(reply => (reply.ticket, reply.bytes.utf8_lossy(), reply.waited)).sorted()
}

test "a security fix doesn't wait for the release" {
  (urgency, expected_wait) = each((Urgency.ordinary, 501), (Urgency.urgent, 1))
  var mirror = even_mirror(Layout.simplex(4), 4001), waits = List<Int>()
  for row in 0..4000 { ask(edit mirror, 0, [row]) }
  fix = mirror.request(Block { drive: 0, row: 4000 }, urgency)
  while mirror.has_work() {
    for reply in mirror.serve_round().replies {
      if reply.ticket == fix { waits.push(reply.waited) }
    }
  }

  expect waits == [expected_wait]
}

test "an urgent request goes ahead, and gets the bytes last published" {
  var mirror = four_row_mirror()
  ask(edit mirror, 0, [0, 1, 2])
  ask(edit mirror, 0, [3], :urgent)
  is_published = each(false, true)
  if is_published { mirror.publish(0, 12, "WXYZVU") }
  expect answers(mirror.serve_round())
    == [(0, "aaaa", 1), (3, if is_published { "WXYZ" } else { "dddd" }, 1)]
  expect tickets(mirror.serve_round()) == [1, 2]
}

test "an urgent request's group takes a drive from an ordinary request of its own" {
  var mirror = four_row_mirror()
  ask(edit mirror, 0, [0], :urgent)
  ask(edit mirror, 1, [2])
  ask(edit mirror, 0, [1], :urgent)
  expect tickets(mirror.serve_round()) == [0, 2]
  expect answers(mirror.serve_round()) == [(1, "gggg", 2)]
}

test "a group doesn't take a drive from a request of its own, if all are urgent or none is" {
  var mirror = four_row_mirror()
  urgency = each(Urgency.all)
  for (drive, row) in [(0, 0), (1, 2), (0, 1)] { ask(edit mirror, drive, [row], urgency) }
  expect tickets(mirror.serve_round()) == [0, 1]
  expect tickets(mirror.serve_round()) == [2]
}

test "one fetch answers both kinds, and the block isn't urgent afterward" {
  var mirror = four_row_mirror()
  ask(edit mirror, 0, [0, 1, 2, 3])
  ask(edit mirror, 0, [3], :urgent)
  ask(edit mirror, 0, [3])
  first = mirror.serve_round()
  expect first.reads.size == 3 and tickets(first) == [0, 3, 4, 5]

  ask(edit mirror, 0, [3])
  expect tickets(mirror.serve_round()) == [1, 2]
  expect answers(mirror.serve_round()) == [(6, "dddd", 2)]
}

test "among the urgent requests, a block's place is that of its oldest urgent ticket" {
  var mirror = four_row_mirror()
  ask(edit mirror, 0, [0], :urgent)
  ask(edit mirror, 0, [1])
  ask(edit mirror, 0, [2, 1], :urgent)
  expect tickets(mirror.serve_round()) == [0, 2]
  second = mirror.serve_round()
  expect second.reads.size == 1 and answers(second) == [(1, "bbbb", 2), (3, "bbbb", 2)]
}

test "an ordinary request reuses the pieces that were fetched for urgent ones" {
  var mirror = four_row_mirror()
  ask(edit mirror, 0, [0, 1], :urgent)
  ask(edit mirror, 1, [0, 1])
  first = mirror.serve_round()
  expect first.reads.size == 3
  expect answers(first) == [(0, "aaaa", 1), (1, "bbbb", 1), (3, "ffff", 1)]
  expect tickets(mirror.serve_round()) == [2]
}

test "an urgent request that can't be recovered keeps its place, and holds nobody up" {
  var mirror = four_row_mirror()
  expect mirror.request(Block { drive: 0, row: 4 }, :urgent) fails :no_such_block(_)
  for drive in [0, 2] { mirror.fail_drive(drive) }
  expect mirror.request(Block { drive: 0, row: 0 }, :urgent) == 0
  ask(edit mirror, 1, [1])
  expect tickets(mirror.serve_round()) == [1]
  expect mirror.waiting() == 1 and not mirror.has_work()

  mirror.restore_drive(0)
  expect answers(mirror.serve_round()) == [(0, "aaaa", 2)]
}

test "a request stays urgent through a failure and a publish, and a new row can be urgent too" {
  var mirror = four_row_mirror()
  ask(edit mirror, 0, [0, 1, 2])
  ask(edit mirror, 0, [3], :urgent)
  for drive in [0, 2] { mirror.fail_drive(drive) }
  expect mirror.serve_round().replies.is_empty()

  for drive in [0, 2] { mirror.restore_drive(drive) }
  mirror.publish(0, 16, "new!")
  ask(edit mirror, 0, [4], :urgent)
  expect tickets(mirror.serve_round()) == [0, 3]
  expect answers(mirror.serve_round()) == [(1, "bbbb", 3), (4, "new!", 2)]
}

test "urgent requests that never let up can't starve the oldest request" {
  var mirror = even_mirror(Layout.simplex(2), 100)
  ask(edit mirror, 0, [0, 1, 2])
  for round in 0..3 {
    ask(edit mirror, 0, [10 + 2 * round, 11 + 2 * round], :urgent)
    expect tickets(mirror.serve_round()) == [round, 3 + round]
  }
}

test "the oldest request goes ahead of an urgent one for the last working drive" {
  var mirror = four_row_mirror()
  for drive in [1, 2] { mirror.fail_drive(drive) }
  ask(edit mirror, 0, [0])
  ask(edit mirror, 0, [1], :urgent)
  expect tickets(mirror.serve_round()) == [0]
  expect tickets(mirror.serve_round()) == [1]
}

test "the oldest request doesn't go ahead if the first urgent one leaves it a group" {
  // Drive 2 is a ^ b, and drive 3 is a copy of a. If the oldest chose first, it would take drive 0.
  var mirror = even_mirror(Layout.custom(2, [[0, 1], [0]]), 4)
  mirror.fail_drive(1)
  ask(edit mirror, 0, [0])
  ask(edit mirror, 1, [1], :urgent)
  expect mirror.serve_round().replies.map(reply => (reply.ticket, reply.group()))
    == [(1, [0, 2]), (0, [3])]
}

test "a load that the mirror keeps up with doesn't fall behind once most of it is urgent" {
  var mirror = even_mirror(Layout.grid(3, 3), 6000), replies = List<Reply>()
  for round in 0..1000 {
    for at, drive in [5, 6, 1, 5, 3, 1] {
      ask(edit mirror, drive, [6 * round + at], if drive == 3 { :ordinary } else { :urgent })
    }

    replies.append(mirror.serve_round().replies)
  }

  while mirror.has_work() { replies.append(mirror.serve_round().replies) }
  expect replies.size == 6000
  for reply in replies {
    expect reply.waited <= if reply.block.drive == 3 { 2 } else { 1 }
  }
}

test "later urgent requests don't push the oldest off its own drive, and into a larger group" {
  var mirror = even_mirror(Layout.simplex(3), 4)
  ask(edit mirror, 1, [0])
  ask(edit mirror, 0, [1, 2, 3], :urgent)
  round = mirror.serve_round()
  expect tickets(round) == [0, 1, 2, 3]
  expect round.replies.first_where(reply => reply.ticket == 0)?.group() == [1]
}

test "on a wide grid, the oldest request only costs the urgent ones the drives of a small group" {
  var mirror = even_mirror(Layout.grid(12, 4), 49), unmarked = copy mirror
  ask(edit mirror, 0, [0])
  for drive in 0..48 { ask(edit mirror, drive, [drive + 1], :urgent) }
  expect mirror.serve_round().replies.size == 46
  expect tickets(mirror.serve_round()) == [13, 25, 37]

  ask(edit unmarked, 0, [0])
  for drive in 0..48 { ask(edit unmarked, drive, [drive + 1]) }
  expect unmarked.serve_round().replies.size == 48
}

test "the oldest urgent request keeps its own drive, if that leaves the oldest of all a group" {
  var mirror = even_mirror(Layout.custom(3, [[0, 1], [0, 2]]), 11)
  mirror.fail_drive(0)
  for row in 0..10 { ask(edit mirror, 0, [row]) }
  ask(edit mirror, 1, [10], :urgent)
  expect tickets(mirror.serve_round()) == [0, 10]
}

test "the oldest request goes ahead of the second urgent one" {
  var mirror = four_row_mirror()
  ask(edit mirror, 0, [0])
  ask(edit mirror, 0, [1, 2], :urgent)
  expect tickets(mirror.serve_round()) == [0, 1]
  expect tickets(mirror.serve_round()) == [2]
}

// Drive 3 holds the XOR of drives 0 and 1. So tickets 2 and 3 both need drive 1, once the urgent
// ticket 1 has taken drive 0.
fn mirror_with_two_rivals(first: Urgency) -> Mirror {
  var mirror = even_mirror(Layout.custom(3, [[0, 1]]), 4, block_size: 1)
  ask(edit mirror, 2, [0], first)
  ask(edit mirror, 0, [1], :urgent)
  ask(edit mirror, 0, [2])
  ask(edit mirror, 1, [3])
  mirror
}

test "if the oldest request is ordinary, no second ordinary one chooses early" {
  var mirror = mirror_with_two_rivals(first: :ordinary)
  expect tickets(mirror.serve_round()) == [0, 1, 3]
  expect tickets(mirror.serve_round()) == [2]
}

test "if the oldest request is urgent, the oldest ordinary one chooses early" {
  var mirror = mirror_with_two_rivals(first: :urgent)
  first = mirror.serve_round()
  expect tickets(first) == [0, 1, 2] and groups(first) == [[2], [0], [1, 3]]
  expect tickets(mirror.serve_round()) == [3]
}

test "an urgent request can wait out a whole rush, though rounds serve two blocks" {
  var mirror = even_mirror(Layout.simplex(2), 4001)
  mirror.fail_drive(2)
  for row in 0..4000 {
    for drive in [0, 1] { ask(edit mirror, drive, [row]) }
  }

  ask(edit mirror, 0, [4000], :urgent)
  for round in 0..4000 {
    expect tickets(mirror.serve_round()) == [2 * round, 2 * round + 1]
  }

  expect mirror.serve_round().replies.map(reply => (reply.ticket, reply.waited)) == [(8000, 4001)]
}

test "an ordinary request can wait out all the urgent ones that are older" {
  var mirror = even_mirror(Layout.simplex(4), 4001)
  for row in 0..4000 { ask(edit mirror, 0, [row], :urgent) }
  ask(edit mirror, 1, [4000])
  for _ in 0..500 { expect not tickets(mirror.serve_round()).has(4000) }
  expect mirror.serve_round().replies.map(reply => (reply.ticket, reply.waited)) == [(4000, 501)]
}

test "seven drives may serve only three of four requests, if just some are urgent" {
  var mirror = even_mirror(Layout.simplex(3), 4)
  ask(edit mirror, 0, [0, 1, 2], :urgent)
  ask(edit mirror, 1, [3])
  expect tickets(mirror.serve_round()) == [0, 1, 2]
}

test "an urgent request is urgent on all three lines of a comparison" {
  rush = rush_for(0, row_count: 4)
  fix = Block { drive: 0, row: 3 }
  (fifth, total_wait) = each((Event.urgent_request(fix), 8.0), (Event.request(fix), 10.0))
  result = four_row_mirror().compare(rush + [fifth, :request(fix)])
  for outcome in [result.parity, result.copies, result.planned] {
    expect outcome.waits.served() == 6 and outcome.waits.mean() == total_wait / 6.0
  }

  expect (result.parity.reads, result.copies.reads, result.planned.reads) == (6, 4, 4)
}

test "an urgent and an ordinary request for one block count once in the demand" {
  result = four_row_mirror().compare([
    :request(Block { drive: 0, row: 0 }),
    :urgent_request(Block { drive: 0, row: 0 }),
    :urgent_request(Block { drive: 1, row: 0 }),
    :request(Block { drive: 1, row: 1 }),
  ])

  expect result.copies_deal == [1] and result.planned_deal == [1]
  expect result.parity.waits.mean() == 1.25
  expect result.copies.waits.mean() == 1.0 and result.planned.waits.mean() == 1.0
}
