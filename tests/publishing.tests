// Publishing on a running mirror, and catching up afterward. Most blocks are 4 bytes.
import batchcode { Block, Comparison, Event, Layout, Mirror, Round }
import ./helpers { ask, even_mirror, groups, rush_for, text_mirror, texts }

fn behind(mirror: Mirror, drives: [Int]) -> List<Int> {
  drives.map(drive => Int(mirror.rows_behind(drive)))
}

fn reads(round: Round) -> List<(Int, Int)> { round.reads.map(read => (Int(read.drive), read.row)) }

fn caught_up(round: Round) -> List<(Int, Int)> {
  round.caught_up.map(each => (Int(each.drive), each.row))
}

test "a publish overwrites and grows a drive, for requests that wait but not replies that are held" {
  var mirror = text_mirror("aaaabb", "cccc")
  ask(edit mirror, 0, [0])
  kept = mirror.serve_round()
  ask(edit mirror, 0, [1])
  mirror.publish(0, 3, "XYZWVUT")
  expect mirror.rows(0) == 3

  next = mirror.serve_round()
  expect next.number == 2 and texts(next) == ["YZWV"] and texts(kept) == ["aaaa"]
  expect next.replies[0].ticket == 1 and next.replies[0].waited == 1

  mirror.fail_drive(0)
  ask(edit mirror, 0, [0, 2])
  (first, second) = (mirror.serve_round(), mirror.serve_round())
  expect texts(first) == ["aaaX"] and groups(first) == [[1, 2]]
  expect texts(second) == ["UT"] and groups(second) == [[2]]
  expect texts(kept) == ["aaaa"]
}

test "a publish is refused with its reason, and changes nothing" {
  var mirror = text_mirror("aaaabb", "cccc")
  mirror.fail_drive(2)
  bytes = each("x", "")
  for position in [7, -1, Int.max_value(), Int.min_value()] {
    expect mirror.publish(0, position, bytes) fails :bad_position(_)
  }

  for drive in [2, 3, 64, -1] {
    expect mirror.publish(drive, 0, bytes) fails :not_a_data_drive(_)
  }

  mirror.fail_drive(0)
  expect mirror.publish(0, each(0, 7), bytes) fails :drive_has_failed(0)

  mirror.restore_drive(0)
  ask(edit mirror, 0, [0])
  expect texts(mirror.serve_round()) == ["aaaa"] and mirror.rows(0) == 2
  expect behind(mirror, [0, 1, 2]) == [0, 0, 0]
}

test "no bytes miss no row, but bytes that equal the old ones do" {
  var mirror = text_mirror("aaaabb", "cccc")
  mirror.fail_drive(2)
  mirror.publish(0, 6, "")
  expect mirror.rows_behind(2) == 0 and mirror.rows(0) == 2
  mirror.publish(0, 0, "a")
  expect mirror.rows_behind(2) == 1
  expect mirror.rows_behind(each(-1, 3)) fails :no_such_drive(_)
}

test "a drive that grows into a row is needed there, by a request that already waits" {
  var mirror = text_mirror("aaaabbbb", "cccc")
  mirror.fail_drive(0)
  ask(edit mirror, 0, [1])
  mirror.publish(1, 4, "dddd")
  round = mirror.serve_round()
  expect texts(round) == ["bbbb"] and groups(round) == [[1, 2]]
}

test "a drive that's restored while it's behind isn't read, even for a row that it has" {
  var mirror = text_mirror("aaaabbbb", "ccccdddd")
  mirror.fail_drive(2)
  mirror.publish(0, 0, "X")
  mirror.fail_drive(0)
  mirror.restore_drive(2)
  expect not mirror.can_recover(Block { drive: 0, row: each(0, 1) })
  mirror.publish(1, 4, "Y")
  expect mirror.rows_behind(2) == 2
}

test "a block may be larger than any drive" {
  var mirror = Mirror.new(Layout.simplex(2), Int.max_value(), [[], []])
  mirror.publish(0, 0, "ab")
  mirror.fail_drive(2)
  mirror.publish(0, 2, "c")
  mirror.restore_drive(2)
  expect caught_up(mirror.serve_round()) == [(2, 0)]
  mirror.fail_drive(0)
  ask(edit mirror, 0, [0])
  expect texts(mirror.serve_round()) == ["abc"]
}

test "a drive catches up from idle drives and fetched pieces, a row at a time" {
  var mirror = text_mirror("aaaabbbbcccc", "ddddeeeeffff")
  mirror.fail_drive(2)
  mirror.publish(0, 3, "XY")
  mirror.publish(1, 4, "Z")
  expect mirror.rows_behind(2) == 2

  mirror.restore_drive(2)
  ask(edit mirror, 0, [2])
  first = mirror.serve_round()
  expect reads(first) == [(0, 2)] and caught_up(first) == []

  ask(edit mirror, 0, [0])
  second = mirror.serve_round()
  expect reads(second) == [(0, 0), (1, 0)] and texts(second) == ["aaaX"]
  expect caught_up(second) == [(2, 0)] and mirror.has_work()

  third = mirror.serve_round()
  expect third.reads.size == 2 and texts(third) == [] and caught_up(third) == [(2, 1)]
  expect not mirror.has_work()

  mirror.fail_drive(1)
  ask(edit mirror, 1, [1])
  expect texts(mirror.serve_round()) == ["Zeee"]
}

test "there's no work while a missed row can't be made" {
  var mirror = text_mirror("aaaabbbbcccc", "ddddeeeeffff")
  mirror.fail_drive(2)
  mirror.publish(0, 0, "X")
  mirror.fail_drive(0)
  mirror.restore_drive(2)
  for row in [0, 2] {
    ask(edit mirror, 0, [row])
    expect not mirror.can_recover(Block { drive: 0, row })
  }

  expect not mirror.has_work() and reads(mirror.serve_round()) == []

  mirror.restore_drive(0)
  (second, third) = (mirror.serve_round(), mirror.serve_round())
  expect texts(second) == ["Xaaa"] and caught_up(second) == [(2, 0)]
  expect texts(third) == ["cccc"] and third.replies[0].waited == 3
}

test "a failed drive isn't needed to catch up a row past its end" {
  var mirror = text_mirror("aaaa", "bbbb")
  mirror.fail_drive(2)
  mirror.publish(0, 4, "cc")
  mirror.fail_drive(1)
  mirror.restore_drive(2)
  ask(edit mirror, 1, [0])
  expect not mirror.can_recover(Block { drive: 1, row: 0 }) and mirror.has_work()

  (first, second) = (mirror.serve_round(), mirror.serve_round())
  expect reads(first) == [(0, 1)] and texts(first) == [] and caught_up(first) == [(2, 1)]
  expect texts(second) == ["bbbb"] and groups(second) == [[0, 2]]
}

test "several drives catch up in one round, and miss publishes while they do" {
  var mirror = Mirror.new(Layout.simplex(3), 4, List.filled(3, copy "12345678".bytes))
  for drive in [3, 5, 6] { mirror.fail_drive(drive) }
  mirror.publish(0, 0, "abcdefgh")
  expect behind(mirror, [3, 5, 6]) == [2, 0, 2]

  for drive in [3, 5, 6] { mirror.restore_drive(drive) }
  expect caught_up(mirror.serve_round()) == [(3, 0), (6, 0)]
  mirror.publish(2, 0, "x")
  expect behind(mirror, [3, 5, 6]) == [1, 0, 2]
  expect caught_up(mirror.serve_round()) == [(3, 1), (6, 0)]
  expect caught_up(mirror.serve_round()) == [(6, 1)]
  expect not mirror.has_work()
}

test "failing a drive again stops its catching up, and keeps its progress" {
  var mirror = text_mirror("aaaabbbb", "ccccdddd")
  mirror.fail_drive(2)
  mirror.publish(0, 0, "AAAABBBB")
  mirror.restore_drive(2)
  expect caught_up(mirror.serve_round()) == [(2, 0)]
  mirror.fail_drive(2)
  expect not mirror.has_work() and reads(mirror.serve_round()) == [] and mirror.rows_behind(2) == 1
  mirror.restore_drive(2)
  expect caught_up(mirror.serve_round()) == [(2, 1)]
}

test "a drive only tries its lowest missed row, even if a later one could be made" {
  var mirror = text_mirror("aaaabbbb", "cccc")
  mirror.fail_drive(2)
  mirror.publish(0, 0, "AAAABBBB")
  mirror.fail_drive(1)
  mirror.restore_drive(2)
  expect not mirror.has_work()
  ask(edit mirror, 0, [1])
  expect caught_up(mirror.serve_round()) == [] and mirror.rows_behind(2) == 2
}

test "a drive that has just caught up isn't read for another in the same round" {
  var mirror = Mirror.new(Layout.custom(1, [[0], [0]]), 4, [copy "aaaabbbb".bytes])
  mirror.fail_drive(2)
  mirror.publish(0, 0, "A")
  mirror.fail_drive(1)
  mirror.publish(0, 4, "B")
  for drive in [1, 2] { mirror.restore_drive(drive) }
  expect caught_up(mirror.serve_round()) == [(1, 1)]
}

test "a mirror with no idle drives puts off catching up for as long as that lasts" {
  var mirror = text_mirror("aaaabbbb", "ccccdddd")
  mirror.fail_drive(2)
  mirror.publish(0, 0, "X")
  mirror.restore_drive(2)
  for _ in 0..100 {
    for drive in [0, 1] { ask(edit mirror, drive, [1]) }
    expect texts(mirror.serve_round()) == ["bbbb", "dddd"] and mirror.rows_behind(2) == 1
  }

  expect caught_up(mirror.serve_round()) == [(2, 0)]
}

test "a lower drive catches up first, and may leave the next one nothing to do it with" {
  // Drive 2 is a copy of drive 0, and drive 3 holds the XOR of drives 0 and 1.
  var mirror = even_mirror(Layout.custom(2, [[0], [0, 1]]), 4, block_size: 1)
  for drive in [2, 3] { mirror.fail_drive(drive) }
  mirror.publish(0, 2, "X")
  mirror.publish(1, 0, "Y")
  for drive in [2, 3] { mirror.restore_drive(drive) }
  expect behind(mirror, [2, 3]) == [1, 2]

  first = mirror.serve_round()
  expect caught_up(first) == [(2, 2)] and reads(first) == [(0, 2)]
  expect caught_up(mirror.serve_round()) == [(3, 0)]
  expect caught_up(mirror.serve_round()) == [(3, 2)]
  expect not mirror.has_work()
}

test "a rush for one drive stalls catching up, though most drives are idle" {
  var mirror = even_mirror(Layout.grid(3, 3), 21, block_size: 1)
  mirror.fail_drive(9)
  mirror.publish(0, 20, "X")
  mirror.restore_drive(9)
  for row in 0..20 { ask(edit mirror, 0, [row]) }
  for _ in 1..=10 {
    round = mirror.serve_round()
    expect round.replies.size == 2 and round.reads.size == 4 and caught_up(round) == []
  }

  last = mirror.serve_round()
  expect caught_up(last) == [(9, 20)] and reads(last) == [(0, 20), (1, 20), (2, 20)]
}

test "a publish before every round keeps a drive behind, though nothing is requested" {
  var mirror = even_mirror(Layout.simplex(2), 8, block_size: 1)
  mirror.fail_drive(2)
  mirror.publish(0, 0, "X")
  mirror.restore_drive(2)
  for number in 1..=3 {
    mirror.publish(0, number, "X")
    expect caught_up(mirror.serve_round()) == [(2, number - 1)] and mirror.rows_behind(2) == 1
  }

  expect caught_up(mirror.serve_round()) == [(2, 3)]
  expect not mirror.has_work()
}

fn lines(result: Comparison) -> List<(Int, F64?, Int)> {
  [result.parity, result.copies, result.planned].map(
    line => (line.waits.served(), line.waits.mean(), line.reads)
  )
}

test "a comparison counts the reads for catching up, and copies the drive that's published" {
  mirror = text_mirror("", "bbbb")
  release = Event.publish(0, 0, Frozen.of(copy "new release, out".bytes))
  rush = rush_for(0, row_count: 4)
  result = mirror.compare([Event.fail_drive(2), release, :restore_drive(2)] + rush)
  expect result.copies_deal == [0] and result.planned_deal == [0]
  expect lines(result) == [(4, 2.5, 5), (4, 2.5, 4), (4, 2.5, 4)]
  expect lines(mirror.compare([release] + rush)) == [(4, 1.5, 4), (4, 1.5, 4), (4, 1.5, 4)]
  expect mirror.compare(rush + [release]) fails :no_such_block(_)
  expect mirror.rows(0) == 0
}

test "a comparison starts from the present lengths, with no drive failed or behind" {
  var mirror = text_mirror("", "bbbb")
  mirror.fail_drive(2)
  mirror.publish(0, 0, "new release, o")
  mirror.fail_drive(0)
  rush = rush_for(0, row_count: 4)
  result = mirror.compare([Event.publish(0, 14, Frozen.of(copy "ut".bytes))] + rush)
  expect lines(result) == [(4, 1.5, 4), (4, 1.5, 4), (4, 1.5, 4)]
  expect mirror.rows_behind(2) == 4
  expect mirror.compare([:publish(0, 15, Frozen.of([]))]) fails :bad_position(15)
}

test "a line goes on after the last event until its drives have caught up" {
  events = [Event.fail_drive(2), :publish(0, 2, Frozen.of(copy "XYZ".bytes)), :restore_drive(2)]
  result = text_mirror("aaaabbbb", "cccc").compare(events)
  expect result.parity.rounds == 2 and lines(result) == [(0, none, 3), (0, none, 2), (0, none, 2)]
}
