// Publishing on a running mirror, and catching up afterward. Blocks are 4 bytes.
import batchcode { Block, Layout, Mirror, Round }

// The parity is on drive 2.
fn mirror_of(first: Str, second: Str) -> Mirror {
  Mirror.new(Layout.simplex(2), 4, [copy first.bytes, copy second.bytes])
}

fn ask(edit mirror: Mirror, drive: Int, row: Int) { _ = mirror.request(Block { drive, row }) }

fn behind(mirror: Mirror, drives: [Int]) -> List<Int> {
  drives.map(drive => Int(mirror.rows_behind(drive)))
}

fn texts(round: Round) -> List<Text> { round.replies.map(reply => reply.bytes.utf8_lossy()) }

fn groups(round: Round) -> List<List<Int>> { round.replies.map(reply => reply.group()) }

test "a publish overwrites and grows a drive, for requests that wait but not replies that are held" {
  var mirror = mirror_of("aaaabb", "cccc")
  ask(edit mirror, 0, 0)
  kept = mirror.serve_round()
  ask(edit mirror, 0, 1)
  mirror.publish(0, 3, "XYZWVUT")
  expect mirror.rows(0) == 3

  next = mirror.serve_round()
  expect next.number == 2 and texts(next) == ["YZWV"] and texts(kept) == ["aaaa"]
  expect next.replies[0].ticket == 1 and next.replies[0].waited == 1

  mirror.fail_drive(0)
  for row in [0, 2] { ask(edit mirror, 0, row) }
  (first, second) = (mirror.serve_round(), mirror.serve_round())
  expect texts(first) == ["aaaX"] and groups(first) == [[1, 2]]
  expect texts(second) == ["UT"] and groups(second) == [[2]]
  expect texts(kept) == ["aaaa"]
}

test "a publish is refused with its reason, and changes nothing" {
  var mirror = mirror_of("aaaabb", "cccc")
  mirror.fail_drive(2)
  bytes = each("x", "")
  for position in [7, -1, Int.max_value(), Int.min_value()] {
    expect mirror.publish(0, position, bytes) fails :bad_position(_)
  }

  for drive in [2, 3, 64, -1] {
    expect mirror.publish(drive, 0, bytes) fails :not_a_data_drive(_)
  }

  mirror.fail_drive(0)
  expect mirror.publish(0, each(0, 7), bytes) fails :drive_has_failed(0)

  mirror.restore_drive(0)
  ask(edit mirror, 0, 0)
  expect texts(mirror.serve_round()) == ["aaaa"] and mirror.rows(0) == 2
  expect behind(mirror, [0, 1, 2]) == [0, 0, 0]
}

test "no bytes miss no row, but bytes that equal the old ones do" {
  var mirror = mirror_of("aaaabb", "cccc")
  mirror.fail_drive(2)
  mirror.publish(0, 6, "")
  expect mirror.rows_behind(2) == 0 and mirror.rows(0) == 2
  mirror.publish(0, 0, "a")
  expect mirror.rows_behind(2) == 1
  expect mirror.rows_behind(each(-1, 3)) fails :no_such_drive(_)
}

test "a drive that grows into a row is needed there, by a request that already waits" {
  var mirror = mirror_of("aaaabbbb", "cccc")
  mirror.fail_drive(0)
  ask(edit mirror, 0, 1)
  mirror.publish(1, 4, "dddd")
  round = mirror.serve_round()
  expect texts(round) == ["bbbb"] and groups(round) == [[1, 2]]
}

test "a drive that's restored while it's behind isn't read, even for a row that it has" {
  var mirror = mirror_of("aaaabbbb", "ccccdddd")
  mirror.fail_drive(2)
  mirror.publish(0, 0, "X")
  mirror.fail_drive(0)
  mirror.restore_drive(2)
  expect not mirror.can_recover(Block { drive: 0, row: each(0, 1) })
  mirror.publish(1, 4, "Y")
  expect mirror.rows_behind(2) == 2
}

test "a block may be larger than any drive" {
  var mirror = Mirror.new(Layout.simplex(2), Int.max_value(), [[], []])
  mirror.publish(0, 0, "ab")
  mirror.publish(0, 2, "c")
  mirror.fail_drive(0)
  ask(edit mirror, 0, 0)
  expect texts(mirror.serve_round()) == ["abc"]
}
