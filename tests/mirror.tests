// These see only what a user of the package would.
import batchcode { Block, Layout, Mirror, Reply }
import ./helpers { ask, blank_mirror, even_mirror, groups, refusal, text_mirror, texts, tickets }

fn mirror_with_an_empty_drive() -> Mirror {
  data = ["release-day", "docs", ""].map(text => copy text.bytes)
  Mirror.new(Layout.simplex(3), 3, data)
}

test "four blocks of one drive come back in one round, from separate groups" {
  data = ["release-day", "the manual", "access logs"].map(text => copy text.bytes)
  var mirror = Mirror.new(Layout.simplex(3), 3, data)
  for row in 0..4 { expect mirror.request(Block { drive: 0, row }) == row }
  round = mirror.serve_round()
  expect round.number == 1 and round.reads.size == 7
  expect texts(round) == ["rel", "eas", "e-d", "ay"]
  expect groups(round) == mirror.layout.separate_groups(0)
  expect round.replies.all(reply => reply.waited == 1)
}

test "a group leaves out the drives that have nothing in its row" {
  var mirror = mirror_with_an_empty_drive()
  ask(edit mirror, 0, [0, 1, 2, 3])
  round = mirror.serve_round()
  expect texts(round) == ["rel", "eas", "e-d", "ay"]
  expect groups(round) == [[0], [4], [3], [6]]
}

test "a request waits for a drive to be restored if nothing can recover it" {
  var mirror = mirror_with_an_empty_drive()
  block = Block { drive: 1, row: 1 }
  for drive in [1, 3, 5, 6] { mirror.fail_drive(drive) }
  _ = mirror.request(block)
  expect not mirror.can_recover(block) and not mirror.has_work()
  expect mirror.serve_round().reads.is_empty() and mirror.waiting() == 1

  mirror.restore_drive(6)
  expect mirror.can_recover(block) and mirror.has_work()
  [reply] = mirror.serve_round().replies else panic("there's one reply")
  expect reply.bytes.utf8_lossy() == "s" and reply.waited == 2 and reply.group() == [4, 6]
}

test "a block that isn't stored is refused, and takes no ticket" {
  var mirror = mirror_with_an_empty_drive()
  (drive, row) = each((0, 4), (0, -1), (1, 2), (2, 0), (3, 0), (-1, 0), (0, Int.max_value()))
  block = Block { drive, row }
  expect mirror.request(block) fails :no_such_block(_)
  expect mirror.can_recover(block) fails :no_such_block(_)
  expect mirror.waiting() == 0 and mirror.request(Block { drive: 0, row: 0 }) == 0
}

test "a drive that doesn't exist is refused" {
  var mirror = mirror_with_an_empty_drive()
  drive = each(-1, 7, 64)
  expect mirror.fail_drive(drive) fails :no_such_drive(_)
  expect mirror.restore_drive(drive) fails :no_such_drive(_)
}

test "only a data drive has rows to ask for, and it has them even if it has failed" {
  var mirror = text_mirror("aaaabbbbccccdddd", "eeeeffff")
  expect mirror.rows(0) == 4 and mirror.rows(1) == 2
  mirror.fail_drive(0)
  expect mirror.rows(0) == 4 and mirror.rows(1) == 2

  for drive in [2, 3, -1] {
    reason = refusal(() => { _ = mirror.rows(drive) })
    expect reason.map(e => "{e}") == "drive {drive} isn't a data drive"
  }

  _ = mirror.request(Block { drive: 0, row: 3 })
  expect texts(mirror.serve_round()) == ["dddd"]
}

// Each of the package's calls that's given a drive's number.
type DriveCall =
  | rows
  | publish
  | separate_groups
  | rows_behind
  | fail_drive
  | restore_drive
  | sources
  | request
  | can_recover
  | compare

test "a call refuses any number that isn't the right kind of drive, and never crashes" {
  layout = each(Layout.simplex(1), Layout.simplex(3), Layout.grid(12, 4))
  var mirror = Mirror.new(layout, 1, List.filled(layout.data_drives, List.filled(1, u8(7))))
  call = each(DriveCall.all)
  for drive in List.filled_by(68, at => at - 2) + [Int.min_value(), Int.max_value()] {
    block = Block { drive, row: 0 }
    reason = refusal(() => match call {
      :rows => _ = mirror.rows(drive)
      :publish => mirror.publish(drive, 0, "x")
      :separate_groups => _ = layout.separate_groups(drive)
      :rows_behind => _ = mirror.rows_behind(drive)
      :fail_drive => mirror.fail_drive(drive)
      :restore_drive => mirror.restore_drive(drive)
      :sources => _ = layout.sources(drive)
      :request => _ = mirror.request(block)
      :can_recover => _ = mirror.can_recover(block)
      :compare => _ = mirror.compare([:request(block)])
    })

    (count, expected) = match call {
      :rows | :publish | :separate_groups =>
        (layout.data_drives, "drive {drive} isn't a data drive")
      :rows_behind | :fail_drive | :restore_drive | :sources =>
        (layout.drives(), "there's no drive {drive}")
      :request | :can_recover | :compare =>
        (layout.data_drives, "there's no block of data at row 0 of drive {drive}")
    }

    expect reason.map(e => "{e}") == if 0 <= drive < count { none } else { some(expected) }
  }
}

test "a mirror needs a block size, and the bytes of each data drive" {
  expect Mirror.new(Layout.simplex(1), each(0, -1), [[1]]) fails :bad_block_size(_)
  expect Mirror.new(Layout.simplex(2), 8, [[1]]) fails :wrong_data_drive_count(1)
}

test "a refused layout says why" {
  (data_drives, expected) =
    each((0, "a layout needs at least one data drive"), (7, "a layout can have at most 64 drives"))
  expect refusal(() => { _ = Layout.simplex(data_drives) }).map(e => "{e}") == expected
}

fn reason_against(parities: [List<Int>]) -> Text? {
  refusal(() => { _ = Layout.custom(2, parities) }).map(e => "{e}")
}

test "a refused parity says why" {
  expect reason_against([[0], []]) == "parity 1 lists no data drives"
  expect reason_against([[0, 2]]) == "a parity lists drive 2, which isn't a data drive"
  expect reason_against([[1, 0, 1]]) == "a parity lists drive 1 twice, which would cancel it"
}

test "a refused block size says why" {
  reason = refusal(() => { _ = Mirror.new(Layout.simplex(1), 0, [[1]]) })
  expect reason.map(e => "{e}") == "a block size has to be at least 1, and not 0"
}

test "a refused publish says why" {
  var mirror = even_mirror(Layout.simplex(2), 2, block_size: 1)
  expect refusal(() => mirror.publish(0, 3, "x")).map(e => "{e}")
    == "position 3 isn't between 0 and the drive's length"
  mirror.fail_drive(0)
  expect refusal(() => mirror.publish(0, 3, "x")).map(e => "{e}") == "drive 0 has failed"
}

test "a mirror may be empty" {
  var mirror = Mirror.new(Layout.simplex(2), 8, [[], []])
  expect mirror.rows(0) == 0 and mirror.serve_round().replies.is_empty()
}

test "the widest parity recovers any drive, and the last drive can hold data" {
  data = List.filled_by(64, drive => List.filled(2, u8(drive)))
  var mirror = Mirror.new(Layout.custom(63, [List.filled_by(63, drive => drive)]), 2, data[..63])
  drive = each(0, 62)
  mirror.fail_drive(drive)
  _ = mirror.request(Block { drive, row: 0 })
  round = mirror.serve_round()
  expect round.reads.size == 63 and round.replies[0].bytes.value == data[drive]

  mirror = Mirror.new(Layout.custom(64, []), 2, data)
  _ = mirror.request(Block { drive: 63, row: 0 })
  expect mirror.serve_round().replies[0].bytes.value == [63, 63]
}

test "a reply that's kept has its bytes, whether or not the rounds around it are dropped" {
  data = List.filled_by(2, drive => List.filled_by(2900, at => u8((at + drive) % 251)))
  var mirror = Mirror.new(Layout.simplex(2), 300, data), kept = List<Reply>()
  for number in 0..30 {
    for row in [number % 10, (number + 3) % 10] { _ = mirror.request(Block { drive: 0, row }) }
    for reply in mirror.serve_round().replies {
      expect reply.bytes.value == data[0].chunk_up_to(reply.block.row, 300)
      if reply.ticket % 7 == 0 { kept.push(reply) }
    }
  }

  expect kept.size == 9
  for reply in kept {
    expect reply.bytes.value == data[0].chunk_up_to(reply.block.row, 300)
  }
}

// Drive 1 has only row 0, so from row 1 on, the parity on drive 2 has just drive 0's bytes.
fn uneven_mirror() -> Mirror { text_mirror("new release, out", "docs") }

test "a failed drive isn't needed for the rows past its end" {
  var mirror = uneven_mirror()
  for drive in [0, 1] { mirror.fail_drive(drive) }
  (lost, kept) = (Block { drive: 0, row: 0 }, Block { drive: 0, row: 2 })
  for block in [lost, kept] { _ = mirror.request(block) }
  expect not mirror.can_recover(lost) and mirror.can_recover(kept) and mirror.has_work()

  [reply] = mirror.serve_round().replies else panic("there's one reply")
  expect reply.bytes.utf8_lossy() == "ase," and reply.group() == [2]
  expect not mirror.has_work() and mirror.waiting() == 1
}

test "a busy drive isn't needed for the rows past its end" {
  var mirror = uneven_mirror()
  for (drive, row) in [(1, 0), (0, 1), (0, 2)] { _ = mirror.request(Block { drive, row }) }
  expect texts(mirror.serve_round()) == ["docs", "rele", "ase,"]
}

fn tangled_layout() -> Layout {
  Layout.custom(6, [[0, 1, 3, 4], [0, 1, 2, 3, 5], [0, 2, 4, 5], [4, 5]])
}

test "an empty drive can cost a rush one of a custom layout's separate groups" {
  layout = tangled_layout()
  expect layout.separate_groups(0).size == 3
  var even = even_mirror(layout, 3, block_size: 1)
  ask(edit even, 0, [0, 1, 2])
  expect tickets(even.serve_round()) == [0, 1, 2]

  var uneven = blank_mirror(layout, [3, 3, 0, 3, 3, 3], block_size: 1)
  ask(edit uneven, 0, [0, 1, 2])
  first = uneven.serve_round()
  expect tickets(first) == [0, 1] and groups(first) == [[0], [4, 5, 8]]
  expect uneven.serve_round().replies.map(reply => (reply.ticket, reply.waited)) == [(2, 2)]
}

test "a custom layout with an empty drive can fall short of its separate groups in every round" {
  var mirror = blank_mirror(tangled_layout(), [300, 300, 0, 300, 300, 300])
  for round in 0..100 {
    ask(edit mirror, 0, [3 * round, 3 * round + 1, 3 * round + 2])
    expect mirror.serve_round().replies.size == 2
  }
}
