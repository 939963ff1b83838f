// With so few blocks, steps often name the same one.
type Small = Int where 0 <= it < 3
type Step = add(Small, Small, Urgency) | remove(Small, Small) | grow(Small)

data Waiting { block: Block, request: Request, urgency: Urgency }

test "a backlog agrees with a plain list" (steps: List<Step>) {
  // The drives that get no requests put each row in a zone of its own, or two rows in one.
  row_counts: List<Size> = each([3, 3, 3], [3, 3, 3, 1], [3, 3, 3, 1, 2], [3, 0, 0], [0, 1, 2])
  var backlog = Backlog.new(row_counts), model = List<Waiting>(), added = 0
  for round, step in steps {
    match step {
      :add(drive, row, urgency) => {
        block = Block { drive, row }
        if row >= backlog.row_counts[drive] { backlog.grow(drive, row + 1) }
        expect backlog.add(block, round, urgency) == added
        model.push(Waiting {
          block,
          request: Request { ticket: added, first_round: round },
          urgency,
        })

        added += 1
      }
      :remove(drive, row) => {
        block = Block { drive, row }
        expected = model.filter(each => each.block == block).map(each => each.request)
        if expected.is_empty() { continue }
        expect backlog.remove(block) == Waitlist { row, first: expected[0], later: expected[1..] }
        model.retain(each => each.block != block)
      }
      :grow(drive) => backlog.grow(drive, backlog.row_counts[drive] + 1)
    }

    expect_same(backlog, model)
  }
}

fn expect_same(backlog: Backlog, model: [Waiting]) {
  expect backlog.size == model.size
  for drives in 0..8 {
    var blocks = BlockSet { drives: u64(drives) }
    loop {
      oldest = model.first_where(each => blocks.has(backlog.zones, each.block))?.block
      expect backlog.oldest_among(blocks) == oldest
      for urgency in Urgency.all {
        first = model.first_where(
          each => each.urgency == urgency and blocks.has(backlog.zones, each.block)
        )
        expect backlog.lane(urgency).oldest_among(blocks)
          == first.map(each => lane.Place { block: each.block, ticket: each.request.ticket })
      }

      blocks.pass_over(backlog.zones, oldest else break)
    }
  }

  for drive in 0..3 {
    for row in 0..min(3, backlog.row_counts.max() else 0) {
      kinds = model.filter(each => each.block == Block { drive, row }).map(each => each.urgency)
      expect drive_set.has(backlog.wanted_in(row), drive) == not kinds.is_empty()
      for urgency in Urgency.all {
        expect drive_set.has(backlog.lane(urgency).wanted_in(row), drive) == kinds.has(urgency)
      }
    }
  }
}

test "a block that's served out of turn goes to the back when it's wanted again" {
  var backlog = Backlog.new([3])
  for row in 0..3 { _ = backlog.add(Block { drive: 0, row }, 0) }
  _ = backlog.remove(Block { drive: 0, row: 1 })
  _ = backlog.add(Block { drive: 0, row: 1 }, 0)
  _ = backlog.remove(Block { drive: 0, row: 0 })
  expect backlog.ordinary.oldest_on(0).row == 2
}

test "waitlists are still found after the gaps before them are closed" {
  var backlog = Backlog.new([400])
  for row in 0..400 { _ = backlog.add(Block { drive: 0, row }, 0) }
  for row in 0..200 {
    // The front is served in turn, and the back out of turn, after a second request for it.
    back = Block { drive: 0, row: 399 - row }
    ticket = backlog.add(back, 1)
    expect backlog.ordinary.oldest_on(0).row == row
    expect backlog.remove(Block { drive: 0, row }).first.ticket == row
    first = Request { ticket: back.row, first_round: 0 }
    later: List<Request> = [Request { ticket, first_round: 1 }]
    expect backlog.remove(back) == Waitlist { row: back.row, first, later }

    // Gaps are only closed to make room for a new waitlist.
    _ = backlog.add(back, 2)
    _ = backlog.remove(back)
  }

  expect backlog.size == 0 and backlog.ordinary.wanted_drives == 0
}

test "requests keep their order when a drive grows past their rows" {
  var backlog = Backlog.new([1, 6])
  for row in [0, 2, 5, 1, 4, 3] { _ = backlog.add(Block { drive: 1, row }, 0) }
  for (row_count, oldest_past_its_end) in [(2, 2), (3, 5), (5, 5)] {
    backlog.grow(0, row_count)
    var blocks = BlockSet { drives: 0b10 }
    blocks.pass_over(backlog.zones, Block { drive: 1, row: 0 })
    expect backlog.oldest_among(blocks)?.row == oldest_past_its_end
  }

  backlog.grow(0, 9)
  for row in [0, 2, 5, 1, 4, 3] {
    expect backlog.remove(backlog.ordinary.oldest_on(1)).row == row
  }
}
