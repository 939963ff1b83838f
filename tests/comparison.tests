import batchcode { Block, Event, Layout, Mirror, Outcome, Round }
import random { Rng }
import /src/samples
import ./helpers { blank_mirror, even_mirror, expect_outcome, refusal, rush_for }
import ./plain_deals

const row_count = 24

test "on seven drives, a popular drive gets four reads a round from parity and three from copies" {
  result = even_mirror(Layout.simplex(3), row_count).compare(rush_for(each(0..3), row_count))
  expect result.parity.rounds == 6 and result.copies.rounds == 8
  expect result.table() == """
             served  unserved  mean wait  99th  longest  drive reads
    parity       24         0        3.5     6        6           42
    copies       24         0        4.5     8        8           24
    planned      24         0        4.5     8        8           24

    """
}

test "an outcome has its line's rounds and reads, and sums up its waits" {
  result = even_mirror(Layout.simplex(2), 5, block_size: 1).compare(rush_for(0, row_count: 5))
  for outcome in [result.parity, result.copies, result.planned] {
    waits = outcome.waits
    expect waits.served() == 5 and outcome.unserved == 0 and outcome.rounds == 3
    expect waits.mean() == 1.8 and waits.percentile(50) == 2
    expect waits.percentile(99) == 3 and waits.longest() == 3
  }

  expect (result.parity.reads, result.copies.reads, result.planned.reads) == (7, 5, 5)
}

test "a comparison that's long enough for threads keeps its lines apart" {
  day = rush_for(0, row_count) + List.filled(8, Event.serve_round)
  result = even_mirror(Layout.simplex(3), row_count).compare(day.repeat(400))
  expect result.parity.waits.mean() == 3.5 and result.parity.reads == 42 * 400
  expect result.copies.waits.mean() == 4.5 and result.copies.reads == 24 * 400

  // With six spare drives, the plan differs from the even deal.
  wider = even_mirror(Layout.custom(3, [[0, 1], [1, 2], [1, 2], [1, 2], [1, 2], [1, 2]]), row_count)
  lines = wider.compare((rush_for(0, row_count) + List.filled(12, Event.serve_round)).repeat(400))
  expect lines.parity.waits.longest() == 12 and lines.copies.waits.longest() == 8
  expect lines.planned.waits.longest() == 5
}

test "requests that can't be recovered are counted apart" {
  // The copies of drive 1 are on drives 1 and 4.
  failures = [Event.fail_drive(1), :fail_drive(4)]
  events = failures + rush_for(0, row_count) + rush_for(1, row_count)
  result = even_mirror(Layout.simplex(3), row_count).compare(events)
  expect result.parity.unserved == 0 and result.parity.waits.served() == 48
  expect result.copies.unserved == 24 and result.copies.waits.served() == 24
  expect result.planned.unserved == 24 and result.planned.waits.served() == 24
}

test "with nothing served, there are no waits to report" {
  result =
    even_mirror(Layout.simplex(1), row_count).compare([:fail_drive(0)] + rush_for(0, row_count))
  expect result.table().lines()[1].words().list() == ["parity", "0", "24", "-", "-", "-", "0"]
}

test "an event that names a missing block or drive is refused" {
  mirror = even_mirror(Layout.simplex(2), row_count)
  expect mirror.compare([:request(Block { drive: 0, row: row_count })]) fails :no_such_block(_)
  expect mirror.compare([:urgent_request(Block { drive: 0, row: row_count })]) fails :no_such_block(
    _
  )
  expect mirror.compare([:fail_drive(3)]) fails :no_such_drive(3)
  expect mirror.compare([:restore_drive(-1)]) fails :no_such_drive(-1)
}

test "with no spare drives, there's nothing to deal" {
  result = even_mirror(Layout.custom(each(1, 2, 64), []), row_count).compare(rush_for(0, row_count))
  expect result.copies_deal == [] and result.planned_deal == []
}

// Makes the calls that the events stand for, and returns the rounds.
fn play(edit mirror: Mirror, events: [Event]) -> List<Round> {
  var rounds = List<Round>()
  for event in events {
    match event {
      :request(block) => _ = mirror.request(block)
      :urgent_request(block) => _ = mirror.request(block, :urgent)
      :publish(drive, position, bytes) => mirror.publish(drive, position, bytes.value)
      :fail_drive(drive) => mirror.fail_drive(drive)
      :restore_drive(drive) => mirror.restore_drive(drive)
      :serve_round => rounds.push(mirror.serve_round())
    }
  }

  rounds
}

fn expect_real_outcome(take mirror: Mirror, events: [Event], outcome: Outcome) {
  var rounds = play(edit mirror, events)
  while mirror.has_work() { rounds.push(mirror.serve_round()) }
  expect_outcome(outcome, rounds, unserved: mirror.waiting())
}

test "the waits are those of real mirrors, one with parity and one for each deal" (seed: u32) {
  expect_real_waits(seed, event_count: 150)
}

test "a comparison that's long enough for threads has the waits of real mirrors" {
  set_time_limit(120s)
  expect_real_waits(u32(each(0..8)), event_count: 10_000)
}

fn expect_real_waits(seed: u32, event_count: Int) {
  var rng = random.new(seed)
  layout = samples.random_layout(edit rng)
  full = List.filled(layout.data_drives, row_count)
  uneven = full.map(_ => if rng.chance(0.3) { 0 } else { 1 + rng.below(row_count) })
  for (lengths, publish_rate, urgent_rate) in [
    (full, 0.0, 0.0),
    (uneven, 0.0, 0.0),
    (uneven, 0.05, 0.0),
    (uneven, 0.05, 0.3),
  ] {
    fresh = blank_mirror(layout, lengths, block_size: 1)
    var real = copy fresh
    var events = List.filled_by(event_count, _ => {
      if rng.chance(publish_rate) {
        accepted_publish(edit real, edit rng)
      } else {
        accepted_event(edit real, edit rng)
      }
    })

    samples.make_urgent(edit events, urgent_rate, edit rng)
    last_lengths = List.filled_by(layout.data_drives, drive => Int(real.rows(drive)))
    result = fresh.compare(events)
    spares = layout.drives() - layout.data_drives
    expect result.copies_deal == plain_deals.copies(last_lengths, events, spares)
    expect result.planned_deal == plain_deals.planned(last_lengths, events, spares)

    expect_real_outcome(fresh, events, result.parity)
    for (deal, outcome) in [
      (result.copies_deal, result.copies),
      (result.planned_deal, result.planned),
    ] {
      copies = Layout.custom(layout.data_drives, deal.map(drive => [drive]))
      expect_real_outcome(blank_mirror(copies, lengths, block_size: 1), events, outcome)
    }
  }
}

test "if every request is urgent, the rounds and the comparison are as if none were" (seed: u32) {
  var rng = random.new(seed)
  layout = samples.random_layout(edit rng)
  lengths = List.filled_by(layout.data_drives, _ => 1 + rng.below(row_count))
  fresh = blank_mirror(layout, lengths, block_size: 1)
  var real = copy fresh
  events = List.filled_by(300, _ => {
    if rng.chance(0.05) {
      accepted_publish(edit real, edit rng)
    } else {
      accepted_event(edit real, edit rng)
    }
  })

  var urgent_events = copy events, ordinary = copy fresh, urgent = copy fresh
  samples.make_urgent(edit urgent_events, 1.0, edit rng)
  expect play(edit urgent, urgent_events) == play(edit ordinary, events)
  while ordinary.has_work() { expect urgent.serve_round() == ordinary.serve_round() }
  expect not urgent.has_work() and fresh.compare(urgent_events) == fresh.compare(events)
}

// These two keep the mirror's lengths and failures in step with the events that they return.
fn accepted_event(edit mirror: Mirror, edit rng: Rng) -> Event {
  drive = rng.below(mirror.layout.data_drives)
  event: Event = match rng.below(20) {
    0 => :fail_drive(rng.below(mirror.layout.drives()))
    1 => :restore_drive(rng.below(mirror.layout.drives()))
    3..=19 if mirror.rows(drive) > 0 =>
      return :request(Block { drive, row: rng.below(mirror.rows(drive)) })
    else => return :serve_round
  }

  _ = play(edit mirror, [event])
  event
}

fn accepted_publish(edit mirror: Mirror, edit rng: Rng) -> Event {
  drive = rng.below(mirror.layout.data_drives)
  event =
    Event.publish(drive, rng.below(mirror.rows(drive) + 1), Frozen.of(rng.bytes(rng.below(9))))
  _ = play(edit mirror, [event]) catch :drive_has_failed(_) {
    return accepted_event(edit mirror, edit rng)
  }

  event
}

test "a comparison is refused just when a real mirror refuses an event, and for its reason" (
  seed: u32,
) {
  var rng = random.new(seed)
  fresh = Mirror.new(Layout.simplex(2), 3, [rng.bytes(rng.below(8)), rng.bytes(rng.below(8))])
  var events = List<Event>(), real = copy fresh
  for _ in 0..40 {
    drive = rng.below(5) - 1
    event: Event = match rng.below(5) {
      0 => :fail_drive(drive)
      1 => :restore_drive(drive)
      2 if rng.chance(0.5) => :urgent_request(Block { drive, row: rng.below(6) - 1 })
      2 => :request(Block { drive, row: rng.below(6) - 1 })
      else => :publish(drive, rng.below(14) - 1, Frozen.of(rng.bytes(rng.below(6))))
    }

    expected = refusal(() => { _ = play(edit real, [event]) })
    expect refusal(() => { _ = fresh.compare(events + [event]) }) == expected
    if expected is none { events.push(event) }
  }
}
