// Plays the same events on a mirror and on its plain version, and compares all that they return.
import batchcode { Block, Event, Layout, Mirror, Round }
import random { Rng }
import /src/samples
import ./helpers { expect_outcome }
import ./plain_mirror { PlainMirror, PlainReply, PlainRound }

fn plain_form(round: Round) -> PlainRound {
  replies = round.replies.map(reply => PlainReply {
    ticket: reply.ticket,
    block: reply.block,
    bytes: reply.bytes.value,
    waited: reply.waited,
    group: reply.group(),
  })

  PlainRound { number: round.number, reads: round.reads, replies, caught_up: round.caught_up }
}

// The rounds are kept until the end, so a later one mustn't disturb an earlier one's bytes.
fn expect_same(layout: Layout, block_size: Int, data: [List<u8>], events: [Event]) {
  var mirror = Mirror.new(layout, block_size, data), rounds = List<Round>()
  var plain = PlainMirror.new(layout, block_size, data), expected = List<PlainRound>()
  for event in events {
    match event {
      :request(block) => expect mirror.request(block) == plain.request(block)
      :urgent_request(block) =>
        expect mirror.request(block, :urgent) == plain.request(block, :urgent)
      :publish(drive, position, bytes) => {
        mirror.publish(drive, position, bytes.value)
        plain.publish(drive, position, bytes.value)
        for each in 0..layout.drives() {
          expect mirror.rows_behind(each) == plain.rows_behind(each)
        }
      }
      :fail_drive(drive) => {
        mirror.fail_drive(drive)
        plain.fail_drive(drive)
      }
      :restore_drive(drive) => {
        mirror.restore_drive(drive)
        plain.restore_drive(drive)
      }
      :serve_round => {
        expect mirror.has_work() == plain.has_work()
        rounds.push(mirror.serve_round())
        expected.push(plain.serve_round())
      }
    }

    expect mirror.waiting() == plain.unanswered()
  }

  while plain.has_work() {
    rounds.push(mirror.serve_round())
    expected.push(plain.serve_round())
  }

  expect not mirror.has_work()
  for at, round in rounds { expect plain_form(round) == expected[at] }

  outcome = Mirror.new(layout, block_size, data).compare(events).parity
  expect_outcome(outcome, rounds, unserved: plain.unanswered())
}

// Plays the events as they are, and then with a few, half or most of the requests urgent.
fn expect_same_with_urgency(
  layout: Layout,
  block_size: Int,
  data: [List<u8>],
  take events: List<Event>,
  edit rng: Rng,
) {
  expect_same(layout, block_size, data, events)
  samples.make_urgent(edit events, [0.1, 0.5, 0.9][rng.below(3)], edit rng)
  expect_same(layout, block_size, data, events)
}

// Returns a small release day, with rushes, and outages of drive 0 and two others.
fn release_day(layout: Layout, row_count: Int, per_round: Int, edit rng: Rng) -> List<Event> {
  var events = List<Event>(), failed = List<Int>()
  for round in 0..100 {
    if round % 20 == 15 {
      failed = [0, rng.below(layout.drives()), rng.below(layout.drives())]
      for drive in failed { events.push(:fail_drive(drive)) }
    } else if round % 20 == 0 {
      for drive in failed.take() { events.push(:restore_drive(drive)) }
    }

    for _ in 0..per_round + if round % 50 == 0 { 400 } else { 0 } {
      drive = if rng.chance(0.75) { 0 } else { 1 + rng.below(layout.data_drives - 1) }
      events.push(:request(Block { drive, row: rng.below(row_count) }))
    }

    events.push(:serve_round)
  }

  events
}

test "release day has the plain version's answers" {
  set_time_limit(120s)
  (layout, per_round) =
    each((Layout.simplex(4), 6), (Layout.simplex(6), 24), (Layout.grid(12, 4), 3))
  (row_count, block_size) = each((12, 320), (300, 8))
  var rng = random.new(2027)
  data = List.filled_by(layout.data_drives, _ => rng.bytes(row_count * block_size))
  events = release_day(layout, row_count, per_round, edit rng)
  expect_same_with_urgency(layout, block_size, data, events, edit rng)
}

test "any layout, drive lengths and events have the plain version's answers" (seed: u32) {
  set_time_limit(120s)
  var rng = random.new(seed)
  layout = if rng.chance(0.1) { Layout.grid(5, 4) } else { samples.random_layout(edit rng) }
  block_size = 1 + rng.below(if rng.chance(0.5) { 8 } else { 500 })
  most_bytes = block_size * (1 + rng.below(12))
  data = List.filled_by(layout.data_drives, _ => {
    rng.bytes(if rng.chance(0.5) { most_bytes } else { 1 + rng.below(most_bytes) })
  })

  spacing = 4 + rng.below(40)
  events = List.filled_by(150, _ => match rng.below(spacing) {
    0 => Event.fail_drive(rng.below(layout.drives()))
    1 => :restore_drive(rng.below(layout.drives()))
    2 => :serve_round
    else => {
      drive = if rng.chance(0.5) { 0 } else { rng.below(layout.data_drives) }
      :request(Block { drive, row: rng.below(data[drive].size.ceil_div(block_size)) })
    }
  })

  expect_same_with_urgency(layout, block_size, data, events, edit rng)
}

test "drives that grow past each other, while others come and go, have the plain version's answers" (
  seed: u32,
) {
  set_time_limit(120s)
  var rng = random.new(seed)
  layout = if rng.chance(0.1) { Layout.grid(5, 4) } else { samples.random_layout(edit rng) }
  block_size = 1 + rng.below(if rng.chance(0.8) { 8 } else { 300 })
  data = List.filled_by(layout.data_drives, _ => rng.bytes(rng.below(6 * block_size)))
  var sizes = data.map(bytes => Int(bytes.size)), failed = List<Int>(), events = List<Event>()
  spacing = 10 + rng.below(60)
  for _ in 0..300 {
    drive = rng.below(layout.data_drives)
    match rng.below(spacing) {
      0 | 1 => {
        failed.push(rng.below(layout.drives()))
        events.push(:fail_drive(failed[failed.size - 1]))
      }
      2 | 3 if rng.choice(failed) is some(restored) => {
        events.push(:restore_drive(restored))
        failed.retain(each => each != restored)
      }
      4..=6 if not failed.has(drive) => {
        position = if rng.chance(0.5) { sizes[drive] } else { rng.below(sizes[drive] + 1) }
        bytes = rng.bytes(rng.below(4 * block_size))
        sizes[drive] = max(sizes[drive], position + bytes.size)
        events.push(:publish(drive, position, Frozen.of(bytes)))
      }
      9.. if sizes[drive] > 0 => {
        events.push(:request(Block { drive, row: rng.below(sizes[drive].ceil_div(block_size)) }))
      }
      else => events.push(:serve_round)
    }
  }

  expect_same_with_urgency(layout, block_size, data, events, edit rng)
}
