// Times release day at three mirrors, as a caller sees it. Each is stored, serves two million
// requests to a caller who reads every byte, and then compares the same events with plain copies.
// It exits with 1 if the replies' bytes aren't those that were stored.
import batchcode { Block, Event, Layout, Mirror }
import random { Rng }

const block_size = 4096
const requests = 2_000_000
const rush_size = 100_000
const rounds_between_rushes = 50_000
const rounds_between_outages = 20_000
const outage_rounds = 5_000
const popular_drive = 0

data Day { name: Str, layout: Layout, drive_mib: Int, requests_per_round: Int }

data WrongBytes {}

fn main() {
  for day in [
    Day { name: "simplex(4)", layout: Layout.simplex(4), drive_mib: 64, requests_per_round: 6 },
    Day { name: "simplex(6)", layout: Layout.simplex(6), drive_mib: 16, requests_per_round: 24 },
    Day { name: "grid(12, 4)", layout: Layout.grid(12, 4), drive_mib: 16, requests_per_round: 3 },
  ] {
    run(day)
  }
}

fn run(day: Day) {
  var rng = random.new(1)
  rows = (day.drive_mib << 20) / block_size
  data = List.filled_by(day.layout.data_drives, _ => rng.bytes(rows * block_size))
  events = events_of(day, rows, edit rng)
  expected = expected_digest(data, events)

  start = Clock.monotonic()
  var mirror = Mirror.new(day.layout, block_size, take data)
  stored = Clock.monotonic()
  if serve(edit mirror, events) != expected { fail WrongBytes {} }
  served = Clock.monotonic()
  comparison = mirror.compare(events)
  compared = Clock.monotonic()

  Console.print("{day.name}\n{comparison.table()}")
  (store, serving, compare) = (stored - start, served - stored, compared - served)
  Log.line("store {store.ms()} ms, serve {serving.ms()} ms, compare {compare.ms()} ms")
}

// Each outage takes the popular drive and two others, which differ from one outage to the next.
fn events_of(day: Day, rows: Int, edit rng: Rng) -> List<Event> {
  others = List.filled_by(day.layout.drives(), drive => drive).filter(it => it != popular_drive)
  var events = List<Event>(), failed = List<Int>(), made = 0, round = 0
  while made < requests {
    if round % rounds_between_outages == rounds_between_outages - outage_rounds {
      failed = rng.sample(others, 2) + [popular_drive]
      for drive in failed { events.push(:fail_drive(drive)) }
    } else if round % rounds_between_outages == 0 {
      for drive in failed.take() { events.push(:restore_drive(drive)) }
    }

    rush = if round % rounds_between_rushes == 0 { rush_size } else { 0 }
    for _ in 0..min(rush + day.requests_per_round, requests - made) {
      drive = if rng.chance(0.75) {
        popular_drive
      } else {
        1 + rng.below(day.layout.data_drives - 1)
      }

      events.push(:request(Block { drive, row: rng.below(rows) }))
      made += 1
    }

    events.push(:serve_round)
    round += 1
  }

  for drive in failed { events.push(:restore_drive(drive)) }
  events
}

// Returns a digest of every reply's ticket and bytes, which doesn't depend on their order.
fn serve(edit mirror: Mirror, events: [Event]) -> u64 {
  var digest: u64 = 0
  for event in events {
    match event {
      :request(block) => _ = mirror.request(block)
      :urgent_request(block) => _ = mirror.request(block, :urgent)
      :publish(drive, position, bytes) => mirror.publish(drive, position, bytes.value)
      :fail_drive(drive) => mirror.fail_drive(drive)
      :restore_drive(drive) => mirror.restore_drive(drive)
      :serve_round => digest = digest +% read_round(edit mirror)
    }
  }

  while mirror.has_work() { digest = digest +% read_round(edit mirror) }
  digest
}

fn read_round(edit mirror: Mirror) -> u64 {
  var digest: u64 = 0
  for reply in mirror.serve_round().replies {
    digest = digest +% weighted(checksum(reply.bytes.value), reply.ticket)
  }

  digest
}

fn expected_digest(data: [List<u8>], events: [Event]) -> u64 {
  checksums = data.map(bytes => bytes.chunks(block_size).map(checksum))
  var digest: u64 = 0, ticket = 0
  for event in events {
    :request(block) = event else continue
    digest = digest +% weighted(checksums[block.drive][block.row], ticket)
    ticket += 1
  }

  digest
}

fn weighted(sum: u64, ticket: Int) -> u64 { sum *% u64(2 * ticket + 1) }

simd fn checksum(bytes: [u8]) -> u64 {
  var sum: u64 = 0
  for word in 0..bytes.size / 8 { sum = sum +% bytes.load_le64(8 * word) }
  sum
}
