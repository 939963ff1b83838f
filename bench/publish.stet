// Times a release that's published block by block on the end of drive 0, on a large mirror with a
// long queue and a spare drive down. That drive then catches up, and the release is read back
// through it. It exits with 1 if a reply is wrong or missing.
import batchcode { Block, Event, Layout, Mirror }
import random { Rng }

data Case {
  name: Str,
  layout: Layout,
  block_size: Int,
  rows: Int,  // Of the longest drive. Drive 0 starts with half as many, and grows past it.
  release_rows: Int,
  waiting: Int,        // Requests for the other drives, which are made before the release.
  shortfall: Int = 0,  // Each data drive has this many rows fewer than the one before it.
}

data WrongReply { ticket: Int }
data Unfinished {}

fn main() {
  pages = Case {
    name: "simplex(4), 4 KiB blocks",
    layout: Layout.simplex(4),
    block_size: 4096,
    rows: 16_384,
    release_rows: 16_384,
    waiting: 20_000,
  }

  small = Case { ..pages, block_size: 8, rows: 1 << 20, release_rows: 1 << 20, waiting: 1_000_000 }
  for case in [
    pages,
    Case { ..small, name: "simplex(4), 8-byte blocks" },
    Case {
      ..small,
      name: "grid(12, 4), 48 lengths",
      layout: Layout.grid(12, 4),
      rows: 1 << 17,
      release_rows: 100_000,
      shortfall: 2000,
    },
  ] {
    run(case)
  }
}

fn run(case: Case) {
  var rng = random.new(1)
  var data = List.filled_by(
    case.layout.data_drives,
    drive => rng.bytes(case.rows_of(drive) * case.block_size),
  )
  var mirror = Mirror.new(case.layout, case.block_size, data)
  spare = case.layout.data_drives  // In these layouts, the first spare drive includes drive 0.
  events = [Event.fail_drive(spare)] + requests(case, edit rng)
  release = appends(case, edit rng)
  comparing = Clock.monotonic()
  comparison = mirror.compare(events + release + [:restore_drive(spare)])
  compared = Clock.monotonic() - comparing
  if comparison.parity.waits.served() != case.waiting { fail Unfinished {} }

  mirror.fail_drive(spare)
  for event in events {
    if event is :request(block) { _ = mirror.request(block) }
  }

  var publishing = 0s
  for event in release {
    :publish(drive, position, bytes) = event else continue
    before = Clock.monotonic()
    mirror.publish(drive, position, bytes.value)
    publishing += Clock.monotonic() - before
    data[drive].extend(bytes.value)

    // Rounds are rare enough to leave most of the queue waiting.
    if rng.chance(0.01) { check_round(edit mirror, data, case.block_size) }
  }

  finish(edit mirror, data, case.block_size)
  if mirror.rows_behind(spare) != case.release_rows { fail Unfinished {} }
  restored = Clock.monotonic()
  mirror.restore_drive(spare)
  finish(edit mirror, data, case.block_size)
  catching_up = Clock.monotonic() - restored

  for drive in [0] + List.filled_by(case.layout.drives() - spare - 1, at => spare + 1 + at) {
    mirror.fail_drive(drive)
  }

  for row in 0..mirror.rows(0) { _ = mirror.request(Block { drive: 0, row }) }
  finish(edit mirror, data, case.block_size)

  (publish_ns, catch_up_ns) = (case.ns_each(publishing), case.ns_each(catching_up))
  Console.print(
    "{case.name.pad_end(28)}publish {publish_ns} ns a block, catch up {catch_up_ns} ns a row, compare {compared.ms()} ms"
  )
}

fn Case.rows_of(self, drive: Int) -> Int {
  if drive == 0 { @rows / 2 } else { @rows - (drive - 1) * @shortfall }
}

fn Case.ns_each(self, spent: Duration) -> Int { spent.micros() * 1000 / @release_rows }

fn requests(case: Case, edit rng: Rng) -> List<Event> {
  List.filled_by(case.waiting, _ => {
    drive = 1 + rng.below(case.layout.data_drives - 1)
    Event.request(Block { drive, row: rng.below(case.rows_of(drive)) })
  })
}

fn appends(case: Case, edit rng: Rng) -> List<Event> {
  List.filled_by(case.release_rows, at => {
    Event.publish(
      0,
      (case.rows_of(0) + at) * case.block_size,
      Frozen.of(rng.bytes(case.block_size)),
    )
  })
}

fn finish(edit mirror: Mirror, data: [List<u8>], block_size: Int) {
  while mirror.has_work() { check_round(edit mirror, data, block_size) }
  if mirror.waiting() > 0 { fail Unfinished {} }
}

fn check_round(edit mirror: Mirror, data: [List<u8>], block_size: Int) {
  for reply in mirror.serve_round().replies {
    if reply.bytes.value != data[reply.block.drive].chunk(reply.block.row, block_size) {
      fail WrongReply { ticket: reply.ticket }
    }
  }
}
