// Times the package on large mirrors and long queues, and checks every reply while the clock is
// stopped. It exits with 1 if one is wrong or missing.
import batchcode { Block, Layout, Mirror, Round, Urgency }
import random { Rng }

data Case {
  name: Str,
  layout: Layout,
  block_size: Int,
  rows: Int,
  requests: Int,  // They're all made before the first round.
  share_for_drive_0: F64,
  urgent_share: F64 = 0.0,
  failed: List<Int> = [],
  shortfall: Int = 0,  // Each data drive has this many rows fewer than the one before it.
}

data WrongRound { number: Int }
data MissingReplies { count: Int }

fn main() {
  pages = Case {
    name: "simplex(4), 4 KiB blocks, release day",
    layout: Layout.simplex(4),
    block_size: 4096,
    rows: 16_384,
    requests: 20_000,
    share_for_drive_0: 0.75,
  }

  // With blocks this small, nearly all of the time goes to scheduling.
  queue = Case { ..pages, block_size: 8, rows: 1 << 20, requests: 1_000_000 }
  wide = Case { ..queue, rows: 1 << 18, share_for_drive_0: 0.0 }
  for case in [
    pages,
    Case { ..pages, name: "the same, 3 drives failed", failed: [0, 4, 9] },
    Case { ..queue, name: "simplex(4), 8-byte blocks, release day" },
    Case { ..queue, name: "the same, all for one block", rows: 1, share_for_drive_0: 1.0 },
    Case { ..wide, name: "simplex(6), even load", layout: Layout.simplex(6) },
    Case { ..wide, name: "grid(12, 4), even load", layout: Layout.grid(12, 4) },
    Case {
      ..wide,
      name: "the same, 3 drives failed",
      layout: Layout.grid(12, 4),
      failed: [0, 1, 12],
    },
    Case { ..queue, name: "simplex(4), release day, 4 lengths", shortfall: 200_000 },
    Case {
      ..wide,
      name: "simplex(6), even load, 6 lengths",
      layout: Layout.simplex(6),
      shortfall: 30_000,
    },
    Case {
      ..wide,
      name: "grid(12, 4), even load, 48 lengths",
      layout: Layout.grid(12, 4),
      shortfall: 4000,
    },
    Case { ..queue, name: "simplex(4), release day, 1% urgent", urgent_share: 0.01 },
    Case { ..queue, name: "the same, half urgent", urgent_share: 0.5 },
    Case { ..queue, name: "the same, all urgent", urgent_share: 1.0 },
    Case {
      ..queue,
      name: "half urgent, all for one block",
      urgent_share: 0.5,
      rows: 1,
      share_for_drive_0: 1.0,
    },
    Case {
      ..wide,
      name: "grid(12, 4), 48 lengths, half urgent",
      layout: Layout.grid(12, 4),
      shortfall: 4000,
      urgent_share: 0.5,
    },
  ] {
    run(case)
  }
}

fn run(case: Case) {
  var rng = random.new(1)
  data = List.filled_by(
    case.layout.data_drives,
    drive => rng.bytes(case.rows_of(drive) * case.block_size),
  )
  blocks = List.filled_by(case.requests, _ => random_block(case, edit rng))
  urgencies =
    blocks.map(_ => if rng.chance(case.urgent_share) { Urgency.urgent } else { :ordinary })
  var mirror = Mirror.new(case.layout, case.block_size, data)
  for drive in case.failed { mirror.fail_drive(drive) }

  start = Clock.monotonic()
  for at, block in blocks { _ = mirror.request(block, urgencies[at]) }
  var spent = Clock.monotonic() - start, rounds = 0, is_answered = List.filled(blocks.size, false)
  while mirror.has_work() {
    before = Clock.monotonic()
    round = mirror.serve_round()
    spent += Clock.monotonic() - before
    rounds += 1
    if not reads_are_allowed(case, round) { fail WrongRound { number: round.number } }
    for reply in round.replies {
      block = blocks[reply.ticket]
      is_intact = reply.bytes.value == data[block.drive].chunk(block.row, case.block_size)
      if not is_intact or is_answered[reply.ticket] { fail WrongRound { number: round.number } }
      is_answered[reply.ticket] = true
    }
  }

  if is_answered.has(false) {
    fail MissingReplies { count: is_answered.count(each => not each) }
  }

  each_ns = spent.micros() * 1000 / case.requests
  Console.print(
    "{case.name.pad_end(40)}{case.requests} requests, {rounds} rounds, {each_ns} ns each"
  )
}

fn Case.rows_of(self, drive: Int) -> Int { @rows - drive * @shortfall }

fn random_block(case: Case, edit rng: Rng) -> Block {
  drive = if rng.chance(case.share_for_drive_0) { 0 } else { rng.below(case.layout.data_drives) }
  Block { drive, row: rng.below(case.rows_of(drive)) }
}

fn reads_are_allowed(case: Case, round: Round) -> Bool {
  drives = Set.of(round.reads.map(read => Int(read.drive)))
  drives.size == round.reads.size and not case.failed.any(drive => drives.has(drive))
}
