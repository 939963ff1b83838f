// Checks each round against the rules in NOTES.md. The model is a plain list of requests, and it
// finds what can be recovered by trying every XOR.
import batchcode { Block, Layout, Mirror, Reply, Round }
import random { Rng }
import /src/plain
import /src/samples

data Waiting { ticket: Int, block: Block, rounds_seen: Int = 0 }

type Model {
  sources: List<List<Int>>,
  blocks: List<List<List<u8>>>,
  failed: Set<Int> = Set(),
  waiting: List<Waiting> = [],  // Oldest first.
}

fn Model.new(layout: Layout, block_size: Int, data: [List<u8>]) -> Model {
  Model {
    sources: List.filled_by(layout.drives(), drive => layout.sources(drive)),
    blocks: data.map(bytes => bytes.chunks(block_size).map(block => block.list())),
  }
}

// Returns the data drives whose blocks are in a drive's piece of a row.
fn Model.piece(self, drive: Int, row: Int) -> u64 {
  @sources[drive].sum(source => if row < @blocks[source].size { u64(1) << source } else { 0 })
}

// Whether the working drives that pass a test can recover a block.
fn Model.can_recover(self, block: Block, is_usable: fn(Int) -> Bool) -> Bool {
  var usable = List<u64>()
  for drive in 0..@sources.size {
    if not @failed.has(drive) and is_usable(drive) { usable.push(@piece(drive, block.row)) }
  }

  plain.can_recover(usable, block.drive)
}

fn Model.oldest_recoverable(self) -> Int? {
  @waiting.first_where(request => @can_recover(request.block, _ => true))?.ticket
}

fn Model.check_round(edit self, round: Round) {
  var row_read_by = Map<Int, Int>()
  for read in round.reads {
    expect not row_read_by.has(read.drive)
    expect not @failed.has(read.drive)
    expect @piece(read.drive, read.row) != 0
    expect round.replies.any(reply => reply.group().has(read.drive))
    row_read_by[read.drive] = read.row
  }

  if @oldest_recoverable() is some(oldest) {
    expect round.replies.any(reply => reply.ticket == oldest)
  }

  for edit request in @waiting { request.rounds_seen += 1 }
  for reply in round.replies { @check_reply(reply, row_read_by) }

  // Whoever still waits couldn't have been served from idle drives and fetched pieces.
  for Waiting { block, .. } in @waiting {
    expect not @can_recover(block, drive => (row_read_by.get(drive) else block.row) == block.row)
  }
}

fn Model.check_reply(edit self, reply: Reply, row_read_by: Map<Int, Int>) {
  at = @waiting.find_where(request => request.ticket == reply.ticket)
    else panic("ticket {reply.ticket} was answered, but wasn't waiting")
  request = @waiting.remove(at)
  expect reply.block == request.block and reply.waited == request.rounds_seen
  expect reply.bytes.value == @blocks[request.block.drive][request.block.row]
  expect reply.group().all(drive => row_read_by.get(drive) == request.block.row)
}

fn serve_and_check(edit mirror: Mirror, edit model: Model) {
  expect mirror.has_work() == (model.oldest_recoverable() is not none)
  model.check_round(mirror.serve_round())
  expect mirror.waiting() == model.waiting.size
}

// Makes requests in bursts that favor one drive, while drives fail and come back. At the end every
// drive is restored, and every request has to be answered.
fn run(layout: Layout, edit rng: Rng) {
  block_size = 1 + rng.below(40)
  most_bytes = block_size * (1 + rng.below(40))
  data = List.filled_by(layout.data_drives, _ => rng.bytes(1 + rng.below(most_bytes)))
  var model = Model.new(layout, block_size, data), mirror = Mirror.new(layout, block_size, data)
  popular = rng.below(layout.data_drives)
  failure_rate = rng.float() * rng.float()

  for _ in 0..12 {
    for _ in 0..rng.below(2 * layout.drives()) {
      drive = if rng.chance(0.5) { popular } else { rng.below(layout.data_drives) }
      block = Block { drive, row: rng.below(model.blocks[drive].size) }
      model.waiting.push(Waiting { ticket: mirror.request(block), block })
    }

    for drive in 0..layout.drives() {
      if rng.chance(0.5) { continue }
      if rng.chance(failure_rate) {
        mirror.fail_drive(drive)
        model.failed.add(drive)
      } else {
        mirror.restore_drive(drive)
        model.failed.swap_remove(drive)
      }
    }

    serve_and_check(edit mirror, edit model)
  }

  for drive in 0..layout.drives() { mirror.restore_drive(drive) }
  model.failed.clear()
  while not model.waiting.is_empty() { serve_and_check(edit mirror, edit model) }
}

test "every round keeps the rules, on any layout" (seed: u32) {
  set_time_limit(120s)
  var rng = random.new(seed)
  run(samples.random_layout(edit rng), edit rng)
}

test "every round keeps the rules, whichever of seven drives have failed" {
  var rng = random.new(7)
  layout = Layout.simplex(3)
  data = List.filled_by(3, _ => rng.bytes(10))
  var model = Model.new(layout, 2, data), mirror = Mirror.new(layout, 2, data)
  failed = each(0..128)
  for drive in 0..7 {
    if (failed >> drive) & 1 == 0 { continue }
    mirror.fail_drive(drive)
    model.failed.add(drive)
  }

  for _ in 0..20 {
    block = Block { drive: rng.below(3), row: rng.below(5) }
    model.waiting.push(Waiting { ticket: mirror.request(block), block })
  }

  while model.oldest_recoverable() is not none { serve_and_check(edit mirror, edit model) }
  serve_and_check(edit mirror, edit model)
}

test "a crowd that never lets up can't starve a request that needs every working drive" {
  // Drive 0 has failed, and only the XOR of all the others recovers it.
  var mirror = Mirror.new(Layout.custom(3, [[0, 1, 2]]), 1, List.filled(3, List.filled(100, u8(9))))
  mirror.fail_drive(0)
  for row in 0..3 { _ = mirror.request(Block { drive: 1, row }) }
  ticket = mirror.request(Block { drive: 0, row: 99 })
  for row in 3..7 {
    for _ in 0..50 { _ = mirror.request(Block { drive: 1 + row % 2, row }) }
    is_served = mirror.serve_round().replies.any(reply => reply.ticket == ticket)
    expect is_served == (row == 6)
  }
}

// This knows nothing of mixes or groups. It works out the bytes on each drive, and XORs them.
test "a block can be recovered exactly if some XOR of the working drives' bytes gives it" (
  seed: u32,
) {
  var rng = random.new(seed)
  layout = samples.random_layout(edit rng)
  block_size = 1 + rng.below(4)

  // Each data drive's bytes have a bit of their own, so no XOR gives a block by luck.
  data = List.filled_by(layout.data_drives, drive => List.filled(rng.below(20), u8(1) << drive))
  var mirror = Mirror.new(layout, block_size, data), working = List<Int>()
  failure_rate = rng.float()
  for drive in 0..layout.drives() {
    if rng.chance(failure_rate) { mirror.fail_drive(drive) } else { working.push(drive) }
  }

  for drive, bytes in data {
    for row in 0..mirror.rows(drive) {
      // A piece of up to 4 bytes fits in one number.
      (start, end) = (row * block_size, min((row + 1) * block_size, bytes.size))
      pieces = working.map(each => {
        plain.xor_all(layout.sources(each).map(source => packed(data[source], start, end)))
      })

      is_possible = plain.every_xor(pieces).has(packed(bytes, start, end))
      expect mirror.can_recover(Block { drive, row }) == is_possible
    }
  }
}

// Bytes past the drive's end count as zeros.
fn packed(bytes: [u8], start: Int, end: Int) -> u64 {
  var number: u64 = 0
  for at in start..end { number = number * 256 + (bytes.get(at) else 0) }
  number
}
