// Checks each round against the rules in NOTES.md. The model is a plain list of requests, and it
// finds what can be recovered by trying every XOR.
import batchcode { Block, Layout, Mirror, Reply, Round, Urgency }
import random { Rng }
import /src/plain
import /src/samples

data Waiting {
  ticket: Int,
  block: Block,
  urgency: Urgency,
  rounds_allowed: Int,  // How many more it may wait, of those in which it can be recovered.
  rounds_seen: Int = 0,
}

type Model {
  sources: List<List<Int>>,
  block_size: Int,
  data: List<List<u8>>,
  missed: List<Set<Int>>,  // By drive.
  failed: Set<Int> = Set(),
  waiting: List<Waiting> = [],  // Oldest first.
}

fn Model.new(layout: Layout, block_size: Int, data: [List<u8>]) -> Model {
  Model {
    sources: List.filled_by(layout.drives(), drive => layout.sources(drive)),
    block_size,
    data,
    missed: List.filled(layout.drives(), Set<Int>()),
  }
}

fn Model.rows(self, drive: Int) -> Int { @data[drive].size.ceil_div(@block_size) }

fn Model.is_working(self, drive: Int) -> Bool {
  not @failed.has(drive) and @missed[drive].is_empty()
}

// Returns each drive that's catching up, with its lowest missed row.
fn Model.catching_up(self) -> List<(Int, Int)> {
  var found = List<(Int, Int)>()
  for drive, rows in @missed {
    if not @failed.has(drive) and rows.keys().min() is some(row) { found.push((drive, row)) }
  }

  found
}

// A request waits one round at most for each that's waiting already, and one for itself.
fn Model.request(edit self, ticket: Int, block: Block, urgency: Urgency = :ordinary) {
  @waiting.push(Waiting { ticket, block, urgency, rounds_allowed: @waiting.size + 1 })
}

fn Model.publish(edit self, drive: Int, position: Int, bytes: [u8]) {
  for offset, byte in bytes {
    at = position + offset
    if at == @data[drive].size { @data[drive].push(byte) } else { @data[drive][at] = byte }
    for other in 0..@sources.size {
      if @sources[other].has(drive) and not @is_working(other) {
        @missed[other].add(at / @block_size)
      }
    }
  }
}

// Returns the data drives whose blocks are in a drive's piece of a row.
fn Model.piece(self, drive: Int, row: Int) -> u64 {
  @sources[drive].sum(source => if row < @rows(source) { u64(1) << source } else { 0 })
}

// Whether the working drives that pass a test can give a drive's piece of a row.
fn Model.can_give(self, target: Int, row: Int, is_usable: fn(Int) -> Bool) -> Bool {
  var usable = List<u64>()
  for drive in 0..@sources.size {
    if @is_working(drive) and is_usable(drive) { usable.push(@piece(drive, row)) }
  }

  plain.every_xor(usable).has(@piece(target, row))
}

fn Model.is_recoverable(self, block: Block) -> Bool { @can_give(block.drive, block.row, _ => true) }

fn Model.has_work(self) -> Bool {
  @oldest_recoverable() is not none
    or @catching_up().any(((drive, row)) => @can_give(drive, row, _ => true))
}

fn Model.oldest_recoverable(self) -> Int? {
  @waiting.first_where(each => @is_recoverable(each.block))?.ticket
}

fn Model.check_round(edit self, round: Round) {
  var row_read_by = Map<Int, Int>()
  for read in round.reads {
    expect not row_read_by.has(read.drive)
    expect @is_working(read.drive)
    expect @piece(read.drive, read.row) != 0
    expect round.replies.any(reply => reply.group().has(read.drive))
      or round.caught_up.any(each => each.row == read.row)
    row_read_by[read.drive] = read.row
  }

  if @oldest_recoverable() is some(oldest) {
    expect round.replies.any(reply => reply.ticket == oldest)
  }

  @check_urgent(round)
  @count_round()
  for reply in round.replies { @check_reply(reply, row_read_by) }

  // Whoever still waits couldn't have been served from idle drives and fetched pieces.
  for Waiting { block, .. } in @waiting {
    expect not @can_give(
      block.drive,
      block.row,
      drive => (row_read_by.get(drive) else block.row) == block.row,
    )
  }

  @check_catching_up(round, row_read_by)
}

fn Model.count_round(edit self) {
  are_recoverable = @waiting.map(each => @is_recoverable(each.block))
  for at, edit request in @waiting {
    request.rounds_seen += 1
    if are_recoverable[at] { request.rounds_allowed -= 1 }
    expect request.rounds_allowed >= 0
  }
}

// An urgent request that's left waiting couldn't have been served even with the drives that went to
// ordinary requests, apart from the oldest's.
fn Model.check_urgent(self, round: Round) {
  oldest = @oldest_recoverable()
  ahead = @waiting.filter(each => each.urgency is :urgent or each.ticket == oldest)
  replies = round.replies.filter(reply => ahead.any(each => each.ticket == reply.ticket))
  for Waiting { ticket, block, .. } in ahead {
    expect replies.any(reply => reply.ticket == ticket)
      or not @can_give(block.drive, block.row, drive => {
        replies.all(reply => reply.block.row == block.row or not reply.group().has(drive))
      })
  }
}

// The oldest request and the oldest urgent one fare just as they would if nobody else were waiting.
// So no later request can push either into a larger group, or make it wait.
fn Model.check_first_two(self, layout: Layout, round: Round) {
  recoverable = @waiting.filter(each => @is_recoverable(each.block))
  urgent = recoverable.first_where(each => each.urgency is :urgent) else return
  var quiet = Mirror.new(layout, @block_size, @data)
  for drive in 0..layout.drives() {
    if not @is_working(drive) { quiet.fail_drive(drive) }
  }

  first_two = [recoverable[0], urgent]
  for each in first_two { _ = quiet.request(each.block, each.urgency) }
  alone = quiet.serve_round()
  for at, each in first_two { expect group_of(round, each.ticket) == group_of(alone, at) }
}

fn group_of(round: Round, ticket: Int) -> List<Int>? {
  round.replies.first_where(reply => reply.ticket == ticket)?.group()
}

// A row that caught up could be made from what was read. No other could, even with the idle drives.
fn Model.check_catching_up(edit self, round: Round, row_read_by: Map<Int, Int>) {
  caught_up = round.caught_up.map(each => (Int(each.drive), each.row))
  expect caught_up == @catching_up().filter(each => caught_up.has(each))
  for (target, row) in @catching_up() {
    if caught_up.has((target, row)) {
      expect @can_give(target, row, drive => row_read_by.get(drive) == row)
    } else {
      expect not @can_give(target, row, drive => (row_read_by.get(drive) else row) == row)
    }
  }

  for (drive, row) in caught_up { @missed[drive].swap_remove(row) }
}

fn Model.check_reply(edit self, reply: Reply, row_read_by: Map<Int, Int>) {
  at = @waiting.find_where(request => request.ticket == reply.ticket)
    else panic("ticket {reply.ticket} was answered, but wasn't waiting")
  request = @waiting.remove(at)
  expect reply.block == request.block and reply.waited == request.rounds_seen
  expect reply.bytes.value == @data[request.block.drive].chunk_up_to(request.block.row, @block_size)
  expect reply.group().all(drive => row_read_by.get(drive) == request.block.row)
}

fn serve_and_check(edit mirror: Mirror, edit model: Model) {
  expect mirror.has_work() == model.has_work()
  var still_failed = copy mirror
  for (drive, _) in model.catching_up() { still_failed.fail_drive(drive) }
  round = mirror.serve_round()
  expect round.replies == still_failed.serve_round().replies

  model.check_first_two(mirror.layout, round)
  model.check_round(round)
  expect mirror.waiting() == model.waiting.size
  for drive, rows in model.missed { expect mirror.rows_behind(drive) == rows.size }
}

// Half of these run past the drive's end.
fn publish_at_random(edit mirror: Mirror, edit model: Model, edit rng: Rng) {
  drive = rng.below(model.data.size)
  size = model.data[drive].size
  position = size - rng.below(1 + if rng.chance(0.5) { size } else { min(size, 2) })
  bytes = rng.bytes(rng.below(3 * model.block_size))
  if model.failed.has(drive) {
    expect mirror.publish(drive, position, bytes) fails :drive_has_failed(_)
  } else {
    mirror.publish(drive, position, bytes)
    model.publish(drive, position, bytes)
  }

  expect mirror.rows(drive) == model.rows(drive)
}

// Makes requests in bursts that favor one drive, while drives fail and come back. At the end every
// drive is restored, and then every request has to be answered, and no drive left behind.
fn run(layout: Layout, edit rng: Rng, publishes_per_round: Int, urgent_share: F64 = 0.0) {
  block_size = 1 + rng.below(40)
  most_bytes = block_size * (1 + rng.below(40))
  data = List.filled_by(layout.data_drives, _ => rng.bytes(1 + rng.below(most_bytes)))
  var model = Model.new(layout, block_size, data), mirror = Mirror.new(layout, block_size, data)
  popular = rng.below(layout.data_drives)
  failure_rate = rng.float() * rng.float()

  for _ in 0..12 {
    for _ in 0..rng.below(2 * layout.drives()) {
      drive = if rng.chance(0.5) { popular } else { rng.below(layout.data_drives) }
      block = Block { drive, row: rng.below(model.rows(drive)) }
      urgency: Urgency = if rng.chance(urgent_share) { :urgent } else { :ordinary }
      model.request(mirror.request(block, urgency), block, urgency)
    }

    for _ in 0..publishes_per_round { publish_at_random(edit mirror, edit model, edit rng) }
    for drive in 0..layout.drives() {
      if rng.chance(0.5) { continue }
      if rng.chance(failure_rate) {
        mirror.fail_drive(drive)
        model.failed.add(drive)
      } else {
        mirror.restore_drive(drive)
        model.failed.swap_remove(drive)
      }
    }

    serve_and_check(edit mirror, edit model)
  }

  for drive in 0..layout.drives() { mirror.restore_drive(drive) }
  model.failed.clear()
  while mirror.has_work() { serve_and_check(edit mirror, edit model) }
  expect model.waiting.is_empty() and model.missed.all(rows => rows.is_empty())
  if publishes_per_round > 0 { check_every_parity(edit mirror, model) }
}

// Reads a block through each parity drive in turn, in every row, to show that it's right again.
fn check_every_parity(edit mirror: Mirror, model: Model) {
  spares = List.filled_by(model.sources.size - model.data.size, spare => model.data.size + spare)
  for spare in spares { mirror.fail_drive(spare) }
  for spare in spares {
    drive = model.sources[spare].max_by(source => model.data[source].size) else panic("no source")
    mirror.fail_drive(drive)
    mirror.restore_drive(spare)
    for row in 0..model.rows(drive) {
      _ = mirror.request(Block { drive, row })
      expect mirror.serve_round().replies[0].bytes.value
        == model.data[drive].chunk_up_to(row, model.block_size)
    }

    mirror.fail_drive(spare)
    mirror.restore_drive(drive)
  }
}

test "every round keeps the rules, on any layout" (seed: u32) {
  set_time_limit(120s)
  var rng = random.new(seed)
  run(samples.random_layout(edit rng), edit rng, publishes_per_round: 0)
}

test "every round keeps the rules, while drives miss publishes and catch up" (seed: u32) {
  set_time_limit(120s)
  var rng = random.new(seed)
  run(samples.random_layout(edit rng), edit rng, publishes_per_round: 1 + Int(seed % 3))
}

test "every round keeps the rules, when some requests are urgent" (seed: u32) {
  set_time_limit(120s)
  var rng = random.new(seed)
  (layout, urgent_share) = (samples.random_layout(edit rng), rng.float())
  run(layout, edit rng, publishes_per_round: Int(seed % 3), urgent_share: urgent_share)
}

test "every round keeps the rules, whichever of seven drives have failed" {
  var rng = random.new(7)
  layout = Layout.simplex(3)
  data = List.filled_by(3, _ => rng.bytes(10))
  var model = Model.new(layout, 2, data), mirror = Mirror.new(layout, 2, data)
  failed = each(0..128)
  for drive in 0..7 {
    if (failed >> drive) & 1 == 0 { continue }
    mirror.fail_drive(drive)
    model.failed.add(drive)
  }

  for _ in 0..20 {
    block = Block { drive: rng.below(3), row: rng.below(5) }
    model.request(mirror.request(block), block)
  }

  while model.oldest_recoverable() is not none { serve_and_check(edit mirror, edit model) }
  serve_and_check(edit mirror, edit model)
}

test "a crowd that never lets up can't starve a request that needs every working drive" {
  // Drive 0 has failed, and only the XOR of all the others recovers it.
  var mirror = Mirror.new(Layout.custom(3, [[0, 1, 2]]), 1, List.filled(3, List.filled(100, u8(9))))
  mirror.fail_drive(0)
  for row in 0..3 { _ = mirror.request(Block { drive: 1, row }) }
  ticket = mirror.request(Block { drive: 0, row: 99 })
  for row in 3..7 {
    for _ in 0..50 { _ = mirror.request(Block { drive: 1 + row % 2, row }) }
    is_served = mirror.serve_round().replies.any(reply => reply.ticket == ticket)
    expect is_served == (row == 6)
  }
}

// This knows nothing of mixes or groups. It works out the bytes on each drive, and XORs them.
test "a block can be recovered exactly if some XOR of the working drives' bytes gives it" (
  seed: u32,
) {
  var rng = random.new(seed)
  layout = samples.random_layout(edit rng)
  block_size = 1 + rng.below(4)

  // Each data drive's bytes have a bit of their own, so no XOR gives a block by luck.
  data = List.filled_by(layout.data_drives, drive => List.filled(rng.below(20), u8(1) << drive))
  var mirror = Mirror.new(layout, block_size, data), working = List<Int>()
  failure_rate = rng.float()
  for drive in 0..layout.drives() {
    if rng.chance(failure_rate) { mirror.fail_drive(drive) } else { working.push(drive) }
  }

  for drive, bytes in data {
    for row in 0..mirror.rows(drive) {
      // A piece of up to 4 bytes fits in one number.
      (start, end) = (row * block_size, min((row + 1) * block_size, bytes.size))
      pieces = working.map(each => {
        plain.xor_all(layout.sources(each).map(source => packed(data[source], start, end)))
      })

      is_possible = plain.every_xor(pieces).has(packed(bytes, start, end))
      expect mirror.can_recover(Block { drive, row }) == is_possible
    }
  }
}

// Bytes past the drive's end count as zeros.
fn packed(bytes: [u8], start: Int, end: Int) -> u64 {
  var number: u64 = 0
  for at in start..end { number = number * 256 + (bytes.get(at) else 0) }
  number
}
