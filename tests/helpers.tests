// What the tests in this folder share. A block is 4 bytes, unless a test says otherwise.
import batchcode { Block, Event, Layout, Mirror, Outcome, Round, Urgency }

// Stores two texts on drives 0 and 1, and their XOR on drive 2.
pub fn text_mirror(first: Str, second: Str) -> Mirror {
  Mirror.new(Layout.simplex(2), 4, [copy first.bytes, copy second.bytes])
}

// Stores blocks of zeros, for a test of which requests are served, and when.
pub fn blank_mirror(layout: Layout, row_counts: [Int], block_size: Int = 4) -> Mirror {
  Mirror.new(layout, block_size, row_counts.map(count => List.filled(count * block_size, u8(0))))
}

// Returns a blank mirror whose data drives are of one length.
pub fn even_mirror(layout: Layout, row_count: Int, block_size: Int = 4) -> Mirror {
  blank_mirror(layout, List.filled(layout.data_drives, row_count), block_size)
}

pub fn ask(edit mirror: Mirror, drive: Int, rows: [Int], urgency: Urgency = :ordinary) {
  for row in rows { _ = mirror.request(Block { drive, row }, urgency) }
}

// Returns the events that ask for a drive's first few rows.
pub fn rush_for(drive: Int, row_count: Int) -> List<Event> {
  List.filled_by(row_count, row => Event.request(Block { drive, row }))
}

pub fn tickets(round: Round) -> List<Int> { round.replies.map(reply => reply.ticket).sorted() }

pub fn texts(round: Round) -> List<Text> { round.replies.map(reply => reply.bytes.utf8_lossy()) }

pub fn groups(round: Round) -> List<List<Int>> { round.replies.map(reply => reply.group()) }

// Returns why a call was refused, if it was.
pub fn refusal<E: Owned>(call: fn() fails E) -> E? {
  call() catch e { return e }
  none
}

// Expects a line of a comparison to sum up these rounds, which left so many requests waiting.
pub fn expect_outcome(outcome: Outcome, rounds: [Round], unserved: Int) {
  waits = rounds.flat_map(round => round.replies.map(reply => reply.waited)).sorted()
  expect outcome.waits.served() == waits.size and outcome.unserved == unserved
  expect outcome.rounds == rounds.size and outcome.reads == rounds.sum(round => round.reads.size)
  expect outcome.waits.longest() == waits.max()
  if outcome.waits.mean() is some(mean) { expect mean == F64(waits.sum()) / F64(waits.size) }
  for percent in 1..=100 {
    expect outcome.waits.percentile(percent) == waits.get((waits.size * percent).ceil_div(100) - 1)
  }
}
