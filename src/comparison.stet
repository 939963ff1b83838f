// Plays the same events on a layout and on plain copies with as many drives. Copies are just a
// layout in which nothing is mixed, so both go through the same scheduler.
import parallel
import unicode
import ./demand { Block }
import ./layout { Layout }
import ./scheduler { Scheduler }
import ./waits { Waits }

// Each case stands for a call of the Mirror method that has its name.
pub type Event = request(Block) | fail_drive(Int) | restore_drive(Int) | serve_round

// Whether it only names a block or a drive that exists.
internal spec fn Event.is_valid(self, drives: Int, rows: [Size]) -> Bool {
  match self {
    :request(block) => block.is_in(rows)
    :fail_drive(drive) | :restore_drive(drive) => 0 <= drive < drives
    :serve_round => true
  }
}

// How one layout fared.
pub data Outcome {
  waits: Waits = Waits.new(),
  unserved: Int = 0,  // Requests that couldn't be recovered by the end. They aren't in waits.
  rounds: Int = 0,
  reads: Int = 0,
}

pub data Comparison { parity: Outcome, copies: Outcome }

// Below this many events, starting a second thread takes longer than it saves.
const fewest_events_for_threads = 10_000

// There's an item of requests for each data drive, which says how many of the events ask for it.
pub fn compare(layout: Layout, rows: [Size], events: [Event], requests: [Int]) -> Comparison {
  require requests.size == layout.data_drives
  proved require every event in events { event.is_valid(layout.drives(), rows) }

  plain = layout.plain_copies(requests.sorted_indexes((a, b) => a > b))
  if events.size < fewest_events_for_threads {
    return Comparison { parity: play(layout, rows, events), copies: play(plain, rows, events) }
  }

  (parity, copies) =
    parallel.both_complete(() => play(layout, rows, events), () => play(plain, rows, events))
  Comparison { parity, copies }
}

fn play(layout: Layout, rows: [Size], events: [Event]) -> Outcome {
  proved require every event in events { event.is_valid(layout.drives(), rows) }

  var scheduler = Scheduler.new(layout, rows), outcome = Outcome {}
  for event in events {
    match event {
      :request(block) => _ = scheduler.request(block)
      :fail_drive(drive) => scheduler.set_working(drive, false)
      :restore_drive(drive) => scheduler.set_working(drive, true)
      :serve_round => outcome.add_round(edit scheduler)
    }
  }

  while scheduler.has_work() { outcome.add_round(edit scheduler) }
  outcome.unserved = scheduler.waiting()
  outcome
}

fn Outcome.add_round(edit self, edit scheduler: Scheduler) {
  scheduler.next_round()
  @rounds += 1
  @reads += scheduler.read_count()
  for pick in scheduler.plan.picks {
    pick.demand.each_request(request => @waits.add(request.wait_until(scheduler.round)))
  }
}

// Returns a table with a line for parity and one for copies. Its waits are in rounds.
pub fn Comparison.table(self) -> Text {
  headings: List<Text> = ["", "served", "unserved", "mean wait", "99th", "longest", "drive reads"]
  unicode.format_table(
    [headings, @parity.cells("parity"), @copies.cells("copies")],
    [:left, :right, :right, :right, :right, :right, :right],
  )
}

fn Outcome.cells(self, name: Str) -> List<Text> {
  [
    name,
    "{@waits.served()}",
    "{@unserved}",
    @waits.mean()?.to_fixed(1) else "-",
    @waits.percentile(99).map(rounds => "{rounds}") else "-",
    @waits.longest().map(rounds => "{rounds}") else "-",
    "{@reads}",
  ]
}
