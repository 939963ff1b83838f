// Plays the same events on a layout and on two deals of plain copies with as many drives. Copies
// are just a layout in which nothing is mixed, so all three go through the same scheduler.
import parallel
import unicode
import ./block { Block }
import ./deals
import ./drive_set
import ./event { Event, Lengths, row_count_after_publish, sizes_fit }
import ./layout { Layout }
import ./request { Waitlist }
import ./scheduler { Scheduler }
import ./waits { Waits }

// How one layout fared.
pub data Outcome {
  waits: Waits = Waits.new(),
  unserved: Int = 0,  // Requests that couldn't be recovered by the end. They aren't in waits.
  rounds: Int = 0,
  reads: Int = 0,  // For requests, and for catching up.
}

// A deal says which data drive each spare drive copies, in order. To set that mirror up, use
// `Layout.custom(data_drives, deal.map(drive => [drive]))`.
pub data Comparison {
  parity: Outcome,
  copies: Outcome,   // Dealt evenly, for an operator who doesn't know what will be popular.
  planned: Outcome,  // Dealt by demand, for one who does.
  copies_deal: List<Int>,
  planned_deal: List<Int>,
}

// Below this many events, starting more threads takes longer than it saves.
const fewest_events_for_threads = 10_000

// A list's size limits the events, and the rows that each drive is behind. Each round after the
// last event serves a request, or catches up a row.
const most_rounds = (2 + drive_set.max_drives) * Size.max_items()

// The row counts are those after the last event.
pub fn compare(layout: Layout, start: Lengths, row_counts: [Size], events: [Event]) -> Comparison {
  require row_counts.size == layout.data_drives
  proved require start.accepts_all(layout.drives(), events) and sizes_fit(events)
  proved require start.are_row_counts_after(row_counts, events, events.size)
  claim result.parity.accounts_for(events) and result.copies.accounts_for(events)
  claim result.planned.accounts_for(events)
  claim never panics
  claim terminates

  spec ranking = deals.candidates_by_demand(row_counts, drive_demands(row_counts, events))
  claim result.copies_deal.size == result.planned_deal.size == layout.drives() - layout.data_drives
  claim deals.is_even_deal(result.copies_deal, ranking)
  claim deals.is_planned_deal(result.planned_deal, ranking, drive_demands(row_counts, events))
  claim deals.wastes_no_copy(result.copies_deal, row_counts)
    and deals.wastes_no_copy(result.planned_deal, row_counts)
  claim if layout.drives() - layout.data_drives >= row_counts.count(count => count > 0) {
    deals.copies_all_data(result.copies_deal, row_counts)
      and deals.copies_all_data(result.planned_deal, row_counts)
  }

  // The lines differ only in their layouts, and the deals that it reports are the ones it played.
  claim identical(result.parity, play(layout, start, events))
  claim identical(result.copies, play(layout.plain_copies(result.copies_deal), start, events))
  claim identical(result.planned, play(layout.plain_copies(result.planned_deal), start, events))

  prove every at, event in events {
    if event.block() is some(block) { block.is_in(row_counts) }
  } by {
    if event.block() is some(block) { start.only_grow(events, at, block.drive) }
  }

  demands = drive_demands(row_counts, events)
  candidates = deals.candidates_by_demand(row_counts, demands)
  copies_deal = deals.even_deal(candidates, layout.spare_drives())
  planned_deal = deals.planned_deal(candidates, demands, layout.spare_drives())
  layouts = [layout, layout.plain_copies(copies_deal), layout.plain_copies(planned_deal)]
  outcomes = if events.size < fewest_events_for_threads {
    layouts.map(each => play(each, start, events))
  } else {
    // With parallel.map, an importer's release fails to prove the `proved require`s below compare.
    parallel.filled_by(layouts.size, line => play(layouts[line], start, events))
  }

  Comparison {
    parity: outcomes[0],
    copies: outcomes[1],
    planned: outcomes[2],
    copies_deal,
    planned_deal,
  }
}

// Counts each data drive's blocks that are asked for. One fetch answers everyone who waits for
// a block, so it only counts once in each stretch of events between two rounds.
fn drive_demands(row_counts: [Size], events: [Event]) -> List<Size> {
  proved require every event in events {
    if event.block() is some(block) { block.is_in(row_counts) }
  }

  claim are_demands(result, row_counts, events)

  var demands = List.filled(row_counts.size, Size(0)), stretch_start = 0
  var last_asked_at = row_counts.map(count => List.filled(count, -1))
  for at, event in events {
    invariant every drive, demand in demands { demand == demand_before(events, at, drive) }
    invariant 0 <= stretch_start <= at
      and (stretch_start == 0 or events[stretch_start - 1] is :serve_round)
    invariant every i in stretch_start..at { events[i] is not :serve_round }
    invariant every drive, positions in last_asked_at {
      positions.size == row_counts[drive] and every row, last in positions {
        last < at and (last == -1 or (last >= 0 and events[last].block() == Block { drive, row }))
      }
    }

    invariant every i in 0..at {
      if events[i].block() is some(block) { last_asked_at[block.drive][block.row] >= i }
    }

    match event {
      :request(Block { drive, row }) | :urgent_request(Block { drive, row }) => {
        if last_asked_at[drive][row] < stretch_start { demands[drive] += 1 }
        last_asked_at[drive][row] = at
      }
      :publish(_, _, _) | :fail_drive(_) | :restore_drive(_) => {}
      :serve_round => stretch_start = at + 1
    }
  }

  demands
}

spec fn are_demands(demands: [Size], row_counts: [Size], events: [Event]) -> Bool {
  demands.size == row_counts.size
    and every drive, demand in demands { demand == demand_before(events, events.size, drive) }
}

// Counts the requests for a drive before some position, leaving out the repeats.
spec fn demand_before(events: [Event], end: Int, drive: Int) -> Int {
  claim 0 <= result <= max(end, 0)

  if end <= 0 { return 0 }
  is_for_drive = events.get(end - 1)?.block() is some(block) and block.drive == drive
  demand_before(events, end - 1, drive) + Int(is_for_drive and not is_repeat(events, end - 1))
}

// Whether an earlier event asked for the same block, with no round since.
spec fn is_repeat(events: [Event], at: Int) -> Bool {
  0 <= at < events.size and any earlier in 0..at {
    events[earlier].block() == events[at].block()
      and every i in earlier..at { events[i] is not :serve_round }
  }
}

fn play(layout: Layout, start: Lengths, events: [Event]) -> Outcome {
  proved require start.sizes.size == layout.data_drives
  proved require start.accepts_all(layout.drives(), events) and sizes_fit(events)
  claim result.accounts_for(events)
  claim never panics
  claim terminates

  var scheduler = Scheduler.new(layout, start.row_counts()), outcome = Outcome {}
  for done, event in events {
    invariant outcome.is_level_with(scheduler)
      and scheduler.round + scheduler.backlog.asked.size <= done
    invariant scheduler.backlog.asked.size == requests_in(events[..done]) <= done
    invariant start.are_row_counts_after(scheduler.backlog.row_counts, events, done)

    match event {
      :request(block) => _ = scheduler.request(block)
      :urgent_request(block) => _ = scheduler.request(block, :urgent)
      :publish(drive, position, bytes) => {
        proof row_count_after_publish(
          start.size_after(events, done, drive),
          position,
          bytes.size,
          start.block_size,
        )
        scheduler.publish(drive, position, position + bytes.size, start.block_size)
      }
      :fail_drive(drive) => scheduler.fail_drive(drive)
      :restore_drive(drive) => scheduler.restore_drive(drive)
      :serve_round => outcome.add_round(edit scheduler)
    }
  }

  while scheduler.has_work() {
    // Each of these rounds does some of the work, so they end, and are too few to overflow a count.
    invariant scheduler.round + scheduler.work_left() < most_rounds
    decreases scheduler.work_left()

    outcome.add_round(edit scheduler)
  }

  outcome.unserved = scheduler.waiting()
  outcome
}

inline fn Outcome.add_round(edit self, edit scheduler: Scheduler) {
  proved require @is_level_with(scheduler) and scheduler.round < most_rounds
  claim never panics
  claim @is_level_with(scheduler) and scheduler.round == old scheduler.round + 1
  claim scheduler.work_left() <= (old scheduler).work_left() - Int((old scheduler).has_work())

  spec before = scheduler.backlog
  scheduler.next_round()
  @rounds += 1
  picks = scheduler.plan.picks
  prove before.has_waitlists_of(picks)
  prove before.size == scheduler.backlog.size + picks.sum(pick => pick.waitlist.size())
  for done, pick in picks {
    invariant @waits.total()
      == (old @waits).total() + picks[..done].sum(each => each.waitlist.size())

    prove pick.waitlist.is_for(pick.block, before.asked)
    prove picks[..done + 1].sum(each => each.waitlist.size())
      <= picks.sum(each => each.waitlist.size())
    add_waits(edit @waits, pick.waitlist, scheduler.round)
  }

  @reads += scheduler.end_round_and_count_reads()
}

inline fn add_waits(edit waits: Waits, waitlist: Waitlist, round: Int) {
  proved require waits.total() + waitlist.size() <= Size.max_items() and round <= most_rounds
  proved require 1 <= waitlist.first.first_round <= round
  proved require every request in waitlist.later { 1 <= request.first_round <= round }
  claim never panics
  claim waits.total() == (old waits).total() + waitlist.size()

  waits.add(waitlist.first.wait_until(round))
  for request in waitlist.later { waits.add(request.wait_until(round)) }
}

// Whether it has counted the scheduler's rounds, and each request that no longer waits.
spec fn Outcome.is_level_with(self, scheduler: Scheduler) -> Bool {
  @rounds == scheduler.round
    and 0 <= @reads <= drive_set.max_drives * @rounds
    and @waits.total() + scheduler.backlog.size == scheduler.backlog.asked.size <= Size.max_items()
}

// Whether it counts as many requests, served or unserved, as the events make.
internal spec fn Outcome.accounts_for(self, events: [Event]) -> Bool {
  @waits.total() + @unserved == requests_in(events)
}

spec fn requests_in(events: [Event]) -> Int { events.count(event => event.block() is not none) }

// Returns a table with a line for each outcome. Its waits are in rounds.
pub fn Comparison.table(self) -> Text {
  headings: List<Text> = ["", "served", "unserved", "mean wait", "99th", "longest", "drive reads"]
  unicode.format_table(
    [headings, @parity.cells("parity"), @copies.cells("copies"), @planned.cells("planned")],
    [:left, :right, :right, :right, :right, :right, :right],
  )
}

fn Outcome.cells(self, name: Str) -> List<Text> {
  [
    name,
    "{@waits.served()}",
    "{@unserved}",
    @waits.mean()?.to_fixed(1) else "-",
    @waits.percentile(99).map(rounds => "{rounds}") else "-",
    @waits.longest().map(rounds => "{rounds}") else "-",
    "{@reads}",
  ]
}
