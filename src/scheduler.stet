// Decides which requests each round serves, and from which drives. It never touches a block's
// bytes.
import ./backlog { Backlog }
import ./catch_up { Repair, are_allowed, could_repair, misses_only_parity, repairs_drive }
import ./demand { Asked, Block, Urgency, has_row }
import ./drive_set { Drive, DriveSet, first_drives, is_below, max_drives, members, only }
import ./drives { BlockSize, falls_in }
import ./groups { Groups }
import ./lag { Lag }
import ./lane { Place }
import ./layout { Layout }
import ./plan { Pick, Plan, Read }
import ./recovery { can_give, can_give_piece, ended_by, gives }
import ./zones { BlockSet, Zones }

part proofs/scheduler

pub type Scheduler {
  pub readonly groups: Groups,
  pub readonly backlog: Backlog,
  pub readonly lag: Lag,
  pub readonly working: DriveSet,
  pub readonly catching_up: DriveSet = 0,  // A drive that's in neither set has failed.
  pub readonly recoverable: BlockSet,      // The blocks that the working ones can recover.
  pub readonly round: Int = 0,             // The latest round's number. The first is 1.
  pub readonly plan: Plan,                 // What the latest round served.
}
  claim is_below(@working, @groups.layout.mixes.size) and @round >= 0
  claim @backlog.rows.size == @groups.layout.data_drives
  claim @recoverable.fits(@backlog.zones.starts)
  claim every block: Block {
    if block.is_in(@backlog.rows) {
      @recoverable.covers(@backlog.zones.starts, block) == @can_give(@working, block)
    }
  }
  claim @lag.drives() == @groups.layout.mixes.size and misses_only_parity(@lag, @backlog.rows)
  claim @working & @lag.behind == 0 and @catching_up & ~@lag.behind == 0
  claim every asked in @backlog.asked { 1 <= asked.first_round <= @round + 1 }

// There's an item of rows for each data drive, which says how many blocks it has.
pub fn Scheduler.new(layout: Layout, rows: [Size]) -> Scheduler {
  require rows.size == layout.data_drives
  claim identical(result.groups.layout, layout) and result.backlog.rows == rows
  claim result.backlog.asked.is_empty() and result.backlog.size == 0 and result.round == 0
  claim every drive: Drive { has_bit(result.working, drive) == (drive < layout.drives()) }
  claim result.lag.behind == 0

  working = first_drives(layout.drives())
  backlog = Backlog.new(rows)
  var groups = Groups.new(layout)
  recoverable = recoverable_blocks(edit groups, backlog.zones, working)
  lag = Lag.new(layout.drives())
  Scheduler { groups, backlog, lag, working, recoverable, plan: Plan.new(working) }
}

// Adds a request, and returns its ticket.
pub inline fn Scheduler.request(edit self, block: Block, urgency: Urgency = :ordinary) -> Int {
  proved require block.is_in(@backlog.rows)
  claim result == old @backlog.asked.size and @backlog.size == old @backlog.size + 1
  claim @backlog.asked == old @backlog.asked + [Asked { block, first_round: @round + 1, urgency }]
  claim every ticket: Int {
    @backlog.is_waiting(ticket) == ((old @backlog).is_waiting(ticket) or ticket == result)
  }

  @backlog.add(block, round_after(@round), urgency)
}

// Notes a publish of a data drive's bytes from start up to, but not including, end.
pub fn Scheduler.publish(edit self, drive: Drive, start: Size, end: Size, block_size: BlockSize) {
  proved require drive < @backlog.rows.size and start <= end
  claim @backlog.rows
    == if start == end {
      old @backlog.rows
    } else {
      (old @backlog.rows).with_item_at(
        drive,
        max((old @backlog.rows)[drive], end.ceil_div(block_size)),
      )
    }

  claim every block: Block {
    identical(@backlog.demand_for(block), (old @backlog).demand_for(block))
  }

  claim every other: Int {
    every row: Int {
      @lag.has_missed(other, row)
        == ((old @lag).has_missed(other, row)
          or (@would_miss(other, drive) and falls_in(start, end, row, block_size)))
    }
  }

  claim never panics

  if start == end { return }
  (first_row, end_row) = (start / block_size, end.ceil_div(block_size))
  if end_row > @backlog.rows[drive] {
    @backlog.grow(drive, end_row)
    @recoverable = recoverable_blocks(edit @groups, @backlog.zones, @working)
  }

  prove every row: Int {
    falls_in(start, end, row, block_size) == (first_row <= row < end_row)
  }

  prove every row in first_row..end_row { has_row(@backlog.rows, row) }
  mixes = @groups.layout.mixes
  for parity in @groups.layout.data_drives..mixes.size {
    invariant @lag.drives() == mixes.size
      and @working & @lag.behind == 0
      and @catching_up & ~@lag.behind == 0
    invariant every other: Int {
      every row: Int {
        @lag.has_missed(other, row)
          == ((old @lag).has_missed(other, row)
            or (other < parity and @would_miss(other, drive) and first_row <= row < end_row))
      }
    }

    if drive_set.has(mixes[parity], drive) and not drive_set.has(@working, parity) {
      @lag.miss(parity, first_row, end_row)
    }
  }
}

pub fn Scheduler.fail_drive(edit self, drive: Drive) {
  proved require drive < @groups.layout.mixes.size
  claim @working == old @working & ~(u64(1) << drive)
  claim @catching_up == old @catching_up & ~(u64(1) << drive)

  @catching_up &= ~only(drive)
  @set_working(drive, false)
}

pub fn Scheduler.restore_drive(edit self, drive: Drive) {
  proved require drive < @groups.layout.mixes.size
  claim @working == old @working | ((u64(1) << drive) & ~@lag.behind)
  claim @catching_up == old @catching_up | ((u64(1) << drive) & @lag.behind)

  if drive_set.has(@lag.behind, drive) {
    @catching_up |= only(drive)
  } else {
    @set_working(drive, true)
  }
}

pub fn Scheduler.failed(self) -> DriveSet { ~(@working | @catching_up) }

fn Scheduler.set_working(edit self, drive: Drive, is_working: Bool) {
  proved require drive < @groups.layout.mixes.size
  proved require not (is_working and has_bit(@lag.behind, drive))
  claim @working
    == if is_working { old @working | (u64(1) << drive) } else { old @working & ~(u64(1) << drive) }

  @working = if is_working { @working | only(drive) } else { @working & ~only(drive) }
  @recoverable = recoverable_blocks(edit @groups, @backlog.zones, @working)
}

// Finds the first zone in which each data drive can be recovered. Unless too many drives have
// failed, that's zone 0 for all of them.
fn recoverable_blocks(edit groups: Groups, zones: Zones, working: DriveSet) -> BlockSet {
  spec mixes = (old groups).layout.mixes
  proved require is_below(working, mixes.size) and zones.rows.size == groups.layout.data_drives
  claim result.fits(zones.starts)
  claim every block: Block {
    if block.is_in(zones.rows) {
      result.covers(zones.starts, block) == can_give(mixes, zones.rows, working, block)
    }
  }

  var found = BlockSet { drives: 0 }
  for zone, ended in zones.ended {
    invariant every block: Block {
      if block.is_in(zones.rows)
          and (has_bit(found.drives, block.drive)
            or (zones.starts.get(zone) else Int.max_value()) > block.row) {
        found.covers(zones.starts, block) == can_give(mixes, zones.rows, working, block)
      }
    }

    missing = first_drives(groups.layout.data_drives) & ~ended & ~found.drives
    if missing == 0 { break }
    regained = missing & groups.recoverable(working | ended)
    proof zone_is_recovered(mixes, zones, working, zone)
    spec earlier = found
    for drive in members(regained) {
      invariant found.drives == earlier.drives and _rest.remaining & ~regained == 0
      invariant every each, first in found.first_zones {
        first
          == if has_bit(regained, each) and not has_bit(_rest.remaining, each) {
            zone
          } else {
            earlier.first_zones[each]
          }
      }

      found.first_zones[drive] = zone
    }

    found.drives |= regained
  }

  found
}

pub fn Scheduler.waiting(self) -> Size { @backlog.size }

// Whether the next round would serve a request or catch up a row.
pub fn Scheduler.has_work(self) -> Bool {
  claim result == (@can_serve() or @can_catch_up_any())
  claim never panics

  @can_serve()
    or catch_up.can_repair_any(@groups.layout, @backlog.rows, @lag, @catching_up, @working)
}

// Whether the next round would serve a request.
pub fn Scheduler.can_serve(self) -> Bool {
  claim result == any ticket: Int { @backlog.is_waiting_for(ticket, @recoverable) }
  claim never panics

  oldest = @backlog.oldest_among(@recoverable) else return false
  prove @backlog.demand_for(oldest) is some(demand)
    and @backlog.is_waiting_for(demand.first.ticket, @recoverable)
  true
}

// Returns how many drives the latest round read for its requests.
pub fn Scheduler.read_count(self) -> Int { @plan.busy.count_ones() }

// Plans the next round's requests, and takes them out of the backlog. end_round has to follow.
pub inline fn Scheduler.next_round(edit self) {
  claim @working == old @working and @round == old @round + 1

  @round = round_after(@round)
  @plan_round()
}

// This is apart from counting the round, so that it can claim never to panic.
fn Scheduler.plan_round(edit self) {
  claim @has_planned_from(old @backlog)
  claim every ticket: Int {
    if (old @backlog).is_oldest_among(ticket, @recoverable) { not @backlog.is_waiting(ticket) }
  }

  claim (@backlog.size < old @backlog.size) == (old self).can_serve()
  claim (old self).can_serve() or @plan.picks.is_empty()
  claim every block: Block { @is_done_with(block) }
  claim @puts_urgent_first(old @backlog) and @serves_oldest_urgent(old @backlog)
  claim never panics
  claim terminates

  // Only proofs have this copy, which the steps' claims compare the backlog with.
  before: ProofOnly<Backlog> = proof_only(@backlog)
  @plan.reset(@working)

  oldest = @backlog.oldest_among(@recoverable) else return
  prove @plan.idle() | plan.readers_of(@plan.picks, oldest.row) == @working
  @serve_both_kinds(oldest, before)
}

// Gives what the round's requests have left to the drives that are catching up, and puts those that
// finish back to work. It's given the plan's reads, and adds its own.
pub fn Scheduler.end_round(edit self, edit reads: List<Read>) -> List<Repair> {
  spec before = old self
  proved require are_allowed(reads, @backlog.rows, @working)
  claim are_allowed(reads, @backlog.rows, before.working) and plan.extends(reads, old reads)
  claim catch_up.are_in_order(result) and every repair in result { before.allows(repair, reads) }
  claim if result.is_empty() { reads == old reads }
  claim if (old reads).is_empty() { result.is_empty() == not before.can_catch_up_any() }
  claim every drive in 0..max_drives {
    repairs_drive(result, drive) or not before.could_repair(drive, reads)
  }

  claim @has_caught_up(before, result)
  claim never panics
  claim terminates

  repairs =
    catch_up.choose_repairs(@groups.layout, @backlog.rows, @lag, @catching_up, @working, edit reads)
  prove every repair in repairs {
    before.allows(repair, reads) and before.can_catch_up(repair.drive)
  }

  prove repairs.is_empty() or before.can_catch_up(repairs[0].drive)
  prove every drive in 0..max_drives {
    if reads.is_empty() and before.can_catch_up(drive) { before.could_repair(drive, reads) }
  }

  for done, Repair { drive, .. } in repairs {
    invariant every later in done..repairs.size {
      has_bit(@catching_up, repairs[later].drive)
        and @lag.next_row(repairs[later].drive) == repairs[later].row
    }

    @mark_caught_up(drive)
  }

  repairs
}

fn Scheduler.mark_caught_up(edit self, drive: Drive) {
  proved require has_bit(@catching_up, drive)
  claim @failed() == (old self).failed() and @lag.total() == (old @lag).total() - 1
  claim every other: Drive {
    other == drive
      or (has_bit(@catching_up, other) == has_bit(old @catching_up, other)
        and @lag.next_row(other) == (old @lag).next_row(other))
  }

  claim every other: Int {
    every row: Int {
      @lag.has_missed(other, row)
        == ((old @lag).has_missed(other, row)
          and not (other == drive and row == (old @lag).next_row(drive)))
    }
  }

  claim never panics

  @lag.catch_up(drive)
  if not drive_set.has(@lag.behind, drive) {
    @catching_up &= ~only(drive)
    @set_working(drive, true)
  }
}

// Ends a round, for a caller that only needs to know how many drives it read. Most rounds have
// nothing to catch up, and then the reads needn't be listed.
pub inline fn Scheduler.end_round_and_count_reads(edit self) -> Int {
  proved require @plan.working == @working and are_stored(@plan.picks, @backlog.rows)
  claim 0 <= result <= max_drives
  claim @lag.total()
    <= (old @lag).total() - Int(@plan.picks.is_empty() and (old self).can_catch_up_any())
  claim never panics
  claim terminates

  if @catching_up == 0 { return @read_count() }
  var reads = @plan.reads()
  prove reads.is_empty() or reads[0].is_for(@plan.picks)
  _ = @end_round(edit reads)
  proof plan.no_more_reads_than_drives(reads)
  reads.size
}

// This panics if an Int can't count the rounds, which would take centuries.
inline fn round_after(round: Int) -> Int { round + 1 }

// Chooses a round's groups, given the block of the oldest recoverable request.
fn Scheduler.serve_both_kinds(edit self, oldest: Block, before: ProofOnly<Backlog>) {
  proved require @has_planned_from(before)
    and identical(@backlog, before)
    and @plan.picks.is_empty()
  proved require before.has_oldest_among(oldest, @recoverable) and @can_still_serve(oldest)
  claim never panics
  claim @has_planned_from(before) and not @backlog.is_wanted(oldest) and @backlog.size < before.size
  claim every block: Block { @is_done_with(block) }
  claim @puts_urgent_first(before) and @serves_oldest_urgent(before)
  claim terminates

  if @backlog.oldest_urgent_among(@recoverable) is some(first) {
    @serve_first_urgent(first, oldest, before)
  }

  spec start = self

  // If the other urgent requests went first, they might leave the oldest only a large group.
  is_oldest_next = @backlog.wants(oldest)
  @serve_block(oldest, before)
  prove @has_only_served_those_ahead(before)

  @serve_urgent(before)
  spec halfway = self
  proof picks_went_ahead(before, halfway)

  @serve_ordinary(is_oldest_next, before)
  prove every block: Block { @is_done_with(block) }
  proof urgent_went_first(before, halfway, self)
  proof oldest_urgent_stays_served(before, start, self)
}

// Starts a round with the oldest urgent request, unless its group would leave the oldest of all
// with none. Then those two go the other way round.
fn Scheduler.serve_first_urgent(
  edit self,
  first: Block,
  oldest: Block,
  before: ProofOnly<Backlog>,
) {
  proved require @has_planned_from(before) and @plan.picks.is_empty()
  proved require @backlog.is_wanted(first) and @can_still_serve(first)
  proved require @backlog.is_wanted(oldest) and @can_still_serve(oldest)
  claim never panics
  claim @has_planned_from(before) and @follows(old self) and @backlog.size < old @backlog.size
  claim if @backlog.is_wanted(oldest) { @can_still_serve(oldest) }
  claim if @backlog.is_wanted(first) {
    @first_pick_shuts_out(first) and @plan.picks[0].block == oldest
  }

  claim every block: Block {
    block == first
      or block == oldest
      or @backlog.is_wanted(block) == (old @backlog).is_wanted(block)
  }

  group = @choose_group(first, @plan.idle()) else panic("a recoverable block has a group")
  if first.row == oldest.row or @choose_group(oldest, @plan.idle() & ~group) is not none {
    spec earlier = @plan
    @serve(first, group, before)
    proof still_usable(
      @groups.layout.mixes, @backlog.rows, earlier, first.row, group, @plan, oldest,
    )
  } else {
    @serve_block(oldest, before)
    prove @plan.picks.size == 1 and @plan.busy == @plan.picks[0].group
    proof recovery.fewer_give_less(
      @groups.layout.mixes,
      @backlog.rows,
      @plan.idle(),
      @plan.usable_for(first.row),
    )
    @serve_block(first, before)
  }
}

inline fn Scheduler.serve_urgent(edit self, before: ProofOnly<Backlog>) {
  proved require @has_planned_from(before)
  claim never panics
  claim @has_planned_from(before) and @follows_in(:urgent, old self)
  claim every block: Block { @is_done_in(:urgent, block) }
  claim terminates

  // Most rounds have nothing urgent.
  if @backlog.urgent.wanted_drives == 0 {
    prove every block: Block { not @backlog.urgent.is_wanted(block) }
  } else {
    @serve_others(:urgent, before)
  }
}

// The oldest of the ordinary requests chooses first, unless one of them has had that turn already.
inline fn Scheduler.serve_ordinary(edit self, has_one_chosen: Bool, before: ProofOnly<Backlog>) {
  proved require @has_planned_from(before)
  claim never panics
  claim @has_planned_from(before) and @follows(old self)
  claim every block: Block { @is_done_in(:ordinary, block) }
  claim terminates

  if not has_one_chosen and @backlog.ordinary.oldest_among(@recoverable) is some(first) {
    @serve_block(first.block, before)
  }

  @serve_others(:ordinary, before)
}

// Serves one kind of request from the drives and the fetched pieces that are left.
fn Scheduler.serve_others(edit self, urgency: Urgency, before: ProofOnly<Backlog>) {
  proved require @has_planned_from(before)
  claim never panics
  claim @has_planned_from(before) and @follows_in(urgency, old self)
  claim every block: Block { @is_done_in(urgency, block) }
  claim terminates

  @serve_from_own_drives(urgency, before)
  @serve_by_age(urgency, before)
  prove every block: Block { @plan.is_open(block.row) or @is_done_in(urgency, block) }
  @serve_open_rows(urgency, before)
}

// Lets each idle data drive serve its own oldest request, so that other requests' groups only get
// drives that would otherwise sit idle.
fn Scheduler.serve_from_own_drives(edit self, urgency: Urgency, before: ProofOnly<Backlog>) {
  proved require @has_planned_from(before)
  claim never panics
  claim @has_planned_from(before) and @follows_in(urgency, old self)

  for drive in members(@backlog.lane(urgency).wanted_drives & @plan.idle()) {
    invariant every later in 0..max_drives {
      if has_bit(_rest.remaining, later) { has_bit(@backlog.lane(urgency).wanted_drives, later) }
    }

    _ = @try_serve(@backlog.lane(urgency).oldest_on(drive), before)
  }
}

// Gives the remaining drives to the oldest requests. Once they can't serve one block of a drive,
// they can't serve another in that zone or an earlier one without a fetched piece, so those are
// passed over.
fn Scheduler.serve_by_age(edit self, urgency: Urgency, before: ProofOnly<Backlog>) {
  proved require @has_planned_from(before)
  claim never panics
  claim @has_planned_from(before) and @follows_in(urgency, old self)
  claim @has_no_use_for_idle_drives(urgency)
  claim terminates

  var candidates = copy @recoverable
  while @plan.idle() != 0
      and @backlog.lane(urgency).oldest_among(candidates) is some(Place { block, .. }) {
    invariant every other: Block {
      if other.is_in(@backlog.rows) and @can_give(@plan.idle(), other) {
        candidates.covers(@backlog.zones.starts, other)
      }
    }

    decreases (candidates.zones_left(@backlog.zones.starts), @backlog.size)

    spec idle = @plan.idle()
    proof recovery.fewer_give_less(
      @groups.layout.mixes,
      @backlog.rows,
      idle,
      @plan.usable_for(block.row),
    )
    proof earlier_zones_are_harder(@groups.layout.mixes, @backlog.zones, idle, block)
    if not @try_serve(block, before) { candidates.pass_over(@backlog.zones, block) }
    proof recovery.fewer_give_less(@groups.layout.mixes, @backlog.rows, @plan.idle(), idle)
  }

  proof recovery.none_give_nothing(@groups.layout.mixes, @backlog.rows)
}

// Serves what was passed over, wherever the pieces that are already fetched make that possible.
fn Scheduler.serve_open_rows(edit self, urgency: Urgency, before: ProofOnly<Backlog>) {
  proved require @has_planned_from(before)
  claim never panics
  claim @has_planned_from(before) and @follows_in(urgency, old self)
  claim every open in (old @plan).open_rows { @is_done_with_row(urgency, open.row) }

  for at in 0..@plan.open_rows.size { @serve_row(@plan.open_rows[at].row, urgency, before) }
}

inline fn Scheduler.serve_row(edit self, row: Int, urgency: Urgency, before: ProofOnly<Backlog>) {
  proved require @has_planned_from(before) and has_row(@backlog.rows, row)
  claim @is_done_with_row(urgency, row)
  claim never panics
  claim @has_planned_from(before) and @follows_in(urgency, old self)

  proof recovery.fewer_give_less(
    @groups.layout.mixes,
    @backlog.rows,
    @plan.usable_for(row),
    @working,
  )
  for drive in members(@backlog.lane(urgency).wanted_in(row) & @recoverable.drives) {
    invariant every later in 0..max_drives {
      if has_bit(_rest.remaining, later) {
        @backlog.is_wanted(Block { drive: later, row })
          and (old @backlog).is_wanted_as(urgency, Block { drive: later, row })
      }
    }

    invariant every done in 0..max_drives {
      has_bit(_rest.remaining, done) or @is_done_in(urgency, Block { drive: done, row })
    }

    _ = @try_serve(Block { drive, row }, before)
  }
}

// Serves a block, if it's still wanted and this round has a group left for it.
fn Scheduler.serve_block(edit self, block: Block, before: ProofOnly<Backlog>) {
  proved require @has_planned_from(before) and block.is_in(@backlog.rows)
  claim never panics
  claim @has_planned_from(before) and @follows(old self) and @has_only_served(block, old self)
  claim @is_done_with(block)
  claim if (old @backlog).is_wanted(block) and (old self).can_still_serve(block) {
    not @backlog.is_wanted(block)
      and @backlog.size < old @backlog.size
      and @plan.adds_pick_for(old @plan, block)
  }

  if @backlog.wants(block) { _ = @try_serve(block, before) }
}

// Returns false, and changes nothing, if this round has no group left for the block.
inline fn Scheduler.try_serve(edit self, block: Block, before: ProofOnly<Backlog>) -> Bool {
  proved require @has_planned_from(before) and @backlog.is_wanted(block)
  claim never panics
  claim @has_planned_from(before) and @follows(old self) and @has_only_served(block, old self)
  claim result == (old self).can_still_serve(block)
  claim if result {
    @backlog.size < old @backlog.size
      and not @backlog.is_wanted(block)
      and @plan.adds_pick_for(old @plan, block)
  }

  claim @backlog.keeps_other_drives_of(old @backlog, block.drive)

  group = @choose_group(block, @plan.idle()) else return false
  @serve(block, group, before)
  true
}

// Moves a block's requests from the backlog to the plan.
inline fn Scheduler.serve(edit self, block: Block, group: DriveSet, before: ProofOnly<Backlog>) {
  proved require @has_planned_from(before) and @backlog.is_wanted(block)
  proved require group & ~@plan.usable_for(block.row) == 0
  proved require gives(@groups.layout.mixes, @backlog.rows, group, block)
  claim never panics
  claim @has_planned_from(before) and @follows(old self) and @has_only_served(block, old self)
  claim @backlog.size < old @backlog.size and not @backlog.is_wanted(block)
  claim @backlog.keeps_other_drives_of(old @backlog, block.drive)
  claim @plan.adds_group(old @plan, block.row, group) and @plan.adds_pick_for(old @plan, block)

  spec backlog = @backlog
  spec earlier = @plan
  pick = Pick { block, group, demand: @backlog.remove(block) }
  proof one_more_moved(before, @plan.picks, backlog, pick, @backlog)
  is_row_wanted = @backlog.wanted_in(block.row) != 0

  prove group & ~(@plan.idle() | @plan.fetched_in(block.row)) == 0

  // allow(slow-guard): It only searches the open rows for a group that reuses a piece.
  @plan.add(pick, is_row_wanted)
  proof fewer_are_usable(@groups.layout.mixes, @backlog.rows, earlier, block.row, group, @plan)
  prove are_moved(before, @plan.picks, @backlog)
  prove are_sound(@plan.picks, @groups.layout.mixes, @backlog.rows)
  prove tracks_wanted_rows(@plan, @backlog) by {
    still_tracks(earlier, backlog, block.row, @plan, @backlog, is_row_wanted)
  }

  prove every open in @plan.open_rows { has_row(@backlog.rows, open.row) }
}

// Returns a group that gives a block, from some idle drives and the fetched pieces of its row.
inline fn Scheduler.choose_group(edit self, block: Block, idle: DriveSet) -> DriveSet? {
  spec mixes = (old @groups).layout.mixes
  spec usable = idle | plan.readers_of(old @plan.picks, block.row)
  proved require block.is_in(@backlog.rows) and idle & ~@plan.idle() == 0
  proved require @plan.working == @working and @plan.is_tracking(block.row)
  claim never panics
  claim (result is not none) == @can_give(usable, block)
  claim if result is some(group) {
    group & ~usable == 0 and gives(mixes, @backlog.rows, group, block)
  }

  // A data drive that has ended has only zeros here, so its piece is as good as fetched.
  ended = @backlog.zones.ended[@backlog.zones.of(block)]
  proof recovery.ended_are_free(mixes, @backlog.rows, usable, block)
  fetched = @plan.fetched_in(block.row)
  prove idle | (fetched | ended) == usable | ended
  found = try @groups.choose(block.drive, idle, fetched | ended)
  proof recovery.without_ended(mixes, @backlog.rows, found, block)
  found & ~ended
}

// Whether the round so far is sound, if it started with this backlog.
pub spec fn Scheduler.has_planned_from(self, before: Backlog) -> Bool {
  @plan.working == @working
    and are_moved(before, @plan.picks, @backlog)
    and are_sound(@plan.picks, @groups.layout.mixes, @backlog.rows)
    and tracks_wanted_rows(@plan, @backlog)
    and every open in @plan.open_rows { has_row(@backlog.rows, open.row) }
}

pub spec fn are_sound(picks: [Pick], mixes: [DriveSet], rows: [Size]) -> Bool {
  every pick in picks { gives(mixes, rows, pick.group, pick.block) }
}

// Whether the picks hold exactly the demands that have left a backlog, each once.
pub spec fn are_moved(before: Backlog, picks: [Pick], after: Backlog) -> Bool {
  opaque
  before.has_demands_of(picks)
    and before.size == after.size + picks.sum(pick => pick.demand.size())
    and (every pick in picks { not after.is_wanted(pick.block) })
    and every block: Block {
      identical(after.demand_for(block), before.demand_for(block))
        or any pick in picks { pick.block == block }
    }
}

pub spec fn Scheduler.can_give(self, drives: DriveSet, block: Block) -> Bool {
  can_give(@groups.layout.mixes, @backlog.rows, drives, block)
}

// Whether the idle drives and the pieces that are fetched can recover a block.
pub spec fn Scheduler.can_still_serve(self, block: Block) -> Bool {
  @can_give(@plan.usable_for(block.row), block)
}

pub spec fn Scheduler.is_done_with(self, block: Block) -> Bool {
  not (@backlog.is_wanted(block) and @can_still_serve(block))
}

// Whether each group for an urgent block that still waits collides with a pick that goes ahead.
pub spec fn Scheduler.puts_urgent_first(self, before: Backlog) -> Bool {
  opaque
  every block: Block {
    every group: DriveSet {
      if @backlog.urgent.is_wanted(block)
          and gives(@groups.layout.mixes, @backlog.rows, group, block)
          and group & ~@working == 0 {
        any pick in @plan.picks {
          pick.block.row != block.row
            and pick.group & group != 0
            and before.goes_ahead(pick.block, @recoverable)
        }
      }
    }
  }
}

// Whether the oldest urgent request is served, unless the oldest request of all left it no group.
pub spec fn Scheduler.serves_oldest_urgent(self, before: Backlog) -> Bool {
  opaque
  every ticket: Int {
    if before.is_oldest_urgent_among(ticket, @recoverable)
        and @backlog.is_wanted(before.asked[ticket].block) {
      @first_pick_shuts_out(before.asked[ticket].block)
        and before.has_oldest_among(@plan.picks[0].block, @recoverable)
    }
  }
}

pub spec fn Scheduler.first_pick_shuts_out(self, block: Block) -> Bool {
  not @plan.picks.is_empty() and not @can_give(@working & ~@plan.picks[0].group, block)
}

pub spec fn are_stored(picks: [Pick], rows: [Size]) -> Bool {
  every pick in picks { has_row(rows, pick.block.row) }
}

// The requests that wait, and the rows that are missed.
pub spec fn Scheduler.work_left(self) -> Int {
  claim result >= @backlog.size

  @backlog.size + @lag.total()
}

// Whether a drive would miss a publish to a data drive.
pub spec fn Scheduler.would_miss(self, drive: Int, data_drive: Int) -> Bool {
  drive >= @groups.layout.data_drives
    and @groups.layout.includes(drive, data_drive)
    and not has_bit(@working, drive)
}

// Whether a drive is catching up, and any XOR of the working drives gives its lowest missed row.
pub spec fn Scheduler.can_catch_up(self, drive: Int) -> Bool {
  has_bit(@catching_up, drive)
    and can_give_piece(@groups.layout.mixes, @backlog.rows, @working, drive, @lag.next_row(drive))
}

pub spec fn Scheduler.can_catch_up_any(self) -> Bool {
  any drive in 0..max_drives { @can_catch_up(drive) }
}

// The same, but without the drives that read another row.
pub spec fn Scheduler.could_repair(self, drive: Int, reads: [Read]) -> Bool {
  has_bit(@catching_up, drive)
    and could_repair(
      @groups.layout.mixes,
      @backlog.rows,
      @working,
      reads,
      drive,
      @lag.next_row(drive),
    )
}

pub spec fn Scheduler.allows(self, repair: Repair, reads: [Read]) -> Bool {
  has_bit(@catching_up, repair.drive)
    and @lag.is_lowest_missed(repair.drive, repair.row)
    and repair.drive >= @backlog.rows.size
    and has_row(@backlog.rows, repair.row)
    and repair.is_made_from(reads, @groups.layout.mixes, @backlog.rows, @working)
}

// Whether just these rows have stopped being missed, and no drive has failed or been restored.
pub spec fn Scheduler.has_caught_up(self, before: Scheduler, repairs: [Repair]) -> Bool {
  @failed() == before.failed()
    and @lag.total() == before.lag.total() - repairs.size
    and every drive: Int {
      every row: Int {
        @lag.has_missed(drive, row)
          == (before.lag.has_missed(drive, row)
            and not any repair in repairs { repair.drive == drive and repair.row == row })
      }
    }
}
