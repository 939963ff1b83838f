// Chooses which requests a round serves, and their groups. These are steps 1 to 4 of "How a round
// is chosen" in README.md. plan_round lists the steps, and each has a function below it, in order.
part of scheduler

// Takes the requests that a round serves out of the backlog, and puts them in the plan.
fn Scheduler.plan_round(edit self) {
  claim @has_planned_from(old @backlog)
  claim every ticket: Int {
    if (old @backlog).is_oldest_among(ticket, @recoverable) { not @backlog.is_waiting(ticket) }
  }

  claim (@backlog.size < old @backlog.size) == (old self).can_serve()
  claim (old self).can_serve() or @plan.picks.is_empty()
  claim every block: Block { @is_done_with(block) }
  claim @puts_urgent_first(old @backlog) and @serves_oldest_urgent(old @backlog)
  claim never panics
  claim terminates

  // Only proofs have this copy, which the steps' claims compare the backlog with.
  before: ProofOnly<Backlog> = proof_only(@backlog)
  @plan.reset(@working)

  oldest = @backlog.oldest_among(@recoverable) else return
  prove @plan.idle() | plan.readers_of(@plan.picks, oldest.row) == @working

  if @backlog.oldest_urgent_among(@recoverable) is some(urgent) {
    @serve_oldest_urgent(urgent, oldest, before)
  }

  spec start = self

  // One ordinary request chooses early. If the oldest of all still waits, it's that one, and it
  // goes before the other urgent requests, which might leave it only a large group.
  if @backlog.wants(oldest) {
    @serve_oldest_of_all(oldest, before)
    @serve_other_urgent(before)
  } else {
    @serve_other_urgent(before)
    @serve_oldest_ordinary(before)
  }

  @serve_other_ordinary(before)
  proof oldest_urgent_stays_served(before, start, self)
}

// Step 1. The oldest urgent request chooses first, unless its group would leave the oldest of all
// with none. Then those two go the other way round.
fn Scheduler.serve_oldest_urgent(
  edit self,
  urgent: Block,
  oldest: Block,
  before: ProofOnly<Backlog>,
) {
  proved require @has_planned_from(before) and @plan.picks.is_empty()
  proved require @backlog.is_wanted(urgent) and @can_still_serve(urgent)
  proved require @backlog.is_wanted(oldest) and @can_still_serve(oldest)
  claim never panics
  claim @has_planned_from(before) and @follows(old self) and @backlog.size < old @backlog.size
  claim if @backlog.is_wanted(oldest) { @can_still_serve(oldest) }
  claim if @backlog.is_wanted(urgent) {
    @first_pick_shuts_out(urgent) and @plan.picks[0].block == oldest
  }

  claim every block: Block {
    block == urgent
      or block == oldest
      or @backlog.is_wanted(block) == (old @backlog).is_wanted(block)
  }

  group = @choose_group(urgent, @plan.idle()) else panic("a recoverable block has a group")
  if urgent.row == oldest.row or @choose_group(oldest, @plan.idle() & ~group) is not none {
    spec earlier = @plan
    @pick(urgent, group, before)
    proof still_usable(
      @groups.layout.mixes, @backlog.row_counts, earlier, urgent.row, group, @plan, oldest,
    )
  } else {
    @serve_oldest_of_all(oldest, before)
    prove @plan.picks.size == 1 and @plan.busy == @plan.picks[0].group
    proof recovery.fewer_give_less(
      @groups.layout.mixes,
      @backlog.row_counts,
      @plan.idle(),
      @plan.usable_for(urgent.row),
    )
    _ = @try_pick(urgent, before)
  }
}

// Step 2.
fn Scheduler.serve_oldest_of_all(edit self, oldest: Block, before: ProofOnly<Backlog>) {
  proved require @has_planned_from(before)
  proved require @backlog.is_wanted(oldest) and @can_still_serve(oldest)
  claim never panics
  claim @has_planned_from(before) and @follows(old self) and @has_only_served(oldest, old self)
  claim not @backlog.is_wanted(oldest) and @backlog.size < old @backlog.size
  claim @plan.adds_pick_for(old @plan, oldest)

  _ = @try_pick(oldest, before)
}

// Step 3.
inline fn Scheduler.serve_other_urgent(edit self, before: ProofOnly<Backlog>) {
  proved require @has_planned_from(before) and @has_only_served_those_ahead(before)
  proved require every block: Block {
    if @backlog.urgent.is_wanted(block) { before.urgent.is_wanted(block) }
  }

  claim never panics
  claim @has_planned_from(before) and @follows(old self) and @puts_urgent_first(before)
  claim every block: Block { @is_done_in(:urgent, block) }
  claim terminates

  // Most rounds have nothing urgent.
  if @backlog.urgent.wanted_drives == 0 {
    prove every block: Block { not @backlog.urgent.is_wanted(block) }
  } else {
    @serve_lane(:urgent, before)
  }

  proof picks_went_ahead(before, self)
  proof urgent_went_first(before, self)
}

// Step 4 starts with this, if no request chose in step 2.
fn Scheduler.serve_oldest_ordinary(edit self, before: ProofOnly<Backlog>) {
  proved require @has_planned_from(before) and @puts_urgent_first(before)
  claim never panics
  claim @has_planned_from(before) and @follows(old self) and @puts_urgent_first(before)

  oldest = @backlog.ordinary.oldest_among(@recoverable) else return
  _ = @try_pick(oldest.block, before)
  proof urgent_stay_first(before, old self, self)
}

// Step 4.
inline fn Scheduler.serve_other_ordinary(edit self, before: ProofOnly<Backlog>) {
  proved require @has_planned_from(before) and @puts_urgent_first(before)
  claim never panics
  claim @has_planned_from(before) and @follows(old self) and @puts_urgent_first(before)
  claim every block: Block { @is_done_in(:ordinary, block) }
  claim terminates

  @serve_lane(:ordinary, before)
  proof urgent_stay_first(before, old self, self)
}

// Makes the three passes that steps 3 and 4 share, over one kind of request.
fn Scheduler.serve_lane(edit self, urgency: Urgency, before: ProofOnly<Backlog>) {
  proved require @has_planned_from(before)
  claim never panics
  claim @has_planned_from(before) and @follows_in(urgency, old self)
  claim every block: Block { @is_done_in(urgency, block) }
  claim terminates

  @serve_from_own_drives(urgency, before)
  @serve_by_age(urgency, before)
  prove every block: Block { @plan.is_open(block.row) or @is_done_in(urgency, block) }
  @serve_open_rows(urgency, before)
}

// Lets each idle data drive serve its own oldest request, so that other requests' groups only get
// drives that would otherwise sit idle.
fn Scheduler.serve_from_own_drives(edit self, urgency: Urgency, before: ProofOnly<Backlog>) {
  proved require @has_planned_from(before)
  claim never panics
  claim @has_planned_from(before) and @follows_in(urgency, old self)

  for drive in members(@backlog.lane(urgency).wanted_drives & @plan.idle()) {
    invariant every later in 0..max_drives {
      if has_bit(_rest.remaining, later) { has_bit(@backlog.lane(urgency).wanted_drives, later) }
    }

    _ = @try_pick(@backlog.lane(urgency).oldest_on(drive), before)
  }
}

// Gives the remaining drives to the oldest requests. Once they can't serve one block of a drive,
// they can't serve another in that zone or an earlier one without a fetched piece, so those are
// passed over.
fn Scheduler.serve_by_age(edit self, urgency: Urgency, before: ProofOnly<Backlog>) {
  proved require @has_planned_from(before)
  claim never panics
  claim @has_planned_from(before) and @follows_in(urgency, old self)
  claim @has_no_use_for_idle_drives(urgency)
  claim terminates

  var candidates = copy @recoverable
  while @plan.idle() != 0
      and @backlog.lane(urgency).oldest_among(candidates) is some(Place { block, .. }) {
    invariant every other: Block {
      if other.is_in(@backlog.row_counts) and @can_give(@plan.idle(), other) {
        candidates.covers(@backlog.zones.starts, other)
      }
    }

    decreases (candidates.zones_left(@backlog.zones.starts), @backlog.size)

    spec idle = @plan.idle()
    proof recovery.fewer_give_less(
      @groups.layout.mixes,
      @backlog.row_counts,
      idle,
      @plan.usable_for(block.row),
    )
    proof earlier_zones_are_harder(@groups.layout.mixes, @backlog.zones, idle, block)
    if not @try_pick(block, before) { candidates.pass_over(@backlog.zones, block) }
    proof recovery.fewer_give_less(@groups.layout.mixes, @backlog.row_counts, @plan.idle(), idle)
  }

  proof recovery.none_give_nothing(@groups.layout.mixes, @backlog.row_counts)
}

// Serves what was passed over, wherever the pieces that are already fetched make that possible.
fn Scheduler.serve_open_rows(edit self, urgency: Urgency, before: ProofOnly<Backlog>) {
  proved require @has_planned_from(before)
  claim never panics
  claim @has_planned_from(before) and @follows_in(urgency, old self)
  claim every open in (old @plan).open_rows { @is_done_with_row(urgency, open.row) }

  for at in 0..@plan.open_rows.size { @serve_row(@plan.open_rows[at].row, urgency, before) }
}

inline fn Scheduler.serve_row(edit self, row: Int, urgency: Urgency, before: ProofOnly<Backlog>) {
  proved require @has_planned_from(before) and has_row(@backlog.row_counts, row)
  claim @is_done_with_row(urgency, row)
  claim never panics
  claim @has_planned_from(before) and @follows_in(urgency, old self)

  proof recovery.fewer_give_less(
    @groups.layout.mixes,
    @backlog.row_counts,
    @plan.usable_for(row),
    @working,
  )
  for drive in members(@backlog.lane(urgency).wanted_in(row) & @recoverable.drives) {
    invariant every later in 0..max_drives {
      if has_bit(_rest.remaining, later) {
        @backlog.is_wanted(Block { drive: later, row })
          and (old @backlog).is_wanted_as(urgency, Block { drive: later, row })
      }
    }

    invariant every done in 0..max_drives {
      has_bit(_rest.remaining, done) or @is_done_in(urgency, Block { drive: done, row })
    }

    _ = @try_pick(Block { drive, row }, before)
  }
}

// Adds a block to the plan. It returns false, and changes nothing, if no group is left for it.
inline fn Scheduler.try_pick(edit self, block: Block, before: ProofOnly<Backlog>) -> Bool {
  proved require @has_planned_from(before) and @backlog.is_wanted(block)
  claim never panics
  claim @has_planned_from(before) and @follows(old self) and @has_only_served(block, old self)
  claim result == (old self).can_still_serve(block)
  claim if result {
    @backlog.size < old @backlog.size
      and not @backlog.is_wanted(block)
      and @plan.adds_pick_for(old @plan, block)
  }

  claim @backlog.keeps_other_drives_of(old @backlog, block.drive)

  group = @choose_group(block, @plan.idle()) else return false
  @pick(block, group, before)
  true
}

// Moves a block's requests from the backlog to the plan.
inline fn Scheduler.pick(edit self, block: Block, group: DriveSet, before: ProofOnly<Backlog>) {
  proved require @has_planned_from(before) and @backlog.is_wanted(block)
  proved require group & ~@plan.usable_for(block.row) == 0
  proved require gives(@groups.layout.mixes, @backlog.row_counts, group, block)
  claim never panics
  claim @has_planned_from(before) and @follows(old self) and @has_only_served(block, old self)
  claim @backlog.size < old @backlog.size and not @backlog.is_wanted(block)
  claim @backlog.keeps_other_drives_of(old @backlog, block.drive)
  claim @plan.adds_group(old @plan, block.row, group) and @plan.adds_pick_for(old @plan, block)

  spec backlog = @backlog
  spec earlier = @plan
  pick = Pick { block, group, waitlist: @backlog.remove(block) }
  proof one_more_moved(before, @plan.picks, backlog, pick, @backlog)
  is_row_wanted = @backlog.wanted_in(block.row) != 0

  prove group & ~(@plan.idle() | @plan.fetched_in(block.row)) == 0

  // allow(slow-guard): It only searches the open rows for a group that reuses a piece.
  @plan.add(pick, is_row_wanted)
  proof fewer_are_usable(
    @groups.layout.mixes, @backlog.row_counts, earlier, block.row, group, @plan,
  )
  prove are_moved(before, @plan.picks, @backlog)
  prove are_sound(@plan.picks, @groups.layout.mixes, @backlog.row_counts)
  prove tracks_wanted_rows(@plan, @backlog) by {
    still_tracks(earlier, backlog, block.row, @plan, @backlog, is_row_wanted)
  }

  prove every open in @plan.open_rows { has_row(@backlog.row_counts, open.row) }
}

// Returns a group that gives a block, from some idle drives and the fetched pieces of its row.
inline fn Scheduler.choose_group(edit self, block: Block, idle: DriveSet) -> DriveSet? {
  spec mixes = (old @groups).layout.mixes
  spec usable = idle | plan.readers_of(old @plan.picks, block.row)
  proved require block.is_in(@backlog.row_counts) and idle & ~@plan.idle() == 0
  proved require @plan.working == @working and @plan.is_tracking(block.row)
  claim never panics
  claim (result is not none) == @can_give(usable, block)
  claim if result is some(group) {
    group & ~usable == 0 and gives(mixes, @backlog.row_counts, group, block)
  }

  // A data drive that has ended has only zeros here, so its piece is as good as fetched.
  ended = @backlog.zones.ended[@backlog.zones.of(block)]
  proof recovery.giving_is_isolating(mixes, @backlog.row_counts, usable, block)
  fetched = @plan.fetched_in(block.row)
  prove idle | (fetched | ended) == usable | ended
  found = try @groups.choose(block.drive, idle, fetched | ended)
  proof recovery.without_ended(mixes, @backlog.row_counts, found, block.row)
  found & ~ended
}
