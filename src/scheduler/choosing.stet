// Chooses which requests a round serves, and their groups. These are steps 1 to 4 of "How a round
// is chosen" in README.md.
part of scheduler

// This is apart from counting the round, so that it can claim never to panic.
fn Scheduler.plan_round(edit self) {
  claim @has_planned_from(old @backlog)
  claim every ticket: Int {
    if (old @backlog).is_oldest_among(ticket, @recoverable) { not @backlog.is_waiting(ticket) }
  }

  claim (@backlog.size < old @backlog.size) == (old self).can_serve()
  claim (old self).can_serve() or @plan.picks.is_empty()
  claim every block: Block { @is_done_with(block) }
  claim @puts_urgent_first(old @backlog) and @serves_oldest_urgent(old @backlog)
  claim never panics
  claim terminates

  // Only proofs have this copy, which the steps' claims compare the backlog with.
  before: ProofOnly<Backlog> = proof_only(@backlog)
  @plan.reset(@working)

  oldest = @backlog.oldest_among(@recoverable) else return
  prove @plan.idle() | plan.readers_of(@plan.picks, oldest.row) == @working
  @serve_both_kinds(oldest, before)
}

// Chooses a round's groups, given the block of the oldest recoverable request.
fn Scheduler.serve_both_kinds(edit self, oldest: Block, before: ProofOnly<Backlog>) {
  proved require @has_planned_from(before)
    and identical(@backlog, before)
    and @plan.picks.is_empty()
  proved require before.has_oldest_among(oldest, @recoverable) and @can_still_serve(oldest)
  claim never panics
  claim @has_planned_from(before) and not @backlog.is_wanted(oldest) and @backlog.size < before.size
  claim every block: Block { @is_done_with(block) }
  claim @puts_urgent_first(before) and @serves_oldest_urgent(before)
  claim terminates

  if @backlog.oldest_urgent_among(@recoverable) is some(first) {
    @serve_first_urgent(first, oldest, before)
  }

  spec start = self

  // If the other urgent requests went first, they might leave the oldest only a large group.
  is_oldest_next = @backlog.wants(oldest)
  @serve_block(oldest, before)
  prove @has_only_served_those_ahead(before)

  @serve_urgent(before)
  spec halfway = self
  proof picks_went_ahead(before, halfway)

  @serve_ordinary(is_oldest_next, before)
  prove every block: Block { @is_done_with(block) }
  proof urgent_went_first(before, halfway, self)
  proof oldest_urgent_stays_served(before, start, self)
}

// Starts a round with the oldest urgent request, unless its group would leave the oldest of all
// with none. Then those two go the other way round.
fn Scheduler.serve_first_urgent(
  edit self,
  first: Block,
  oldest: Block,
  before: ProofOnly<Backlog>,
) {
  proved require @has_planned_from(before) and @plan.picks.is_empty()
  proved require @backlog.is_wanted(first) and @can_still_serve(first)
  proved require @backlog.is_wanted(oldest) and @can_still_serve(oldest)
  claim never panics
  claim @has_planned_from(before) and @follows(old self) and @backlog.size < old @backlog.size
  claim if @backlog.is_wanted(oldest) { @can_still_serve(oldest) }
  claim if @backlog.is_wanted(first) {
    @first_pick_shuts_out(first) and @plan.picks[0].block == oldest
  }

  claim every block: Block {
    block == first
      or block == oldest
      or @backlog.is_wanted(block) == (old @backlog).is_wanted(block)
  }

  group = @choose_group(first, @plan.idle()) else panic("a recoverable block has a group")
  if first.row == oldest.row or @choose_group(oldest, @plan.idle() & ~group) is not none {
    spec earlier = @plan
    @serve(first, group, before)
    proof still_usable(
      @groups.layout.mixes, @backlog.rows, earlier, first.row, group, @plan, oldest,
    )
  } else {
    @serve_block(oldest, before)
    prove @plan.picks.size == 1 and @plan.busy == @plan.picks[0].group
    proof recovery.fewer_give_less(
      @groups.layout.mixes,
      @backlog.rows,
      @plan.idle(),
      @plan.usable_for(first.row),
    )
    @serve_block(first, before)
  }
}

inline fn Scheduler.serve_urgent(edit self, before: ProofOnly<Backlog>) {
  proved require @has_planned_from(before)
  claim never panics
  claim @has_planned_from(before) and @follows_in(:urgent, old self)
  claim every block: Block { @is_done_in(:urgent, block) }
  claim terminates

  // Most rounds have nothing urgent.
  if @backlog.urgent.wanted_drives == 0 {
    prove every block: Block { not @backlog.urgent.is_wanted(block) }
  } else {
    @serve_others(:urgent, before)
  }
}

// The oldest of the ordinary requests chooses first, unless one of them has had that turn already.
inline fn Scheduler.serve_ordinary(edit self, has_one_chosen: Bool, before: ProofOnly<Backlog>) {
  proved require @has_planned_from(before)
  claim never panics
  claim @has_planned_from(before) and @follows(old self)
  claim every block: Block { @is_done_in(:ordinary, block) }
  claim terminates

  if not has_one_chosen and @backlog.ordinary.oldest_among(@recoverable) is some(first) {
    @serve_block(first.block, before)
  }

  @serve_others(:ordinary, before)
}

// Serves one kind of request from the drives and the fetched pieces that are left.
fn Scheduler.serve_others(edit self, urgency: Urgency, before: ProofOnly<Backlog>) {
  proved require @has_planned_from(before)
  claim never panics
  claim @has_planned_from(before) and @follows_in(urgency, old self)
  claim every block: Block { @is_done_in(urgency, block) }
  claim terminates

  @serve_from_own_drives(urgency, before)
  @serve_by_age(urgency, before)
  prove every block: Block { @plan.is_open(block.row) or @is_done_in(urgency, block) }
  @serve_open_rows(urgency, before)
}

// Lets each idle data drive serve its own oldest request, so that other requests' groups only get
// drives that would otherwise sit idle.
fn Scheduler.serve_from_own_drives(edit self, urgency: Urgency, before: ProofOnly<Backlog>) {
  proved require @has_planned_from(before)
  claim never panics
  claim @has_planned_from(before) and @follows_in(urgency, old self)

  for drive in members(@backlog.lane(urgency).wanted_drives & @plan.idle()) {
    invariant every later in 0..max_drives {
      if has_bit(_rest.remaining, later) { has_bit(@backlog.lane(urgency).wanted_drives, later) }
    }

    _ = @try_serve(@backlog.lane(urgency).oldest_on(drive), before)
  }
}

// Gives the remaining drives to the oldest requests. Once they can't serve one block of a drive,
// they can't serve another in that zone or an earlier one without a fetched piece, so those are
// passed over.
fn Scheduler.serve_by_age(edit self, urgency: Urgency, before: ProofOnly<Backlog>) {
  proved require @has_planned_from(before)
  claim never panics
  claim @has_planned_from(before) and @follows_in(urgency, old self)
  claim @has_no_use_for_idle_drives(urgency)
  claim terminates

  var candidates = copy @recoverable
  while @plan.idle() != 0
      and @backlog.lane(urgency).oldest_among(candidates) is some(Place { block, .. }) {
    invariant every other: Block {
      if other.is_in(@backlog.rows) and @can_give(@plan.idle(), other) {
        candidates.covers(@backlog.zones.starts, other)
      }
    }

    decreases (candidates.zones_left(@backlog.zones.starts), @backlog.size)

    spec idle = @plan.idle()
    proof recovery.fewer_give_less(
      @groups.layout.mixes,
      @backlog.rows,
      idle,
      @plan.usable_for(block.row),
    )
    proof earlier_zones_are_harder(@groups.layout.mixes, @backlog.zones, idle, block)
    if not @try_serve(block, before) { candidates.pass_over(@backlog.zones, block) }
    proof recovery.fewer_give_less(@groups.layout.mixes, @backlog.rows, @plan.idle(), idle)
  }

  proof recovery.none_give_nothing(@groups.layout.mixes, @backlog.rows)
}

// Serves what was passed over, wherever the pieces that are already fetched make that possible.
fn Scheduler.serve_open_rows(edit self, urgency: Urgency, before: ProofOnly<Backlog>) {
  proved require @has_planned_from(before)
  claim never panics
  claim @has_planned_from(before) and @follows_in(urgency, old self)
  claim every open in (old @plan).open_rows { @is_done_with_row(urgency, open.row) }

  for at in 0..@plan.open_rows.size { @serve_row(@plan.open_rows[at].row, urgency, before) }
}

inline fn Scheduler.serve_row(edit self, row: Int, urgency: Urgency, before: ProofOnly<Backlog>) {
  proved require @has_planned_from(before) and has_row(@backlog.rows, row)
  claim @is_done_with_row(urgency, row)
  claim never panics
  claim @has_planned_from(before) and @follows_in(urgency, old self)

  proof recovery.fewer_give_less(
    @groups.layout.mixes,
    @backlog.rows,
    @plan.usable_for(row),
    @working,
  )
  for drive in members(@backlog.lane(urgency).wanted_in(row) & @recoverable.drives) {
    invariant every later in 0..max_drives {
      if has_bit(_rest.remaining, later) {
        @backlog.is_wanted(Block { drive: later, row })
          and (old @backlog).is_wanted_as(urgency, Block { drive: later, row })
      }
    }

    invariant every done in 0..max_drives {
      has_bit(_rest.remaining, done) or @is_done_in(urgency, Block { drive: done, row })
    }

    _ = @try_serve(Block { drive, row }, before)
  }
}

// Serves a block, if it's still wanted and this round has a group left for it.
fn Scheduler.serve_block(edit self, block: Block, before: ProofOnly<Backlog>) {
  proved require @has_planned_from(before) and block.is_in(@backlog.rows)
  claim never panics
  claim @has_planned_from(before) and @follows(old self) and @has_only_served(block, old self)
  claim @is_done_with(block)
  claim if (old @backlog).is_wanted(block) and (old self).can_still_serve(block) {
    not @backlog.is_wanted(block)
      and @backlog.size < old @backlog.size
      and @plan.adds_pick_for(old @plan, block)
  }

  if @backlog.wants(block) { _ = @try_serve(block, before) }
}

// Returns false, and changes nothing, if this round has no group left for the block.
inline fn Scheduler.try_serve(edit self, block: Block, before: ProofOnly<Backlog>) -> Bool {
  proved require @has_planned_from(before) and @backlog.is_wanted(block)
  claim never panics
  claim @has_planned_from(before) and @follows(old self) and @has_only_served(block, old self)
  claim result == (old self).can_still_serve(block)
  claim if result {
    @backlog.size < old @backlog.size
      and not @backlog.is_wanted(block)
      and @plan.adds_pick_for(old @plan, block)
  }

  claim @backlog.keeps_other_drives_of(old @backlog, block.drive)

  group = @choose_group(block, @plan.idle()) else return false
  @serve(block, group, before)
  true
}

// Moves a block's requests from the backlog to the plan.
inline fn Scheduler.serve(edit self, block: Block, group: DriveSet, before: ProofOnly<Backlog>) {
  proved require @has_planned_from(before) and @backlog.is_wanted(block)
  proved require group & ~@plan.usable_for(block.row) == 0
  proved require gives(@groups.layout.mixes, @backlog.rows, group, block)
  claim never panics
  claim @has_planned_from(before) and @follows(old self) and @has_only_served(block, old self)
  claim @backlog.size < old @backlog.size and not @backlog.is_wanted(block)
  claim @backlog.keeps_other_drives_of(old @backlog, block.drive)
  claim @plan.adds_group(old @plan, block.row, group) and @plan.adds_pick_for(old @plan, block)

  spec backlog = @backlog
  spec earlier = @plan
  pick = Pick { block, group, demand: @backlog.remove(block) }
  proof one_more_moved(before, @plan.picks, backlog, pick, @backlog)
  is_row_wanted = @backlog.wanted_in(block.row) != 0

  prove group & ~(@plan.idle() | @plan.fetched_in(block.row)) == 0

  // allow(slow-guard): It only searches the open rows for a group that reuses a piece.
  @plan.add(pick, is_row_wanted)
  proof fewer_are_usable(@groups.layout.mixes, @backlog.rows, earlier, block.row, group, @plan)
  prove are_moved(before, @plan.picks, @backlog)
  prove are_sound(@plan.picks, @groups.layout.mixes, @backlog.rows)
  prove tracks_wanted_rows(@plan, @backlog) by {
    still_tracks(earlier, backlog, block.row, @plan, @backlog, is_row_wanted)
  }

  prove every open in @plan.open_rows { has_row(@backlog.rows, open.row) }
}

// Returns a group that gives a block, from some idle drives and the fetched pieces of its row.
inline fn Scheduler.choose_group(edit self, block: Block, idle: DriveSet) -> DriveSet? {
  spec mixes = (old @groups).layout.mixes
  spec usable = idle | plan.readers_of(old @plan.picks, block.row)
  proved require block.is_in(@backlog.rows) and idle & ~@plan.idle() == 0
  proved require @plan.working == @working and @plan.is_tracking(block.row)
  claim never panics
  claim (result is not none) == @can_give(usable, block)
  claim if result is some(group) {
    group & ~usable == 0 and gives(mixes, @backlog.rows, group, block)
  }

  // A data drive that has ended has only zeros here, so its piece is as good as fetched.
  ended = @backlog.zones.ended[@backlog.zones.of(block)]
  proof recovery.ended_are_free(mixes, @backlog.rows, usable, block)
  fetched = @plan.fetched_in(block.row)
  prove idle | (fetched | ended) == usable | ended
  found = try @groups.choose(block.drive, idle, fetched | ended)
  proof recovery.without_ended(mixes, @backlog.rows, found, block)
  found & ~ended
}
