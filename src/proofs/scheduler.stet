// Why a round keeps its rules, and how each pick keeps them true partway through one.
part of scheduler

proof fn picks_went_ahead(before: Backlog, now: Scheduler) {
  require are_moved(before, now.plan.picks, now.backlog), now.has_only_served_those_ahead(before)
  claim every pick in now.plan.picks { before.goes_ahead(pick.block, now.recoverable) }
}

// The urgent blocks that can't be served now were shut out by the picks made so far.
proof fn urgent_went_first(before: Backlog, now: Scheduler) {
  require every pick in now.plan.picks { before.goes_ahead(pick.block, now.recoverable) }
  require every block: Block { now.is_done_in(:urgent, block) }
  require now.plan.working == now.working
  claim now.puts_urgent_first(before)

  prove every block: Block {
    if now.backlog.urgent.is_wanted(block) { now.is_shut_out(block) }
  } by {
    unservable_is_shut_out(now, block)
  }

  shut_out_by_those_ahead(before, now)
}

// This and the next are steps of urgent_went_first. An importer's release gives up on it if they're
// folded in.
proof fn unservable_is_shut_out(scheduler: Scheduler, block: Block) {
  spec round = scheduler.plan
  claim scheduler.can_still_serve(block) or scheduler.is_shut_out(block)

  prove every group: DriveSet {
    if group & ~round.working == 0 {
      group & ~round.usable_for(block.row) == 0
        or any pick in round.picks { pick.block.row != block.row and pick.group & group != 0 }
    }
  } by {
    plan.collides_or_fits(round.picks, group, block.row)
  }
}

proof fn shut_out_by_those_ahead(before: Backlog, now: Scheduler) {
  require every pick in now.plan.picks { before.goes_ahead(pick.block, now.recoverable) }
  require every block: Block {
    if now.backlog.urgent.is_wanted(block) { now.is_shut_out(block) }
  }

  require now.plan.working == now.working
  claim now.puts_urgent_first(before) by {
    unfold now.puts_urgent_first(before)  // This saves an importer's release a long search.
  }
}

proof fn urgent_stay_first(before: Backlog, earlier: Scheduler, after: Scheduler) {
  require earlier.puts_urgent_first(before), after.plan.keeps_picks_of(earlier.plan)
  require every block: Block {
    if after.backlog.urgent.is_wanted(block) { earlier.backlog.urgent.is_wanted(block) }
  }

  require earlier.working == after.working, earlier.recoverable == after.recoverable
  require earlier.groups.layout.mixes == after.groups.layout.mixes,
    earlier.backlog.row_counts == after.backlog.row_counts
  claim after.puts_urgent_first(before) by {
    unfold earlier.puts_urgent_first(before)
    unfold after.puts_urgent_first(before)  // This saves an importer's release a long search.
  }
}

proof fn oldest_urgent_stays_served(before: Backlog, start: Scheduler, after: Scheduler) {
  require start.serves_oldest_urgent(before), after.plan.keeps_picks_of(start.plan)
  require every block: Block {
    if after.backlog.is_wanted(block) { start.backlog.is_wanted(block) }
  }

  require start.working == after.working, start.recoverable == after.recoverable
  require start.groups.layout.mixes == after.groups.layout.mixes,
    start.backlog.row_counts == after.backlog.row_counts
  claim after.serves_oldest_urgent(before)
}

proof fn one_more_moved(before: Backlog, picks: [Pick], now: Backlog, pick: Pick, after: Backlog) {
  require are_moved(before, picks, now),
    identical(now.waitlist_for(pick.block), some(pick.waitlist))
  require after.size == now.size - pick.waitlist.size()
  require every other: Block {
    identical(
      after.waitlist_for(other),
      if other == pick.block { none } else { now.waitlist_for(other) },
    )
  }

  claim are_moved(before, picks + [pick], after)
}

pub proof fn unserved_still_wait(before: Backlog, picks: [Pick], after: Backlog) {
  require are_moved(before, picks, after), before.asked == after.asked
  claim every ticket: Int {
    after.is_waiting(ticket)
      == (before.is_waiting(ticket) and not before.is_served_by(picks, ticket))
  }
}

proof fn still_tracks(
  earlier: Plan,
  backlog: Backlog,
  picked_row: Int,
  later: Plan,
  rest: Backlog,
  is_row_wanted: Bool,
) {
  require tracks_wanted_rows(earlier, backlog)
  require every block: Block {
    if rest.is_wanted(block) {
      backlog.is_wanted(block) and (is_row_wanted or block.row != picked_row)
    }
  }

  require every row: Int {
    if earlier.is_tracking(row) and (is_row_wanted or row != picked_row) { later.is_tracking(row) }
  }

  claim tracks_wanted_rows(later, rest)
}

proof fn fewer_are_usable(
  mixes: [DriveSet],
  row_counts: [Size],
  earlier: Plan,
  picked_row: Int,
  group: DriveSet,
  later: Plan,
) {
  require group & ~earlier.usable_for(picked_row) == 0, later.idle() & ~earlier.idle() == 0
  require every row: Int {
    plan.readers_of(later.picks, row)
      == plan.readers_of(earlier.picks, row) | if row == picked_row { group } else { 0 }
  }

  claim every block: Block {
    if can_give(mixes, row_counts, later.usable_for(block.row), block) {
      can_give(mixes, row_counts, earlier.usable_for(block.row), block)
    }
  } by {
    added = if block.row == picked_row { group } else { 0 }
    prove added & ~earlier.usable_for(block.row) == 0
  }
}

proof fn still_usable(
  mixes: [DriveSet],
  row_counts: [Size],
  earlier: Plan,
  picked_row: Int,
  group: DriveSet,
  later: Plan,
  block: Block,
) {
  spec usable = if block.row == picked_row {
    earlier.usable_for(block.row)
  } else {
    (earlier.idle() & ~group) | plan.readers_of(earlier.picks, block.row)
  }

  require later.adds_group(earlier, picked_row, group), can_give(mixes, row_counts, usable, block)

  claim can_give(mixes, row_counts, later.usable_for(block.row), block)
}

proof fn earlier_zones_are_harder(mixes: [DriveSet], zones: Zones, drives: DriveSet, block: Block) {
  require block.is_in(zones.row_counts)
  claim every other: Block {
    if other.drive == block.drive
        and ended_by(zones.row_counts, other.row) & ~ended_by(zones.row_counts, block.row) == 0
        and can_give(mixes, zones.row_counts, drives, other) {
      can_give(mixes, zones.row_counts, drives, block)
    }
  } by {
    recovery.later_is_easier(mixes, zones.row_counts, drives, other, block)
  }
}

// What the drives isolate with the help of those that have ended, they give from that zone on.
proof fn zone_is_recovered(mixes: [DriveSet], zones: Zones, working: DriveSet, zone: Size) {
  require zone < zones.starts.size, recovery.are_data_drives(mixes, zones.ended[zone])
  claim every block: Block {
    if block.is_in(zones.row_counts) and block.row >= zones.starts[zone] {
      if recovery.can_isolate(mixes, working | zones.ended[zone], block.drive) {
        can_give(mixes, zones.row_counts, working, block)
      } else {
        not (block.row < zones.starts[zone + 1]
          and can_give(mixes, zones.row_counts, working, block))
      }
    }
  } by {
    if block.is_in(zones.row_counts) and block.row >= zones.starts[zone] {
      first = Block { drive: block.drive, row: zones.starts[zone] }
      recovery.giving_is_isolating(mixes, zones.row_counts, working, first)
      recovery.later_is_easier(mixes, zones.row_counts, working, first, block)
      if block.row < zones.starts[zone + 1] {
        recovery.later_is_easier(mixes, zones.row_counts, working, block, first)
      }
    }
  }
}

// Data drives are never behind, so if none has failed, they can make every block and every piece.
pub proof fn data_drives_give_all(scheduler: Scheduler) {
  spec layout = scheduler.groups.layout
  spec row_counts = scheduler.backlog.row_counts

  require every drive in 0..layout.data_drives { not has_bit(scheduler.failed(), drive) }

  claim every block: Block {
    if block.is_in(row_counts) { scheduler.can_give(scheduler.working, block) }
  }

  claim every drive: Drive {
    if has_bit(scheduler.catching_up, drive) { scheduler.can_catch_up(drive) }
  }

  prove every drive in 0..layout.data_drives {
    not has_bit(scheduler.lag.behind, drive) and has_bit(scheduler.working, drive)
  }

  prove every block: Block {
    if block.is_in(row_counts) { scheduler.can_give(scheduler.working, block) }
  } by {
    recovery.own_drive_gives(layout.mixes, row_counts, scheduler.working, block)
  }

  prove every drive: Drive {
    if has_bit(scheduler.catching_up, drive) { scheduler.can_catch_up(drive) }
  } by {
    recovery.sources_give_piece(
      layout.mixes,
      row_counts,
      scheduler.working,
      drive,
      scheduler.lag.next_row(drive),
    )
  }
}
