// Why what the scheduler plans holds of a mirror's tickets, replies and reads. serve_round uses the
// first four lemmas, in order. In each, before is the mirror as the round starts, and planned is
// its scheduler once the requests have chosen their groups.
part of mirror

// Whether planned is the mirror's scheduler, with one more round chosen and nothing caught up yet.
spec fn is_plan_for(before: Mirror, planned: Scheduler) -> Bool {
  planned.has_planned_from(before.scheduler.backlog) and keeps_state_of(before, planned)
}

spec fn keeps_state_of(before: Mirror, planned: Scheduler) -> Bool {
  planned.working == before.scheduler.working
    and planned.recoverable == before.scheduler.recoverable
    and planned.groups.layout.mixes == before.layout.mixes
    and planned.backlog.row_counts == before.row_counts
    and planned.backlog.asked == before.scheduler.backlog.asked
}

// The scheduler's index of what can be recovered gives the same answers as trying every XOR.
proof fn scheduler_agrees(mirror: Mirror) {
  spec backlog = mirror.scheduler.backlog
  spec recoverable = mirror.scheduler.recoverable

  claim every ticket: Int {
    if mirror.is_oldest_recoverable(ticket) { backlog.is_oldest_among(ticket, recoverable) }
  }

  claim mirror.can_serve_any() == any ticket: Int { backlog.is_waiting_for(ticket, recoverable) }
}

// A plan only takes its own requests out of the backlog, and only reads for those.
proof fn plan_touches_only_its_picks(before: Mirror, planned: Scheduler, reads: [Read]) {
  spec backlog = before.scheduler.backlog
  spec picks = planned.plan.picks

  require is_plan_for(before, planned), every read in reads { read.is_for(picks) }

  claim every ticket: Int {
    planned.backlog.is_waiting(ticket)
      == (backlog.is_waiting(ticket) and not backlog.is_served_by(picks, ticket))
  }

  claim if picks.is_empty() { reads.is_empty() }
  claim every read in reads { has_row(before.row_counts, read.row) }

  scheduler.unserved_still_wait(backlog, picks, planned.backlog)

  // An importer's release gives up on a long search, so these steps keep the searches short.
  prove reads.is_empty() or reads[0].is_for(picks)
  prove scheduler.are_stored(picks, before.row_counts)
}

// Each piece that the round reads is up to date, and those pieces make its blocks and missed rows.
proof fn round_can_be_carried_out(
  before: Mirror,
  planned: Scheduler,
  request_reads: [Read],
  reads: [Read],
  catch_ups: [CatchUp],
) {
  spec drives = before.drives
  spec picks = planned.plan.picks

  require is_plan_for(before, planned), plan.extends(reads, request_reads)
  require every pick in picks { reads_group(request_reads, pick.group, pick.block.row) }
  require catch_up.are_allowed(reads, before.row_counts, planned.working)
  require every catch_up in catch_ups { planned.allows(catch_up, reads) }

  claim every read in reads { drives.can_read(read.drive, read.row) }
  claim every pick in picks { can_rebuild(drives, reads, pick) }
  claim every catch_up in catch_ups {
    can_make_piece(drives, reads, catch_up) and catch_up.drive >= drives.stored.size
  }

  plan.more_reads_keep_groups(request_reads, reads)
  prove every pick in picks { drives.has_block(pick.block) }
  prove every row: Int {
    if has_row(before.row_counts, row) { drives.has_row(row) }
  } by {
    if before.row_counts.find_where(count => 0 <= row < count) is some(drive) {
      prove drives.has_block(Block { drive, row })
    }
  }

  prove every read in reads {
    drives.has_row(read.row) and not before.has_missed(read.drive, read.row)
  }

  stored_rows_can_be_read(drives, reads)
  prove every catch_up in catch_ups {
    catch_up.drive >= before.layout.data_drives and drives.has_row(catch_up.row)
  }
}

// Each request that the round leaves waiting was shut out by one that's allowed to go ahead of it.
proof fn replies_are_fair(
  before: Mirror,
  planned: Scheduler,
  reads: [Read],
  buffers: [Frozen<List<u8>>],
  replies: [Reply],
) {
  spec backlog = before.scheduler.backlog
  spec picks = planned.plan.picks

  require is_plan_for(before, planned), every block: Block { planned.is_done_with(block) }
  require planned.puts_urgent_first(backlog), planned.serves_oldest_urgent(backlog)
  require planned.plan.lists(reads, planned.plan.busy)
  require reply.are_replies_to(replies, picks, buffers, backlog)

  claim every ticket: Int {
    if planned.backlog.is_waiting(ticket) {
      not before.has_group_clear_of_all(backlog.asked[ticket].block, replies)
    }
  }

  claim every ticket: Int {
    if planned.backlog.is_urgent(ticket) {
      not before.has_group_clear_of_those_ahead(backlog.asked[ticket].block, replies)
    }
  }

  claim every ticket: Int {
    if before.is_oldest_recoverable_urgent(ticket) and planned.backlog.is_waiting(ticket) {
      before.is_shut_out_by_oldest(ticket, replies)
    }
  }

  reply.fits_beside_requests(picks, buffers, backlog, replies, reads)
  prove every block: Block {
    if before.has_group_clear_of_all(block, replies) { planned.can_still_serve(block) }
  } by {
    plan.spare_drives_are_usable(planned.plan, reads, block.row)
  }

  urgent_only_wait_for_those_ahead(before, planned, replies)
  oldest_urgent_only_waits_for_oldest(before, planned, replies)
}

proof fn urgent_only_wait_for_those_ahead(before: Mirror, planned: Scheduler, replies: [Reply]) {
  spec backlog = before.scheduler.backlog

  require planned.puts_urgent_first(backlog), reply.answers_each_pick(replies, planned.plan.picks)
  require keeps_state_of(before, planned)

  claim every ticket: Int {
    if planned.backlog.is_urgent(ticket) {
      not before.has_group_clear_of_those_ahead(planned.backlog.asked[ticket].block, replies)
    }
  }

  prove every block: Block {
    if backlog.goes_ahead(block, planned.recoverable) { before.goes_ahead(block) }
  } by {
    if backlog.urgent.waitlist_for(block) is some(waitlist) {
      prove backlog.is_urgent(waitlist.first.ticket)
        and before.block_for(waitlist.first.ticket) == block
    } else if backlog.has_oldest_among(block, planned.recoverable)
        and backlog.waitlist_for(block) is some(waitlist) {
      prove before.is_oldest_recoverable(waitlist.first.ticket)
        and before.block_for(waitlist.first.ticket) == block
    }
  }

  prove every block: Block {
    if planned.backlog.urgent.is_wanted(block) {
      not before.has_group_clear_of_those_ahead(block, replies)
    }
  } by {
    unfold planned.puts_urgent_first(backlog)
    unfold before.has_group_clear_of_those_ahead(block, replies)
  }
}

proof fn oldest_urgent_only_waits_for_oldest(before: Mirror, planned: Scheduler, replies: [Reply]) {
  spec backlog = before.scheduler.backlog
  spec picks = planned.plan.picks

  require planned.serves_oldest_urgent(backlog), reply.answers_each_pick(replies, picks)
  require keeps_state_of(before, planned)

  claim every ticket: Int {
    if before.is_oldest_recoverable_urgent(ticket) and planned.backlog.is_waiting(ticket) {
      before.is_shut_out_by_oldest(ticket, replies)
    }
  } by {
    if before.is_oldest_recoverable_urgent(ticket) and planned.backlog.is_waiting(ticket) {
      prove backlog.is_oldest_urgent_among(ticket, planned.recoverable) by {
        unfold before.is_oldest_recoverable_urgent(ticket)
      }

      prove planned.first_pick_shuts_out(backlog.asked[ticket].block)
          and backlog.has_oldest_among(picks[0].block, planned.recoverable) by {
        unfold planned.serves_oldest_urgent(backlog)
      }

      prove backlog.waitlist_for(picks[0].block) is some(waitlist)
        and before.is_oldest_recoverable(waitlist.first.ticket)
        and before.block_for(waitlist.first.ticket) == picks[0].block
      prove any reply in replies {
        reply.block == picks[0].block and reply.members == picks[0].group
      }

      prove before.is_shut_out_by_oldest(ticket, replies) by {
        unfold before.is_shut_out_by_oldest(ticket, replies)
      }
    }
  }
}

// An importer's release gives up on round_can_be_carried_out if this step is folded into it.
proof fn stored_rows_can_be_read(drives: Drives, reads: [Read]) {
  require every read in reads {
    drives.has_row(read.row) and drives.is_right_in(read.drive, read.row)
  }

  claim every read in reads { drives.can_read(read.drive, read.row) }
}
