// Why what the scheduler plans holds of a mirror's tickets, replies and reads.
part of mirror

proof fn urgent_only_wait_for_those_ahead(before: Mirror, planned: Scheduler, replies: [Reply]) {
  spec backlog = before.scheduler.backlog

  require planned.puts_urgent_first(backlog), reply.answers_each_pick(replies, planned.plan.picks)
  require planned.working == before.scheduler.working,
    planned.recoverable == before.scheduler.recoverable
  require planned.groups.layout.mixes == before.layout.mixes,
    planned.backlog.rows == before.row_counts

  claim every ticket: Int {
    if planned.backlog.is_urgent(ticket) {
      not before.could_add_ahead(planned.backlog.asked[ticket].block, replies)
    }
  }

  prove every block: Block {
    if backlog.goes_ahead(block, planned.recoverable) { before.goes_ahead(block) }
  } by {
    if backlog.urgent.demand_for(block) is some(demand) {
      prove backlog.is_urgent(demand.first.ticket)
        and before.block_for(demand.first.ticket) == block
    } else if backlog.has_oldest_among(block, planned.recoverable)
        and backlog.demand_for(block) is some(demand) {
      prove before.is_oldest_recoverable(demand.first.ticket)
        and before.block_for(demand.first.ticket) == block
    }
  }

  prove every block: Block {
    if planned.backlog.urgent.is_wanted(block) { not before.could_add_ahead(block, replies) }
  } by {
    unfold planned.puts_urgent_first(backlog)
    unfold before.could_add_ahead(block, replies)
  }
}

proof fn oldest_urgent_only_waits_for_oldest(before: Mirror, planned: Scheduler, replies: [Reply]) {
  spec backlog = before.scheduler.backlog
  spec picks = planned.plan.picks

  require planned.serves_oldest_urgent(backlog), reply.answers_each_pick(replies, picks)
  require planned.working == before.scheduler.working,
    planned.recoverable == before.scheduler.recoverable
  require planned.groups.layout.mixes == before.layout.mixes,
    planned.backlog.rows == before.row_counts,
    planned.backlog.asked == backlog.asked

  claim every ticket: Int {
    if before.is_oldest_recoverable_urgent(ticket) and planned.backlog.is_waiting(ticket) {
      before.is_shut_out_by_oldest(ticket, replies)
    }
  } by {
    if before.is_oldest_recoverable_urgent(ticket) and planned.backlog.is_waiting(ticket) {
      prove backlog.is_oldest_urgent_among(ticket, planned.recoverable) by {
        unfold before.is_oldest_recoverable_urgent(ticket)
      }

      prove planned.first_pick_shuts_out(backlog.asked[ticket].block)
          and backlog.has_oldest_among(picks[0].block, planned.recoverable) by {
        unfold planned.serves_oldest_urgent(backlog)
      }

      prove backlog.demand_for(picks[0].block) is some(demand)
        and before.is_oldest_recoverable(demand.first.ticket)
        and before.block_for(demand.first.ticket) == picks[0].block
      prove any reply in replies {
        reply.block == picks[0].block and reply.members == picks[0].group
      }

      prove before.is_shut_out_by_oldest(ticket, replies) by {
        unfold before.is_shut_out_by_oldest(ticket, replies)
      }
    }
  }
}

proof fn stored_rows_can_be_read(drives: Drives, reads: [Read]) {
  require every read in reads {
    drives.has_row(read.row) and drives.is_right_in(read.drive, read.row)
  }

  claim every read in reads { drives.can_read(read.drive, read.row) }
}
