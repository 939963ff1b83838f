// Why the scheduler's rule for urgent blocks holds of a mirror's tickets and replies.
part of mirror

proof fn urgent_only_wait_for_those_ahead(before: Mirror, planned: Scheduler, replies: [Reply]) {
  spec backlog = before.scheduler.backlog

  require planned.puts_urgent_first(backlog), reply.answers_each_pick(replies, planned.plan.picks)
  require planned.working == before.scheduler.working,
    planned.recoverable == before.scheduler.recoverable
  require planned.groups.layout.mixes == before.layout.mixes,
    planned.backlog.rows == before.row_counts

  claim every ticket: Int {
    if planned.backlog.is_urgent(ticket) {
      not before.could_add_ahead(planned.backlog.asked[ticket].block, replies)
    }
  }

  prove every block: Block {
    if backlog.goes_ahead(block, planned.recoverable) { before.goes_ahead(block) }
  } by {
    if backlog.urgent.demand_for(block) is some(demand) {
      prove backlog.is_urgent(demand.first.ticket)
        and before.block_for(demand.first.ticket) == block
    } else if backlog.has_oldest_among(block, planned.recoverable)
        and backlog.demand_for(block) is some(demand) {
      prove before.is_oldest_recoverable(demand.first.ticket)
        and before.block_for(demand.first.ticket) == block
    }
  }

  prove every block: Block {
    if planned.backlog.urgent.is_wanted(block) { not before.could_add_ahead(block, replies) }
  } by {
    unfold planned.puts_urgent_first(backlog)
    unfold before.could_add_ahead(block, replies)
  }
}
