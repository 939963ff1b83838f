// Turns a round's picks into one reply for each request.
import ./backlog { Backlog }
import ./block { Block }
import ./drive_set { DriveSet }
import ./plan { Pick, Read, fits_beside }
import ./request { Request }

// The answer to one request.
pub type Reply {
  pub readonly ticket: Int,
  pub readonly block: Block,
  pub readonly bytes: Frozen<List<u8>>,  // Shared by the round's replies for this block.
  pub readonly waited: Int,  // In rounds. It's 1 if the very next round served the request.
  internal readonly members: DriveSet,
}

// Returns the drives whose pieces were XORed to make the block.
pub fn Reply.group(self) -> List<Int> {
  claim every drive: Int { result.has(drive) == has_bit(@members, drive) }

  drive_set.to_list(@members)
}

// Answers everyone who waited for a picked block. Each pick's bytes are at its position in blocks.
pub fn replies_to(
  picks: [Pick],
  blocks: [Frozen<List<u8>>],
  round: Int,
  before: ProofOnly<Backlog>,
) -> List<Reply> {
  proved require picks.size <= blocks.size and before.has_waitlists_of(picks)
  proved require round >= 0 and every asked in before.asked { asked.first_round >= 1 }
  claim never panics
  claim answers_each_once(result) and result.size == picks.sum(pick => pick.waitlist.size())
  claim every reply in result {
    reply.answers(before, round) and reply.is_from(picks, blocks)
  }

  claim every ticket: Int {
    has_ticket(result, ticket) == before.is_served_by(picks, ticket)
  }

  var replies = List<Reply>()
  replies.reserve(picks.size)
  for at, pick in picks {
    invariant every reply in replies {
      reply.answers(before, round) and reply.is_from(picks[..at], blocks)
    }

    add_replies(edit replies, pick, blocks[at], round, before)
  }

  replies
}

inline fn add_replies(
  edit replies: List<Reply>,
  pick: Pick,
  bytes: Frozen<List<u8>>,
  round: Int,
  before: ProofOnly<Backlog>,
) {
  spec start = old replies.size
  proved require identical(before.waitlist_for(pick.block), some(pick.waitlist))
  proved require answers_each_once(replies)
  proved require every reply in replies {
    reply.answers(before, round) and reply.block != pick.block
  }

  claim replies.size == start + pick.waitlist.size()
    and identical(replies[..start], (old replies)[..])
  claim every at in start..replies.size {
    replies[at].answers(before, round) and replies[at].is_for(pick, bytes)
  }

  claim answers_each_once(replies) and answers_all_of(replies, pick)

  prove pick.waitlist.is_for(pick.block, before.asked)
  replies.push(Reply.to(pick.waitlist.first, pick, bytes, round))
  for done, request in pick.waitlist.later {
    invariant replies.size == start + 1 + done and identical(replies[..start], (old replies)[..])

    invariant every k in 0..done {
      replies[start + 1 + k].ticket == pick.waitlist.later[k].ticket
    }

    replies.push(Reply.to(request, pick, bytes, round))
  }
}

inline fn Reply.to(request: Request, pick: Pick, bytes: Frozen<List<u8>>, round: Int) -> Reply {
  waited = request.wait_until(round)
  Reply { ticket: request.ticket, block: pick.block, bytes, waited, members: pick.group }
}

pub spec fn answers_each_once(replies: [Reply]) -> Bool {
  every j in 0..replies.size {
    every i in 0..j { replies[i].ticket != replies[j].ticket }
  }
}

pub spec fn has_ticket(replies: [Reply], ticket: Int) -> Bool {
  any reply in replies { reply.ticket == ticket }
}

// Whether a group for one row has none of the drives of the replies for other rows.
pub spec fn keeps_clear_of(replies: [Reply], group: DriveSet, row: Int) -> Bool {
  every reply in replies { reply.block.row == row or reply.members & group == 0 }
}

pub spec fn answers_each_pick(replies: [Reply], picks: [Pick]) -> Bool {
  every pick in picks {
    any reply in replies { reply.block == pick.block and reply.members == pick.group }
  }
}

// Whether they answer just the requests for the picks' blocks, each from its own pick.
pub spec fn are_replies_to(
  replies: [Reply],
  picks: [Pick],
  blocks: [Frozen<List<u8>>],
  before: Backlog,
) -> Bool {
  (every reply in replies {
    reply.is_from(picks, blocks) and before.asked.get(reply.ticket)?.block == reply.block
  })
    and every ticket: Int {
      has_ticket(replies, ticket) == before.is_served_by(picks, ticket)
    }
}

// Each pick has a reply, so a group that keeps clear of the replies fits beside the picks' reads.
pub proof fn fits_beside_requests(
  picks: [Pick],
  blocks: [Frozen<List<u8>>],
  before: Backlog,
  replies: [Reply],
  reads: [Read],
) {
  require before.has_waitlists_of(picks), every read in reads { read.is_for(picks) }
  require are_replies_to(replies, picks, blocks, before)

  claim answers_each_pick(replies, picks)
  claim every group: DriveSet {
    every row: Int {
      if keeps_clear_of(replies, group, row) { fits_beside(reads, group, row) }
    }
  }

  prove every pick in picks {
    any reply in replies { reply.block == pick.block and reply.members == pick.group }
  } by {
    prove before.is_served_by(picks, pick.waitlist.first.ticket)
    prove has_ticket(replies, pick.waitlist.first.ticket)
  }
}

spec fn answers_all_of(replies: [Reply], pick: Pick) -> Bool {
  has_ticket(replies, pick.waitlist.first.ticket)
    and every request in pick.waitlist.later { has_ticket(replies, request.ticket) }
}

// Whether its ticket was waiting, for this block and for this long.
spec fn Reply.answers(self, backlog: Backlog, round: Int) -> Bool {
  backlog.is_waiting(@ticket)
    and backlog.asked[@ticket].block == @block
    and @waited == round - backlog.asked[@ticket].first_round + 1
}

spec fn Reply.is_from(self, picks: [Pick], blocks: [Frozen<List<u8>>]) -> Bool {
  any at, pick in picks { at < blocks.size and @is_for(pick, blocks[at]) }
}

spec fn Reply.is_for(self, pick: Pick, bytes: Frozen<List<u8>>) -> Bool {
  @block == pick.block and @members == pick.group and identical(@bytes, bytes)
}
