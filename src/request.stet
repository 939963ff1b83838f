// A request, and the others that wait for the same block.
import ./block { Block }

pub type Urgency = ordinary | urgent

// Tickets rise, so the oldest request has the lowest.
pub data Request { ticket: Int, first_round: Int }

// Returns how many rounds a request has waited if it's served in this one, which is counted.
pub fn Request.wait_until(self, round: Int) -> Int { round - @first_round + 1 }

// All the requests for one block, oldest first. Most blocks have one, which needs no allocation.
pub data Waitlist { row: Int, first: Request, later: List<Request> = [] }

// What a ticket was given for. Proofs keep a list of these, by ticket, which the code never stores.
pub data Asked { block: Block, first_round: Int, urgency: Urgency }

pub spec fn Request.is_for(self, block: Block, asked: [Asked]) -> Bool {
  0 <= @ticket < asked.size
    and asked[@ticket].block == block
    and asked[@ticket].first_round == @first_round
}

// Whether each of its requests was made for this block, and they're in order.
pub spec fn Waitlist.is_for(self, block: Block, asked: [Asked]) -> Bool {
  @first.is_for(block, asked)
    and (every request in @later {
      request.is_for(block, asked) and request.ticket > @first.ticket
    })
    and every j in 0..@later.size {
      every i in 0..j { @later[i].ticket < @later[j].ticket }
    }
}

pub spec fn Waitlist.has(self, ticket: Int) -> Bool {
  @first.ticket == ticket or any request in @later { request.ticket == ticket }
}

// Whether it has just the requests of an earlier waitlist, if there was one, and then one more.
pub spec fn Waitlist.adds(self, before: Waitlist?, request: Request) -> Bool {
  earlier = before else return @first == request and @later.is_empty()
  @first == earlier.first and @later == earlier.later + [request]
}

pub spec fn Waitlist.size(self) -> Int { 1 + @later.size }
