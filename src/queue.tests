test "a waitlist that stays at the front doesn't keep the gaps behind it" {
  starts: List<Size> = [0, 1, 9]
  var queue = Queue.new(starts, 9)
  queue.push(0, 0, Request { ticket: 0, first_round: 1 })
  queue.push(1, 1, Request { ticket: 1, first_round: 1 })
  for ticket in 2..1000 {
    (row, previous) = (1 + (ticket - 1) % 8, 1 + (ticket - 2) % 8)
    queue.push(1, row, Request { ticket, first_round: 1 })
    expect queue.oldest_from(0)?.ticket == 0 and queue.oldest_from(1)?.ticket == ticket - 1
    expect queue.remove(starts, 1, previous, []).first.ticket == ticket - 1
    expect queue.waitlists.size <= fewest_gaps_to_close + 2
  }
}
