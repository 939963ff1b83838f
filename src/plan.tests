import ./request { Request }

fn pick_for(row: Int, group: DriveSet) -> Pick {
  waitlist = Waitlist { row, first: Request { ticket: 0, first_round: 1 } }
  Pick { block: Block { drive: 0, row }, group, waitlist }
}

test "groups for one row share a read" {
  var plan = Plan.new(0b1111)
  plan.add(pick_for(7, 0b0110), true)
  plan.add(pick_for(8, 0b1000), false)
  plan.add(pick_for(7, 0b0011), false)
  expect plan.reads().map(read => (Int(read.drive), read.row)) == [(1, 7), (2, 7), (3, 8), (0, 7)]
  expect plan.idle() == 0 and plan.fetched_in(7) == 0b0111
}

test "a failed drive is refused, and so is one that reads another row" {
  var plan = Plan.new(0b0111)
  plan.add(pick_for(7, 0b0010), true)
  expect plan.has_room_for(0b0011, 7) and plan.has_room_for(0b0101, 8)
  expect not plan.has_room_for(0b1001, 7)
  expect not plan.has_room_for(0b0011, 8)
}
