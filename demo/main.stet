// Release day at a university mirror. It has four drives of data and eleven of parity, and the new
// release is on drive 0.
import batchcode { Block, Event, Layout, Mirror }
import random { Rng }

const block_size = 512
const rows = 4096
const release_rows = 256
const rounds = 300

fn main() {
  var rng = random.new(2027)
  layout = Layout.simplex(4)
  data = List.filled_by(layout.data_drives, _ => rng.bytes(rows * block_size))
  var mirror = Mirror.new(layout, block_size, data)

  Console.print("Drive 0 has failed, and nine people want blocks that were on it.")
  mirror.fail_drive(0)
  for row in [10, 11, 12, 13, 14, 15, 16, 17, 10] { _ = mirror.request(Block { drive: 0, row }) }
  while mirror.has_work() { print_round(edit mirror, data) }

  Console.print("\nEach day is played three ways, with the eleven spare drives holding:")
  Console.print("  parity   XORs of the data drives")
  Console.print("  copies   copies, dealt evenly by someone who doesn't know what will be popular")
  Console.print("  planned  copies, dealt by someone who does")

  release_day = traffic(edit rng, per_round: 7, share_for_favorite: 0.75)
  Console.print("\nRelease day: 7 requests a round, most of them for drive 0.")
  Console.print(mirror.compare(release_day).table())

  Console.print("The same day, with drives 0 and 4 failed.")
  Console.print(mirror.compare([Event.fail_drive(0), :fail_drive(4)] + release_day).table())

  // A group takes two drives where a copy takes one, so parity doesn't always win.
  Console.print("A busy day with no favorite: 11 requests a round, spread evenly.")
  Console.print(mirror.compare(traffic(edit rng, per_round: 11, share_for_favorite: 0.0)).table())

  shifting_day = traffic(edit rng, per_round: 7, share_for_favorite: 0.75, favorite_lasts: 75)
  Console.print("A shifting day: 7 requests a round, and a new favorite every 75 rounds.")
  Console.print(mirror.compare(shifting_day).table())

  // Drive 4 includes drive 0 on all three lines, so it has to catch up on each.
  Console.print("Release day again, but the release is published while spare drive 4 is down.")
  release = Event.publish(0, 0, Frozen.of(rng.bytes(release_rows * block_size)))
  outage = [Event.fail_drive(4), release, :restore_drive(4)]
  Console.print(mirror.compare(outage + release_day).table())

  Console.print("""
    Parity wins when the favorite changes, or you can't tell which drive it will be.
    Planned copies win when you know the favorite, and it lasts.
    Evenly dealt copies win under a heavy load with no favorite, where a plan does no better.
    Copies whose rows are striped over the spare drives aren't compared, and may beat all three.
    """)
}

fn print_round(edit mirror: Mirror, data: [List<u8>]) {
  round = mirror.serve_round()
  Console.print("Round {round.number}, drives read: {round.reads.size}")
  for reply in round.replies {
    Block { drive, row } = reply.block
    is_intact = reply.bytes.value == data[drive].chunk(row, block_size)
    verdict = if is_intact { "intact" } else { "DAMAGED" }
    Console.print("  ticket {reply.ticket}: row {row}, {verdict}, from drives {reply.group()}")
  }
}

// Returns a day's requests. The favorite starts as drive 0, and moves to the next drive when it has
// lasted so many rounds. Requests that aren't for the favorite are for any of the drives.
fn traffic(
  edit rng: Rng,
  per_round: Int,
  share_for_favorite: F64,
  favorite_lasts: Int = rounds,
) -> List<Event> {
  var events = List<Event>()
  for round in 0..rounds {
    for _ in 0..per_round {
      drive = if rng.chance(share_for_favorite) { round / favorite_lasts } else { rng.below(4) }
      events.push(:request(Block { drive, row: rng.below(rows) }))
    }

    events.push(:serve_round)
  }

  events
}
