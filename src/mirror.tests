import random { Rng }
import ./samples

// Returns a mirror with some requests waiting, and some drives failed.
fn busy_mirror(edit rng: Rng) -> Mirror {
  layout = samples.random_layout(edit rng)
  data = List.filled_by(layout.data_drives, _ => rng.bytes(1 + rng.below(40)))
  var mirror = Mirror.new(layout, 8, data)
  for _ in 0..rng.below(4) { mirror.fail_drive(rng.below(layout.drives())) }
  for _ in 0..12 {
    drive = rng.below(layout.data_drives)
    _ = mirror.request(Block { drive, row: rng.below(mirror.rows(drive)) })
  }

  mirror
}

test "no reply depends on a piece that its round didn't read" (seed: u32) {
  var rng = random.new(seed), mirror = busy_mirror(edit rng), spoiled = copy mirror
  round = mirror.serve_round()
  drives.spoil(edit spoiled.drives, edit rng, (drive, row) => not round.reads.has(Read {
    drive,
    row,
  }))

  expect spoiled.serve_round() == round
}

test "a piece that's read goes into just the replies whose groups have its drive" (seed: u32) {
  var rng = random.new(seed), mirror = busy_mirror(edit rng), spoiled = copy mirror
  round = mirror.serve_round()
  read = rng.choice(round.reads) else return
  drives.spoil(edit spoiled.drives, edit rng, (drive, row) => read == Read { drive, row })

  // A read past the end of a short drive has no bytes to spoil.
  has_bytes = not mirror.drives.read(read.drive, read.row).is_empty()
  for at, reply in spoiled.serve_round().replies {
    expect (reply.bytes != round.replies[at].bytes) == (has_bytes and reply.group().has(read.drive))
  }
}

// Returns a busy mirror in which some drives have missed a publish, and most of them are restored.
fn lagging_mirror(edit rng: Rng) -> Mirror {
  var mirror = busy_mirror(edit rng)
  for _ in 0..3 { mirror.fail_drive(rng.below(mirror.layout.drives())) }
  mirror.restore_drive(0)
  mirror.publish(0, rng.below(mirror.drives.data_sizes[0]), rng.bytes(20))
  for drive in 0..mirror.layout.drives() {
    if rng.chance(0.8) { mirror.restore_drive(drive) }
  }

  mirror
}

test "a row that catches up depends on no piece that its round didn't read" (seed: u32) {
  var rng = random.new(seed), mirror = lagging_mirror(edit rng), spoiled = copy mirror
  round = mirror.serve_round()
  drives.spoil(edit spoiled.drives, edit rng, (drive, row) => not round.reads.has(Read {
    drive,
    row,
  }))

  expect spoiled.serve_round() == round
  for CaughtUp { drive, row } in round.caught_up {
    expect spoiled.drives.read(drive, row) == mirror.drives.read(drive, row)
  }
}

test "a publish neither changes nor depends on a drive that isn't working" (seed: u32) {
  var rng = random.new(seed), mirror = lagging_mirror(edit rng)
  mirror.restore_drive(0)
  working = mirror.scheduler.working
  var spoiled = copy mirror
  drives.spoil(edit spoiled.drives, edit rng, (drive, _) => not drive_set.has(working, drive))
  before = copy spoiled.drives
  (position, bytes) = (rng.below(mirror.drives.data_sizes[0] + 1), rng.bytes(30))
  mirror.publish(0, position, bytes)
  spoiled.publish(0, position, bytes)
  for drive in 0..mirror.layout.drives() {
    expected = if drive_set.has(working, drive) { mirror.drives } else { before }
    expect drives.contents_of(spoiled.drives, drive) == drives.contents_of(expected, drive)
  }
}
