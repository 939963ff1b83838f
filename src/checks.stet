// Refuses the requests and publishes that a mirror can't accept, whether they're calls or a
// comparison's events.
import ./block { Block }
import ./drive_set { Drive, DriveSet, only }
import ./event { Event, Lengths, has_failed_after, sizes_fit }
import ./layout { Layout }
import ./mirror_error { MirrorError }

pub fn check_block(row_counts: [Size], block: Block) fails MirrorError {
  is_stored = 0 <= block.drive < row_counts.size and 0 <= block.row < row_counts[block.drive]
  if not is_stored { fail :no_such_block(block) }
}

// There's an item of sizes for each data drive, which says how many bytes it has.
pub fn check_publish(layout: Layout, sizes: [Size], failed: DriveSet, drive: Int, position: Int)
    fails MirrorError {
  proved require sizes.size == layout.data_drives

  target = layout.check_data_drive(drive)
  if drive_set.has(failed, target) { fail :drive_has_failed(drive) }
  if not 0 <= position <= sizes[target] { fail :bad_position(position) }
}

// Refuses the first event that a real mirror would, if it started with every drive working. Returns
// how many blocks each data drive has after the last.
pub fn check_events(layout: Layout, start: Lengths, events: [Event]) -> List<Size>
    fails MirrorError {
  proved require start.sizes.size == layout.data_drives
  claim succeeds == start.accepts_all(layout.drives(), events)
  claim if succeeds {
    start.are_row_counts_after(result, events, events.size) and sizes_fit(events)
  }

  var sizes = copy start.sizes, row_counts = start.row_counts(), failed: DriveSet = 0
  for done, event in events {
    invariant every at in 0..done { start.accepts(layout.drives(), events, at) }
    invariant sizes.size == row_counts.size and start.are_row_counts_after(row_counts, events, done)
    invariant every drive, size in sizes { size == start.size_after(events, done, drive) }
    invariant every drive: Drive {
      has_bit(failed, drive) == has_failed_after(events, done, drive)
    }

    match event {
      :request(block) | :urgent_request(block) => check_block(row_counts, block)
      :publish(drive, position, bytes) => {
        check_publish(layout, sizes, failed, drive, position)
        sizes[drive] = max(sizes[drive], end_of_publish(position, bytes.size))
        row_counts[drive] = sizes[drive].ceil_div(start.block_size)
      }
      :fail_drive(drive) => failed |= only(layout.check_drive(drive))
      :restore_drive(drive) => failed &= ~only(layout.check_drive(drive))
      :serve_round => {}
    }
  }

  row_counts
}

// This panics if a drive would grow past 2^56 bytes, which is far more than a real mirror can hold.
inline fn end_of_publish(position: Int, count: Size) -> Size { position + count }
