// The events that a comparison plays, and which of them a real mirror would accept.
import ./block { Block }
import ./drives { BlockSize }

// Each case stands for a call of the Mirror method that has its name, with the same arguments,
// and urgent_request for `request(block, :urgent)`.
// A publish's bytes are frozen, since a list there would make every event larger.
pub type Event =
  | request(Block)
  | urgent_request(Block)
  | publish(Int, Int, Frozen<List<u8>>)
  | fail_drive(Int)
  | restore_drive(Int)
  | serve_round

// How many bytes each data drive has before the first event.
pub data Lengths { block_size: BlockSize, sizes: List<Size> }

pub fn Lengths.row_counts(self) -> List<Size> {
  claim @are_row_counts_after(result, [], 0)

  @sizes.map(size => Size(size.ceil_div(@block_size)))
}

// The claims are written in terms of these definitions, which are never compiled.

// The block that an event asks for, urgently or not.
internal spec fn Event.block(self) -> Block? {
  if self is :request(block) | :urgent_request(block) { block } else { none }
}

// Whether a mirror with this many drives, all working at first, would accept each of the events.
pub spec fn Lengths.accepts_all(self, drives: Int, events: [Event]) -> Bool {
  every at in 0..events.size { @accepts(drives, events, at) }
}

pub spec fn Lengths.accepts(self, drives: Int, events: [Event], at: Int) -> Bool {
  0 <= at < events.size and match events[at] {
    :request(Block { drive, row }) | :urgent_request(Block { drive, row }) => {
      0 <= drive < @sizes.size and 0 <= row < @row_count_after(events, at, drive)
    }
    :publish(drive, position, _) => {
      0 <= drive < @sizes.size
        and not has_failed_after(events, at, drive)
        and 0 <= position <= @size_after(events, at, drive)
    }
    :fail_drive(drive) | :restore_drive(drive) => 0 <= drive < drives
    :serve_round => true
  }
}

// Whether a Size can hold each drive's length, after every publish.
pub spec fn sizes_fit(events: [Event]) -> Bool {
  every event in events {
    if event is :publish(_, position, bytes) { position + bytes.size <= 1 << 56 }
  }
}

// Whether these are the data drives' row counts after the first few events.
pub spec fn Lengths.are_row_counts_after(
  self,
  row_counts: [Size],
  events: [Event],
  count: Int,
) -> Bool {
  row_counts.size == @sizes.size
    and every drive, each in row_counts { each == @row_count_after(events, count, drive) }
}

pub spec fn Lengths.row_count_after(self, events: [Event], count: Int, drive: Int) -> Int {
  @size_after(events, count, drive).ceil_div(@block_size)
}

// How many bytes a data drive has after the first few events.
pub spec fn Lengths.size_after(self, events: [Event], count: Int, drive: Int) -> Int {
  claim result >= 0

  if count <= 0 { return @sizes.get(drive) else 0 }
  before = @size_after(events, count - 1, drive)
  match events.get(count - 1) {
    some(:publish(target, position, bytes)) if target == drive => max(before, position + bytes.size)
    else => before
  }
}

// Whether the first few events fail a drive, and don't restore it afterward.
pub spec fn has_failed_after(events: [Event], count: Int, drive: Int) -> Bool {
  if count <= 0 { return false }
  match events.get(count - 1) {
    some(:fail_drive(target)) if target == drive => true
    some(:restore_drive(target)) if target == drive => false
    else => has_failed_after(events, count - 1, drive)
  }
}

// A drive never gets shorter, so a block that was asked for is still there after the last event.
pub proof fn Lengths.only_grow(self, events: [Event], count: Int, drive: Int) {
  require 0 <= count <= events.size
  decreases events.size - count
  claim @size_after(events, count, drive) <= @size_after(events, events.size, drive)

  if count < events.size { @only_grow(events, count + 1, drive) }
}

// A publish leaves a drive with the rows that it had, and those that its bytes fall in.
pub proof fn row_count_after_publish(size: Int, position: Int, count: Int, block_size: Int) {
  require 0 <= position <= size, count >= 0, block_size >= 1
  claim max(size, position + count).ceil_div(block_size)
    == if count == 0 {
      size.ceil_div(block_size)
    } else {
      max(size.ceil_div(block_size), (position + count).ceil_div(block_size))
    }
}
