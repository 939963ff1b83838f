// Inputs that several modules' tests share.
import random { Rng }
import ./event { Event }
import ./layout { Layout }

// Returns a layout of any kind. It may have up to 64 drives, but has few enough data drives for a
// test to try every XOR.
pub fn random_layout(edit rng: Rng) -> Layout {
  match rng.below(4) {
    0 => Layout.simplex(1 + rng.below(6))
    1 => Layout.grid(1 + rng.below(3), 1 + rng.below(2))
    else => random_custom_layout(edit rng)
  }
}

fn random_custom_layout(edit rng: Rng) -> Layout {
  data_drives = 1 + rng.below(6)
  all = List.filled_by(data_drives, drive => drive)
  count = if rng.chance(0.1) { 64 - data_drives } else { rng.below(10) }
  Layout.custom(data_drives, List.filled_by(count, _ => rng.sample(all, 1 + rng.below(all.size))))
}

// Makes about this share of the requests urgent.
pub fn make_urgent(edit events: List<Event>, share: F64, edit rng: Rng) {
  for edit event in events {
    if event is :request(block) and rng.chance(share) { event = :urgent_request(block) }
  }
}
