// Works out what a set of drives can recover, by Gaussian elimination with XOR as addition.
//
// A drive's *mix* is the set of data drives whose blocks are XORed together on it. A *group*
// recovers a data drive if the XOR of its members' mixes is that drive alone.
import ./drive_set { Drive, DriveSet, lowest, max_drives, members, only }

// A mix, and the group whose XOR gives it.
type Recipe { mix: DriveSet, group: DriveSet }

// For each drive p in pivots, recipes[p] has a mix whose lowest member is p.
pub type Span { pivots: DriveSet, recipes: [Recipe; max_drives] }

pub inline fn Span.new() -> Span {
  Span { pivots: 0, recipes: [Recipe { mix: 0, group: 0 }; max_drives] }
}

// Adds some drives. Groups are made from the drives that were added first, wherever those suffice.
pub fn Span.add(edit self, mixes: [DriveSet], drives: DriveSet) {
  for drive in members(drives) {
    recipe = @reduce(Recipe { mix: mixes[drive], group: only(drive) })
    if recipe.mix == 0 { continue }
    pivot = lowest(recipe.mix)
    @recipes[pivot] = recipe
    @pivots |= only(pivot)
  }
}

// Returns a group of the added drives that recovers a data drive, if there is one.
pub fn Span.group_for(self, target: Drive) -> DriveSet? {
  rest = @reduce(Recipe { mix: only(target), group: 0 })
  if rest.mix == 0 { rest.group } else { none }
}

// Cancels every pivot in a recipe's mix. Each pass clears the lowest and changes only higher bits.
inline fn Span.reduce(self, start: Recipe) -> Recipe {
  var mix = start.mix, group = start.group
  while mix & @pivots != 0 {
    recipe = @recipes[lowest(mix & @pivots)]
    mix ^= recipe.mix
    group ^= recipe.group
  }

  Recipe { mix, group }
}
