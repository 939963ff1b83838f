// Works out what a set of drives can recover, by Gaussian elimination with XOR as addition.
//
// A drive's *mix* is the set of data drives whose blocks are XORed together on it. A *group*
// recovers a data drive if the XOR of its members' mixes is that drive alone.
import ./drive_set { Drive, DriveSet, lowest, max_drives, members, only }

// A mix, and the group whose XOR gives it.
type Recipe { mix: DriveSet, group: DriveSet }

// The data drives in `known` were added before any parity. They need no recipes, as each is its own
// mix, and no recipe's mix has one. For each drive p in pivots, recipes[p] has a mix whose lowest
// member is p.
pub type Span {
  data_drives: DriveSet,
  known: DriveSet = 0,
  pivots: DriveSet = 0,
  recipes: [Recipe; max_drives] = [Recipe { mix: 0, group: 0 }; max_drives],
}

// The data drives have to be the first drives.
pub inline fn Span.new(data_drives: DriveSet) -> Span { Span { data_drives } }

// Forgets the drives that were added, which is much quicker than making a new Span.
pub fn Span.clear(edit self) {
  @known = 0
  @pivots = 0
}

// Adds some drives. Groups are made from the drives that were added first, wherever those suffice.
pub fn Span.add(edit self, mixes: [DriveSet], drives: DriveSet) {
  if @pivots == 0 { @known |= drives & @data_drives }
  for drive in members(drives & ~@known) {
    recipe = @reduce(Recipe { mix: mixes[drive], group: only(drive) })
    if recipe.mix == 0 { continue }
    pivot = lowest(recipe.mix)
    @recipes[pivot] = recipe
    @pivots |= only(pivot)
  }
}

// Returns a group of the added drives that recovers a data drive, if there is one.
pub fn Span.group_for(self, target: Drive) -> DriveSet? {
  rest = @reduce(Recipe { mix: only(target), group: 0 })
  if rest.mix == 0 { rest.group } else { none }
}

// Whether a data drive could be recovered if some more drives were added. They aren't kept.
pub fn Span.would_recover(edit self, mixes: [DriveSet], more: DriveSet, target: Drive) -> Bool {
  (known, pivots) = (@known, @pivots)
  @add(mixes, more)
  is_found = @group_for(target) is not none
  (@known, @pivots) = (known, pivots)
  is_found
}

// Cancels every pivot in a recipe's mix. Each pass clears the lowest and changes only higher bits.
inline fn Span.reduce(self, start: Recipe) -> Recipe {
  var mix = start.mix & ~@known, group = start.group ^ (start.mix & @known)
  while mix & @pivots != 0 {
    recipe = @recipes[lowest(mix & @pivots)]
    mix ^= recipe.mix
    group ^= recipe.group
  }

  Recipe { mix, group }
}
