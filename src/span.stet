// Works out what a set of drives can isolate, by Gaussian elimination with XOR as addition.
import ./drive_set { Drive, DriveSet, is_below, lowest, max_drives, members, only }
import ./recovery { are_data_drives, can_isolate, can_mix, isolates, mix_of }

part proofs/span

// A mix, and the group whose XOR gives it.
type Recipe { mix: DriveSet, group: DriveSet }

// The data drives in `known` were added before any parity. They need no recipes, as each is its own
// mix, and no recipe's mix has one. For each drive p in pivots, recipes[p] has a mix whose lowest
// member is p.
pub type Span {
  data_drives: DriveSet,
  known: DriveSet = 0,
  pivots: DriveSet = 0,
  recipes: [Recipe; max_drives] = [Recipe { mix: 0, group: 0 }; max_drives],
  pub readonly mixes: ProofOnly<List<DriveSet>>,
  pub readonly added: ProofOnly<DriveSet> = proof_only(0),
  basis: ProofOnly<List<DriveSet>> = proof_only([]),  // The recipes' mixes, oldest first.
}
  claim @mixes.size <= max_drives and are_data_drives(@mixes, @data_drives)
  claim is_below(@added, @mixes.size)
  claim @known & ~@data_drives == 0 and @known & ~@added == 0
  claim @pivots == pivots_of(@basis)
  claim every pivot in 0..max_drives {
    if has_bit(@pivots, pivot) { is_made_from(@recipes[pivot], @mixes, @added) }
  }
  claim every pivot in 0..max_drives {
    if has_bit(@pivots, pivot) { is_row(@recipes[pivot].mix, pivot, @basis, @known) }
  }
  // The recipes cancel each drive that was added, so nothing that those can isolate is missed.
  claim cancels_each(@basis, @known, @mixes, @added)

pub inline fn Span.new(mixes: [DriveSet], data_drives: DriveSet) -> Span {
  proved require mixes.size <= max_drives and are_data_drives(mixes, data_drives)
  claim result.mixes == mixes and result.added == 0

  Span { data_drives, mixes: proof_only(mixes) }
}

// Forgets the drives that were added, which is much quicker than making a new Span.
pub fn Span.clear(edit self) {
  claim @added == 0

  @known = 0
  @pivots = 0
  @added = proof_only(0)
  @basis = proof_only([])
}

// Adds some drives. Groups are made from the drives that were added first, wherever those suffice.
pub fn Span.add(edit self, mixes: [DriveSet], drives: DriveSet) {
  proved require mixes == @mixes and is_below(drives, mixes.size)
  claim @added == old @added | drives
  claim @keeps_recipes_of(old self)

  if @pivots == 0 { @add_known(drives & @data_drives) }
  for drive in members(drives & ~@known) {
    invariant @added | _rest.remaining == old @added | drives and _rest.remaining & ~drives == 0
    invariant @keeps_recipes_of(old self)

    @add_recipe(drive, mixes[drive])
  }
}

inline fn Span.add_known(edit self, drives: DriveSet) {
  proved require @pivots == 0 and drives & ~@data_drives == 0
  claim @added == old @added | drives

  proof more_known(@basis, @known, @mixes, @added, drives)
  @known |= drives
  @added = proof_only(@added | drives)
}

inline fn Span.add_recipe(edit self, drive: Drive, mix: DriveSet) {
  proved require drive < @mixes.size and mix == @mixes[drive]
  claim @added == old @added | (u64(1) << drive)
  claim @keeps_recipes_of(old self)

  proof recovery.mix_of_one(@mixes, drive)
  recipe = @reduce(Recipe { mix, group: only(drive) })
  prove difference(@mixes, recipe.mix, recipe.group) == 0
  @added = proof_only(@added | (u64(1) << drive))
  prove every each in 0..max_drives {
    if has_bit(@pivots, each) { is_made_from(@recipes[each], @mixes, @added) }
  }

  if recipe.mix == 0 { return }
  proof one_more_row(@basis, recipe.mix)
  pivot = lowest(recipe.mix)
  prove is_made_from(recipe, @mixes, @added)
  @recipes[pivot] = recipe
  @pivots |= only(pivot)
  @basis = proof_only(@basis + [recipe.mix])
}

// Returns a group of the added drives that isolates a data drive, if there is one.
pub fn Span.group_for(self, target: Drive) -> DriveSet? {
  claim if result is some(group) { group & ~@added == 0 and isolates(@mixes, group, target) }
  claim (result is not none) == can_isolate(@mixes, @added, target)

  @group_for_mix(only(target))
}

// Returns a group of the added drives whose XOR has this mix, if there is one.
pub inline fn Span.group_for_mix(self, mix: DriveSet) -> DriveSet? {
  claim if result is some(group) { group & ~@added == 0 and mix_of(@mixes, group) == mix }
  claim (result is not none) == can_mix(@mixes, @added, mix)

  rest = @reduce(Recipe { mix, group: 0 })
  prove every group: DriveSet {
    if group & ~@added == 0 { residue(@basis, mix_of(@mixes, group) & ~@known) == 0 }
  } by {
    cancels_group(self, group)
  }

  prove if rest.mix == 0 {
    rest.group & ~@added == 0 and mix_of(@mixes, rest.group) == mix
  }

  if rest.mix == 0 { rest.group } else { none }
}

// Whether a data drive could be isolated if some more drives were added. They aren't kept.
pub fn Span.would_isolate(edit self, mixes: [DriveSet], more: DriveSet, target: Drive) -> Bool {
  proved require mixes == @mixes and is_below(more, mixes.size)
  claim result == can_isolate(mixes, @added | more, target) and @added == old @added

  (known, pivots, added, basis) = (@known, @pivots, @added, @basis)
  @add(mixes, more)
  is_found = @group_for(target) is not none
  (@known, @pivots, @added, @basis) = (known, pivots, added, basis)
  is_found
}

// Cancels every pivot in a recipe's mix. Each pass clears the lowest and changes only higher bits.
inline fn Span.reduce(self, start: Recipe) -> Recipe {
  claim result.mix == residue(@basis, start.mix & ~@known) and result.mix & @pivots == 0
  claim @is_step_from(start, result.mix, result.group)
  claim terminates

  var mix = start.mix & ~@known, group = start.group ^ (start.mix & @known)
  proof recovery.mix_of_data_drives(@mixes, start.mix & @known)
  proof same_difference(@mixes, start, Recipe {
    mix: start.mix & @known,
    group: start.mix & @known,
  })

  prove mix == start.mix ^ (start.mix & @known)
  while mix & @pivots != 0 {
    invariant @is_step_from(start, mix, group)
    invariant residue(@basis, mix) == residue(@basis, start.mix & ~@known)
    decreases max_drives - (mix & @pivots).trailing_zeros()

    recipe = @recipes[lowest(mix & @pivots)]
    prove is_made_from(recipe, @mixes, @added)
    prove is_row(recipe.mix, (mix & @pivots).trailing_zeros(), @basis, @known)
    proof same_difference(@mixes, Recipe { mix, group }, recipe)
    proof residue_of_xor(@basis, mix, recipe.mix)
    mix ^= recipe.mix
    group ^= recipe.group
  }

  proof nothing_to_cancel(@basis)
  Recipe { mix, group }
}
