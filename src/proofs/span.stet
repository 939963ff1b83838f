// Why elimination never misses a group. What it leaves of a mix is that mix's *residue*. The
// residue of an XOR is the XOR of the residues, and no added drive has one, so no group of them has
// either.
part of span

// What's left of a mix once each row of a basis, in turn, has canceled its own lowest member.
spec fn residue(basis: [DriveSet], mix: DriveSet) -> DriveSet {
  row = basis.last() else return mix
  cancel(residue(basis[..basis.size - 1], mix), row)
}

spec fn cancel(mix: DriveSet, row: DriveSet) -> DriveSet {
  if mix & pivot_of(row) != 0 { mix ^ row } else { mix }
}

spec fn pivot_of(row: DriveSet) -> DriveSet { row & (u64(0) -% row) }

spec fn pivots_of(basis: [DriveSet]) -> DriveSet {
  row = basis.last() else return 0
  pivots_of(basis[..basis.size - 1]) | pivot_of(row)
}

spec fn is_made_from(recipe: Recipe, mixes: [DriveSet], drives: DriveSet) -> Bool {
  recipe.group & ~drives == 0 and mix_of(mixes, recipe.group) == recipe.mix
}

spec fn is_row(mix: DriveSet, pivot: Int, basis: [DriveSet], known: DriveSet) -> Bool {
  mix.trailing_zeros() == pivot and mix & known == 0 and residue(basis, mix) == 0
}

spec fn cancels_each(
  basis: [DriveSet],
  known: DriveSet,
  mixes: [DriveSet],
  drives: DriveSet,
) -> Bool {
  every drive, mix in mixes {
    if has_bit(drives, drive) { residue(basis, mix & ~known) == 0 }
  }
}

spec fn Span.keeps_recipes_of(self, before: Span) -> Bool {
  before.pivots & ~@pivots == 0 and every pivot in 0..max_drives {
    if has_bit(before.pivots, pivot) { @recipes[pivot] == before.recipes[pivot] }
  }
}

// Whether a mix and a group differ from a recipe's by the XOR of some added drives.
spec fn Span.is_step_from(self, start: Recipe, mix: DriveSet, group: DriveSet) -> Bool {
  mix & @known == 0
    and (group ^ start.group) & ~@added == 0
    and difference(@mixes, mix, group) == difference(@mixes, start.mix, start.group)
}

// What a group's XOR lacks of a mix, or has too much.
spec fn difference(mixes: [DriveSet], mix: DriveSet, group: DriveSet) -> DriveSet {
  mix_of(mixes, group) ^ mix
}

proof fn same_difference(mixes: [DriveSet], start: Recipe, recipe: Recipe) {
  require mix_of(mixes, recipe.group) == recipe.mix
  claim difference(mixes, start.mix ^ recipe.mix, start.group ^ recipe.group)
    == difference(mixes, start.mix, start.group)

  recovery.mix_of_xor(mixes, start.group, recipe.group)
}

proof fn residue_of_xor(basis: [DriveSet], a: DriveSet, b: DriveSet) {
  claim residue(basis, a ^ b) == residue(basis, a) ^ residue(basis, b)

  if basis.last() is some(row) {
    earlier = basis[..basis.size - 1]
    residue_of_xor(earlier, a, b)
    cancel_xor(residue(earlier, a), residue(earlier, b), row)
  }
}

proof fn cancel_xor(a: DriveSet, b: DriveSet, row: DriveSet) {
  claim cancel(a ^ b, row) == cancel(a, row) ^ cancel(b, row) by bits
}

proof fn nothing_to_cancel(basis: [DriveSet]) {
  claim every mix: DriveSet {
    if mix & pivots_of(basis) == 0 { residue(basis, mix) == mix }
  }

  if basis.size > 0 { nothing_to_cancel(basis[..basis.size - 1]) }
}

proof fn one_more_row(basis: [DriveSet], row: DriveSet) {
  require row != 0, row & pivots_of(basis) == 0
  claim pivots_of(basis + [row]) == pivots_of(basis) | (u64(1) << row.trailing_zeros())
  claim residue(basis + [row], row) == 0
  claim every mix: DriveSet {
    if residue(basis, mix) == 0 or residue(basis, mix) == row { residue(basis + [row], mix) == 0 }
  }

  nothing_to_cancel(basis)
  prove pivot_of(row) == u64(1) << row.trailing_zeros() by bits
  prove cancel(row, row) == 0 and cancel(0, row) == 0
}

proof fn cancels_group(span: Span, group: DriveSet) {
  require group & ~span.added == 0
  decreases group
  claim residue(span.basis, mix_of(span.mixes, group) & ~span.known) == 0

  if group == 0 {
    nothing_to_cancel(span.basis)
  } else {
    rest = group & (group - 1)
    drive_set.without_lowest(group)
    prove has_bit(span.added, group.trailing_zeros())
    recovery.mix_of_lowest_and_rest(span.mixes, group)
    cancels_group(span, rest)
    first = span.mixes[group.trailing_zeros()] & ~span.known
    others = mix_of(span.mixes, rest) & ~span.known
    prove mix_of(span.mixes, group) & ~span.known == first ^ others
    residue_of_xor(span.basis, first, others)
  }
}

proof fn more_known(
  basis: [DriveSet],
  known: DriveSet,
  mixes: [DriveSet],
  drives: DriveSet,
  more: DriveSet,
) {
  require pivots_of(basis) == 0, are_data_drives(mixes, more)
  require cancels_each(basis, known, mixes, drives)
  claim cancels_each(basis, known | more, mixes, drives | more)

  nothing_to_cancel(basis)
  prove every drive, mix in mixes {
    if has_bit(drives, drive) { mix & ~known == 0 }
  }

  prove every drive, mix in mixes {
    if has_bit(more, drive) { mix & ~more == 0 }
  }
}
