// The plain version of a mirror, which fixes every answer that the tuned one may give: which
// requests a round serves, from which groups, and in what order. It calls none of the package's
// code, apart from asking a layout what its drives store.
import batchcode { Block, CaughtUp, Layout, Read, Urgency }

pub data PlainReply { ticket: Int, block: Block, bytes: List<u8>, waited: Int, group: List<Int> }

pub data PlainRound {
  number: Int,
  reads: List<Read> = [],
  replies: List<PlainReply> = [],
  caught_up: List<CaughtUp> = [],
}

data Waiting { ticket: Int, block: Block, rounds_before: Int, urgency: Urgency }

pub type PlainMirror {
  mixes: List<u64>,
  small_groups: List<List<u64>>,
  block_size: Int,
  data: List<List<u8>>,
  missed: List<Set<Int>>,  // By drive.
  failed: u64 = 0,
  waiting: List<Waiting> = [],  // Oldest first.
  tickets: Int = 0,
  round: PlainRound = PlainRound { number: 0 },
}

pub fn PlainMirror.new(layout: Layout, block_size: Int, data: [List<u8>]) -> PlainMirror {
  mixes = List.filled_by(layout.drives(), drive => layout.sources(drive).sum(bit))
  PlainMirror {
    small_groups: List.filled_by(data.size, target => small_groups(mixes, target)),
    block_size,
    data,
    missed: List.filled(mixes.size, Set<Int>()),
    mixes,
  }
}

pub fn PlainMirror.request(edit self, block: Block, urgency: Urgency = :ordinary) -> Int {
  @waiting.push(Waiting { ticket: @tickets, block, rounds_before: @round.number, urgency })
  @tickets += 1
  @tickets - 1
}

pub fn PlainMirror.publish(edit self, drive: Int, position: Int, bytes: [u8]) {
  missing = drives_of(@all() & ~@working()).filter(other => @mixes[other] & bit(drive) != 0)
  for offset, byte in bytes {
    at = position + offset
    if at == @data[drive].size { @data[drive].push(byte) } else { @data[drive][at] = byte }
    for other in missing { @missed[other].add(at / @block_size) }
  }
}

pub fn PlainMirror.rows_behind(self, drive: Int) -> Int { @missed[drive].size }

pub fn PlainMirror.fail_drive(edit self, drive: Int) { @failed |= bit(drive) }

pub fn PlainMirror.restore_drive(edit self, drive: Int) { @failed &= ~bit(drive) }

fn PlainMirror.all(self) -> u64 { u64.max_value() >> (64 - @mixes.size) }

fn PlainMirror.working(self) -> u64 {
  var drives = @all() & ~@failed
  for drive, rows in @missed {
    if not rows.is_empty() { drives &= ~bit(drive) }
  }

  drives
}

pub fn PlainMirror.unanswered(self) -> Int { @waiting.size }

pub fn PlainMirror.has_work(self) -> Bool {
  var later = copy self
  round = later.serve_round()
  not round.replies.is_empty() or not round.caught_up.is_empty()
}

pub fn PlainMirror.serve_round(edit self) -> PlainRound {
  @round = PlainRound { number: @round.number + 1 }
  @serve_requests()
  for drive in drives_of(@all() & ~@failed) {
    if @missed[drive].keys().min() is some(row) { @try_catch_up(drive, row) }
  }

  for CaughtUp { drive, row } in @round.caught_up { @missed[drive].swap_remove(row) }
  @round
}

fn PlainMirror.try_catch_up(edit self, drive: Int, row: Int) {
  free = @fetched(row) | @ended(row)
  recipes = eliminate(@mixes, drives_of(free) + drives_of(@idle()))
  rest = reduce(recipes, Recipe { mix: @mixes[drive], group: 0 })
  if rest.mix != 0 { return }
  for reader in drives_of(rest.group & ~free) { @round.reads.push(Read { drive: reader, row }) }
  @round.caught_up.push(CaughtUp { drive, row })
}

// Follows the first four steps in README.md.
fn PlainMirror.serve_requests(edit self) {
  oldest = @oldest_recoverable(Urgency.all) else return
  if @oldest_recoverable([:urgent]) is some(first) {
    var later = copy self
    expect later.try_serve(first)
    if not later.try_serve(oldest) { expect @try_serve(oldest) }
    _ = @try_serve(first)
  }

  was_oldest_served = not @is_wanted(oldest)
  expect @try_serve(oldest)
  @serve_others(:urgent)

  if was_oldest_served and @oldest_recoverable([:ordinary]) is some(next) { _ = @try_serve(next) }
  @serve_others(:ordinary)
}

fn PlainMirror.serve_others(edit self, kind: Urgency) {
  for drive in drives_of(@idle()) {
    own = @oldest_where([kind], block => block.drive == drive) else continue
    if @idle() & bit(drive) != 0 { _ = @try_serve(own) }
  }

  // Once a block is refused, so is each of its drive's that has no more ended drives to help it.
  var refused = List<Block>()
  while @idle() != 0
      and @oldest_where([kind], block => not @is_passed_over(block, refused)) is some(next) {
    if not @try_serve(next) { refused.push(next) }
  }

  for row in Set.of(@round.reads.map(read => read.row)) {
    wanted = @waiting.filter(each => each.urgency == kind and each.block.row == row)
    for drive in Set.of(wanted.map(each => each.block.drive).sorted()) {
      _ = @try_serve(Block { drive, row })
    }
  }
}

fn PlainMirror.is_passed_over(self, block: Block, refused: [Block]) -> Bool {
  refused.any(each => each.drive == block.drive and @ended(block.row) & ~@ended(each.row) == 0)
}

// Returns the data drives that are too short to have a row. Their pieces of it need no read.
fn PlainMirror.ended(self, row: Int) -> u64 {
  var drives: u64 = 0
  for drive, bytes in @data {
    if row * @block_size >= bytes.size { drives |= bit(drive) }
  }

  drives
}

fn PlainMirror.oldest_recoverable(self, kinds: [Urgency]) -> Block? {
  @oldest_where(kinds, block => {
    group_for(eliminate(@mixes, drives_of(@working() | @ended(block.row))), block.drive) is not none
  })
}

fn PlainMirror.oldest_where(self, kinds: [Urgency], is_wanted: fn(Block) -> Bool) -> Block? {
  @waiting.first_where(each => kinds.has(each.urgency) and is_wanted(each.block))?.block
}

fn PlainMirror.idle(self) -> u64 { @working() & ~@round.reads.sum(read => bit(read.drive)) }

fn PlainMirror.fetched(self, row: Int) -> u64 {
  @round.reads.sum(read => if read.row == row { bit(read.drive) } else { 0 })
}

fn PlainMirror.is_wanted(self, block: Block) -> Bool { @waiting.any(each => each.block == block) }

fn PlainMirror.try_serve(edit self, block: Block) -> Bool {
  if not @is_wanted(block) { return true }
  fetched = @fetched(block.row)
  ended = @ended(block.row)
  group = (@choose(block.drive, @idle(), fetched | ended) else return false) & ~ended
  for drive in drives_of(group & ~fetched) { @round.reads.push(Read { drive, row: block.row }) }
  for request in @waiting.filter(each => each.block == block) {
    @round.replies.push(PlainReply {
      ticket: request.ticket,
      block,
      bytes: @data[block.drive].chunk_up_to(block.row, @block_size),
      waited: @round.number - request.rounds_before,
      group: drives_of(group),
    })
  }

  @waiting.retain(each => each.block != block)
  true
}

// Prefers a group that needs no read, then the small group that needs fewest, and then any.
pub fn PlainMirror.choose(self, target: Int, idle: u64, fetched: u64) -> u64? {
  if group_for(eliminate(@mixes, drives_of(fetched)), target) is some(free) { return free }
  usable = @small_groups[target].filter(group => group & ~(idle | fetched) == 0)
  if usable.min_by(group => (group & ~fetched).count_ones()) is some(small) { return small }
  group_for(eliminate(@mixes, drives_of(fetched) + drives_of(idle)), target)
}

// Lists every group of one or two drives, and each parity together with its other data drives.
fn small_groups(mixes: [u64], target: Int) -> List<u64> {
  var groups = List<u64>()
  for drive, mix in mixes {
    if mix & bit(target) == 0 { continue }
    groups.push_unique(bit(drive) | (mix ^ bit(target)))
    for partner, partner_mix in mixes {
      if mix ^ partner_mix == bit(target) { groups.push_unique(bit(drive) | bit(partner)) }
    }
  }

  groups.sorted_by(group => group.count_ones())
}

// A mix, and the group whose XOR gives it.
data Recipe { mix: u64, group: u64 }

// Returns a recipe for each drive that adds something to those before it.
fn eliminate(mixes: [u64], drives: [Int]) -> List<Recipe> {
  var recipes = List<Recipe>()
  for drive in drives {
    recipe = reduce(recipes, Recipe { mix: mixes[drive], group: bit(drive) })
    if recipe.mix != 0 { recipes.push(recipe) }
  }

  recipes
}

fn reduce(recipes: [Recipe], start: Recipe) -> Recipe {
  var rest = start
  for Recipe { mix, group } in recipes {
    if rest.mix & bit(mix.trailing_zeros()) != 0 {
      rest = Recipe { mix: rest.mix ^ mix, group: rest.group ^ group }
    }
  }

  rest
}

fn group_for(recipes: [Recipe], target: Int) -> u64? {
  rest = reduce(recipes, Recipe { mix: bit(target), group: 0 })
  if rest.mix == 0 { rest.group } else { none }
}

fn bit(drive: Int) -> u64 { u64(1) << drive }

fn drives_of(set: u64) -> List<Int> {
  var drives = List<Int>(), rest = set
  while rest != 0 {
    drives.push(rest.trailing_zeros())
    rest &= rest - 1
  }

  drives
}
