// Builds the table a level at a time, from the last card back to the first.
//
// A state's level is the number of cards that are still to come. Equal rows are stored once, so two
// states get the same entry exactly when every way of finishing the hand gives both the same
// strength.
import parallel
import ./budget { Budget }
import ./errors { RulesError }
import ./machine { Format, Machine, State, Step, state_of }
import ./pools { Pool }
import ./renamings { Renaming, Renamings }
import ./rows { Batch, Encoding, Entry, Kind, Shape, Symmetry, padding, width_for }

pub type Builder {
  pub readonly shape: Shape,
  // For the last level that was added.
  pub readonly below: Encoding,
  link: Link,
  bytes: List<u8> = [],
  // For each lane, the step from each pose of each level.
  steps: List<List<Step>>,
  formats: List<Format> = [],
  row_count: Size = 0,
}

// An entry's pose in the whole table is a first pose, plus the bits that a mask picks from it.
data Link { wide_pose: u32, wide_mask: u32, narrow_pose: u32, narrow_mask: u32 }

// The level that's being added.
pub type Level {
  // The narrow rests, the wide rests, and then the own parts by their number of blocks.
  pools: List<Pool<u8>>,
  // The pose of each kind of row, under each renaming.
  kinds: Map<Kind, List<u16>> = Map(),
  poses: List<Pose> = [],
  // For each state, its own part's number over its rest's, and its pose.
  parts: List<u64> = [],
  state_poses: List<u16> = [],
}

data Pose { own_blocks: u8, rest_pool: u8, renaming: Renaming }

const narrow_rests = 0
const wide_rests = 1
const first_own_pool = 2

// Threads fill one wave of batches while the last is being stored.
const batches_in_wave = 12
const entries_in_batch = 24_000

const bytes_per_state = 12
const bytes_per_record = 28

pub fn Builder.new(take shape: Shape, highest_strength: u32) -> Builder {
  below = Encoding.of_strengths(highest_strength, shape.renamings)
  mask = u32((1 << (8 * below.wide)) - 1)
  steps = List.filled(shape.renamings.suit_count + 1, List<Step>())
  Builder {
    shape,
    below,
    link: Link { wide_pose: 0, wide_mask: mask, narrow_pose: 0, narrow_mask: mask },
    steps,
  }
}

// Collects the rows of the next level up. Its states come in groups, and `fill` pushes the rows for
// the groups in a range. The caller can free what that needed before it adds the level.
pub fn Builder.gather(
  self,
  state_count: Int,
  group_count: Int,
  edit budget: Budget,
  fill: pure fn(Int, Int, edit Batch),
) -> Level {
  budget.spend(state_count * bytes_per_state)
  var level = Level(@shape, @below)
  level.parts.reserve_exact(state_count)
  level.state_poses.reserve_exact(state_count)

  entry_count = state_count * @shape.row_size(@shape.renamings.suit_count)
  groups_in_batch = group_count.ceil_div(entry_count.ceil_div(entries_in_batch))
  batch_count = group_count.ceil_div(groups_in_batch)

  // A batch has at least one group, however large that is, so there may only be room for a few.
  // Each entry is filled in as a u64, and then takes its own width in each of the two waves.
  bytes_in_batch = entry_count.ceil_div(batch_count) * (8 + 2 * Int(@below.wide))
  wave_size = (budget.left / bytes_in_batch).clamp(1, min(batches_in_wave, batch_count))
  var filling = List.filled(wave_size, Batch.new()), full = List.filled(wave_size, Batch.new())
  for first in 0..group_count by wave_size * groups_in_batch {
    _ = parallel.both_complete(
      () => level.store_all(full, @shape.renamings, edit budget),
      () => filling.parallel_each((number, edit batch) => {
        batch.clear()
        from = first + number * groups_in_batch
        if from < group_count {
          fill(from, min(from + groups_in_batch, group_count), edit batch)
        }
      }),
    )

    swap(edit filling, edit full)
  }

  level.store_all(full, @shape.renamings, edit budget)
  level
}

// `root` is the entry for a hand that has no cards yet.
pub fn Builder.finish(take self, root: Entry, hand_size: Size) -> Machine {
  claim result.hand_size == hand_size and result.suitless is none

  @bytes.grow_by(padding, 0)
  first = state_of(root, @link.wide_pose + (u32.wrap(root) & @link.wide_mask), hand_size)
  Machine(@shape, take @bytes, @steps, take @formats, first, @row_count)
}

// Returns the state for an entry of the last level that has forgotten all suits.
pub fn Builder.suitless_state(self, entry: Entry, missing: Size) -> State {
  state_of(entry >> @below.pose_bits, @link.narrow_pose, missing)
}

fn Level.new(shape: Shape, below: Encoding) -> Level {
  suit_count = shape.renamings.suit_count
  var pools = [below.narrow, below.wide].map(width => Pool<u8>.new(Int(shape.rank_count) * width))
  for blocks in 0..suit_count {
    pools.push(Pool<u8>.new(shape.row_size(blocks) * below.width(blocks == 0)))
  }

  Level { pools, poses: [Pose { own_blocks: 0, rest_pool: narrow_rests, renaming: 0 }] }
}

// Returns the kind's position, and gives it its poses if it's new.
fn Level.enter(edit self, kind: Kind, renamings: Renamings) -> Int {
  if @kinds.position(kind) is some(known) { return known }

  var poses = List.filled(renamings.count, u16(0))
  for renaming in 0..u8(renamings.count) {
    if poses[renaming] != 0 or kind.own_blocks == 0 { continue }
    for unseen in 0..u8(renamings.count) {
      if kind.symmetry.has(unseen) { poses[renamings.then(renaming, unseen)] = u16(@poses.size) }
    }

    @poses.push(Pose { own_blocks: kind.own_blocks, rest_pool: rest_pool(kind), renaming })
  }

  @kinds.position_or_insert(kind, poses)
}

inline fn rest_pool(kind: Kind) -> u8 {
  if kind.has_narrow_rest { narrow_rests } else { wide_rests }
}

inline fn own_pool(kind: Kind) -> Int { first_own_pool + Int(kind.own_blocks) }

fn Level.store_all(edit self, batches: [Batch], renamings: Renamings, edit budget: Budget) {
  before = @byte_count()
  for batch in batches { @store(batch, renamings) }
  budget.spend(@byte_count() - before)
  if @pools.any(pool => pool.count >= 1 << 31) { fail RulesError.too_many_states }
}

fn Level.byte_count(self) -> Int {
  @pools.sum(pool => pool.items.size + pool.count * bytes_per_record)
}

// How many rows ahead to ask for a pool's index, and then for the record that it points to.
const lookahead = 8

simd fn Level.store(edit self, batch: Batch, renamings: Renamings) {
  positions = batch.kinds.map(kind => @enter(kind, renamings))
  var bytes = batch.bytes[..]
  for at, row in batch.rows {
    bytes.prefetch(1024)
    if batch.rows.get(at + 2 * lookahead) is some(far) {
      @pools[own_pool(batch.kinds[far.kind])].prefetch_index(far.own_hash)
      @pools[rest_pool(batch.kinds[far.kind])].prefetch_index(far.rest_hash)
    }

    if batch.rows.get(at + lookahead) is some(near) {
      @pools[own_pool(batch.kinds[near.kind])].prefetch_record(near.own_hash)
      @pools[rest_pool(batch.kinds[near.kind])].prefetch_record(near.rest_hash)
    }

    kind = batch.kinds[row.kind]
    own_size = @pools[own_pool(kind)].record_size
    own = @pools[own_pool(kind)].add(bytes[..own_size], row.own_hash)
    bytes = bytes[own_size..]

    var rest = u32.wrap(@parts.last() else 0)
    if not row.repeats_rest {
      rest_size = @pools[rest_pool(kind)].record_size
      rest = @pools[rest_pool(kind)].add(bytes[..rest_size], row.rest_hash)
      bytes = bytes[rest_size..]
    }

    @parts.push((u64(own) << 32) | rest)
    @state_poses.push(@kinds.value_at(positions[row.kind])[row.renaming])
  }
}

// A row is an own part and a rest. Most own parts go with just one rest.
fn count_rows(parts: [u64], state_poses: [u16], poses: [Pose], suit_count: Int) -> Int {
  var first_rests = List.filled(suit_count, List<u32>())
  var others = List.filled(suit_count, List<Int>())
  for state, numbers in parts {
    pose = poses[state_poses[state]]
    (own, rest) = (Int(numbers >> 32), 2 * u32.wrap(numbers) + pose.rest_pool)
    edit firsts = first_rests[pose.own_blocks]
    if own == firsts.size { firsts.push(rest) }
    if firsts[own] != rest { others[pose.own_blocks].push((own << 32) | rest) }
  }

  for edit rows in others {
    rows.sort_by_int(row => row)
    rows.dedup()
  }

  first_rests.sum(rests => rests.size) + others.sum(rows => rows.size)
}

// Where the two numbers are in an entry that has a certain pose.
data Fields { rest_shift: u8, rest_bits: u8, own_bits: u8 }

fn Fields.own_shift(self) -> u8 { @rest_shift + @rest_bits }

fn Fields.end(self) -> Int { @own_shift() + @own_bits }

// An Entry has no range of its own, since a lookup also loads the start of the next one. So this is
// where each is kept within its width.
inline fn Fields.entry(self, own: u32, rest: u32, pose: u16) -> Entry {
  require @end() < 64, u64(own) >> @own_bits == 0

  // A shift and a mask get each of the numbers back.
  claim result >> @own_shift() == own
  claim (result >> @rest_shift) & ((u64(1) << @rest_bits) - 1) == rest
  claim result & ((u64(1) << @rest_shift) - 1) == pose

  joined(joined(own, rest, @rest_bits), pose, @rest_shift)
}

inline fn joined(high: u64, low: u64, low_bits: u8) -> u64 {
  require low_bits < 64, low >> low_bits == 0

  claim result >> low_bits == high and result & ((u64(1) << low_bits) - 1) == low

  (high << low_bits) | low
}

fn Level.fields(self, pose: Pose, pose_bits: Int) -> Fields {
  Fields {
    rest_shift: u8(pose_bits),
    rest_bits: bits_to_number(@pools[pose.rest_pool].count),
    own_bits: bits_to_number(@pools[first_own_pool + pose.own_blocks].count),
  }
}

fn bits_to_number(count: Int) -> u8 { u8(max(count - 1, 0).bit_width()) }

// Moves a finished level into the table, now that it's known how wide its numbers are. Returns
// an entry for each of its states, in order.
pub fn Builder.add_level(edit self, take level: Level) -> List<Entry> {
  pose_bits = bits_to_number(level.poses.size)
  fields = level.poses.map(pose => level.fields(pose, pose_bits))
  narrow_fields = level.fields(level.poses[0], 0)
  entry_bits = fields.map(each => each.end()).max() else 0
  if entry_bits >= 64 { fail RulesError.too_many_states }

  first_pose = u32(@steps[0].size)
  for number, pose in level.poses { @add_steps(level, pose, fields[number]) }
  narrow_pose = u32(@steps[0].size)
  @add_steps(level, level.poses[0], narrow_fields)

  @link = Link {
    wide_pose: first_pose,
    wide_mask: (u32(1) << pose_bits) - 1,
    narrow_pose,
    narrow_mask: 0,
  }

  @below = Encoding {
    pose_bits,
    renamed_poses: level.renamed_poses(@shape.renamings, pose_bits),
    wide: width_for(entry_bits),
    narrow: width_for(narrow_fields.end()),
  }

  @formats.push(Format { encoding: @below, wide_pose: first_pose, narrow_pose })

  var records = List<List<u8>>()
  for pool in level.pools.take() { records.push(pool.into_items()) }
  (_, row_count) = parallel.both_complete(
    () => {
      @bytes.reserve_exact(records.sum(bytes => bytes.size) + padding)
      for edit bytes in records { @bytes.extend(bytes.take()) }
    },
    () => count_rows(level.parts, level.state_poses, level.poses, @shape.renamings.suit_count),
  )

  @row_count += row_count

  var entries = level.parts.take()
  for state, edit entry in entries {
    pose = level.state_poses[state]
    entry = fields[pose].entry(u32(entry >> 32), u32.wrap(entry), pose)
  }

  entries
}

fn Level.renamed_poses(self, renamings: Renamings, pose_bits: Int) -> List<u16> {
  var renamed = List.filled(renamings.count << pose_bits, u16(0))
  for _, poses in @kinds {
    for second, pose in poses {
      if @poses[pose].renaming != second { continue }
      for first in 0..renamings.count {
        renamed[(first << pose_bits) + pose] = poses[renamings.then(u8(first), u8(second))]
      }
    }
  }

  renamed
}

// Lane 0 is for the jokers, and the others are for the suits.
fn Builder.add_steps(edit self, level: Level, pose: Pose, fields: Fields) {
  rest_start = @bytes.size + level.pools[..pose.rest_pool].sum(pool => pool.items.size)
  own_start =
    @bytes.size + level.pools[..first_own_pool + pose.own_blocks].sum(pool => pool.items.size)
  rest = Step {
    ..@step_to(pose, pose.rest_pool == narrow_rests),
    start: rest_start,
    stride: u32(level.pools[pose.rest_pool].record_size),
    shift: fields.rest_shift,
    mask: (u32(1) << fields.rest_bits) - 1,
  }

  own = Step {
    ..@step_to(pose, pose.own_blocks == 0),
    stride: u32(level.pools[first_own_pool + pose.own_blocks].record_size),
    shift: fields.own_shift(),
    mask: (u32(1) << fields.own_bits) - 1,
  }

  // The jokers' places come after the ranks, but their entries come first.
  @steps[0].push(Step { ..own, start: own_start - Int(@shape.rank_count) * own.width })
  for suit in 0..@shape.renamings.suit_count {
    slot = @shape.renamings.image(pose.renaming, suit)
    step = if slot < pose.own_blocks {
      Step { ..own, start: own_start + @shape.row_size(slot) * own.width }
    } else {
      rest
    }

    @steps[suit + 1].push(step)
  }
}

// Returns the part of a step that says how to read the entry that it finds.
fn Builder.step_to(self, pose: Pose, is_narrow: Bool) -> Step {
  Step {
    width: @below.width(is_narrow),
    renaming: pose.renaming,
    next_pose: if is_narrow { @link.narrow_pose } else { @link.wide_pose },
    next_mask: if is_narrow { @link.narrow_mask } else { @link.wide_mask },
  }
}
