// Changes a doubled plan's new runs until each is a trial that no other run is.
//
// Whether that can be done at all is a hard puzzle, so this is a random search that may give up.
// Each step takes a run that repeats a trial, and either swaps one of its values with another run
// or copies one. It only does so through a Column's methods, which keep every parameter covered.

import random { Rng }
import ./column { Column, keep }
import ./spacing { have_size }

// The search gives up after this many steps without gaining a trial. It usually needs far fewer.
const steps_for_each_run = 2000
const max_steps = 4_000_000

// Two things take time in proportion to the runs: trying a copy, and winning back a trial that was
// given up. Each is only offered about this often in as many steps as there are runs, so that the
// average step costs no more in a large plan than in a small one.
const copies_per_sweep = 8
const losses_per_sweep = 8

// The first `fixed` runs are never changed.
pub fn avoid(edit columns: [Column], run_count: Size, fixed: Size, edit rng: Rng) {
  proved require fixed < run_count and columns.size >= 1 and have_size(columns, run_count)
  claim have_size(columns, run_count) and keep(columns, old columns, fixed)

  // A parameter with a choice for every run tells them all apart, as a numeric one always does.
  if columns.any(column => column.axis.choice_count() >= run_count) { return }

  var possible = 1
  for column in columns {
    possible = possible.saturating_mul(column.axis.choice_count())
  }

  var trials = Trials.new(columns, run_count, fixed)
  for _ in fixed..run_count {
    if trials.owners.size == possible or not trials.gain_one(edit columns, edit rng) { return }
  }
}

// A trial is known by a hash of its values. If two had the same one, which is very unlikely, they'd
// only be parted needlessly.
type Trials {
  fixed: Size,
  hashes: List<u64>,       // There's one for each run.
  owners: Map<u64, Size>,  // Each trial that's in use belongs to one of the runs that have it.
  waiting: List<Size>,     // This has every new run that owns no trial, and some that now do.
}
  claim @fixed < @hashes.size
  claim every run in @waiting { @fixed <= run < @hashes.size }

fn Trials.new(columns: [Column], run_count: Size, fixed: Size) -> Trials {
  proved require fixed < run_count and have_size(columns, run_count)
  claim result.fixed == fixed and result.hashes.size == run_count

  var hashes = List.filled(run_count, u64(0))
  for at, column in columns {
    for run, position in column.positions { hashes[run] ^= hash_of(at, position) }
  }

  var trials = Trials { fixed, hashes, owners: Map(), waiting: [] }
  for run in 0..run_count {
    if not trials.settle(run) and run >= fixed { trials.waiting.push(run) }
  }

  trials
}

fn hash_of(at: Size, position: F64) -> u64 {
  var rng = random.stream(position.bits(), at)
  rng.next()
}

// Gives a run its trial, if that's free. Returns whether the run owns it.
fn Trials.settle(edit self, run: Size) -> Bool {
  require run < @hashes.size

  @owners.get_or_insert(@hashes[run], run) == run
}

// Takes steps until one more trial is in use. Returns false if no run is left to change, or the
// search runs out of patience.
fn Trials.gain_one(edit self, edit columns: [Column], edit rng: Rng) -> Bool {
  proved require columns.size >= 1 and have_size(columns, @hashes.size)
  claim @hashes.size == old @hashes.size and @fixed == old @fixed
  claim have_size(columns, @hashes.size) and keep(columns, old columns, @fixed)

  before = @owners.size
  patience = min(steps_for_each_run * @hashes.size, max_steps)
  for step in 0..patience {
    if @waiting.is_empty() { return false }

    // Giving up one trial gets out of a dead end. The second half is for winning it back.
    can_afford_loss = 2 * step < patience and @owners.size == before
    @take_step(edit columns, can_afford_loss, edit rng)
    if @owners.size > before { return true }
  }

  false
}

// Picks a waiting run, and tries to change one of its values, unless its trial has come free.
fn Trials.take_step(edit self, edit columns: [Column], can_afford_loss: Bool, edit rng: Rng) {
  proved require @waiting.size >= 1 and columns.size >= 1 and have_size(columns, @hashes.size)
  claim @hashes.size == old @hashes.size and @fixed == old @fixed
  claim have_size(columns, @hashes.size) and keep(columns, old columns, @fixed)

  slot = rng.below(@waiting.size)
  (run, at) = (@waiting[slot], rng.below(columns.size))
  if @settle(run) {
    @waiting.swap_remove(slot)
  } else if @happens(copies_per_sweep, edit rng) {
    @try_copy(edit columns[at], at, run, rng.below(@hashes.size))
  } else {
    other = @pick_partner(edit rng)
    may_lose = can_afford_loss and @happens(losses_per_sweep, edit rng)
    @try_swap(edit columns[at], at, run, other, may_lose)
  }
}

// Is true about this many times in as many steps as there are runs. The 2 × per_sweep keeps that to
// under half of the steps, so that a small plan still makes plain swaps.
fn Trials.happens(self, per_sweep: Size, edit rng: Rng) -> Bool {
  rng.below(@hashes.size + 2 * per_sweep) < per_sweep
}

// Returns a new run to swap with. Two waiting runs have nothing to lose, but they may need another
// run's values.
fn Trials.pick_partner(self, edit rng: Rng) -> Size {
  proved require @waiting.size >= 1
  claim @fixed <= result < @hashes.size

  if rng.chance(0.5) { return @waiting[rng.below(@waiting.size)] }
  @fixed + rng.below(@hashes.size - @fixed)
}

// Gives a waiting run the value that another run has, if the parameter is still covered then.
fn Trials.try_copy(edit self, edit column: Column, at: Size, run: Size, other: Size) {
  proved require column.values.size == @hashes.size and run < @hashes.size and other < @hashes.size
  claim column.values.size == @hashes.size and column.keeps(old column, run)

  change = hash_of(at, column.positions[run]) ^ hash_of(at, column.positions[other])
  if column.try_copy(other, run) {
    @hashes[run] ^= change
    _ = @settle(run)
  }
}

// Swaps a waiting run's value with another new run's, if that loses no trial or `may_lose` is set.
fn Trials.try_swap(
  edit self,
  edit column: Column,
  at: Size,
  run: Size,
  other: Size,
  may_lose: Bool,
) {
  proved require column.values.size == @hashes.size and run < @hashes.size
  proved require @fixed <= other < @hashes.size
  claim column.values.size == @hashes.size and column.keeps(old column, min(run, other))

  change = hash_of(at, column.positions[run]) ^ hash_of(at, column.positions[other])
  (first, second) = (@hashes[run] ^ change, @hashes[other] ^ change)
  was_owner = @owners.get(@hashes[other]) == other
  if was_owner {
    if @owners.has(first) and @owners.has(second) and not may_lose { return }
    _ = @owners.swap_remove(@hashes[other])
  }

  column.swap(run, other)
  (@hashes[run], @hashes[other]) = (first, second)
  _ = @settle(run)
  if not @settle(other) and was_owner { @waiting.push(other) }
}
