// Changes a doubled plan's new runs until each is a trial that no other run is.
//
// Whether that can be done at all is a hard puzzle, so this is a random search that may give up. It
// only changes values through a Column's methods, which keep every parameter covered.

import random { Rng }
import ./column { Column, keep }
import ./spacing { have_size }

// The search gives up after this many steps without gaining a trial. It usually needs far fewer.
const steps_for_each_run = 2000
const max_steps = 4_000_000

// The first `fixed` runs are never changed.
pub fn avoid(edit columns: [Column], run_count: Size, fixed: Size, edit rng: Rng) {
  proved require fixed < run_count and columns.size >= 1 and have_size(columns, run_count)
  claim have_size(columns, run_count) and keep(columns, old columns, fixed)

  // A parameter with a choice for every run tells them all apart, as a numeric one always does.
  if columns.any(column => column.axis.choice_count() >= run_count) { return }

  var possible = 1
  for column in columns {
    possible = possible.saturating_mul(column.axis.choice_count())
  }

  var trials = Trials.new(columns, run_count, fixed)
  for _ in fixed..run_count {
    invariant have_size(columns, run_count) and keep(columns, old columns, fixed)

    if trials.owners.size == possible or not trials.gain_one(edit columns, edit rng) { return }
  }
}

// A trial is known by a hash of its values. If two had the same one, which is very unlikely, they'd
// only be parted needlessly.
type Trials {
  fixed: Size,
  hashes: List<u64>,       // There's one for each run.
  owners: Map<u64, Size>,  // Each trial that's in use belongs to one of the runs that have it.
  waiting: List<Size>,     // This has every new run that owns no trial, and some that now do.
}
  claim @fixed < @hashes.size
  claim every run in @waiting { @fixed <= run < @hashes.size }

fn Trials.new(columns: [Column], run_count: Size, fixed: Size) -> Trials {
  proved require fixed < run_count and have_size(columns, run_count)
  claim result.fixed == fixed and result.hashes.size == run_count

  var hashes = List.filled(run_count, u64(0))
  for at, column in columns {
    for run, position in column.positions { hashes[run] ^= hash_of(at, position) }
  }

  var trials = Trials { fixed, hashes, owners: Map(), waiting: [] }
  for run in 0..run_count {
    if not trials.settle(run) and run >= fixed { trials.waiting.push(run) }
  }

  trials
}

fn hash_of(at: Size, position: F64) -> u64 {
  var rng = random.stream(position.bits(), at)
  rng.next()
}

// Gives a run its trial, if that's free. Returns whether the run owns it.
fn Trials.settle(edit self, run: Size) -> Bool {
  require run < @hashes.size

  @owners.get_or_insert(@hashes[run], run) == run
}

// Returns false if no run is left to change, or the search runs out of patience.
fn Trials.gain_one(edit self, edit columns: [Column], edit rng: Rng) -> Bool {
  proved require columns.size >= 1 and have_size(columns, @hashes.size)
  claim @hashes.size == old @hashes.size and @fixed == old @fixed
  claim have_size(columns, @hashes.size) and keep(columns, old columns, @fixed)

  (before, run_count) = (@owners.size, @hashes.size)
  patience = min(steps_for_each_run * run_count, max_steps)
  for step in 0..patience {
    if @waiting.is_empty() { return false }

    slot = rng.below(@waiting.size)
    run = @waiting[slot]
    at = rng.below(columns.size)
    if @settle(run) {
      @waiting.swap_remove(slot)
    } else if is_due(run_count, edit rng) {
      @take_spare(edit columns[at], at, run, rng.below(run_count))
    } else {
      // Two waiting runs have nothing to lose, but they may need another run's values.
      other = if rng.chance(0.5) {
        @waiting[rng.below(@waiting.size)]
      } else {
        @fixed + rng.below(run_count - @fixed)
      }

      // Giving up one trial gets out of a dead end. The second half is for winning it back.
      may_lose = 2 * step < patience and @owners.size == before and is_due(run_count, edit rng)
      @swap(edit columns[at], at, run, other, may_lose)
    }

    if @owners.size > before { return true }
  }

  false
}

// Spaces out the moves that take time in proportion to the runs, to make or to undo.
fn is_due(run_count: Size, edit rng: Rng) -> Bool { rng.below(run_count + 16) < 8 }

// Moves a spare run to the value that another run has, if the parameter's rule allows it.
fn Trials.take_spare(edit self, edit column: Column, at: Size, run: Size, other: Size) {
  proved require column.values.size == @hashes.size and run < @hashes.size and other < @hashes.size
  claim column.values.size == @hashes.size and column.keeps(old column, run)

  change = hash_of(at, column.positions[run]) ^ hash_of(at, column.positions[other])
  if column.try_copy(other, run) {
    @hashes[run] ^= change
    _ = @settle(run)
  }
}

// Swaps a waiting run's value with another new run's, if that loses no trial or `may_lose` is set.
fn Trials.swap(edit self, edit column: Column, at: Size, run: Size, other: Size, may_lose: Bool) {
  proved require column.values.size == @hashes.size and run < @hashes.size
  proved require @fixed <= other < @hashes.size
  claim column.values.size == @hashes.size and column.keeps(old column, min(run, other))

  change = hash_of(at, column.positions[run]) ^ hash_of(at, column.positions[other])
  (first, second) = (@hashes[run] ^ change, @hashes[other] ^ change)
  was_owner = @owners.get(@hashes[other]) == other
  if was_owner {
    if @owners.has(first) and @owners.has(second) and not may_lose { return }
    _ = @owners.swap_remove(@hashes[other])
  }

  column.swap(run, other)
  (@hashes[run], @hashes[other]) = (first, second)
  _ = @settle(run)
  if not @settle(other) and was_owner { @waiting.push(other) }
}
