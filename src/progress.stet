// Works out what's left of a list that's partly done, and which of its steps can be ticked.
part proofs/progress

import error
import ./dig { Step, clears, opens }
import ./garage { Garage, Position }

// A list's `items` are those that are set aside for its orders, fetched or not. `done` is in the
// order in which it was ticked.
pub data Progress { items: List<Position>, done: List<Step> }

// Whether these steps clear all that blocks a thing or its containers, however indirectly, and open
// those containers.
spec fn is_dug_out(garage: Garage, at: Int, taken: [Step]) -> Bool {
  decreases at

  spot = garage.spots.get(at) else return false
  (if spot.container is some(box) {
    (any step in taken { opens(step, box) }) and is_dug_out(garage, box, taken)
  })
    and every blocker in spot.blockers {
      (any step in taken { clears(step, blocker) }) and is_dug_out(garage, blocker, taken)
    }
}

// The digging is followed through steps that are done, since more may have been put in their way.
pub fn Progress.left(self, garage: Garage) -> List<Step> {
  // Whatever has been ticked, nobody is told to touch a thing before it's been dug out.
  claim every i, step in result { is_dug_out(garage, step.at, @done + result[..i]) }

  // No step is repeated, so no container is opened twice, and nothing that's fetched is lifted.
  claim result.all_distinct(step => step)
  claim every step in result {
    not @done.has(step)
      and if step.action is :lift { not @done.has(Step { action: :fetch, at: step.at }) }
  }

  // The items that haven't been fetched will be, and there's no step that they don't need.
  claim every at in @unfetched() { result.has(Step { action: :fetch, at }) }
  claim every step in result { dig.steps(garage, @unfetched()).has(step) }

  done = Set.of(@done)
  needed = dig.steps(garage, @unfetched())
  left = needed.filter(step => not is_needless(step, done))
  prove every i, step in left { is_dug_out(garage, step.at, @done + left[..i]) } by {
    digs_out(garage, needed, @done + left[..i], step.at)
  }

  left
}

fn Progress.unfetched(self) -> List<Position> {
  claim every at: Position {
    result.has(at) == (@items.has(at) and not @done.has(Step { action: :fetch, at }))
  }

  done = Set.of(@done)
  @items.filter(at => not done.has(Step { action: :fetch, at }))
}

// A fetched item is out of the way, so it needn't be lifted. A lifted one still has to be fetched.
fn is_needless(step: Step, done: Set<Step>) -> Bool {
  if step.action is :lift { dig.is_cleared(done, step.at) } else { done.has(step) }
}

spec fn can_tick(garage: Garage, left: [Step], done: [Step], tick: Step) -> Bool {
  done.has(tick) or (left.has(tick) and is_dug_out(garage, tick.at, done))
}

// Returns the ticks that aren't in `done` yet, or fails for the first that can't be accepted.
pub fn Progress.accept(self, garage: Garage, ticks: [Step]) -> List<Step> {
  // They're accepted just if each is a repeat, or is a step that those before it have dug out.
  claim succeeds
    == every i, tick in ticks { can_tick(garage, @left(garage), @done + ticks[..i], tick) }

  // Each new one is returned once.
  claim if succeeds {
    result.all_distinct(step => step) and every step: Step {
      result.has(step) == (ticks.has(step) and not @done.has(step))
    }
  }

  // A step that's accepted leaves the others as they were, since all that it needed is done.
  steps_left = @left(garage)
  left = Set.of(steps_left)
  ready_after = steps_until_ready(garage, @done + ticks)

  var done = Set.of(@done), accepted = List<Step>()
  for i, tick in ticks {
    invariant every step: Step { done.has(step) == (@done.has(step) or ticks[..i].has(step)) }
    invariant every step: Step {
      accepted.has(step) == (done.has(step) and not @done.has(step))
    }

    invariant accepted.all_distinct(step => step)
    invariant every j in 0..i { can_tick(garage, steps_left, @done + ticks[..j], ticks[j]) }

    prove (@done + ticks)[..@done.size + i] == @done + ticks[..i]
    if done.has(tick) { continue }
    if not left.has(tick) { fail not_a_step() }
    if ready_after[tick.at] > @done.size + i {
      id = garage.spots[tick.at].thing.id
      fail error.conflict("Thing {id} hasn't been dug out yet.", code: "blocked")
    }

    done.add(tick)
    accepted.push(tick)
  }

  accepted
}

// A helper may not have read the list since a replacement was chosen, so only a tick shows that
// they have it. One that has since lost its order isn't among the `items`, and doesn't count.
pub fn Progress.check_fetched(self, garage: Garage, replacements: [Position]) {
  claim succeeds == every at in replacements {
    if @items.has(at) { @done.has(Step { action: :fetch, at }) }
  }

  unfetched = Set.of(@unfetched())
  if replacements.first_where(at => unfetched.has(at)) is some(at) {
    id = garage.spots[at].thing.id
    fail error.conflict(
      "Thing {id} is a replacement, and its fetch hasn't been ticked.",
      code: "not_fetched",
    )
  }
}

pub fn not_a_step() -> error.Error {
  error.conflict("That isn't one of this list's steps.", code: "not_a_step")
}

// For each thing, how much of `history` it takes to clear the whole way to it. That's more than
// there is, for a thing that stays buried.
fn steps_until_ready(garage: Garage, history: [Step]) -> List<Int> {
  claim result.size == garage.spots.size
  claim every at, needed in result {
    every count in 0..=history.size {
      (needed <= count) == is_dug_out(garage, at, history[..count])
    }
  }

  (cleared, opened) = first_times(garage.spots.size, history)
  var found = List<Int>()
  for at, spot in garage.spots {
    invariant found.size == at
    invariant every earlier, needed in found {
      every count in 0..=history.size {
        (needed <= count) == is_dug_out(garage, earlier, history[..count])
      }
    }

    for_box = if spot.container is some(box) { max(opened[box], found[box]) } else { 0 }
    var needed = for_box
    for i, blocker in spot.blockers {
      invariant every count in 0..=history.size {
        (needed <= count)
          == (for_box <= count and every each in spot.blockers[..i] {
            cleared[each] <= count and found[each] <= count
          })
      }

      needed = max(needed, max(cleared[blocker], found[blocker]))
    }

    prove every count in 0..=history.size {
      (needed <= count) == is_dug_out(garage, at, history[..count])
    }

    found.push(needed)
  }

  found
}

// For each thing, how much of `history` it takes to clear it, and to open it.
fn first_times(size: Size, history: [Step]) -> (List<Int>, List<Int>) {
  claim result.0.size == size and result.1.size == size
  claim every at in 0..size {
    every count in 0..=history.size {
      (result.0[at] <= count) == (any step in history[..count] { clears(step, at) })
        and (result.1[at] <= count) == (any step in history[..count] { opens(step, at) })
    }
  }

  var cleared = List.filled(size, history.size + 1), opened = copy cleared
  for i, step in reverse history {
    invariant every at in 0..size {
      every count in 0..=history.size {
        (cleared[at] <= count) == (any j in i..count { clears(history[j], at) })
          and (opened[at] <= count) == (any j in i..count { opens(history[j], at) })
      }
    }

    if step.action is :lift | :fetch { cleared[step.at] = i + 1 }
    if step.action is :open { opened[step.at] = i + 1 }
  }

  (cleared, opened)
}
