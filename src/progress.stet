// Works out what's left of a list that's partly done, and which of its steps can be ticked.
part proofs/progress

import error
import ./dig { Step, clears, opens }
import ./garage { Garage, Position }
import ./ticks { Tick }

// A list's `items` are those that are set aside for its orders, fetched or not. `done` is in the
// order in which it was ticked.
pub data Progress { items: List<Position>, done: List<Step> }

// Whether these steps clear all that blocks a thing or its containers, however indirectly, and open
// those containers.
spec fn is_dug_out(garage: Garage, at: Int, taken: [Step]) -> Bool {
  decreases at

  spot = garage.spots.get(at) else return false
  (if spot.container is some(box) {
    (any step in taken { opens(step, box) }) and is_dug_out(garage, box, taken)
  })
    and every blocker in spot.blockers {
      (any step in taken { clears(step, blocker) }) and is_dug_out(garage, blocker, taken)
    }
}

// The digging is followed through steps that are done, since more may have been put in their way.
pub fn Progress.left(self, garage: Garage) -> List<Step> {
  // Whatever has been ticked, nobody is told to touch a thing before it's been dug out.
  claim every i, step in result { is_dug_out(garage, step.at, @done + result[..i]) }

  // No step is repeated, so no container is opened twice, and nothing that's fetched is lifted.
  claim result.all_distinct(step => step)
  claim every step in result {
    not @done.has(step)
      and if step.action is :lift { not @done.has(Step { action: :fetch, at: step.at }) }
  }

  // The items that haven't been fetched will be, and there's no step that they don't need.
  claim every at in @unfetched() { result.has(Step { action: :fetch, at }) }
  claim every step in result { dig.steps(garage, @unfetched()).has(step) }

  done = Set.of(@done)
  needed = dig.steps(garage, @unfetched())
  left = needed.filter(step => not is_needless(step, done))
  prove every i, step in left { is_dug_out(garage, step.at, @done + left[..i]) } by {
    digs_out(garage, needed, @done + left[..i], step.at)
  }

  left
}

fn Progress.unfetched(self) -> List<Position> {
  claim every at: Position {
    result.has(at) == (@items.has(at) and not @done.has(Step { action: :fetch, at }))
  }

  done = Set.of(@done)
  @items.filter(at => not done.has(Step { action: :fetch, at }))
}

// A fetched item is out of the way, so it needn't be lifted. A lifted one still has to be fetched.
fn is_needless(step: Step, done: Set<Step>) -> Bool {
  if step.action is :lift { dig.is_cleared(done, step.at) } else { done.has(step) }
}

spec fn can_tick(garage: Garage, left: [Step], done: [Step], tick: Step) -> Bool {
  done.has(tick) or (left.has(tick) and is_dug_out(garage, tick.at, done))
}

// Returns the steps that aren't in `done` yet, or fails for the first tick that can't be accepted.
pub fn Progress.accept(self, garage: Garage, ticks: [Tick]) -> List<Step> {
  spec ticked = known_steps(garage, ticks)

  // They're accepted just if each names a thing that exists, and is either a repeat or a step that
  // those before it have dug out.
  claim succeeds
    == ((every tick in ticks { garage.position(tick.thing) is not none })
      and every i, step in ticked { can_tick(garage, @left(garage), @done + ticked[..i], step) })

  // Each new one is returned once.
  claim if succeeds {
    result.all_distinct(step => step) and every step: Step {
      result.has(step) == (ticked.has(step) and not @done.has(step))
    }
  }

  // A step that's accepted leaves the others as they were, since all that it needed is done.
  steps_left = @left(garage)
  left = Set.of(steps_left)
  ready_after = steps_until_ready(garage, @done + known_steps(garage, ticks))

  var done = Set.of(@done), accepted = List<Step>()
  for i, tick in ticks {
    invariant every j in 0..i { garage.position(ticks[j].thing) is not none }
    invariant i <= ticked.size
    invariant every each: Step { done.has(each) == (@done.has(each) or ticked[..i].has(each)) }
    invariant every each: Step {
      accepted.has(each) == (done.has(each) and not @done.has(each))
    }

    invariant accepted.all_distinct(each => each)
    invariant every j in 0..i { can_tick(garage, steps_left, @done + ticked[..j], ticked[j]) }

    step = tick.step(garage) else fail not_a_step()
    prove ticked.get(i) == some(step)
    prove (@done + ticked)[..@done.size + i] == @done + ticked[..i]
    if done.has(step) { continue }
    if not left.has(step) { fail not_a_step() }
    if ready_after[step.at] > @done.size + i {
      fail error.conflict("Thing {tick.thing} hasn't been dug out yet.", code: "blocked")
    }

    done.add(step)
    accepted.push(step)
  }

  accepted
}

// A tick of a thing that doesn't exist has no step.
fn known_steps(garage: Garage, ticks: [Tick]) -> List<Step> {
  // Until such a tick, each has its own step in its own place.
  claim result.size <= ticks.size
  claim every i, tick in ticks {
    if every j in 0..=i { garage.position(ticks[j].thing) is not none } {
      i < result.size
        and result[i].action == tick.action
        and garage.position(tick.thing) == some(result[i].at)
    }
  }

  ticks.filter_map(tick => tick.step(garage))
}

fn not_a_step() -> error.Error {
  error.conflict("That isn't one of this list's steps.", code: "not_a_step")
}

// A helper may not have read the list since a replacement was chosen, so only a tick shows that
// they have it. One that has since lost its order isn't among the `items`, and doesn't count.
pub fn Progress.check_fetched(self, garage: Garage, replacements: [Position]) {
  claim succeeds == every at in replacements {
    if @items.has(at) { @done.has(Step { action: :fetch, at }) }
  }

  unfetched = Set.of(@unfetched())
  if replacements.first_where(at => unfetched.has(at)) is some(at) {
    id = garage.id_at(at)
    fail error.conflict(
      "Thing {id} is a replacement, and its fetch hasn't been ticked.",
      code: "not_fetched",
    )
  }
}

// For each thing, how much of `history` it takes to clear the whole way to it. That's more than
// there is, for a thing that stays buried.
fn steps_until_ready(garage: Garage, history: [Step]) -> List<Int> {
  claim result.size == garage.spots.size
  claim every at, needed in result {
    every count in 0..=history.size {
      (needed <= count) == is_dug_out(garage, at, history[..count])
    }
  }

  (cleared, opened) = first_times(garage.spots.size, history)
  var found = List<Int>()
  for at, spot in garage.spots {
    invariant found.size == at
    invariant every earlier, needed in found {
      every count in 0..=history.size {
        (needed <= count) == is_dug_out(garage, earlier, history[..count])
      }
    }

    for_box = if spot.container is some(box) { max(opened[box], found[box]) } else { 0 }
    var needed = for_box
    for i, blocker in spot.blockers {
      invariant every count in 0..=history.size {
        (needed <= count)
          == (for_box <= count and every each in spot.blockers[..i] {
            cleared[each] <= count and found[each] <= count
          })
      }

      needed = max(needed, max(cleared[blocker], found[blocker]))
    }

    prove every count in 0..=history.size {
      (needed <= count) == is_dug_out(garage, at, history[..count])
    }

    found.push(needed)
  }

  found
}

// For each thing, how much of `history` it takes to clear it, and to open it.
fn first_times(size: Size, history: [Step]) -> (List<Int>, List<Int>) {
  claim result.0.size == size and result.1.size == size
  claim every at in 0..size {
    every count in 0..=history.size {
      (result.0[at] <= count) == (any step in history[..count] { clears(step, at) })
        and (result.1[at] <= count) == (any step in history[..count] { opens(step, at) })
    }
  }

  var cleared = List.filled(size, history.size + 1), opened = copy cleared
  for i, step in reverse history {
    invariant every at in 0..size {
      every count in 0..=history.size {
        (cleared[at] <= count) == (any j in i..count { clears(history[j], at) })
          and (opened[at] <= count) == (any j in i..count { opens(history[j], at) })
      }
    }

    if step.action is :lift | :fetch { cleared[step.at] = i + 1 }
    if step.action is :open { opened[step.at] = i + 1 }
  }

  (cleared, opened)
}
