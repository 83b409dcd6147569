// Works out what's left of a list that's partly done, and which of its steps can be ticked.
import error
import ./dig { Step }
import ./garage { Garage, Position }

// A list's `items` are those that are set aside for its orders, fetched or not. `done` is in the
// order in which it was ticked.
pub data Progress { items: List<Position>, done: List<Step> }

// The digging is followed through steps that are done, since more may have been put in their way.
pub fn Progress.left(self, garage: Garage) -> List<Step> {
  done = Set.of(@done)
  unfetched = @items.filter(at => not done.has(Step { action: :fetch, at }))
  dig.steps(garage, unfetched).filter(step => not is_needless(step, done))
}

// A fetched item is out of the way, so it needn't be lifted. A lifted one still has to be fetched.
fn is_needless(step: Step, done: Set<Step>) -> Bool {
  if step.action is :lift { dig.is_cleared(done, step.at) } else { done.has(step) }
}

// Returns the ticks that aren't in `done` yet, or fails for the first that can't be accepted.
pub fn Progress.accept(self, garage: Garage, ticks: [Step]) -> List<Step> {
  // A step that's accepted leaves the others as they were, since all that it needed is done.
  left = Set.of(@left(garage))
  ready_after = steps_until_ready(garage, @done + ticks)

  var done = Set.of(@done), accepted = List<Step>()
  for i, tick in ticks {
    if done.has(tick) { continue }
    if not left.has(tick) { fail not_a_step() }
    if ready_after[tick.at] > @done.size + i {
      id = garage.spots[tick.at].thing.id
      fail error.conflict("Thing {id} hasn't been dug out yet.", code: "blocked")
    }

    done.add(tick)
    accepted.push(tick)
  }

  accepted
}

pub fn not_a_step() -> error.Error {
  error.conflict("That isn't one of this list's steps.", code: "not_a_step")
}

// For each thing, how much of `history` it takes to clear the whole way to it. That's more than
// there is, for a thing that stays buried.
fn steps_until_ready(garage: Garage, history: [Step]) -> List<Int> {
  var cleared = List.filled(garage.spots.size, history.size + 1), opened = copy cleared
  for i, step in reverse history {
    if step.action is :open { opened[step.at] = i + 1 }
    if step.action is :lift | :fetch { cleared[step.at] = i + 1 }
  }

  var found = List<Int>()
  for spot in garage.spots {
    var count = if spot.container is some(at) { max(opened[at], found[at]) } else { 0 }
    for at in spot.blockers { count = max(count, max(cleared[at], found[at])) }
    found.push(count)
  }

  found
}
