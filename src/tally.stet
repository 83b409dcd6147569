// Keeps count of the steps that a changing set of items needs, so that trying one more costs only
// as much time as the steps that it adds.
import graph { Graph }
import ./garage { Garage, Position }
import ./step_numbers { clearing, opening }

// Comparing every item can take minutes in a garage that's within the quotas. This is how many
// steps and links a Tally looks at before it stops comparing, and is a few seconds' work.
pub const most_effort = 1_000_000_000

pub type Tally {
  waits_for: Graph,
  users: List<Size>,  // For each step, how many items and other steps need it directly.
  effort_left: Int,

  // These are `added_by`'s, and are kept only to save allocating them.
  seen_in: List<Size>,
  search: Size = 0,
  pending: List<Size> = [],
}

pub fn Tally.new(garage: Garage, effort: Int = most_effort) -> Tally {
  size = step_numbers.count_in(garage)
  waits_for = Graph.filled_by(size, (edges, step) => {
    spot = garage.spots[step_numbers.position_for(step)]
    if spot.container is some(container) { edges.add(opening(container)) }
    for blocker in spot.blockers { edges.add(clearing(blocker)) }
  })

  zeros = List.filled(size, Size(0))
  Tally { waits_for, users: zeros, effort_left: effort, seen_in: zeros }
}

pub fn Tally.is_spent(self) -> Bool { @effort_left <= 0 }

pub fn Tally.add(edit self, item: Position) {
  var pending: List<Size> = [clearing(item)]
  while pending.pop() is some(step) {
    @effort_left -= 1
    @users[step] += 1
    if @users[step] > 1 { continue }
    for earlier in @waits_for.successors(step) { pending.push(earlier) }
  }
}

// Undoes an `add`, and returns how many steps that saves.
pub fn Tally.remove(edit self, item: Position) -> Int {
  var pending: List<Size> = [clearing(item)], saved = 0
  while pending.pop() is some(step) {
    @effort_left -= 1
    @users[step] -= 1
    if @users[step] > 0 { continue }
    saved += 1
    for earlier in @waits_for.successors(step) { pending.push(earlier) }
  }

  saved
}

// Returns how many steps an item would add, or none if that isn't under `limit`. It's 0 for an item
// that has to be lifted anyway.
pub fn Tally.added_by(edit self, item: Position, limit: Int) -> Int? {
  @effort_left -= 1
  if limit <= 0 { return none }
  if @users[clearing(item)] > 0 { return 0 }

  @search += 1
  @pending.clear()
  @pending.push(clearing(item))
  var added = 1
  while added < limit and @pending.pop() is some(step) {
    for earlier in @waits_for.successors(step) {
      @effort_left -= 1
      if @users[earlier] > 0 or @seen_in[earlier] == @search { continue }
      @seen_in[earlier] = @search
      @pending.push(earlier)
      added += 1
      if added == limit { break }
    }
  }

  if added < limit { added } else { none }
}

pub data Cheapest { index: Size, steps: Int }

// Finds the first of the items that add the fewest steps, if any adds fewer than `limit`. Once
// its effort is spent, it only looks at the first item.
pub fn Tally.cheapest(edit self, items: [Position], limit: Int = Int.max_value()) -> Cheapest? {
  // Look for cheap items before dear ones, so that no search goes much deeper than the answer.
  var bound = 0
  while not items.is_empty() and bound < limit {
    bound = if @is_spent() { limit } else { min(2 * bound + 2, limit) }
    if @cheapest_under(items, bound) is some(best) { return best }
  }

  none
}

fn Tally.cheapest_under(edit self, items: [Position], limit: Int) -> Cheapest? {
  var best: Cheapest? = none
  for index, item in items {
    if index > 0 and @is_spent() { break }
    steps = @added_by(item, best?.steps else limit) else continue
    best = Cheapest { index, steps }
  }

  best
}
