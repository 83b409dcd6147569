// Plays whole days against both the server and the model that's in model/. The model doesn't plan.
// It plays the helper, and follows each list a step at a time.
import keys
import random
import server/scenarios
import ./model/days { Action, Product, play }
import ./model/requests { Lifting }
import ./model/state { How, Pick, Problem }
import ./scene

with scenarios
with Keys, keys.KeyChecks = scene.fake_keys()

type Actions = List<Action> where it.size <= 24

test "the server agrees with the model, and a helper can follow every list" (actions: Actions) {
  set_time_limit(5m)
  play(actions)
}

// Generated days seldom do this.
test "a list can be followed after the middle of a stack has gone" {
  play(each([Action.move(1, [], 3, :all)], [Action.delete(4)]))
}

test "several things move together, and a gap with two ways across it closes" {
  play([
    :add(none, 3),
    :block(0, :behind, 8),
    :block(8, :under, 2),
    :move(1, [8], 2, :nothing),
    :move(each(1, 8), [each(1, 2, 8)], each(0, 4), :all),
    :block(0, :behind, 2),
    :move(3, [0, 5], 2, :all_but(0)),
    :move(3, [0, 5], 2, :all),
    :unblock(0),
  ])
}

test "a block that's recorded already is kept when a gap closes across it" {
  play([:block(0, :behind, 2), :block(3, :under, 5), :move(1, [4], 3, :all)])
}

test "an order is canceled while it waits, while it shares a list, and after it's picked" {
  play([
    :order(1, 1),
    :order(0, 2),
    :order(0, 1),
    :make_list,
    :cancel(each(0..5)),
    :make_list,
    :abandon(1),
  ])
}

test "a suggestion is taken with items set aside, and with no tub clear" {
  play(
    each(
      [Action.take_suggestion(0)],
      [Action.make_list, :take_suggestion(0)],
      [Action.add(:hat, 3), :block(2, :behind, 8), :take_suggestion(0)],
    )
  )
}

type Seed = u32 where it < 32

// Generated lists of actions are mostly short, and stay near the morning's garage.
test "the server agrees with the model through a long day" (seed: Seed) {
  set_time_limit(5m)
  var rng = random.new(seed)
  play(List.filled_by(60, _ => draw(edit rng)))
}

// In a long day, the things of one move seldom touch each other. Here about half of the garage
// moves.
test "the server agrees with the model when many things are moved at once" (seed: Seed) {
  set_time_limit(5m)
  var rng = random.new(seed), actions = List<Action>()
  for round in 0..8 {
    if round < 4 { actions.push(:add(none, draw_pick(edit rng))) }
    for how in How.all {
      actions.push(:block_with_neighbor(draw_pick(edit rng), how, draw_pick(edit rng)))
    }

    others = List.filled_by(rng.below(9), _ => draw_pick(edit rng))
    lifting: Lifting = if rng.below(4) == 0 { :all_but(draw_pick(edit rng)) } else { :all }
    actions.push(:move(draw_pick(edit rng), others, draw_pick(edit rng), lifting))
  }

  play(actions)
}

// In a long day, an order is seldom canceled while it's listed. Here that happens to most lists.
test "the server agrees with the model when orders are canceled during their lists" (seed: Seed) {
  set_time_limit(5m)
  var rng = random.new(seed), actions = List<Action>()
  for _ in 0..6 {
    (a, b) = (draw_pick(edit rng), draw_pick(edit rng))
    actions.extend([:add(Product.all[a % 2], b), :order(1, 0), :order(b % 2, 1), :make_list])
    actions.push(:cancel(Pick(rng.below(3))))
    actions.push(match rng.below(6) {
      0 => :move(a, [], b, :all)
      1 => :delete(a)
      2 => :finish(a)
      3 => :abandon(a)
      4 => :take_suggestion(a)
      else => :cancel(0)
    })
  }

  play(actions)
}

// In a long day, a list is seldom open for long. Here the garage keeps changing under two of them.
test "the server agrees with the model while lists are worked through" (seed: Seed) {
  set_time_limit(5m)
  var rng = random.new(seed), actions = List<Action>()
  for round in 0..12 {
    (a, b, c) = (draw_pick(edit rng), draw_pick(edit rng), draw_pick(edit rng))
    if round % 6 == 0 {
      actions.extend([:add(:mug, a), :order(b % 2, 1), :make_list])
    }

    actions.push(if rng.below(2) == 0 { :tick_first(a, c % 4) } else { :tick_any(a, [b, c]) })
    actions.extend([draw_upset(edit rng), draw_upset(edit rng)])
  }

  play(actions)
}

// Items keep changing product, whether they're spare, set aside, held, marked or lifted.
test "the server agrees with the model while skus are corrected" (seed: Seed) {
  set_time_limit(5m)
  var rng = random.new(seed), actions = List<Action>()
  for round in 0..8 {
    (a, b) = (draw_pick(edit rng), draw_pick(edit rng))
    if round % 4 == 0 {
      actions.extend([:order(b % 2, 1), :make_list, :tick_first(a, b)])
    }

    actions.push(
      if round % 4 == 1 { :report(a, b, Problem.all[a % 2]) } else { draw_upset(edit rng) }
    )
    for _ in 0..2 {
      actions.push(
        :correct(draw_pick(edit rng), copy Product.all.get(rng.below(3)), rng.below(2) == 0)
      )
    }

    if round % 4 == 3 { actions.extend([:finish(a), :take_suggestion(b)]) }
  }

  play(actions)
}

// Elsewhere there's seldom a spare for a report, or a finish soon after it. Here replacements are
// ticked or not, reported again and let go, and then come up on later lists.
test "the server agrees with the model when lists with replacements are ended" (seed: Seed) {
  set_time_limit(5m)
  var rng = random.new(seed), actions = List<Action>()
  for _ in 0..4 {
    (a, b, c) = (draw_pick(edit rng), draw_pick(edit rng), draw_pick(edit rng))
    actions.extend([:add(:mug, a), :add(:mug, b), :order(1, 0), :make_list, :tick_first(0, c % 6)])
    actions.push(:report(0, 0, Problem.all[a % 2]))
    actions.push(match rng.below(6) {
      0 | 1 => :tick_first(0, b)
      2 => :cancel(0)
      3 => :abandon(0)
      4 => :report(0, 0, Problem.all[b % 2])
      else => draw_upset(edit rng)
    })

    actions.extend([:finish(0), :tick_first(0, 11), :finish(0)])
  }

  play(actions)
}

// Elsewhere few items have been fetched when the garage changes. Here one list wants all five of
// the morning's, and they keep being moved, carried and stacked, whether they're set aside or held.
test "the server agrees with the model when fetched items are put back" (seed: Seed) {
  set_time_limit(5m)
  var rng = random.new(seed), actions: List<Action> = [:order(1, 0), :order(0, 2), :make_list]
  for _ in 0..10 {
    (a, b, item) = (draw_pick(edit rng), draw_pick(edit rng), Pick(3 + rng.below(5)))
    actions.push(:tick_first(0, a % 7))
    actions.push(match rng.below(8) {
      0..=2 => :block_with_neighbor(item, How.all[a % 2], b)
      3 | 4 => :move(item, [], b, :all)
      5 => :move(a % 2, [item], b, :all)
      6 => :cancel(a % 3)
      else => :report(0, b, Problem.all[a % 2])
    })
  }

  play(actions)
}

// Elsewhere a list is seldom abandoned with ticks. Here each is, once the garage has changed.
test "the server agrees with the model when lists are abandoned partway" (seed: Seed) {
  set_time_limit(5m)
  var rng = random.new(seed), actions: List<Action> = [:order(0, 1)]
  for _ in 0..4 {
    actions.extend([:add(:mug, draw_pick(edit rng)), :make_list])
    for _ in 0..2 {
      actions.extend([:tick_first(0, draw_pick(edit rng)), draw_upset(edit rng)])
    }

    actions.push(:abandon(0))
  }

  play(actions)
}

// Elsewhere a marked item has seldom been lifted. Here the first list digs past a hat that's then
// ordered and reported, and which keeps being recorded in the way.
test "the server agrees with the model when lifted items are marked" (seed: Seed) {
  set_time_limit(5m)
  var rng = random.new(seed), actions: List<Action> = [:order(1, 0), :make_list]
  actions.extend([:tick_first(0, draw_pick(edit rng)), :order(0, 2), :make_list])
  for _ in 0..4 {
    (a, b, c) = (draw_pick(edit rng), draw_pick(edit rng), draw_pick(edit rng))
    actions.extend([:tick_first(a, b), :report(1, 0, Problem.all[b % 2])])
    actions.push(if c < 6 { :block(3 + a % 2, :under, 5) } else { draw_upset(edit rng) })
  }

  play(actions + [:abandon(draw_pick(edit rng))])
}

// Something that changes a list that's under way.
fn draw_upset(edit rng: random.Rng) -> Action {
  (a, b, c) = (draw_pick(edit rng), draw_pick(edit rng), draw_pick(edit rng))
  match rng.below(15) {
    0 => :add(none, a)
    1 | 2 => :add(Product.all[b % 2], a)
    3..=5 => :block_with_neighbor(a, How.all[c % 2], b)
    6 | 7 => :move(a, [b], c, :all)
    8 => :delete(a)
    9..=12 => :report(a, b, Problem.all[c % 2])
    13 => :clear_mark(a)
    else => if c < 8 { :cancel(a) } else { :finish(a) }
  }
}

fn draw_pick(edit rng: random.Rng) -> Pick { Pick(rng.below(12)) }

fn draw(edit rng: random.Rng) -> Action {
  (a, b, c) = (draw_pick(edit rng), draw_pick(edit rng), draw_pick(edit rng))
  how = How.all[rng.below(2)]
  match rng.below(20) {
    0 => :add(none, a)
    1..=3 => :add(Product.all[b % 2], a)
    4..=8 => :block_with_neighbor(a, how, b)
    9 => :unblock(a)
    10 => :move(a, [b], c, :all)
    11 => :move(a, [], c, if how is :under { :all } else { :all_but(b) })
    12 => :delete(a)
    13 | 14 => :order(a % 3, b % 3)
    15 => if how is :under { :cancel(a) } else { :abandon(a) }
    16 | 17 => :make_list
    18 => :finish(a)
    else => :take_suggestion(a)
  }
}
