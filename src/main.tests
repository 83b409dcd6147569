// Plays whole days against both the server and the model that's in model/. The model doesn't plan.
// It plays the helper, and follows each list a step at a time.
import keys
import server/scenarios
import ./model/days { Action, play }
import ./model/dice { Seed, how_for, problem_for, product_for, rounds }
import ./model/state { How }
import ./scene

with scenarios
with Keys, keys.KeyChecks = scene.fake_keys()

type Actions = List<Action> where it.size <= 24

test "the server agrees with the model, and a helper can follow every list" (actions: Actions) {
  set_time_limit(5m)
  play(actions)
}

// Generated days seldom do this.
test "a list can be followed after the middle of a stack has gone" {
  play(each([Action.move(1, [], 3, :all)], [Action.delete(4)]))
}

test "several things move together, and a gap with two ways across it closes" {
  play([
    :add(none, 3),
    :block(0, :behind, 8),
    :block(8, :under, 2),
    :move(1, [8], 2, :nothing),
    :move(each(1, 8), [each(1, 2, 8)], each(0, 4), :all),
    :block(0, :behind, 2),
    :move(3, [0, 5], 2, :all_but(0)),
    :move(3, [0, 5], 2, :all),
    :unblock(0),
  ])
}

test "a block that's recorded already is kept when a gap closes across it" {
  play([:block(0, :behind, 2), :block(3, :under, 5), :move(1, [4], 3, :all)])
}

test "an order is canceled while it waits, while it shares a list, and after it's picked" {
  play([
    :order(1, 1),
    :order(0, 2),
    :order(0, 1),
    :make_list,
    :cancel(each(0..5)),
    :make_list,
    :abandon(1),
  ])
}

test "a suggestion is taken with items set aside, and with no tub clear" {
  play(
    each(
      [Action.take_suggestion(0)],
      [Action.make_list, :take_suggestion(0)],
      [Action.add(:hat, 3), :block(2, :behind, 8), :take_suggestion(0)],
    )
  )
}

// ## Days that are drawn from a seed
// Each test has to set its own time limit, since a helper can't.

// Generated lists of actions are mostly short, and stay near the morning's garage.
test "the server agrees with the model through a long day of chores" (seed: Seed) {
  set_time_limit(5m)
  play(rounds(seed, 60, (roll, _) => [roll.chore()]))
}

test "the server agrees with the model when chores mix with ticks, reports and corrections" (
  seed: Seed,
) {
  set_time_limit(5m)
  play(rounds(seed, 8, (roll, _) => {
    chores = List.filled_by(4, _ => roll.chore())
    chores + [:make_list, :tick_first(roll.pick(), roll.pick()), roll.upset(), roll.correction()]
  }))
}

// In a long day, the things of one move seldom touch each other. Here about half of the garage
// moves.
test "the server agrees with the model when many things are moved at once" (seed: Seed) {
  set_time_limit(5m)
  play(rounds(seed, 8, (roll, round) => {
    boxes: List<Action> = if round < 4 { [:add(none, roll.pick())] } else { [] }
    blocks = How.all.map(how => Action.block_with_neighbor(roll.pick(), how, roll.pick()))
    boxes + blocks + [roll.large_move()]
  }))
}

// In a long day, an order is seldom canceled while it's listed. Here that happens to most lists.
test "the server agrees with the model when orders are canceled during their lists" (seed: Seed) {
  set_time_limit(5m)
  play(rounds(seed, 6, (roll, _) => {
    (a, b) = (roll.pick(), roll.pick())
    listing = [Action.add(product_for(a), b), :order(1, 0), :order(b % 2, 1), :make_list]
    afterward = [
      Action.move(a, [], b, :all),
      :delete(a),
      :finish(a),
      :abandon(a),
      :take_suggestion(a),
      :cancel(0),
    ]
    listing + [:cancel(roll.below(3)), roll.one_of(afterward)]
  }))
}

// In a long day, a list is seldom open for long. Here the garage keeps changing under two of them.
test "the server agrees with the model while lists are worked through" (seed: Seed) {
  set_time_limit(5m)
  play(rounds(seed, 12, (roll, round) => {
    (a, b, c) = (roll.pick(), roll.pick(), roll.pick())
    listing: List<Action> = if round % 6 == 0 {
      [:add(:mug, a), :order(b % 2, 1), :make_list]
    } else {
      []
    }

    ticks = roll.one_of([Action.tick_first(a, c % 4), :tick_any(a, [b, c])])
    listing + [ticks, roll.upset(), roll.upset()]
  }))
}

// Items keep changing product, whether they're spare, set aside, held, marked or lifted.
test "the server agrees with the model while skus are corrected" (seed: Seed) {
  set_time_limit(5m)
  play(rounds(seed, 8, (roll, round) => {
    (a, b) = (roll.pick(), roll.pick())
    upset: Action = if round % 4 == 1 { :report(a, b, problem_for(a)) } else { roll.upset() }
    changes: List<Action> = [upset, roll.correction(), roll.correction()]
    match round % 4 {
      0 => [Action.order(b % 2, 1), :make_list, :tick_first(a, b)] + changes
      3 => changes + [:finish(a), :take_suggestion(b)]
      else => changes
    }
  }))
}

// Elsewhere there's seldom a spare for a report, or a finish soon after it. Here replacements are
// ticked or not, reported again and let go, and then come up on later lists.
test "the server agrees with the model when lists with replacements are ended" (seed: Seed) {
  set_time_limit(5m)
  play(rounds(seed, 4, (roll, _) => {
    (a, b, c) = (roll.pick(), roll.pick(), roll.pick())
    listing = [Action.add(:mug, a), :add(:mug, b), :order(1, 0), :make_list, :tick_first(0, c % 6)]
    afterward: Action = match roll.below(6) {
      0 | 1 => :tick_first(0, b)
      2 => :cancel(0)
      3 => :abandon(0)
      4 => :report(0, 0, problem_for(b))
      else => roll.upset()
    }

    listing + [:report(0, 0, problem_for(a)), afterward, :finish(0), :tick_first(0, 11), :finish(0)]
  }))
}

// Elsewhere few items have been fetched when the garage changes. Here one list wants all five of
// the morning's, and they keep being moved, carried and stacked, whether they're set aside or held.
test "the server agrees with the model when fetched items are put back" (seed: Seed) {
  set_time_limit(5m)
  drawn = rounds(seed, 10, (roll, _) => {
    (a, b, item) = (roll.pick(), roll.pick(), 3 + roll.below(5))
    change = roll.weighted([
      (3, :block_with_neighbor(item, how_for(a), b)),
      (2, :move(item, [], b, :all)),
      (1, :move(a % 2, [item], b, :all)),
      (1, :cancel(a % 3)),
      (1, :report(0, b, problem_for(a))),
    ])

    [Action.tick_first(0, a % 7), change]
  })

  play([Action.order(1, 0), :order(0, 2), :make_list] + drawn)
}

// Elsewhere a list is seldom abandoned with ticks. Here each is, once the garage has changed.
test "the server agrees with the model when lists are abandoned partway" (seed: Seed) {
  set_time_limit(5m)
  drawn = rounds(seed, 4, (roll, _) => [
    :add(:mug, roll.pick()),
    :make_list,
    :tick_first(0, roll.pick()),
    roll.upset(),
    :tick_first(0, roll.pick()),
    roll.upset(),
    :abandon(0),
  ])

  play([Action.order(0, 1)] + drawn)
}

// Elsewhere a marked item has seldom been lifted. Here the first list digs past a hat that's then
// ordered and reported, and which keeps being recorded in the way.
test "the server agrees with the model when lifted items are marked" (seed: Seed) {
  set_time_limit(5m)
  play(rounds(seed, 6, (roll, round) => match round {
    0 => [:order(1, 0), :make_list, :tick_first(0, roll.pick()), :order(0, 2), :make_list]
    1..=4 => {
      (a, b, c) = (roll.pick(), roll.pick(), roll.pick())
      change: Action = if c < 6 { :block(3 + a % 2, :under, 5) } else { roll.upset() }
      [:tick_first(a, b), :report(1, 0, problem_for(b)), change]
    }
    else => [:abandon(roll.pick())]
  }))
}
