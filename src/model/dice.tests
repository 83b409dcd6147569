// Draws days from a seed, a round at a time.
import random
import ./days { Action, Picks, Product }
import ./state { How, Pick, Problem }

pub type Seed = u32 where it < 32
pub type Dice { rng: random.Rng }

// Calls `draw` with each round's number, from 0, and joins the actions that it returns.
pub fn rounds(seed: Seed, count: Int, draw: fn(edit Dice, Int) -> List<Action>) -> List<Action> {
  var dice = Dice { rng: random.new(seed) }, actions = List<Action>()
  for round in 0..count { actions.append(draw(edit dice, round)) }
  actions
}

pub fn Dice.below(edit self, limit: Int) -> Int { @rng.below(limit) }
pub fn Dice.pick(edit self) -> Pick { Pick(@below(12)) }
pub fn Dice.one_of<T: Copy>(edit self, choices: [T]) -> T { copy choices[@below(choices.size)] }

// Each action comes with how many chances it has.
pub fn Dice.weighted(edit self, choices: [(Size, Action)]) -> Action {
  @one_of(choices.flat_map(((chances, action)) => List.filled(chances, action)))
}

// These let a pick decide a second thing.
pub fn product_for(n: Pick) -> Product { Product.all[n % 2] }
pub fn how_for(n: Pick) -> How { How.all[n % 2] }
pub fn problem_for(n: Pick) -> Problem { Problem.all[n % 2] }

// Something that changes the garage or the orders, or starts or ends a list. It's never a tick, a
// report, a correction or the clearing of a mark.
pub fn Dice.chore(edit self) -> Action {
  (a, b, c, how) = (@pick(), @pick(), @pick(), @one_of(How.all))
  @weighted([
    (1, :add(none, a)),
    (3, :add(product_for(b), a)),
    (5, :block_with_neighbor(a, how, b)),
    (1, :unblock(a)),
    (1, :move(a, [b], c, :all)),
    (1, :move(a, [], c, if how is :under { :all } else { :all_but(b) })),
    (1, :delete(a)),
    (2, :order(a % 3, b % 3)),
    (1, if how is :under { :cancel(a) } else { :abandon(a) }),
    (2, :make_list),
    (1, :finish(a)),
    (1, :take_suggestion(a)),
  ])
}

// Something that changes a list that's under way.
pub fn Dice.upset(edit self) -> Action {
  (a, b, c) = (@pick(), @pick(), @pick())
  @weighted([
    (1, :add(none, a)),
    (2, :add(product_for(b), a)),
    (3, :block_with_neighbor(a, how_for(c), b)),
    (2, :move(a, [b], c, :all)),
    (1, :delete(a)),
    (4, :report(a, b, problem_for(c))),
    (1, :clear_mark(a)),
    (1, if c < 8 { :cancel(a) } else { :finish(a) }),
  ])
}

// Up to nine things move, and sometimes one that's in their way isn't lifted.
pub fn Dice.large_move(edit self) -> Action {
  others: Picks = List.filled_by(@below(9), _ => @pick())
  left_out: Pick? = if @below(4) == 0 { @pick() } else { none }
  :move(@pick(), others, @pick(), if left_out is some(n) { :all_but(n) } else { :all })
}

// It may send a sku, a label, both or neither.
pub fn Dice.correction(edit self) -> Action {
  :correct(@pick(), copy Product.all.get(@below(3)), @one_of([true, false]))
}
