// A day is a list of actions, which is played against both the server and the model.
import server/scenarios { kill, start }
import ../scene { Tick, show_list, ticks_in, with_server }
import ./checks
import ./requests { Lifting }
import ./state { How, Model, ModelLine, ModelThing, Pick, Problem, pick }

pub type Picks = List<Pick> where it.size <= 12
pub type Product = mug | hat
pub type Count = Int where 0 <= it <= 2

pub type Action =
  | add(Product?, Pick)
  | block(Pick, How, Pick)
  | block_with_neighbor(Pick, How, Pick)
  | unblock(Pick)
  | move(Pick, Picks, Pick, Lifting)  // A thing, any others that go with it, and where to.
  | delete(Pick)
  | correct(Pick, Product?, is_relabeled: Bool)
  | order(mugs: Count, hats: Count)
  | cancel(Pick)
  | make_list
  | tick_first(Pick, Pick)  // A list, and how many of its steps.
  | tick_any(Pick, Picks)   // These may be out of order, done already, or not steps at all.
  | report(Pick, Pick, Problem)
  | clear_mark(Pick)
  | finish(Pick)
  | abandon(Pick)
  | take_suggestion(Pick)
  | crash

// A mug is put in the bottom tub, and dug out again.
const sale: List<Action> = [:add(:mug, 0), :order(1, 0), :make_list, :finish(0)]

// Random actions seldom build much, so each day starts with a stack of three stocked tubs, out of
// which mugs have been dug often enough to want a new home.
const stack: List<Action> = [
  :add(none, 0),
  :add(none, 1),
  :add(none, 2),
  :block(0, :under, 1),
  :block(1, :under, 2),
]

const stock: List<Action> = [
  :add(:mug, 0),
  :add(:mug, 0),
  :add(:hat, 0),
  :block(3, :behind, 4),
  :block(4, :under, 5),
  :add(:mug, 1),
  :add(:hat, 1),
  :order(2, 0),
]

const morning: List<Action> = stack + sale + sale + sale + stock

const evening: List<Action> = [
  :make_list,
  :finish(0),
  :take_suggestion(0),
  :order(1, 1),
  :make_list,
]

// Plays the actions between the morning and the evening, and compares everything after each.
pub fn play(actions: [Action]) {
  with_server(() => {
    var model = Model {}
    for turn, action in morning + actions + evening {
      model.act(action, turn)
      if turn >= morning.size { checks.compare(model) }
    }
  })
}

// Turns an action's picks into a request. It's skipped if there's nothing to pick from.
fn Model.act(edit self, action: Action, turn: Int) {
  match action {
    :add(product, place) => requests.add(edit self, sku_of(product), @pick_place(place))
    :block(a, how, b) => requests.block(edit self, @pick(a) else return, how, @pick(b) else return)
    :block_with_neighbor(a, how, b) => {
      thing = @pick(a) else return
      neighbors = @things.filter(each => each.inside == thing.inside and each.id != thing.id)
      requests.block(edit self, thing, how, pick(neighbors, b) else return)
    }
    :unblock(n) => requests.unblock(edit self, n)
    :move(first, others, place, lifting) => {
      moving = ([first] + others).filter_map(n => @pick(n)?.id)
      if not moving.is_empty() {
        requests.move(edit self, moving, @pick_place(place), lifting)
      }
    }
    :delete(n) => requests.delete(edit self, @pick(n) else return)
    :correct(n, product, is_relabeled) => {
      label: Text? = if is_relabeled { "label {turn}" } else { none }
      requests.correct(edit self, @pick(n) else return, sku_of(product), label)
    }
    :order(mugs, hats) => {
      both = [ModelLine { sku: "mug", count: mugs }, ModelLine { sku: "hat", count: hats }]
      requests.place_order(edit self, "order {turn}", both.filter(line => line.count > 0))
    }
    :cancel(n) => requests.cancel(edit self, pick(@orders.reversed(), n) else return)
    :make_list => requests.make_list(edit self)
    :tick_first(n, count) => {
      list = pick(@open_lists, n) else return
      requests.tick(edit self, list, ticks_in(show_list(list)).first_items(count))
    }
    :tick_any(n, picks) => {
      list = pick(@open_lists, n) else return
      stray = @things.map(thing => Tick { action: ["lift", "open"][n % 2], thing: thing.id })
      choices = ticks_in(show_list(list)) + @done(list) + stray.last_items(2)
      requests.tick(edit self, list, picks.filter_map(each => pick(choices, each)))
    }
    :report(n, which, problem) => {
      list = pick(@open_lists, n) else return
      item = pick(@items_of(list) + @things.last_items(1), which) else return
      requests.report(edit self, list, item, problem)
    }
    :clear_mark(n) => {
      marked = @things.filter(thing => thing.problem is not none)
      requests.clear_mark(edit self, pick(marked + @things.last_items(1), n)?.id else return)
    }
    :finish(n) => requests.finish(edit self, pick(@open_lists, n) else return)
    :abandon(n) => requests.abandon(edit self, pick(@open_lists, n) else return)
    :take_suggestion(n) => requests.take_suggestion(edit self, n)
    :crash => {
      kill()
      start([])
    }
  }
}

fn Model.pick(self, n: Pick) -> ModelThing? { pick(@things, n) }

// Picks a container, or the floor.
fn Model.pick_place(self, n: Pick) -> Int? {
  boxes = @things.filter(thing => thing.sku is none)
  boxes.get(n % (boxes.size + 1))?.id
}

fn sku_of(product: Product?) -> Text? { product.map(each => Text(each.name)) }
