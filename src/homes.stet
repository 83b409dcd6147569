// Finds better homes for products that keep getting buried.
import json { Json }
import sql { Row }
import ./garage { Garage, Position }
import ./moves { Move }
import ./tally { Tally }

// How many lists had to dig a product out lately, and how many of its items they fetched.
pub data Trouble { sku: Text, times_buried: Int, sold: Size }
pub Trouble is Row

// The steps are those that fetch one item, counting the fetch.
pub data Suggestion { sku: Text, times_buried: Int, steps_now: Int, steps_after: Int, move: Move }
pub Suggestion is Json

const most_suggestions = 20

data Buried { trouble: Trouble, items: List<Position>, steps: Int }

// Those that would have saved the most digging come first.
pub fn suggest(garage: Garage, troubles: [Trouble]) -> List<Suggestion> {
  is_buried = garage.buried()
  spare = garage.spare_items()
  var tally = Tally(garage), products = List<Buried>()
  for trouble in troubles {
    items = spare.get(trouble.sku) else continue
    if not items.all(at => is_buried[at]) { continue }

    // One trip brings the easiest item and those beside it, up to as many as were sold.
    easiest = tally.cheapest(items) else panic("a product that's listed has an item")
    container = garage.spots[items[easiest.index]].container
    beside =
      items.filter(at => at != items[easiest.index] and garage.spots[at].container == container)
    moving = [items[easiest.index]] + beside.first_items(trouble.sold - 1)
    products.push(Buried { trouble, items: moving, steps: easiest.steps })
  }

  var homes = open_homes(garage), found = List<Suggestion>()
  steps_after = if homes.is_empty() { 1 } else { 2 }
  products.retain(product => product.steps > steps_after)
  products.sort_by(product => -product.trouble.times_buried * (product.steps - steps_after))

  for product in products.first_items(most_suggestions) {
    home = claim_emptiest(edit homes, product.items.size)
    found.push(Suggestion {
      sku: product.trouble.sku,
      times_buried: product.trouble.times_buried,
      steps_now: product.steps,
      steps_after,
      move: Move {
        things: garage.ids_at(product.items),
        into: home.map(at => garage.id_at(at)),
        lifted: moves.in_the_way(garage, product.items, home),
      },
    })
  }

  found
}

// `holds` counts the things directly inside it.
data Home { at: Position, holds: Int }

// The containers on the floor that nothing blocks.
fn open_homes(garage: Garage) -> List<Home> {
  var holds = Map<Position, Int>()
  for at, spot in garage.spots {
    if spot.container is some(container) {
      if edit holds.get(container) is some(count) { count += 1 }
    } else if spot.thing.kind is :container and spot.blockers.is_empty() {
      holds[at] = 0
    }
  }

  holds.map((at, count) => Home { at, holds: count })
}

// Counts the new items in, so that the suggestions are spread among the homes.
fn claim_emptiest(edit homes: List<Home>, count: Int) -> Position? {
  edit home = homes[try homes.find_min_by(each => each.holds)]
  home.holds += count
  home.at
}
