// Helpers for tests that need a Garage and no server.
import ./access { ThingId }
import ./blocks { Block }
import ./dig { Action, Step }
import ./garage { Garage, Position }
import ./things { Thing }

// Reads phrases such as "MUG1 in bag", "tub under lid" or just "bike". A name in capitals is an
// item, whose sku is all but its last character. Every other name is a container.
pub fn garage_of(phrases: [Str]) -> Garage {
  var found = Map<Text, Thing>(), links = List<Block>()
  for phrase in phrases {
    words = phrase.words().list()
    id = name(edit found, words[0])
    [_, link, other_name] = words else continue
    other = name(edit found, other_name)
    match link {
      "in" => if edit found.get(words[0]) is some(thing) { thing.inside = other }
      "under" => links.push(Block { blocked: id, how: :under, blocker: other })
      else => links.push(Block { blocked: id, how: :behind, blocker: other })
    }
  }

  Garage.of(found.values(), links)
}

fn name(edit found: Map<Text, Thing>, label: Str) -> ThingId {
  is_item = label == label.upper_ascii()
  new = Thing {
    id: ThingId(found.size + 1),
    kind: if is_item { :stock } else { :container },
    label,
    sku: if is_item { copy label[..label.size - 1] } else { none },
    inside: none,
  }

  found.get_or_insert(label, new).id
}

pub fn position_of(garage: Garage, label: Str) -> Position {
  garage.spots.find_where(spot => spot.thing.label == label) else panic("no such label")
}

// Reads words such as "lift lid, open tub".
pub fn steps_of(garage: Garage, words: Str) -> List<Step> {
  words.split(',').filter_map(phrase => {
    [action, label] = phrase.words().list() else return none
    Step {
      action: Action.from_name(action) else panic("no such action"),
      at: position_of(garage, label),
    }
  })
}

pub fn words_for(garage: Garage, steps: [Step]) -> Text {
  steps.map(step => "{step.action.name} {garage.spots[step.at].thing.label}").join(", ")
}

pub type Few = Int where 0 <= it < 12

// One thing of a generated garage. Its numbers pick among the things that it could be linked to.
pub data Drawn { product: Product?, inside: Few?, blockers: List<Few> }
pub type Product = mug | hat | pen
pub type Drawing = List<Drawn> where it.size <= 24

// Ids run against the order of the links, so that no order of rows is relied on.
pub fn rows_of(drawing: Drawing) -> (List<Thing>, List<Block>) {
  var made = List<Thing>(), links = List<Block>()
  for index, drawn in drawing {
    id = ThingId(100 - index)
    boxes = made.filter(thing => thing.kind is :container)
    inside = if drawn.inside is some(n) and not boxes.is_empty() {
      boxes[n % boxes.size].id
    } else {
      none
    }

    neighbors = made.filter(thing => thing.inside == inside)
    for n in drawn.blockers.first_items(if neighbors.is_empty() { 0 } else { 2 }) {
      links.push_unique(Block {
        blocked: id,
        how: :under,
        blocker: neighbors[n % neighbors.size].id,
      })
    }

    made.push(Thing {
      id,
      kind: if drawn.product is none { :container } else { :stock },
      label: "thing {id}",
      sku: drawn.product.map(product => Text(product.name)),
      inside,
    })
  }

  (made.reversed(), links)
}

pub fn garage_from(drawing: Drawing) -> Garage {
  (made, links) = rows_of(drawing)
  Garage.of(made, links)
}
