// Helpers for tests that need a Garage and no server.
import ./access { ThingId }
import ./blocks { Block }
import ./garage { Garage, Position }
import ./things { Thing }

// Reads phrases such as "MUG1 in bag", "tub under lid" or just "bike". A name in capitals is an
// item, whose sku is all but its last character. Every other name is a container.
pub fn garage_of(phrases: [Str]) -> Garage {
  var found = Map<Text, Thing>(), links = List<Block>()
  for phrase in phrases {
    words = phrase.words().list()
    id = name(edit found, words[0])
    [_, link, other_name] = words else continue
    other = name(edit found, other_name)
    match link {
      "in" => if edit found.get(words[0]) is some(thing) { thing.inside = other }
      "under" => links.push(Block { blocked: id, how: :under, blocker: other })
      else => links.push(Block { blocked: id, how: :behind, blocker: other })
    }
  }

  Garage.of(found.values(), links)
}

fn name(edit found: Map<Text, Thing>, label: Str) -> ThingId {
  is_item = label == label.upper_ascii()
  new = Thing {
    id: ThingId(found.size + 1),
    kind: if is_item { :stock } else { :container },
    label,
    sku: if is_item { copy label[..label.size - 1] } else { none },
    inside: none,
  }

  found.get_or_insert(label, new).id
}

pub fn position_of(garage: Garage, label: Str) -> Position {
  garage.spots.find_where(spot => spot.thing.label == label) else panic("no such label")
}
