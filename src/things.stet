// The seller records what's in the garage, and what each thing is inside.
import error
import json { Json }
import sql { Row }
import server/db { Tx }
import server/http { Created, Staff }
import server/verbs { Verbs }
import ./access { ThingId }

pub fn add_routes(edit router: http.Router<Text>) { router.change("POST /things", add_things) }

// Stock is for sale. Clutter, such as a bicycle, only gets in the way.
pub type Kind = container | stock | clutter
pub Kind is Json
pub Kind is Row

pub type Label = Text where 1 <= it.char_count() <= 100

// A product's code. Items with the same one are identical.
pub type Sku = Text where 1 <= it.char_count() <= 64 and it.trim() == it

pub data Thing {
  id: ThingId,
  kind: Kind,
  label: Text,
  sku: Text?,
  inside: ThingId?,  // It's none for a thing on the floor.
}

pub Thing is Json { writes_null = true }
pub Thing is Row

type Copies = Int where 1 <= it <= 1_000

data NewThings is Json { kind: Kind, label: Label, sku: Sku?, inside: ThingId?, count: Copies = 1 }
data Added is Json { items: List<Thing> }

fn add_things(_: Staff<Text>, edit tx: Tx, new: NewThings) -> Created<Added> {
  if (new.kind is :stock) != (new.sku is not none) {
    fail error.with_field(error.bad_request("Stock needs a sku, and nothing else has one."), "sku")
  }

  if new.inside is some(id) {
    container = error.found(tx.find<Thing>(access.things(), id))
    if container.kind is not :container { fail not_a_container() }
  }

  Created(Added {
    items: tx.execute_all<Thing>("""
      insert into {access.things()} (kind, label, sku, inside)
      select {new.kind}, {new.label}, {new.sku}, {new.inside} from generate_series(1, {new.count})
      returning *
      """),
  })
}

fn not_a_container() -> error.Error {
  error.conflict("Only a container can hold things.", code: "not_a_container")
}
