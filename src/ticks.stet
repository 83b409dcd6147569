// The steps that helpers have ticked off, as they're sent and stored.
import json { Json }
import sql { Row }
import server/db { Tx }
import ./access { ThingId, Turn }
import ./dig { Action, Step }
import ./garage { Garage }

pub data Tick { action: Action, thing: ThingId }
pub Tick is Json
Tick is Row

pub fn Tick.of(garage: Garage, step: Step) -> Tick {
  Tick { action: step.action, thing: garage.id_at(step.at) }
}

// It's none if the garage has no such thing.
pub fn Tick.step(self, garage: Garage) -> Step? {
  Step { action: @action, at: try garage.position(@thing) }
}

data StoredTick is Row { list_id: Int, tick: Tick }

pub fn save(edit tx: Tx, turn: Turn, garage: Garage, list_id: Int, steps: [Step]) {
  rows = steps.map(step => StoredTick { list_id, tick: Tick.of(garage, step) })
  _ = tx.insert_all(turn.ticks(), rows)
}

// They're in the order in which they were ticked.
pub fn done_on(edit tx: Tx, garage: Garage, list_id: Int) -> List<Step> {
  tx.all<Tick>("select action, thing from {access.ticks()} where list_id = {list_id} order by id")
    .map(tick => tick.step(garage) else panic("a tick is deleted with its thing"))
}

// These things may be in the way again, so any list that needs to will take them out again. The
// seller has `placed` some, and others were `carried` in those. A fetched item that's only carried
// isn't really in its container, so it stays fetched.
//
// They're sets because `any` can be planned to search all the ids for each tick, and a move may
// name one thing any number of times.
pub fn strike(edit tx: Tx, turn: Turn, placed: Set<ThingId>, carried: Set<ThingId> = Set()) {
  all_moved = placed.union(carried)
  tx.execute("delete from {turn.ticks()} where action = 'fetch' and thing = any({placed})")
  tx.execute("delete from {turn.ticks()} where action = 'lift' and thing = any({all_moved})")
}

pub fn forget_all(edit tx: Tx, turn: Turn, list_id: Int) {
  tx.execute("delete from {turn.ticks()} where list_id = {list_id}")
}
