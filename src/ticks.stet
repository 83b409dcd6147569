// A helper ticks off the steps of a list as they're done.
import json { Json }
import sql { Row }
import server/db { Tx }
import server/http { SignedIn }
import server/verbs { Verbs }
import ./access { ThingId, Turn }
import ./dig { Action, Step }
import ./garage { Garage }
import ./lists
import ./orders
import ./progress

pub fn add_routes(edit router: http.Router<Text>) {
  router.change_then("POST /lists/:id/done", tick_off, lists.show_changed)
}

data Tick { action: Action, thing: ThingId }
Tick is Json
Tick is Row

fn Tick.step(self, garage: Garage) -> Step? {
  Step { action: @action, at: try garage.position(@thing) }
}

data Ticks is Json { steps: List<Tick> }
data StoredTick is Row { list_id: Int, tick: Tick }

fn tick_off(caller: SignedIn<Text>, edit tx: Tx, id: Int, sent: Ticks) -> lists.Changed {
  // Nothing is saved until the ticks have been accepted, and no thing or block is changed.
  claim before garage.load(_) { access.take_turn returned _ }
  claim before access.Turn.ticks(_) { progress.Progress.accept returned _ }
  claim access.Turn.things never called and access.Turn.blocks never called

  turn = access.take_turn(edit tx, caller)
  lists.check_is_open(edit tx, id)
  loaded = garage.load(edit tx)

  // A tick of a thing that doesn't exist is refused, unless an earlier tick is.
  known = sent.steps.find_where(tick => tick.step(loaded) is none) else sent.steps.size
  steps = sent.steps[..known].filter_map(tick => tick.step(loaded))
  listed = orders.on_list(edit tx, id)
  accepted = lists.progress_of(edit tx, loaded, id, listed).accept(loaded, steps)
  if known < sent.steps.size { fail progress.not_a_step() }

  rows = accepted.map(step => {
    StoredTick {
      list_id: id,
      tick: Tick { action: step.action, thing: loaded.spots[step.at].thing.id },
    }
  })

  _ = tx.insert_all(turn.ticks(), rows)
  http.Noted { note: (), reply: id }
}

// They're in the order in which they were ticked.
pub fn done_on(edit tx: Tx, garage: Garage, list_id: Int) -> List<Step> {
  tx.all<Tick>("select action, thing from {access.ticks()} where list_id = {list_id} order by id")
    .map(tick => tick.step(garage) else panic("a tick is deleted with its thing"))
}

// These things may be in the way again, so any list that needs to will take them out again. The
// seller has `placed` some, and others were `carried` in those. A fetched item that's only carried
// isn't really in its container, so it stays fetched.
pub fn strike(edit tx: Tx, turn: Turn, placed: [ThingId], carried: [ThingId] = []) {
  (fetched, lifted) = (Set.of(placed).keys(), Set.of(placed + carried).keys())
  tx.execute("delete from {turn.ticks()} where action = 'fetch' and thing = any({fetched})")
  tx.execute("delete from {turn.ticks()} where action = 'lift' and thing = any({lifted})")
}

pub fn forget_all(edit tx: Tx, turn: Turn, list_id: Int) {
  tx.execute("delete from {turn.ticks()} where list_id = {list_id}")
}
