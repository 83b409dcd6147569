// A plan loads the whole garage, so these bound the time and memory that it takes.
import error

pub const most_items_on_order = 5_000

pub table Quota  | most: Int           | noun: Literal {
  things         | 20_000              | "things"
  blocks         | 50_000              | "blocks"
  items_on_order | most_items_on_order | "items on order"
}

pub fn enforce(quota: Quota, total: Int) {
  if total > quota.most {
    fail error.conflict("That would make more than {quota.most} {quota.noun}.", code: "over_quota")
  }
}
