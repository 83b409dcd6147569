// A plan loads the whole garage, so these bound the time and memory that it takes.
import error

pub table Quota | most: Int | noun: Literal {
  things        | 20_000    | "things"
  blocks        | 50_000    | "blocks"
}

pub fn enforce(quota: Quota, total: Int) {
  if total > quota.most {
    fail error.conflict("That would make more than {quota.most} {quota.noun}.", code: "over_quota")
  }
}
