// Lemmas about the flows that the orders need.
part of demand

// The flow in a minute, once all of the changes up to then have been made.
spec fn level(changes: [Change], minute: Int) -> Int {
  changes.sum(change => if change.at <= minute { change.by } else { 0 })
}

proof fn level_after(changes: [Change], begun: Int, minute: Int) {
  require 0 <= begun <= changes.size
  require every i in 0..changes.size { (changes[i].at <= minute) == (i < begun) }
  claim level(changes, minute) == changes[..begun].sum(change => change.by)
}
