// The stored data, and the rules that every change to it has to pass.
import server/saved_state { Tx }
import server/store
import ./demand { Order }
import ./network { Name, Network }

pub const manager_role = 1  // An operator's role is 0.
const max_systems = 1_000

pub data System { name: Name, network: Network }

pub type Key = (Text, Text)  // a system's id, and then the row's own

pub type State {
  pub systems: store.Table<Text, System> = store.Table(),
  pub orders: store.Table<Key, Order> = store.Table(),
}

pub State is store.Tables

pub const database = saved_state.Database<State>.new()

pub State is saved_state.Stored {
  keeps_members = true

  fn rules(before: State, after: State, edit tx: Tx) {
    State { systems, orders } = after  // A new table won't compile until it's listed here.

    // Everything else is worked out from a system's channels, so an edit would rewrite the past.
    systems_are_fixed = systems.all_old_rows(before.systems, _ => false)
    tx.guard_rule("a system is never altered", systems_are_fixed)

    is_manager = tx.role >= manager_role
    manager_orders = orders.all_changes(before.orders, (_, _, _) => is_manager)
    tx.guard_rule("only a manager orders water", manager_orders)

    tx.guard_rule(
      "there are at most 1,000 systems",
      systems.size() <= max_systems,
      message: "There are too many systems.",
    )
  }
}
