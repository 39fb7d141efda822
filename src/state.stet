// The stored data, and the rules that every change to it has to follow.
import server/saved_state { Tx }
import server/store
import ./access { Role }
import ./catalog { Product }

const max_products = 100_000

pub type State { pub products: store.Table<Text, Product> = store.Table() }
pub State is store.Tables

pub const database = saved_state.Database<State>.new()

pub State is saved_state.Stored {
  keeps_members = true

  // This runs after every change, whichever route made it. If a rule is broken, nothing is saved.
  fn rules(before: State, after: State, edit tx: Tx) {
    State { products } = after
    is_coordinator = tx.role >= Role.coordinator.rank

    tx.guard_rule(
      "only a coordinator changes a product or its minimum",
      is_coordinator or products.all_changes(before.products, (_, _, _) => false),
    )

    tx.guard_rule(
      "the catalog has a limit",
      products.size() <= max_products,
      message: "The catalog is full.",
    )
  }
}
