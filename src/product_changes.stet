// A change to the catalog, and what it does to the shelves that list the product.
import server/saved_state { Tx }
import ./catalog { Product }
import ./displacing { Loss, would_displace }
import ./shelf { displaced }
import ./state { Report, State, is_current }

// Saves a product, and plans each of its shelves again if it has changed. If that would displace
// anything and it may not, it fails with every shelf's losses, and the store discards its edits.
pub fn save_product(
  edit state: State,
  tx: Tx,
  code: Str,
  product: Product,
  may_displace: Bool,
) -> List<Report> {
  claim state.products.row(code) == product
  claim if succeeds and (old state).is_valid() { state.is_valid() }

  var reports = List<Report>(), losses = List<Loss>()
  if state.products.get(code) == product { return reports }
  state.products.put(code, product)
  shelf_codes = state.shelves_listing(code)
  for done, shelf_code in shelf_codes {
    invariant every later in done..shelf_codes.size {
      identical(state.shelves.row(shelf_codes[later]), (old state).shelves.row(shelf_codes[later]))
    }

    invariant if (old state).is_valid() and losses.is_empty() {
      every other: Text {
        if state.shelves.row(other) is some(shelf) and not shelf_codes[done..].has(other) {
          is_current(state.products, shelf.plan)
        }
      }
    }

    shelf = state.shelves.get(shelf_code) else panic("the index has just found it")
    plan = shelf.plan.with_product(code, product)
    prove if (old state).is_valid() { is_current(state.products, plan) }
    products = displaced(shelf.plan, plan)
    if may_displace or products.is_empty() {
      reports.push(
        state.revise(tx, shelf_code, shelf, plan, :product_changed, may_displace: may_displace)
      )
    } else {
      losses.push(Loss { shelf: shelf_code, products })
    }
  }

  if not losses.is_empty() { fail would_displace(losses) }
  reports
}
