// How much may be stored. A change that would go past a quota gets 409 with its message, so these
// rules are checked on each write and aren't proved.
import server/saved_state { Tx }
import ./shelf { Shelf }
import ./state { State }

pub const max_products = 100_000
pub const max_shelves = 5_000
pub const max_listings = 200
pub const max_shelves_per_product = 20  // A change to a product plans all of its shelves again.
pub const max_rival_requests = 10
pub const max_also_asked = 10

pub fn rules(before: State, after: State, edit tx: Tx) {
  State { products, shelves, .. } = after
  tx.guard_rule(
    "a shelf's listings have a limit",
    shelves.all_new_values(
      before.shelves,
      shelf => shelf.plan.listings.size,
      size => size <= max_listings,
    ),
    message: "The shelf has too many products listed.",
  )

  tx.guard_rule(
    "a product's shelves have a limit",
    shelves.all_new_values(
      before.shelves,
      shelf => shelf.plan.listings.map(listing => listing.code),
      codes => {
        codes.all(code => shelves.count_by(it => it.product, code) <= max_shelves_per_product)
      },
    ),
    message: "A product is listed for too many shelves.",
  )

  tx.guard_rule(
    "a product's requests have a limit",
    shelves.all_new_values(before.shelves, most_requests, count => count <= max_rival_requests),
    message: "Too many requests compete for one product. Fetch the shelf, and ask again.",
  )

  tx.guard_rule(
    "the removals beside a pending one have a limit",
    shelves.all_new_values(before.shelves, most_also_asked, count => count <= max_also_asked),
    message: "Too many removals of one product are waiting for a coordinator's decision.",
  )

  tx.guard_rule(
    "the shelves have a limit",
    shelves.size() <= max_shelves,
    message: "There are too many shelves.",
  )

  tx.guard_rule(
    "the catalog has a limit",
    products.size() <= max_products,
    message: "The catalog is full.",
  )
}

fn most_requests(shelf: Shelf) -> Int {
  shelf.plan.listings.map(listing => listing.requests.standing.size).max() else 0
}

fn most_also_asked(shelf: Shelf) -> Int {
  shelf.plan.listings.filter_map(listing => listing.removal?.also_asked.size).max() else 0
}
