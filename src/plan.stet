// What should be on one shelf, and what is waiting for it.
import server/store
import ./catalog { Product }
import ./families { is_grouped }
import ./fitting {
  has_no_needless_trim, has_no_needless_wait, is_in_range, is_within_limits, stays_fresh,
}
import ./listing { Capacity, Listing, find, is_copied_from, is_listed_once, keeps_unseen_requests }

// The listings go from left to right. One that's waiting keeps its place in that order.
pub type Plan { pub readonly capacity: Capacity, pub readonly listings: List<Listing> }
  claim is_within_limits(@capacity, @listings)
  claim is_in_range(@listings)
  claim stays_fresh(@capacity, @listings)
  // allow(slow-guard): a shelf has at most 200 listings
  claim is_grouped(@listings)

pub Plan is store.Row

// This is the only way to make a plan or to change one.
pub fn Plan.new(capacity: Capacity, listings: [Listing]) -> Plan {
  claim result.capacity == capacity
  claim has_no_needless_wait(capacity, result.listings)
  claim has_no_needless_trim(capacity, result.listings)
  claim fitting.trims_most_stock_first(capacity, result.listings)
  claim fitting.gives_places_in_turn(
    capacity,
    fitting.placed(families.group(listings)),
    result.listings,
  )

  // Whether or not it fits, each product stays listed with all of its requests.
  claim result.listings.size == listings.size
  claim every listing in listings {
    any planned in result.listings { planned == Listing { ..listing, facings: planned.facings } }
  }

  claim every planned in result.listings { is_copied_from(listings, planned) }

  // Nothing leaves the shelf, unless the limits or the minimums have been changed under it.
  claim if is_within_limits(capacity, listings) and fitting.has_minimums(listings) {
    every listing in listings {
      if listing.facings > 0 {
        any planned in result.listings { planned.code == listing.code and planned.facings > 0 }
      }
    }
  }

  claim if is_listed_once(listings) { is_listed_once(result.listings) }

  var planned = families.group(listings)
  spec grouped = planned
  proof fitting.order_takes_no_room(capacity, listings, grouped)
  proof permutation_distinct(grouped, listings, listing => listing.code)
  fitting.fit(capacity, edit planned)
  Plan { capacity, listings: planned }
}

pub fn Plan.listing(self, code: Str) -> read Listing? {
  @listings.first_where(listing => listing.code == code)
}

// Plans again with the catalog's new details for a product that's listed here.
pub fn Plan.with_product(self, code: Str, product: Product) -> Plan {
  claim result.capacity == @capacity and result.listings.size == @listings.size
  claim if is_listed_once(@listings) { is_listed_once(result.listings) }

  // Each product stays listed with all of its requests, and only this one gets the new details.
  claim every listing in @listings {
    any planned in result.listings {
      planned == Listing { ..listing, facings: planned.facings, product: planned.product }
        and (planned.product == listing.product or listing.code == code)
    }
  }

  claim if is_listed_once(@listings) {
    every planned in result.listings {
      if planned.code == code {
        planned.product == product
      } else {
        is_copied_from(@listings, planned)
      }
    }
  }

  claim every planned in result.listings {
    any listing in @listings { listing.code == planned.code }
  }

  claim every name: Text {
    keeps_unseen_requests(@listings, result.listings, name, none)
  }

  var listings = copy @listings
  at = find(listings, code) else panic("the product is listed")
  changes_family = listings[at].product.family != product.family
  listings[at].product = product

  // The product goes to its new family, and doesn't pull that family to where it stood.
  if changes_family and listings.count(listing => listing.product.family == product.family) > 1 {
    listings.push(listings.remove(at))
  }

  Plan(@capacity, listings)
}
