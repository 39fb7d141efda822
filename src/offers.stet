// The shelves that have room for a product, and which of them suit it best.
import json { Json }
import ./catalog { Product }
import ./families
import ./fitting { Room, fits_beside_minimums, has_no_needless_wait }
import ./listing { Listing }
import ./plan { Plan }
import ./quotas
import ./state { State }

const max_offers = 10

// `needs_trims` is true if the product's minimum takes more than the unused width or weight.
pub data Offer { shelf: Text, has_family: Bool, free_mm: Int, needs_trims: Bool }
pub Offer is Json

// The best of the other shelves where an `add` would give the product a place. One that would go
// past a quota is refused, and so gives it none.
pub fn room_for(state: State, code: Str, product: Product) -> List<Offer> {
  listed_on = state.shelves_listing(code)
  if listed_on.size >= quotas.max_shelves_per_product { return [] }
  best(state.shelves.all().filter_map(row => {
    shelf_code = row.key()
    if listed_on.has(shelf_code) { return none }
    row.read(shelf => {
      if shelf.plan.listings.size >= quotas.max_listings { return none }
      Offer.of(shelf_code, shelf.plan, product)
    })
  }))
}

// Returns none if the product would wait, were it added to this plan.
pub fn Offer.of(shelf: Str, plan: Plan, product: Product) -> Offer? {
  claim (result is not none) == fits_beside_minimums(plan.capacity, plan.listings, product)

  if not fitting.admits(plan.capacity, plan.listings, product) { return none }
  unused = Room.left(plan.capacity, plan.listings)
  Offer {
    shelf,
    has_family: plan.listings.any(
      listing => listing.is_placed() and listing.product.family == product.family
    ),
    free_mm: unused.width_mm,
    needs_trims: not unused.holds(plan.capacity, product, product.minimum_facings),
  }
}

// A product that's offered a shelf gets facings there, wherever it's put among the listings and
// whatever is asked for. Every plan meets the first requirement, as `Plan.new` claims.
pub proof fn offer_is_kept(shelf: Str, plan: Plan, new: Listing, listings: List<Listing>) {
  require has_no_needless_wait(plan.capacity, plan.listings)
  require Offer.of(shelf, plan, new.product) is not none
  require new.facings == 0 and is_permutation(listings, plan.listings + [new])
  claim any now in Plan(plan.capacity, listings).listings {
    now.code == new.code and now.facings > 0
  }

  grouped = families.group(listings)
  fitting.waiter_takes_no_room(plan.capacity, plan.listings, grouped, new)
  fitting.lone_entrant_is_placed(
    plan.capacity,
    grouped,
    Plan(plan.capacity, listings).listings,
    new,
  )
}

fn best(take offers: List<Offer>) -> List<Offer> {
  offers.sort_by(
    offer => (not offer.has_family, offer.needs_trims, -offer.free_mm, offer.shelf[..])
  )
  offers.truncate(max_offers)
  offers
}
