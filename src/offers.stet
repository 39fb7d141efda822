// The shelves that have room for a product, and which of them suit it best.
import json { Json }
import ./catalog { Product }
import ./fitting { Room }
import ./plan { Plan }

const max_offers = 10

// `needs_trims` is true if the product's minimum takes more than the unused width or weight.
pub data Offer { shelf: Text, has_family: Bool, free_mm: Int, needs_trims: Bool }
pub Offer is Json

// Returns none if the product would wait, were it added to this plan.
pub fn Offer.of(shelf: Str, plan: Plan, product: Product) -> Offer? {
  if not fitting.admits(plan.capacity, plan.listings, product) { return none }
  unused = Room.left(plan.capacity, plan.listings)
  Offer {
    shelf,
    has_family: plan.listings.any(
      listing => listing.is_placed() and listing.product.family == product.family
    ),
    free_mm: unused.width_mm,
    needs_trims: not unused.holds(plan.capacity, product, product.minimum_facings),
  }
}

pub fn best(take offers: List<Offer>) -> List<Offer> {
  offers.sort_by(
    offer => (not offer.has_family, offer.needs_trims, -offer.free_mm, offer.shelf[..])
  )
  offers.truncate(max_offers)
  offers
}
