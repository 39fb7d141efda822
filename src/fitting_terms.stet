// The terms that claims about a shelf use. They do their own arithmetic, so that a slip in the
// code's doesn't change them too.
part of fitting

spec fn row_grams(capacity: Capacity, product: Product) -> Int {
  capacity.depth_mm / product.depth_mm * product.grams
}

spec fn total_width(listings: [Listing]) -> Int {
  listings.sum(listing => listing.facings * listing.product.width_mm)
}

spec fn total_grams(capacity: Capacity, listings: [Listing]) -> Int {
  listings.sum(listing => listing.facings * row_grams(capacity, listing.product))
}

spec fn package_fits(capacity: Capacity, product: Product) -> Bool {
  product.height_mm <= capacity.height_mm and product.depth_mm <= capacity.depth_mm
}

pub spec fn is_within_limits(capacity: Capacity, listings: [Listing]) -> Bool {
  total_width(listings) <= capacity.width_mm
    and total_grams(capacity, listings) <= capacity.max_grams
    and every listing in listings {
      listing.facings == 0 or package_fits(capacity, listing.product)
    }
}

pub spec fn has_minimums(listings: [Listing]) -> Bool {
  every listing in listings {
    listing.facings == 0 or listing.facings >= listing.product.minimum_facings
  }
}

// What fitted a shelf before still does, so planning it again sends nothing to the waiting list.
pub spec fn takes_no_more_room(before: [Listing], after: [Listing]) -> Bool {
  (not has_minimums(before) or has_minimums(after)) and every capacity: Capacity {
    if is_within_limits(capacity, before) { is_within_limits(capacity, after) }
  }
}

spec fn has_room(capacity: Capacity, listings: [Listing], product: Product, facings: Int) -> Bool {
  total_width(listings) + facings * product.width_mm <= capacity.width_mm
    and total_grams(capacity, listings) + facings * row_grams(capacity, product)
      <= capacity.max_grams
}

spec fn required(listing: Listing) -> Int {
  if listing.facings > 0 { listing.product.minimum_facings } else { 0 }
}

pub spec fn fits_beside_minimums(
  capacity: Capacity,
  listings: [Listing],
  product: Product,
) -> Bool {
  width = listings.sum(listing => required(listing) * listing.product.width_mm)
  grams = listings.sum(listing => required(listing) * row_grams(capacity, listing.product))
  package_fits(capacity, product)
    and width + product.minimum_facings * product.width_mm <= capacity.width_mm
    and grams + product.minimum_facings * row_grams(capacity, product) <= capacity.max_grams
}

pub spec fn only_facings_differ(before: [Listing], after: [Listing]) -> Bool {
  after.size == before.size and every at in 0..after.size {
    after[at] == Listing { ..before[at], facings: after[at].facings }
  }
}

spec fn is_at_minimums(listings: [Listing]) -> Bool {
  every listing in listings { listing.facings == required(listing) }
}

spec fn wanted(listing: Listing) -> Int {
  max(listing.requests.facings, listing.product.minimum_facings)
}

pub spec fn is_in_range(listings: [Listing]) -> Bool {
  has_minimums(listings) and every listing in listings { listing.facings <= wanted(listing) }
}

// Whether that many facings have more days of stock than the product keeps for.
spec fn would_spoil(capacity: Capacity, product: Product, facings: Int) -> Bool {
  product.fresh_days is some(days)
    and packages_in(capacity, product, facings) * 7 > days * product.weekly_sales
}

// Nothing has more facings than sell while it's fresh, unless its minimum calls for them.
pub spec fn stays_fresh(capacity: Capacity, listings: [Listing]) -> Bool {
  every listing in listings {
    listing.facings <= listing.product.minimum_facings
      or not would_spoil(capacity, listing.product, listing.facings)
  }
}

// It's on the shelf and wants another facing, which would sell while it's fresh.
spec fn is_short(capacity: Capacity, listing: Listing) -> Bool {
  0 < listing.facings < wanted(listing)
    and not would_spoil(capacity, listing.product, listing.facings + 1)
}

// Nothing waits that would fit if the others were trimmed to their minimums.
pub spec fn has_no_needless_wait(capacity: Capacity, listings: [Listing]) -> Bool {
  every listing in listings {
    if listing.facings == 0 {
      not fits_beside_minimums(capacity, listings, listing.product)
    }
  }
}

// Nothing is short of a facing that would fit.
pub spec fn has_no_needless_trim(capacity: Capacity, listings: [Listing]) -> Bool {
  every listing in listings {
    if is_short(capacity, listing) { not has_room(capacity, listings, listing.product, 1) }
  }
}

proof fn fewer_facings_take_less(capacity: Capacity, before: [Listing], after: [Listing]) {
  require only_facings_differ(before, after)
  require every at in 0..after.size { after[at].facings <= before[at].facings }
  claim total_width(after) <= total_width(before)
  claim total_grams(capacity, after) <= total_grams(capacity, before)
}

pub proof fn order_takes_no_room(capacity: Capacity, before: [Listing], after: [Listing]) {
  require is_permutation(after, before)
  claim is_within_limits(capacity, after) == is_within_limits(capacity, before)
  claim has_minimums(after) == has_minimums(before)
}

pub spec fn keeps_placed(before: [Listing], after: [Listing]) -> Bool {
  after.size == before.size and every at in 0..after.size {
    if before[at].facings > 0 { after[at].facings > 0 }
  }
}

spec fn admits_no_more(capacity: Capacity, listings: [Listing]) -> Bool {
  every listing in listings {
    if listing.facings == 0 and package_fits(capacity, listing.product) {
      not has_room(capacity, listings, listing.product, listing.product.minimum_facings)
    }
  }
}

proof fn optional_facings_delay_nobody(capacity: Capacity, before: [Listing], after: [Listing]) {
  require is_at_minimums(before) and admits_no_more(capacity, before)
  require only_facings_differ(before, after)
  require keeps_placed(before, after) and keeps_placed(after, before)
  claim has_no_needless_wait(capacity, after)

  prove after.sum(listing => required(listing) * listing.product.width_mm) == total_width(before)
  prove after.sum(listing => required(listing) * row_grams(capacity, listing.product))
    == total_grams(capacity, before)
}

// If just one of the waiting products fits beside the others' minimums, it gets a place.
pub proof fn lone_entrant_is_placed(
  capacity: Capacity,
  before: [Listing],
  after: [Listing],
  new: Listing,
) {
  require only_facings_differ(before, after) and keeps_placed(before, after)
  require is_within_limits(capacity, after)
    and has_minimums(after)
    and has_no_needless_wait(capacity, after)
  require before.has(new) and fits_beside_minimums(capacity, before, new.product)
  require every was in before {
    was == new or was.facings > 0 or not fits_beside_minimums(capacity, before, was.product)
  }

  claim any now in after { now.code == new.code and now.facings > 0 }

  prove every at in 0..after.size {
    if before[at].facings == 0 and after[at].facings > 0 { before[at] == new }
  } by {
    entrant_had_room(capacity, before, after, at)
  }

  if keeps_placed(after, before) {
    prove after.sum(listing => required(listing) * listing.product.width_mm)
      == before.sum(listing => required(listing) * listing.product.width_mm)
    prove after.sum(listing => required(listing) * row_grams(capacity, listing.product))
      == before.sum(listing => required(listing) * row_grams(capacity, listing.product))
  }
}

proof fn entrant_had_room(capacity: Capacity, before: [Listing], after: [Listing], at: Int) {
  require only_facings_differ(before, after) and keeps_placed(before, after)
  require is_within_limits(capacity, after) and has_minimums(after)
  require 0 <= at < after.size and before[at].facings == 0 and after[at].facings > 0
  claim fits_beside_minimums(capacity, before, before[at].product)

  others = after.with_item_at(at, before[at])
  prove before.sum(listing => required(listing) * listing.product.width_mm) <= total_width(others)
  prove before.sum(listing => required(listing) * row_grams(capacity, listing.product))
    <= total_grams(capacity, others)
}

pub proof fn waiter_takes_no_room(
  capacity: Capacity,
  before: [Listing],
  after: [Listing],
  new: Listing,
) {
  require new.facings == 0 and is_permutation(after, before + [new])
  claim is_within_limits(capacity, after) == is_within_limits(capacity, before)
  claim has_minimums(after) == has_minimums(before)
  claim every product: Product {
    fits_beside_minimums(capacity, after, product)
      == fits_beside_minimums(capacity, before, product)
  }
}
