// What it means for places on a shelf to be given in turn, and why they are. Throughout,
// `was_placed` says which listings were on the shelf before it was planned.
part of fitting

pub spec fn placed(listings: [Listing]) -> [Bool] { listings.map(listing => listing.facings > 0) }

// Products that were on the shelf come first, and then those that have been listed longest.
spec fn is_behind(was_placed: [Bool], listings: [Listing], one: Int, other: Int) -> Bool {
  require was_placed.size == listings.size
    and 0 <= one < listings.size
    and 0 <= other < listings.size

  if was_placed[one] == was_placed[other] {
    listings[one].ticket > listings[other].ticket
  } else {
    was_placed[other]
  }
}

// The facings that `at` needs, unless it's behind the waiter and so would have to give way.
spec fn held(was_placed: [Bool], listings: [Listing], at: Int, waiter: Int) -> Int {
  if was_placed.size == listings.size
      and 0 <= at < listings.size
      and 0 <= waiter < listings.size
      and not is_behind(was_placed, listings, at, waiter) {
    required(listings[at])
  } else {
    0
  }
}

spec fn width_ahead(was_placed: [Bool], listings: [Listing], waiter: Int) -> Int {
  range_list(0, listings.size)
    .sum(at => held(was_placed, listings, at, waiter) * listings[at].product.width_mm)
}

spec fn grams_ahead(
  capacity: Capacity,
  was_placed: [Bool],
  listings: [Listing],
  waiter: Int,
) -> Int {
  range_list(0, listings.size)
    .sum(at => held(was_placed, listings, at, waiter) * row_grams(capacity, listings[at].product))
}

// Whether the waiter's minimum would fit beside the minimums of just those who are ahead of it.
spec fn fits_in_its_turn(
  capacity: Capacity,
  was_placed: [Bool],
  listings: [Listing],
  waiter: Int,
) -> Bool {
  require 0 <= waiter < listings.size

  product = listings[waiter].product
  package_fits(capacity, product)
    and width_ahead(was_placed, listings, waiter) + product.minimum_facings * product.width_mm
      <= capacity.width_mm
    and grams_ahead(capacity, was_placed, listings, waiter)
        + product.minimum_facings * row_grams(capacity, product)
      <= capacity.max_grams
}

// Nothing waits because a product that's behind it in line has its place.
pub spec fn gives_places_in_turn(
  capacity: Capacity,
  was_placed: [Bool],
  listings: [Listing],
) -> Bool {
  was_placed.size == listings.size and every waiter in 0..listings.size {
    if listings[waiter].facings == 0 {
      not fits_in_its_turn(capacity, was_placed, listings, waiter)
    }
  }
}

// ## The proof

spec fn is_candidate(capacity: Capacity, listing: Listing) -> Bool {
  listing.facings == 0 and package_fits(capacity, listing.product)
}

spec fn is_not_overtaken(was_placed: [Bool], listings: [Listing], waiter: Int) -> Bool {
  require was_placed.size == listings.size and 0 <= waiter < listings.size

  every at in 0..listings.size {
    listings[at].facings == 0 or not is_behind(was_placed, listings, at, waiter)
  }
}

spec fn starts_fairly(capacity: Capacity, was_placed: [Bool], listings: [Listing]) -> Bool {
  was_placed.size == listings.size and every waiter in 0..listings.size {
    if is_candidate(capacity, listings[waiter]) { is_not_overtaken(was_placed, listings, waiter) }
  }
}

// A product is only overtaken once it can't fit, and that stays true.
spec fn is_admitted_in_order(capacity: Capacity, was_placed: [Bool], listings: [Listing]) -> Bool {
  was_placed.size == listings.size and every waiter in 0..listings.size {
    if is_candidate(capacity, listings[waiter]) {
      is_not_overtaken(was_placed, listings, waiter)
        or not fits_in_its_turn(capacity, was_placed, listings, waiter)
    }
  }
}

proof fn room_in_turn(capacity: Capacity, was_placed: [Bool], listings: [Listing], waiter: Int) {
  require was_placed.size == listings.size
    and 0 <= waiter < listings.size
    and is_at_minimums(listings)
  claim width_ahead(was_placed, listings, waiter) <= total_width(listings)
  claim grams_ahead(capacity, was_placed, listings, waiter) <= total_grams(capacity, listings)
  claim if is_not_overtaken(was_placed, listings, waiter) {
    width_ahead(was_placed, listings, waiter) == total_width(listings)
      and grams_ahead(capacity, was_placed, listings, waiter) == total_grams(capacity, listings)
  }
}

proof fn more_places_leave_less(
  capacity: Capacity,
  was_placed: [Bool],
  before: [Listing],
  after: [Listing],
  waiter: Int,
) {
  require only_facings_differ(before, after) and keeps_placed(before, after)
  claim width_ahead(was_placed, before, waiter) <= width_ahead(was_placed, after, waiter)
  claim grams_ahead(capacity, was_placed, before, waiter)
    <= grams_ahead(capacity, was_placed, after, waiter)
}

spec fn with_admitted(listings: [Listing], at: Int) -> [Listing] {
  require 0 <= at < listings.size

  listings.with_item_at(at, Listing {
    ..listings[at],
    facings: listings[at].product.minimum_facings,
  })
}

spec fn has_room_now(capacity: Capacity, listings: [Listing], listing: Listing) -> Bool {
  is_candidate(capacity, listing)
    and has_room(capacity, listings, listing.product, listing.product.minimum_facings)
}

proof fn admitting_keeps_order(
  capacity: Capacity,
  was_placed: [Bool],
  listings: [Listing],
  next: Int,
) {
  require is_admitted_in_order(capacity, was_placed, listings) and is_at_minimums(listings)
  require 0 <= next < listings.size
  require every waiter in 0..listings.size {
    if has_room_now(capacity, listings, listings[waiter]) {
      not is_behind(was_placed, listings, next, waiter)
    }
  }

  claim is_admitted_in_order(capacity, was_placed, with_admitted(listings, next))

  after = with_admitted(listings, next)
  prove every waiter in 0..after.size {
    if is_candidate(capacity, after[waiter]) {
      is_not_overtaken(was_placed, after, waiter)
        or not fits_in_its_turn(capacity, was_placed, after, waiter)
    }
  } by {
    room_in_turn(capacity, was_placed, listings, waiter)
    more_places_leave_less(capacity, was_placed, listings, after, waiter)
  }
}

proof fn order_decides_places(capacity: Capacity, was_placed: [Bool], listings: [Listing]) {
  require is_admitted_in_order(capacity, was_placed, listings) and is_at_minimums(listings)
  require admits_no_more(capacity, listings)
  claim gives_places_in_turn(capacity, was_placed, listings)

  prove every waiter in 0..listings.size {
    if listings[waiter].facings == 0 {
      not fits_in_its_turn(capacity, was_placed, listings, waiter)
    }
  } by {
    room_in_turn(capacity, was_placed, listings, waiter)
  }
}

proof fn optional_facings_change_no_turn(
  capacity: Capacity,
  was_placed: [Bool],
  before: [Listing],
  after: [Listing],
) {
  require gives_places_in_turn(capacity, was_placed, before)
  require only_facings_differ(before, after) and keeps_placed(before, after)
  claim gives_places_in_turn(capacity, was_placed, after)

  prove every waiter in 0..after.size {
    if after[waiter].facings == 0 { not fits_in_its_turn(capacity, was_placed, after, waiter) }
  } by {
    more_places_leave_less(capacity, was_placed, before, after, waiter)
  }
}
