// What it means for trims to fall on the products with the most days of stock, and why they do.
part of fitting

spec fn packages_in(capacity: Capacity, product: Product, facings: Int) -> Int {
  facings * (capacity.depth_mm / product.depth_mm)
}

// Compares packages over sales by cross-multiplying, so that nothing is rounded. A product that
// doesn't sell outlasts all those that do.
spec fn lasts_longer(packages: Int, sales: Int, other_packages: Int, other_sales: Int) -> Bool {
  other_sales > 0 and (sales == 0 or packages * other_sales > other_packages * sales)
}

// Whether `other`, with this many facings, has more days of stock than `short` would have with one
// more than it got. In a tie, the one that was listed later counts as having more.
spec fn outlasts(capacity: Capacity, other: Listing, facings: Int, short: Listing) -> Bool {
  theirs = packages_in(capacity, other.product, facings)
  ours = packages_in(capacity, short.product, short.facings + 1)
  if other.ticket > short.ticket {
    not lasts_longer(ours, short.product.weekly_sales, theirs, other.product.weekly_sales)
  } else {
    lasts_longer(theirs, other.product.weekly_sales, ours, short.product.weekly_sales)
  }
}

// What `other` is left with, if it gives up its optional facings for as long as it outlasts
// `short`.
spec fn kept(capacity: Capacity, other: Listing, facings: Int, short: Listing) -> Int {
  claim if facings >= 0 { 0 <= result <= facings }

  if facings > other.product.minimum_facings and outlasts(capacity, other, facings, short) {
    kept(capacity, other, facings - 1, short)
  } else {
    facings
  }
}

// Whether `short` could have another facing, if all that outlast it were trimmed instead.
spec fn fits_by_trimming_others(capacity: Capacity, listings: [Listing], short: Listing) -> Bool {
  width =
    listings.sum(other => kept(capacity, other, other.facings, short) * other.product.width_mm)
  grams = listings.sum(
    other => kept(capacity, other, other.facings, short) * row_grams(capacity, other.product)
  )
  width + short.product.width_mm <= capacity.width_mm
    and grams + row_grams(capacity, short.product) <= capacity.max_grams
}

// Nothing is trimmed that could be spared by trimming products with more days of stock.
pub spec fn trims_most_stock_first(capacity: Capacity, listings: [Listing]) -> Bool {
  every short in listings {
    if is_short(capacity, short) { not fits_by_trimming_others(capacity, listings, short) }
  }
}

// ## The proof

// No optional facing has been granted ahead of `short`'s next one, out of turn.
spec fn is_not_passed_over(capacity: Capacity, listings: [Listing], short: Listing) -> Bool {
  every other in listings {
    other.facings <= other.product.minimum_facings
      or not outlasts(capacity, other, other.facings, short)
  }
}

// A product is only passed over once its next facing can't fit, and that stays true.
spec fn is_granted_in_order(capacity: Capacity, listings: [Listing]) -> Bool {
  every short in listings {
    if is_short(capacity, short) {
      is_not_passed_over(capacity, listings, short)
        or not fits_by_trimming_others(capacity, listings, short)
    }
  }
}

proof fn nothing_to_give_up(capacity: Capacity, listings: [Listing], short: Listing) {
  require is_not_passed_over(capacity, listings, short)
  claim fits_by_trimming_others(capacity, listings, short)
    == has_room(capacity, listings, short.product, 1)
}

proof fn more_facings_last_longer(capacity: Capacity, before: Listing, after: Listing) {
  require after == Listing { ..before, facings: after.facings } and after.facings > before.facings
  claim every other: Listing {
    if outlasts(capacity, other, other.facings, after) {
      outlasts(capacity, other, other.facings, before)
    }
  }
}

spec fn with_one_more(listings: [Listing], at: Int) -> [Listing] {
  require 0 <= at < listings.size and listings[at].facings < wanted(listings[at])

  listings.with_item_at(at, Listing { ..listings[at], facings: listings[at].facings + 1 })
}

proof fn granting_frees_nothing(
  capacity: Capacity,
  listings: [Listing],
  next: Int,
  short: Listing,
) {
  require 0 <= next < listings.size and is_short(capacity, listings[next])
  claim if fits_by_trimming_others(capacity, with_one_more(listings, next), short) {
    fits_by_trimming_others(capacity, listings, short)
  }

  granted = with_one_more(listings, next)[next]
  same_but_for_facings(capacity, listings[next], granted, listings[next].facings, short)
  prove kept(capacity, granted, granted.facings, short)
    >= kept(capacity, listings[next], listings[next].facings, short)
}

proof fn same_but_for_facings(
  capacity: Capacity,
  a: Listing,
  b: Listing,
  facings: Int,
  short: Listing,
) {
  require a.product == b.product and a.ticket == b.ticket
  claim kept(capacity, a, facings, short) == kept(capacity, b, facings, short)
}

spec fn ticks_lasting(packages: Int, sales: Int) -> Int {
  if sales == 0 { Int.max_value() } else { packages * ticks_a_week / sales }
}

// Where the code ranks a listing's next facing.
spec fn rank_of_next(capacity: Capacity, listing: Listing) -> Int {
  packages = packages_in(capacity, listing.product, listing.facings + 1)
  ticks_lasting(packages, listing.product.weekly_sales)
}

proof fn rounding_keeps_order(
  packages: Int,
  sales: WeeklySales,
  other_packages: Int,
  other_sales: WeeklySales,
) {
  require 0 <= packages * ticks_a_week < Int.max_value()
  require 0 <= other_packages * ticks_a_week < Int.max_value()
  claim lasts_longer(packages, sales, other_packages, other_sales)
    == (ticks_lasting(packages, sales) > ticks_lasting(other_packages, other_sales))

  // Unequal stocks differ by at least 1 / (sales * other_sales) of a week, which is a tick or more.
  if sales > 0 and lasts_longer(packages, sales, other_packages, other_sales) {
    ticks = ticks_lasting(other_packages, other_sales)
    prove (ticks + 1) * sales * other_sales <= packages * ticks_a_week * other_sales
  } else if sales > 0 and other_sales > 0 {
    ticks = ticks_lasting(packages, sales)
    prove ticks * other_sales * sales <= other_packages * ticks_a_week * sales
  }
}

proof fn ranks_are_exact(capacity: Capacity, one: Listing, other: Listing) {
  claim outlasts(capacity, one, one.facings + 1, other)
    == ((rank_of_next(capacity, one), one.ticket) > (rank_of_next(capacity, other), other.ticket))

  ours = packages_in(capacity, one.product, one.facings + 1)
  theirs = packages_in(capacity, other.product, other.facings + 1)
  rounding_keeps_order(ours, one.product.weekly_sales, theirs, other.product.weekly_sales)
}

proof fn granting_keeps_order(capacity: Capacity, listings: [Listing], next: Int) {
  require is_granted_in_order(capacity, listings)
  require 0 <= next < listings.size and is_short(capacity, listings[next])
  require has_room(capacity, listings, listings[next].product, 1)
  require every short in listings {
    if is_short(capacity, short) and has_room(capacity, listings, short.product, 1) {
      (rank_of_next(capacity, listings[next]), listings[next].ticket)
        <= (rank_of_next(capacity, short), short.ticket)
    }
  }

  claim is_granted_in_order(capacity, with_one_more(listings, next))

  after = with_one_more(listings, next)
  prove every at, short in after {
    if is_short(capacity, short) {
      is_not_passed_over(capacity, after, short)
        or not fits_by_trimming_others(capacity, after, short)
    }
  } by {
    if at == next {
      giving_up_makes_room(capacity, listings, listings[next])
      more_facings_last_longer(capacity, listings[next], short)
      prove is_not_passed_over(capacity, after, short)
    } else {
      ranks_are_exact(capacity, listings[next], short)
      granting_frees_nothing(capacity, listings, next, short)
      if is_not_passed_over(capacity, listings, short) {
        nothing_to_give_up(capacity, listings, short)
      }
    }
  }
}

proof fn giving_up_makes_room(capacity: Capacity, listings: [Listing], short: Listing) {
  require has_room(capacity, listings, short.product, 1)
  claim fits_by_trimming_others(capacity, listings, short)
}

proof fn order_decides_trims(capacity: Capacity, listings: [Listing]) {
  require is_granted_in_order(capacity, listings) and has_no_needless_trim(capacity, listings)
  claim trims_most_stock_first(capacity, listings)

  prove every short in listings {
    if is_short(capacity, short) { not fits_by_trimming_others(capacity, listings, short) }
  } by {
    if is_not_passed_over(capacity, listings, short) {
      nothing_to_give_up(capacity, listings, short)
    }
  }
}
