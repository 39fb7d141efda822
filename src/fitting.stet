// Shares a shelf's width and weight among the products that are listed for it.
part fitting_terms, place_order, trim_order

import ./catalog { Product, WeeklySales }
import ./listing { Capacity, Listing, ticks_a_week, used_grams, used_width }

// Sets each listing's facings. Every minimum comes before any optional facing, and products that
// are already on the shelf come before those that are waiting. Freshness only holds back optional
// facings, so a product gets its minimum even if that won't sell in time.
pub fn fit(capacity: Capacity, edit listings: List<Listing>) {
  claim only_facings_differ(old listings, listings)
  claim is_within_limits(capacity, listings)
  claim is_in_range(listings)
  claim stays_fresh(capacity, listings)
  claim has_no_needless_wait(capacity, listings)
  claim has_no_needless_trim(capacity, listings)
  claim gives_places_in_turn(capacity, placed(old listings), listings)
  claim trims_most_stock_first(capacity, listings)

  // Nothing leaves the shelf, unless the limits or the minimums have been changed under it.
  claim if is_within_limits(capacity, old listings) and has_minimums(old listings) {
    keeps_placed(old listings, listings)
  }

  was_placed = listings.map(listing => listing.is_placed())
  make_room(capacity, edit listings)
  admit_waiting(capacity, edit listings, was_placed)
  spec admitted = listings
  grant_optional_facings(capacity, edit listings)
  proof optional_facings_delay_nobody(capacity, admitted, listings)
  proof optional_facings_change_no_turn(capacity, was_placed, admitted, listings)
}

fn make_room(capacity: Capacity, edit listings: List<Listing>) {
  claim only_facings_differ(old listings, listings)
  claim is_within_limits(capacity, listings) and is_at_minimums(listings)
  claim if is_within_limits(capacity, old listings) and has_minimums(old listings) {
    keeps_placed(old listings, listings)
  }

  claim starts_fairly(capacity, placed(old listings), listings)

  cut_to_minimums(capacity, edit listings)
  proof if has_minimums(old listings) { fewer_facings_take_less(capacity, old listings, listings) }

  // A coordinator has changed the shelf or a product, so every place has to be given out again.
  if Room.left(capacity, listings).is_overdrawn() { empty(edit listings) }
}

fn cut_to_minimums(capacity: Capacity, edit listings: List<Listing>) {
  claim only_facings_differ(old listings, listings)
  claim every at in 0..listings.size {
    listings[at].facings
      == if package_fits(capacity, listings[at].product) { required((old listings)[at]) } else { 0 }
  }

  for edit listing in listings {
    stays = listing.is_placed() and capacity.takes_package(listing.product)
    listing.facings = if stays { listing.product.minimum_facings } else { 0 }
  }
}

fn empty(edit listings: List<Listing>) {
  claim only_facings_differ(old listings, listings)
  claim every listing in listings { listing.facings == 0 }

  for edit listing in listings { listing.facings = 0 }
}

// The oldest goes first, but one that can't fit doesn't hold up those behind it.
fn admit_waiting(capacity: Capacity, edit listings: List<Listing>, was_placed: [Bool]) {
  proved require is_within_limits(capacity, listings) and is_at_minimums(listings)
  proved require starts_fairly(capacity, was_placed, listings)
  claim only_facings_differ(old listings, listings)
  claim is_within_limits(capacity, listings) and is_at_minimums(listings)
  claim keeps_placed(old listings, listings)
  claim admits_no_more(capacity, listings)
  claim gives_places_in_turn(capacity, was_placed, listings)

  loop {
    invariant only_facings_differ(old listings, listings)
    invariant is_within_limits(capacity, listings) and is_at_minimums(listings)
    invariant keeps_placed(old listings, listings)
    invariant is_admitted_in_order(capacity, was_placed, listings)

    room = Room.left(capacity, listings)
    next = first_in_line(
      listings,
      listing => not listing.is_placed()
        and capacity.takes_package(listing.product)
        and room.holds(capacity, listing.product, listing.product.minimum_facings),
      at => if was_placed[at] { 0 } else { 1 },
    ) else break
    proof admitting_keeps_order(capacity, was_placed, listings, next)
    listings[next].facings = listings[next].product.minimum_facings
  }

  proof order_decides_places(capacity, was_placed, listings)
}

// Granting facings from the fewest days of stock upward is the same as trimming them from the most
// downward, and then putting back any that turn out to fit.
fn grant_optional_facings(capacity: Capacity, edit listings: List<Listing>) {
  proved require is_within_limits(capacity, listings) and is_at_minimums(listings)
  claim only_facings_differ(old listings, listings)
  claim is_within_limits(capacity, listings) and is_in_range(listings)
  claim stays_fresh(capacity, listings)
  claim keeps_placed(old listings, listings) and keeps_placed(listings, old listings)
  claim has_no_needless_trim(capacity, listings)
  claim trims_most_stock_first(capacity, listings)

  loop {
    invariant only_facings_differ(old listings, listings)
    invariant is_within_limits(capacity, listings) and is_in_range(listings)
    invariant stays_fresh(capacity, listings)
    invariant keeps_placed(old listings, listings) and keeps_placed(listings, old listings)
    invariant is_granted_in_order(capacity, listings)

    room = Room.left(capacity, listings)
    next = first_in_line(
      listings,
      listing => 0 < listing.facings < listing.target()
        and capacity.sells_while_fresh(listing.product, listing.facings + 1)
        and room.holds(capacity, listing.product, 1),
      at => capacity.ticks_of_stock(listings[at].product, listings[at].facings + 1),
    ) else break
    proof granting_keeps_order(capacity, listings, next)
    listings[next].facings += 1
  }

  proof order_decides_trims(capacity, listings)
}

// Returns the position of the eligible listing with the lowest rank. A tie goes to the older one.
fn first_in_line(
  listings: [Listing],
  is_eligible: pure fn(Listing) -> Bool,
  rank_at: pure fn(Size) -> Int,
) -> Size? {
  claim if result is some(at) {
    at < listings.size and is_eligible(listings[at])
  } else {
    every listing in listings { not is_eligible(listing) }
  }

  claim if result is some(first) {
    every at, listing in listings {
      if is_eligible(listing) {
        (rank_at(first), listings[first].ticket) <= (rank_at(at), listing.ticket)
      }
    }
  }

  var best: Size? = none, best_rank = (0, 0)
  for at, listing in listings {
    invariant if best is some(first) {
      first < at and best_rank == (rank_at(first), listings[first].ticket)
    }

    invariant every done in 0..at {
      if is_eligible(listings[done]) {
        best is not none and best_rank <= (rank_at(done), listings[done].ticket)
      }
    }

    if not is_eligible(listing) { continue }
    rank = (rank_at(at), listing.ticket)
    if best is none or rank < best_rank {
      best = at
      best_rank = rank
    }
  }

  best
}

// Whether a new product's minimum fits, once those on the shelf are trimmed to theirs.
pub fn admits(capacity: Capacity, listings: [Listing], product: Product) -> Bool {
  claim result == fits_beside_minimums(capacity, listings, product)

  capacity.takes_package(product)
    and Room.beside_minimums(capacity, listings).holds(capacity, product, product.minimum_facings)
}

pub data Room { width_mm: Int, grams: Int }

pub fn Room.left(capacity: Capacity, listings: [Listing]) -> Room {
  Room {
    width_mm: capacity.width_mm - used_width(listings),
    grams: capacity.max_grams - used_grams(capacity, listings),
  }
}

fn Room.beside_minimums(capacity: Capacity, listings: [Listing]) -> Room {
  var room = Room { width_mm: capacity.width_mm, grams: capacity.max_grams }
  for listing in listings {
    if not listing.is_placed() { continue }
    product = listing.product
    room.width_mm -= product.minimum_facings * product.width_mm
    room.grams -= product.minimum_facings * capacity.facing_grams(product)
  }

  room
}

fn Room.is_overdrawn(self) -> Bool { @width_mm < 0 or @grams < 0 }

pub fn Room.holds(self, capacity: Capacity, product: Product, facings: Int) -> Bool {
  facings * product.width_mm <= @width_mm and facings * capacity.facing_grams(product) <= @grams
}
