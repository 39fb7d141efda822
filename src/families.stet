// Keeps each family's products side by side. A list of listings reads from left to right.
import ./listing { Listing }

// No other family's product stands between two of the same family.
pub spec fn is_grouped(listings: [Listing]) -> Bool {
  every right in 0..listings.size {
    every left in 0..right {
      if listings[left].product.family == listings[right].product.family {
        listings[right - 1].product.family == listings[right].product.family
      }
    }
  }
}

// Returns the position just past a family's last product, if it has any here.
pub fn end_of_family(listings: [Listing], family: Str) -> Size? {
  (try listings.find_last_where(listing => listing.product.family == family)) + 1
}

// Adds a listing at the right of its family, or else at the right of the shelf.
pub fn join_family(edit listings: List<Listing>, take listing: Listing) {
  claim if is_grouped(old listings) { is_grouped(listings) }
  claim is_permutation(listings, old listings + [old listing])

  at = end_of_family(listings, listing.product.family) else listings.size
  listings.insert(at, listing)
}

// Gathers each family where its leftmost product stands.
pub fn group(listings: [Listing]) -> List<Listing> {
  claim is_grouped(result)
  claim is_permutation(result, listings)
  claim if is_grouped(listings) { result == listings }

  var grouped = List<Listing>()
  for at, listing in listings {
    invariant is_grouped(grouped) and is_permutation(grouped, listings[..at])
    invariant if is_grouped(listings) { grouped == listings[..at] }

    join_family(edit grouped, listing)
  }

  grouped
}
