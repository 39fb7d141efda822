// A product as it's listed for one shelf, and how much of that shelf it takes.
import json { Json }
import ./catalog { Code, Facings, Grams, Millimeters, Product, max_facings }
import ./requests { Editor, Note, Request, Requests, is_replaceable, Stamp }

pub data Capacity {
  width_mm: Millimeters,
  height_mm: Millimeters,
  depth_mm: Millimeters,
  max_grams: Grams,
}

pub Capacity is Json

// A product that's waiting has no facings.
pub type Granted = Int where 0 <= it <= max_facings

pub data Destination { shelf: Code, with_family: Bool }

pub data AlsoAsked { note: Note, asked: Stamp }
pub AlsoAsked is Json

// This changes nothing until a coordinator approves it. One with a destination is a transfer.
// `also_asked` has the removals that were asked for while it was pending, oldest first.
pub data PendingRemoval {
  note: Note,
  asked: Stamp,
  destination: Destination? = none,
  also_asked: List<AlsoAsked> = [],
}

// Whatever was pending still is, though more may have joined the end of its `also_asked`. This is
// opaque so that the proofs of the store's rules just pass it along.
pub spec fn stays_pending(was: PendingRemoval?, now: PendingRemoval?) -> Bool {
  opaque

  claim if was == now { result }

  earlier = was else return true
  now is some(later)
    and later.note == earlier.note
    and later.asked == earlier.asked
    and later.destination == earlier.destination
    and later.also_asked.first_items(earlier.also_asked.size) == earlier.also_asked
}

// As much of a product's past moves as it takes to tell whether an editor has missed one. `by` made
// the latest, in `version`. Their own moves never hold them back, so `others_version` is that of
// the latest one that anyone else made.
pub data LastMove { by: Text, version: Int, others_version: Int? = none }

// A listing came by a transfer in this version, and had stock on that shelf to be carried across.
pub data Carry { from_shelf: Code, version: Int }

// `product` is a copy of the catalog's, so that a shelf can be planned and checked by itself.
// `ticket` is lower for a product that was listed earlier. `moved` records the moves that named it,
// and `taken_along` those that took it with its family.
pub data Listing {
  code: Code,
  product: Product,
  requests: Requests,
  ticket: Int,
  facings: Granted = 0,
  moved: LastMove? = none,
  taken_along: LastMove? = none,
  removal: PendingRemoval? = none,
  carry: Carry? = none,
}

pub fn find(listings: [Listing], code: Str) -> Size? {
  listings.find_where(listing => listing.code == code)
}

pub spec fn is_listed(listings: [Listing], code: Str) -> Bool {
  any listing in listings { listing.code == code }
}

pub spec fn is_listed_once(listings: [Listing]) -> Bool {
  listings.all_distinct(listing => listing.code)
}

// Whether the listing's copy of its product is one that was there already.
pub spec fn is_copied_from(listings: [Listing], listing: Listing) -> Bool {
  opaque
  any was in listings { was.code == listing.code and was.product == listing.product }
}

// Whether any of their requests came after the editor's `base_version`, even the editor's own.
pub spec fn has_new_request(editor: Editor, listings: [Listing]) -> Bool {
  any listing in listings {
    any request in listing.requests.standing { request.asked.version > editor.base_version }
  }
}

// Each request still stands, unless this person may replace it. A listing only goes if none of its
// requests came after `base_version`, whoever made them. This is opaque so that the proofs of the
// store's rules just pass it along, since they get lost inside it.
pub spec fn keeps_unseen_requests(
  before: [Listing],
  after: [Listing],
  name: Str,
  base_version: Int?,
) -> Bool {
  opaque
  every was in before {
    (every request in was.requests.standing {
      base_version is some(base) and request.asked.version <= base
    })
      or any now in after {
        now.code == was.code and every request in was.requests.standing {
          (base_version is some(base) and is_replaceable(request, name, base))
            or now.requests.standing.has(request)
        }
      }
  }
}

// If a change to the listings keeps those requests, so does the plan that's made from them.
pub proof fn planning_keeps_requests(
  editor: Editor,
  before: [Listing],
  changed: [Listing],
  planned: [Listing],
) {
  require keeps_unseen_requests(before, changed, editor.name, editor.base_version)
  require every listing in changed {
    any now in planned { now == Listing { ..listing, facings: now.facings } }
  }

  claim keeps_unseen_requests(before, planned, editor.name, editor.base_version)
}

// Nothing that was on the shelf now waits. This is opaque, as `keeps_unseen_requests` is.
pub spec fn displaces_nothing(before: [Listing], after: [Listing]) -> Bool {
  opaque
  every was in before {
    every now in after {
      if was.code == now.code and was.facings > 0 { now.facings > 0 }
    }
  }
}

pub fn Listing.is_placed(self) -> Bool { @facings > 0 }

// A new product is last in line for a place.
pub fn next_ticket(listings: [Listing]) -> Int {
  listings.map(listing => listing.ticket + 1).max() else 0
}

// The facings that it gets if there's room, and they'd sell while they're fresh.
pub fn Listing.target(self) -> Facings { max(@requests.facings, @product.minimum_facings) }

pub fn Capacity.takes_package(self, product: Product) -> Bool {
  product.height_mm <= @height_mm and product.depth_mm <= @depth_mm
}

// A facing is one row of packages, filled to the back of the shelf.
pub fn Capacity.packages_deep(self, product: Product) -> Int { @depth_mm / product.depth_mm }

pub fn Capacity.facing_grams(self, product: Product) -> Int {
  @packages_deep(product) * product.grams
}

pub fn used_width(listings: [Listing]) -> Int {
  listings.sum(listing => listing.facings * listing.product.width_mm)
}

pub fn used_grams(capacity: Capacity, listings: [Listing]) -> Int {
  listings.sum(listing => listing.facings * capacity.facing_grams(listing.product))
}

// Whether that many full facings last no longer than the product keeps.
pub fn Capacity.sells_while_fresh(self, product: Product, facings: Int) -> Bool {
  fresh_days = product.fresh_days else return true
  days_a_week = 7
  facings * @packages_deep(product) * days_a_week <= fresh_days * product.weekly_sales
}

// This is the square of the most weekly sales. So stocks that last for different times differ by at
// least a tick, and rounding never makes them tie.
pub const ticks_a_week = 1_000_000_000_000

// How long that many full facings last. A product that doesn't sell outlasts all those that do.
pub fn Capacity.ticks_of_stock(self, product: Product, facings: Int) -> Int {
  if product.weekly_sales == 0 { return Int.max_value() }
  facings * @packages_deep(product) * ticks_a_week / product.weekly_sales
}
