// A plan as people are shown it: where each product stands, what was trimmed, what is waiting and
// what will spoil.
import json { Json }
import ./catalog { Code, Facings, FreshDays, Millimeters }
import ./listing { Capacity, Listing, is_listed_once }
import ./plan { Plan }
import ./requests { Request }

// `left_mm` is measured from the shelf's left end.
pub data Placement {
  product: Code,
  left_mm: Int,
  facings: Facings,
  facing_mm: Millimeters,
  packages_deep: Int,
}

pub fn Placement.right_mm(self) -> Int { @left_mm + @facings * @facing_mm }

// The products go from left to right without overlapping, and none is there twice.
pub spec fn is_arrangement(placements: [Placement]) -> Bool {
  every right in 0..placements.size {
    every left in 0..right {
      placements[left].product != placements[right].product
        and placements[left].left_mm + placements[left].facings * placements[left].facing_mm
          <= placements[right].left_mm
    }
  }
}

pub type Days = Decimal(1)

// `days_of_stock` is what's left after the trim, and is none for a product that doesn't sell.
// `fresh_days` is doubly optional so that JSON leaves it out, where the other is written as null.
pub data Trim {
  product: Code,
  requested: Facings,
  facings: Facings,
  days_of_stock: Days?,
  fresh_days: FreshDays?? = none,
}

pub type Obstacle = too_tall | too_deep | too_wide | too_heavy
pub data Waiting { product: Code, reason: Obstacle, requests: List<Request> }

// A product whose stock on the shelf lasts longer than it keeps.
pub data Spoiling { product: Code, facings: Facings, days_of_stock: Days?, fresh_days: FreshDays }

pub data Layout {
  arrangement: List<Placement>,
  trims: List<Trim>,
  waiting: List<Waiting>,
  spoiling: List<Spoiling> = [],
}

pub Layout is Json { omits_defaults = true }
pub Placement is Json
pub Trim is Json { writes_null = true }
pub Waiting is Json
pub Spoiling is Json { writes_null = true }

// More packages are put out than sell before they go off.
spec fn has_leftovers(capacity: Capacity, listing: Listing) -> Bool {
  listing.product.fresh_days is some(days)
    and listing.facings * (capacity.depth_mm / listing.product.depth_mm)
      > listing.product.weekly_sales * days / 7
}

// Replies, records and the store's rules all get their layouts from here.
pub fn Layout.of(plan: Plan) -> Layout {
  claim result.arrangement == arrangement(plan)

  // The trims are just the products that got fewer facings than were asked for.
  claim result.trims.map(trim => (trim.product, Int(trim.requested), Int(trim.facings)))
    == plan.listings
      .filter(listing => 0 < listing.facings < listing.requests.facings)
      .map(listing => (listing.code, Int(listing.requests.facings), Int(listing.facings)))

  // A trim shows `fresh_days` just if its product has them, and never as null.
  claim every trim in result.trims {
    any listing in plan.listings {
      listing.code == trim.product and match trim.fresh_days {
        some(shown) => shown is not none and shown == listing.product.fresh_days
        none => listing.product.fresh_days is none
      }
    }
  }

  // Whatever has no facings is shown as waiting, with its requests, and nothing else is.
  claim every listing in plan.listings {
    if listing.facings == 0 {
      any entry in result.waiting {
        entry.product == listing.code and entry.requests == listing.requests.standing
      }
    }
  }

  claim every entry in result.waiting {
    any listing in plan.listings { listing.code == entry.product and listing.facings == 0 }
  }

  // Whatever will spoil is reported, from left to right, and nothing else is.
  claim result.spoiling.map(entry => (entry.product, Int(entry.facings), some(entry.fresh_days)))
    == plan.listings
      .filter(listing => has_leftovers(plan.capacity, listing))
      .map(listing => (listing.code, Int(listing.facings), listing.product.fresh_days))

  Layout {
    arrangement: arrangement(plan),
    trims: trims(plan),
    waiting: waiting(plan),
    spoiling: spoiling(plan),
  }
}

// Products are packed from the left, with no gaps.
pub fn arrangement(plan: Plan) -> List<Placement> {
  claim if is_listed_once(plan.listings) { is_arrangement(result) }
  claim every placement in result {
    placement.left_mm >= 0
      and placement.left_mm + placement.facings * placement.facing_mm <= plan.capacity.width_mm
  }

  claim result.map(placement => (placement.product, Int(placement.facings)))
    == plan.listings
      .filter(listing => listing.facings > 0)
      .map(listing => (listing.code, Int(listing.facings)))

  claim every placement in result {
    any listing in plan.listings {
      listing.code == placement.product
        and placement.facing_mm == listing.product.width_mm
        and placement.packages_deep == plan.capacity.depth_mm / listing.product.depth_mm
    }
  }

  // Beyond a minimum, a stocker never puts out more packages than sell before they spoil.
  claim every placement in result {
    any listing in plan.listings {
      listing.code == placement.product
        and if listing.product.fresh_days is some(days) {
          placement.facings == listing.product.minimum_facings
            or placement.facings * placement.packages_deep
              <= listing.product.weekly_sales * days / 7
        }
    }
  }

  var placements = List<Placement>(), left_mm = 0
  for at, listing in plan.listings {
    invariant left_mm == plan.listings[..at].sum(done => done.facings * done.product.width_mm)
    invariant every placed in placements {
      placed.left_mm + placed.facings * placed.facing_mm <= left_mm
        and any done in 0..at { plan.listings[done].code == placed.product }
    }

    if not listing.is_placed() { continue }
    placement = Placement {
      product: listing.code,
      left_mm,
      facings: listing.facings,
      facing_mm: listing.product.width_mm,
      packages_deep: plan.capacity.packages_deep(listing.product),
    }

    left_mm = placement.right_mm()
    placements.push(placement)
  }

  placements
}

fn trims(plan: Plan) -> List<Trim> {
  plan.listings
    .filter(listing => 0 < listing.facings < listing.requests.facings)
    .map(listing => Trim {
      product: listing.code,
      requested: listing.requests.facings,
      facings: listing.facings,
      days_of_stock: days_of_stock(plan.capacity, listing),
      fresh_days: if listing.product.fresh_days is some(days) { some(some(days)) } else { none },
    })
}

fn spoiling(plan: Plan) -> List<Spoiling> {
  plan.listings.filter_map(listing => {
    fresh_days = try listing.product.fresh_days
    if plan.capacity.sells_while_fresh(listing.product, listing.facings) { return none }
    Spoiling {
      product: listing.code,
      facings: listing.facings,
      days_of_stock: days_of_stock(plan.capacity, listing),
      fresh_days,
    }
  })
}

fn days_of_stock(capacity: Capacity, listing: Listing) -> Days? {
  if listing.product.weekly_sales == 0 { return none }
  tenths_a_week = 7 * 10
  packages = listing.facings * capacity.packages_deep(listing.product)
  Days.units(packages * tenths_a_week / listing.product.weekly_sales)
}

// The product that was listed first comes first.
fn waiting(plan: Plan) -> List<Waiting> {
  queue =
    plan.listings.filter(listing => not listing.is_placed()).sorted_by(listing => listing.ticket)
  queue.map(listing => Waiting {
    product: listing.code,
    reason: obstacle(plan, listing),
    requests: listing.requests.standing,
  })
}

// Why a waiting product wouldn't fit, even with the others trimmed to their minimums.
fn obstacle(plan: Plan, waiter: Listing) -> Obstacle {
  // The reason that's given is true.
  spec product = waiter.product
  spec wanted_mm = product.minimum_facings * product.width_mm
    + plan.listings.sum(listing => if listing.facings > 0 {
      listing.product.minimum_facings * listing.product.width_mm
    } else {
      0
    })

  claim match result {
    :too_tall => product.height_mm > plan.capacity.height_mm
    :too_deep => product.depth_mm > plan.capacity.depth_mm
    :too_wide => wanted_mm > plan.capacity.width_mm
    :too_heavy => product.height_mm <= plan.capacity.height_mm
      and product.depth_mm <= plan.capacity.depth_mm
      and wanted_mm <= plan.capacity.width_mm
  }

  if waiter.product.height_mm > plan.capacity.height_mm { return :too_tall }
  if waiter.product.depth_mm > plan.capacity.depth_mm { return :too_deep }
  taken_mm =
    plan.listings.sum(listing => if listing.is_placed() { minimum_width(listing) } else { 0 })
  if taken_mm + minimum_width(waiter) > plan.capacity.width_mm { :too_wide } else { :too_heavy }
}

fn minimum_width(listing: Listing) -> Int {
  listing.product.minimum_facings * listing.product.width_mm
}
