// The two plans that an approved transfer leads to. Its movers are the listings that change
// shelves.
import ./catalog { Code }
import ./families
import ./fitting { takes_no_more_room }
import ./layout { Placement }
import ./listing {
  Carry, Listing, displaces_nothing, has_new_request, is_copied_from, is_listed, is_listed_once,
  keeps_unseen_requests, next_ticket,
}
import ./plan { Plan }
import ./requests { Editor, is_restamped }

// The listing is as it was, but for its facings.
pub spec fn stays_in(listings: [Listing], was: Listing) -> Bool {
  any now in listings { now == Listing { ..was, facings: now.facings } }
}

// The mover has facings in the plan, and all of its requests.
pub spec fn has_joined(plan: Plan, mover: Listing, version: Int) -> Bool {
  any now in plan.listings {
    now.code == mover.code
      and now.facings > 0
      and is_restamped(mover.requests, now.requests, version)
  }
}

// The product, and its family if that goes too, from left to right.
pub fn movers(source: Plan, asked: Listing, with_family: Bool) -> List<Listing> {
  claim every mover in result { source.listings.has(mover) }
  claim if source.listings.has(asked) { result.has(asked) }
  claim if is_listed_once(source.listings) { is_listed_once(result) }

  source.listings.filter(
    listing => listing.code == asked.code
      or (with_family and listing.product.family == asked.product.family)
  )
}

pub fn after_leaving(source: Plan, movers: [Listing]) -> Plan {
  // The movers go, and nothing else does.
  claim every now in result.listings {
    any was in source.listings {
      was.code == now.code and was.product == now.product and not movers.has(was)
    }
  }

  claim if is_listed_once(source.listings) {
    every was in source.listings {
      if movers.has(was) { not is_listed(result.listings, was.code) }
    }
  }

  claim every was in source.listings { movers.has(was) or stays_in(result.listings, was) }
  claim if is_listed_once(source.listings) {
    is_listed_once(result.listings) and displaces_nothing(source.listings, result.listings)
  }

  claim every editor: Editor {
    if not has_new_request(editor, movers) {
      keeps_unseen_requests(source.listings, result.listings, editor.name, editor.base_version)
    }
  }

  Plan(source.capacity, without_movers(source.listings, movers))
}

fn without_movers(before: [Listing], movers: [Listing]) -> List<Listing> {
  claim every now in result { before.has(now) and not movers.has(now) }
  claim every was in before { movers.has(was) or result.has(was) }
  claim takes_no_more_room(before, result)
  claim if is_listed_once(before) { is_listed_once(result) }

  before.filter(listing => not movers.has(listing))
}

// The shelf that the movers leave, and what was last confirmed to be on it.
pub data Origin { shelf: Code, confirmed: List<Placement> }

fn Origin.carry(self, product: Str, version: Int) -> Carry? {
  if not @confirmed.any(placement => placement.product == product) { return none }
  Carry { from_shelf: @shelf, version }
}

// The plan for this version of the destination. A mover that doesn't fit waits in it.
pub fn after_joining(destination: Plan, movers: [Listing], origin: Origin, version: Int) -> Plan {
  Plan(destination.capacity, with_movers(destination.listings, movers, origin, version))
}

// Each is listed afresh, since its ticket and its past moves only meant something on its old shelf.
fn with_movers(
  before: [Listing],
  movers: [Listing],
  origin: Origin,
  version: Int,
) -> List<Listing> {
  claim every was in before { result.has(was) }
  claim every mover in movers {
    any now in result {
      now.code == mover.code and is_restamped(mover.requests, now.requests, version)
    }
  }

  claim every now in result { is_copied_from(before, now) or is_copied_from(movers, now) }
  claim takes_no_more_room(before, result)
  spec are_distinct = is_listed_once(before)
    and is_listed_once(movers)
    and every mover in movers { not is_listed(before, mover.code) }
  claim if are_distinct { is_listed_once(result) }

  var listings = copy before
  for done, mover in movers {
    invariant every now in listings {
      is_listed(before, now.code) or any at in 0..done { movers[at].code == now.code }
    }

    invariant if are_distinct { is_listed_once(listings) }

    prove if are_distinct { not is_listed(listings, mover.code) }
    families.join_family(edit listings, Listing {
      code: mover.code,
      product: mover.product,
      requests: mover.requests.restamped(version),
      ticket: next_ticket(listings),
      carry: origin.carry(mover.code, version),
    })
  }

  listings
}
