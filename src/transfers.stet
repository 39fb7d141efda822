// The two plans that an approved transfer leads to. Its movers are the listings that change
// shelves.
import ./catalog { Code }
import ./decisions { Refusal, has_news }
import ./families
import ./fitting { takes_no_more_room }
import ./layout { Placement }
import ./listing {
  Carry, Listing, displaces_nothing, find, is_copied_from, is_listed, is_listed_once,
  keeps_unseen_requests, next_ticket,
}
import ./plan { Plan }
import ./removals { RemovalRecords, revives_nothing }
import ./requests { Editor, is_restamped }

// The listing is as it was, but for its facings.
pub spec fn stays_in(listings: [Listing], was: Listing) -> Bool {
  any now in listings { now == Listing { ..was, facings: now.facings } }
}

// The mover has facings in the plan, and all of its requests.
pub spec fn has_joined(plan: Plan, mover: Listing, version: Int) -> Bool {
  any now in plan.listings {
    now.code == mover.code
      and now.facings > 0
      and is_restamped(mover.requests, now.requests, version)
  }
}

// The product, and its family if that goes too, from left to right.
pub fn movers(source: Plan, asked: Listing, with_family: Bool) -> List<Listing> {
  claim every mover in result { source.listings.has(mover) }
  claim if source.listings.has(asked) { result.has(asked) }
  claim if is_listed_once(source.listings) { is_listed_once(result) }

  source.listings.filter(
    listing => listing.code == asked.code
      or (with_family and listing.product.family == asked.product.family)
  )
}

// Returns none unless the coordinator has seen the transfer, and each request that would go along.
pub fn after_leaving(source: Plan, movers: [Listing], asked: Listing, editor: Editor) -> Plan? {
  claim (result is not none)
    == (asked.removal is some(pending) and not has_news(editor, pending) and every mover in movers {
      every request in mover.requests.standing { request.asked.version <= editor.base_version }
    })

  // The movers go, and nothing else does.
  claim if result is some(plan) {
    every now in plan.listings {
      any was in source.listings {
        was.code == now.code and was.product == now.product and not movers.has(was)
      }
    }
  }

  claim if result is some(plan) and is_listed_once(source.listings) {
    every was in source.listings {
      if movers.has(was) { not is_listed(plan.listings, was.code) }
    }
  }

  claim if result is some(plan) {
    every was in source.listings { movers.has(was) or stays_in(plan.listings, was) }
  }

  claim if result is some(plan) {
    keeps_unseen_requests(source.listings, plan.listings, editor.name, editor.base_version)
  }

  claim if result is some(plan) and is_listed_once(source.listings) {
    is_listed_once(plan.listings) and displaces_nothing(source.listings, plan.listings)
  }

  is_seen = asked.removal is some(transfer)
    and transfer.is_seen_by(editor)
    and movers.all(mover => mover.requests.standing.all(request => editor.has_seen(request.asked)))
  if not is_seen { return none }
  Plan(source.capacity, without_movers(source.listings, movers))
}

fn without_movers(before: [Listing], movers: [Listing]) -> List<Listing> {
  claim every now in result { before.has(now) and not movers.has(now) }
  claim every was in before { movers.has(was) or result.has(was) }
  claim takes_no_more_room(before, result)
  claim if is_listed_once(before) { is_listed_once(result) }

  before.filter(listing => not movers.has(listing))
}

// The shelf that the movers leave, and what was last confirmed to be on it.
pub data Origin { shelf: Code, confirmed: List<Placement> }

fn Origin.carry(self, product: Str, version: Int) -> Carry? {
  if not @confirmed.any(placement => placement.product == product) { return none }
  Carry { from_shelf: @shelf, version }
}

// `editor` is making the destination's next version, and `shelf` is its code.
pub fn after_joining(
  destination: Plan,
  movers: [Listing],
  origin: Origin,
  editor: Editor,
  removals: RemovalRecords,
  shelf: Str,
) -> Plan {
  claim if succeeds {
    every mover in movers {
      has_joined(result, mover, editor.version) and not is_listed(destination.listings, mover.code)
    }
  }

  // What was there stays, and only the movers join it.
  claim if succeeds {
    result.capacity == destination.capacity
      and (every was in destination.listings { stays_in(result.listings, was) })
      and every now in result.listings {
        is_copied_from(destination.listings, now) or is_copied_from(movers, now)
      }
  }

  claim if succeeds {
    keeps_unseen_requests(destination.listings, result.listings, editor.name, editor.base_version)
      and revives_nothing(
        removals, shelf, destination.listings, result.listings, editor.base_version,
      )
  }

  claim if succeeds and is_listed_once(destination.listings) and is_listed_once(movers) {
    is_listed_once(result.listings) and displaces_nothing(destination.listings, result.listings)
  }

  if movers.any(mover => find(destination.listings, mover.code) is not none) {
    fail Refusal.already_listed
  }

  if movers.any(
    mover => removals.get((shelf, mover.code)) is some(version) and version > editor.base_version
  ) {
    fail Refusal.removed
  }

  plan =
    Plan(destination.capacity, with_movers(destination.listings, movers, origin, editor.version))
  if plan.listings.any(now => not now.is_placed() and find(movers, now.code) is not none) {
    fail Refusal.no_room
  }

  plan
}

// Each is listed afresh, since its ticket and its past moves only meant something on its old shelf.
fn with_movers(
  before: [Listing],
  movers: [Listing],
  origin: Origin,
  version: Int,
) -> List<Listing> {
  claim every was in before { result.has(was) }
  claim every mover in movers {
    any now in result {
      now.code == mover.code and is_restamped(mover.requests, now.requests, version)
    }
  }

  claim every now in result { is_copied_from(before, now) or is_copied_from(movers, now) }
  claim takes_no_more_room(before, result)
  spec are_distinct = is_listed_once(before)
    and is_listed_once(movers)
    and every mover in movers { not is_listed(before, mover.code) }
  claim if are_distinct { is_listed_once(result) }

  var listings = copy before
  for done, mover in movers {
    invariant every now in listings {
      is_listed(before, now.code) or any at in 0..done { movers[at].code == now.code }
    }

    invariant if are_distinct { is_listed_once(listings) }

    prove if are_distinct { not is_listed(listings, mover.code) }
    families.join_family(edit listings, Listing {
      code: mover.code,
      product: mover.product,
      requests: mover.requests.restamped(version),
      ticket: next_ticket(listings),
      carry: origin.carry(mover.code, version),
    })
  }

  listings
}
