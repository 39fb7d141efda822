// The two plans that an approved transfer leads to. Its movers are the listings that change
// shelves.
import ./catalog { Code }
import ./families
import ./layout { Placement }
import ./listing { Carry, Listing, next_ticket }
import ./merge { find }
import ./plan { Plan }
import ./requests { Editor }

pub table Refusal | message: Literal {
  already_pending | "Another product that would move has a pending removal or transfer."
  already_listed  | "The destination already lists a product that would move."
  removed         | "A product that would move has been removed from the destination since that version."
  no_room         | "A product that would move doesn't fit on the destination."
}

// The product, and its family if that goes too, from left to right.
pub fn movers(source: Plan, asked: Listing, with_family: Bool) -> List<Listing> {
  source.listings.filter(
    listing => listing.code == asked.code
      or (with_family and listing.product.family == asked.product.family)
  )
}

// Whether the coordinator has seen the transfer, and each request that would go along.
pub fn is_seen(editor: Editor, asked: Listing, movers: [Listing]) -> Bool {
  asked.removal is some(transfer)
    and editor.has_seen(transfer.asked)
    and movers.all(mover => mover.requests.standing.all(request => editor.has_seen(request.asked)))
}

pub fn after_leaving(source: Plan, movers: [Listing]) -> Plan {
  Plan(source.capacity, source.listings.filter(listing => find(movers, listing.code) is none))
}

// The shelf that the movers leave, and what was last confirmed to be on it.
pub data Origin { shelf: Code, confirmed: List<Placement> }

fn Origin.carry(self, product: Str, version: Int) -> Carry? {
  if not @confirmed.any(placement => placement.product == product) { return none }
  Carry { from_shelf: @shelf, version }
}

// `editor` is making the destination's next version, and `removed_in` gives the version that a
// product's latest removal from that shelf made.
pub fn after_joining(
  destination: Plan,
  movers: [Listing],
  origin: Origin,
  editor: Editor,
  removed_in: fn(Str) -> Int?,
) -> Plan {
  if movers.any(mover => find(destination.listings, mover.code) is not none) {
    fail Refusal.already_listed
  }

  if movers.any(
    mover => removed_in(mover.code) is some(version) and version > editor.base_version
  ) {
    fail Refusal.removed
  }

  plan =
    Plan(destination.capacity, with_movers(destination.listings, movers, origin, editor.version))
  if plan.listings.any(now => not now.is_placed() and find(movers, now.code) is not none) {
    fail Refusal.no_room
  }

  plan
}

// Each is listed afresh, since its ticket and its last move only meant something on its old shelf.
fn with_movers(
  before: [Listing],
  movers: [Listing],
  origin: Origin,
  version: Int,
) -> List<Listing> {
  var listings = copy before
  for mover in movers {
    families.join_family(edit listings, Listing {
      code: mover.code,
      product: mover.product,
      requests: mover.requests.carried_to(version),
      ticket: next_ticket(listings),
      carry: origin.carry(mover.code, version),
    })
  }

  listings
}
