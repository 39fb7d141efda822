// Setting up shelves, and reading their plans.
import error
import json { Json }
import server/http { Request, Response }
import server/verbs { Verbs }
import ./access { Coordinator, Stocker, check_coordinator }
import ./catalog { Code, Name }
import ./displacing { Consent, Loss, would_displace }
import ./layout { Layout, arrangement }
import ./listing { AlsoAsked, Capacity, Listing, PendingRemoval, used_grams, used_width }
import ./paging { Paged, Wanted }
import ./plan { Plan }
import ./requests
import ./shelf { Shelf, displaced }
import ./state { Report, database }

pub fn add_routes(edit router: http.Router<Text>) {
  router.read("GET /shelves", list_shelves)
  router.read("GET /shelves/:code", show_shelf)
  router.read("GET /shelves/:code/versions/:version", show_version)

  // allow(mass-assignment): a coordinator sets every field of a shelf's capacity
  router.write("PUT /shelves/:code", put_shelf)
}

data ShelfSummary is Json {
  code: Text,
  name: Text,
  version: Int,
  waiting: Int,
  pending_removals: Int,
  needs_reset: Bool,
}

fn list_shelves(_: Stocker, request: Request, wanted: Wanted) -> Paged<ShelfSummary> {
  database.read(request, state => {
    page = state.shelves.all().page(wanted.from, wanted.limit, (code, shelf) => ShelfSummary {
      code,
      name: shelf.name,
      version: shelf.version,
      waiting: shelf.plan.listings.count(listing => not listing.is_placed()),
      pending_removals: shelf.plan.listings.count(listing => listing.removal is not none),
      needs_reset: state.confirmed_arrangement(code) != arrangement(shelf.plan),
    })

    Paged { items: page.items, next: page.next }
  })
}

// Only a transfer has `to` and `with_family`.
data RemovalReply {
  note: Text,
  asked: requests.Stamp,
  to: Code?,
  with_family: Bool?,
  also_asked: List<AlsoAsked> = [],
}

RemovalReply is Json { omits_defaults = true }

fn removal_reply(removal: PendingRemoval) -> RemovalReply {
  PendingRemoval { note, asked, destination, also_asked } = removal
  RemovalReply {
    note,
    asked,
    to: destination?.shelf,
    with_family: destination?.with_family,
    also_asked,
  }
}

data ListingReply {
  product: Text,
  name: Text,
  family: Text,
  minimum_facings: Int,
  requested: Int,
  facings: Int,
  requests: List<requests.Request>,
  pending_removal: RemovalReply?,
}

ListingReply is Json { writes_null = true }

fn listing_reply(listing: Listing) -> ListingReply {
  ListingReply {
    product: listing.code,
    name: listing.product.name,
    family: listing.product.family,
    minimum_facings: listing.product.minimum_facings,
    requested: listing.requests.facings,
    facings: listing.facings,
    requests: listing.requests.standing,
    pending_removal: listing.removal.map(removal_reply),
  }
}

data ShelfReply is Json {
  code: Text,
  name: Text,
  version: Int,
  capacity: Capacity,
  used_width_mm: Int,
  used_grams: Int,
  listings: List<ListingReply>,
  layout: Layout,
}

fn show_shelf(_: Stocker, request: Request, code: Code) -> ShelfReply {
  database.read(request, state => {
    Shelf { name, version, plan } = error.found(state.shelves.get(code))
    ShelfReply {
      code,
      name,
      version,
      capacity: plan.capacity,
      used_width_mm: used_width(plan.listings),
      used_grams: used_grams(plan.capacity, plan.listings),
      listings: plan.listings.map(listing_reply),
      layout: Layout.of(plan),
    }
  })
}

fn show_version(_: Stocker, request: Request, code: Code, version: Int) -> Report {
  database.read(request, state => error.found(state.report(code, version)))
}

data NewShelf is Json { name: Name, capacity: Capacity }

fn put_shelf(
  by: Coordinator,
  request: Request,
  code: Code,
  consent: Consent,
  new: NewShelf,
) -> Response {
  database.write(request, by.caller, (state, tx) => {
    check_coordinator(tx)
    existing = state.shelves.get(code)
    status: u16 = if existing is none { 201 } else { 200 }
    var shelf = existing else Shelf { name: new.name, version: 0, plan: Plan(new.capacity, []) }
    shelf.name = new.name
    plan = Plan(new.capacity, shelf.plan.listings)
    may_displace = consent.is_given()
    products = displaced(shelf.plan, plan)
    if not may_displace and not products.is_empty() {
      fail would_displace([Loss { shelf: code, products }])
    }

    report = state.revise(tx, code, shelf, plan, :shelf_changed, may_displace: may_displace)
    http.json_of(status, report)
  })
}
