import server/store
import ./merge { Ask, Change }
import ./samples { Sketch, sample_listings, sample_product, sketched_plan }

// Ann asked for the beans in version 1, and Bo for their removal in version 2. Cy, who had seen
// neither, asked for fewer than Ann in version 3. Returns the refusal, or what's still listed.
fn outcome(name: Str, base_version: Int, approve: Bool) -> Text {
  tin = sample_product("tins")
  var listings = sample_listings([("corn", tin, 1), ("beans", tin, 4)])
  listings[1].removal = PendingRemoval { note: "", asked: Stamp { by: "bo", version: 2 } }
  cy = Editor { name: "cy", base_version: 0, version: 3 }
  listings[1].requests = listings[1].requests.after_asking(cy, 2, "")

  editor = Editor { name, base_version, version: 4 }
  end_removal(edit listings, editor, 1, approve) catch refusal { return refusal.name }
  expect listings.all(listing => listing.removal is none)
  listings.map(listing => listing.code).join(" ")
}

test outcome {
  "cora", 1, false => "unseen_request"
  "cora", 2, false => "corn beans"
  "cora", 2, true  => "unseen_request"
  "cora", 3, true  => "corn"
  "cy", 2, true    => "unseen_request"
  "cy", 2, false   => "corn beans"
  "bo", 1, false   => "unseen_request"
  "bo", 1, true    => "unseen_request"
}

// Cora approves the transfer that she asked for in version 4, of the first of these. It's to shelf
// b, which is at version 5.
fn approve_transfer(
  take movers: List<Listing>,
  there: Plan,
  base_version: Int = 4,
  to_base_version: Size? = 4,
  records: RemovalRecords = store.Table(),
) -> Plan {
  movers[0].removal = PendingRemoval { note: "", asked: Stamp { by: "cora", version: 4 } }
  cora = Editor { name: "cora", base_version, version: 9 }
  origin = Origin { shelf: "a", confirmed: [] }
  destination = Shelf { name: "Aisle 2", version: 5, plan: there }
  admit_movers(cora, movers[0], movers, origin, "b", destination, to_base_version, records)
}

// The source is taller than the destination, so it may have products that can't go there.
test "movers join just as if each were added in turn, unless one of them would wait" (
  first: Sketch,
  others: List<Sketch>,
  there: List<Sketch>,
  with_family: Bool,
) {
  (source, destination) = (sketched_plan("s", [first] + others, 400), sketched_plan("d", there))
  going = transfers.movers(source, source.listings[0], with_family)
  expect going.size == 1 + others.count(other => with_family and other.family == first.family)
  left = transfers.after_leaving(source, going)
  expect left.listings.map(listing => listing.code)
    == source.listings[going.size..].map(listing => listing.code)

  var listings = copy destination.listings
  adds =
    going.map(mover => Change.add(Ask { product: mover.code, facings: mover.requests.facings }))
  ann = Editor { name: "ann", base_version: 6, version: 6 }
  _ = merge.merge(
    edit listings,
    ann,
    adds,
    code => source.listing(code)?.product,
    _ => none,
    _ => false,
  )
  added = Plan(destination.capacity, listings)
  if going.any(mover => added.listing(mover.code)?.facings == 0) {
    expect approve_transfer(going, destination) fails :no_room
  } else {
    expect approve_transfer(going, destination).listings == added.listings
  }
}

// Two products are sent to an empty shelf, or to one that lists the first. The second may be up for
// removal, or too tall, and was once removed from there.
fn transfer_refusal(
  base_version: Int,
  to_base_version: Size,
  is_pending: Bool,
  is_there: Bool,
  is_tall: Bool,
) -> Text {
  tin = Sketch { family: :tins }
  var going = copy sketched_plan("p", [tin, Sketch { ..tin, is_tall }]).listings
  if is_pending {
    going[1].removal = PendingRemoval { note: "", asked: Stamp { by: "bo", version: 2 } }
  }

  destination = sketched_plan("p", List.filled(if is_there { 1 } else { 0 }, tin))
  var records: RemovalRecords = store.Table()
  records.put(("b", "p1"), 5)
  _ = approve_transfer(
    going, destination, base_version, to_base_version, records,
  ) catch Refusal(refusal) {
    return refusal.name
  }

  ""
}

test transfer_refusal {
  3, 6, true, true, true    => "unseen_request"
  4, 6, true, true, true    => fails error.Error { status: 409, .. }
  4, 4, true, true, true    => "already_pending"
  4, 4, false, true, true   => "already_listed"
  4, 4, false, false, true  => "removed"
  4, 5, false, false, true  => "no_room"
  4, 5, false, false, false => ""
}
