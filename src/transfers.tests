import server/store
import ./listing { LastMove, PendingRemoval }
import ./merge { Ask, Change }
import ./requests { Stamp }
import ./samples { Sketch, sketched_plan }

fn cora() -> Editor { Editor { name: "cora", base_version: 4, version: 6 } }
fn unstocked() -> Origin { Origin { shelf: "a", confirmed: [] } }

// The source is taller than the destination, so it may have products that can't go there.
test "movers join just as if each were added in turn, unless one of them would wait" (
  first: Sketch,
  others: List<Sketch>,
  there: List<Sketch>,
  with_family: Bool,
) {
  (source, destination) = (sketched_plan("s", [first] + others, 400), sketched_plan("d", there))
  going = movers(source, source.listings[0], with_family)
  expect going.size == 1 + others.count(other => with_family and other.family == first.family)
  removal = PendingRemoval { note: "", asked: Stamp { by: "cora", version: 4 } }
  asked = Listing { ..going[0], removal }
  left = after_leaving(source, going, asked, cora()) else panic("she has seen it all")
  expect left.listings.map(listing => listing.code)
    == source.listings[going.size..].map(listing => listing.code)

  var listings = copy destination.listings
  adds =
    going.map(mover => Change.add(Ask { product: mover.code, facings: mover.requests.facings }))
  ann = Editor { name: "ann", base_version: 6, version: 6 }
  _ = merge.merge(
    edit listings,
    ann,
    adds,
    code => source.listing(code)?.product,
    _ => none,
    _ => false,
  )
  added = Plan(destination.capacity, listings)
  if going.any(mover => added.listing(mover.code)?.facings == 0) {
    expect after_joining(destination, going, unstocked(), cora(), store.Table(), "b") fails :no_room
  } else {
    expect after_joining(destination, going, unstocked(), cora(), store.Table(), "b").listings
      == added.listings
  }
}

// Two products are sent to an empty shelf, or to one that lists the first. Returns the refusal.
fn outcome(is_listed: Bool, removed_in: Int, is_tall: Bool) -> Text {
  tin = Sketch { family: :tins }
  going = sketched_plan("p", [tin, Sketch { ..tin, is_tall }]).listings
  destination = sketched_plan("p", List.filled(if is_listed { 1 } else { 0 }, tin))
  var records: RemovalRecords = store.Table()
  records.put(("b", "p1"), removed_in)
  _ = after_joining(destination, going, unstocked(), cora(), records, "b") catch refusal {
    return refusal.name
  }

  ""
}

test outcome {
  true, 5, true   => "already_listed"
  false, 5, true  => "removed"
  false, 4, true  => "no_room"
  false, 4, false => ""
}

test "a move on the old shelf doesn't stand in the way of one on the new" {
  var going = copy sketched_plan("p", [Sketch { family: :tins }]).listings
  going[0].moved = LastMove { by: "bo", version: 90 }
  going[0].taken_along = going[0].moved
  joined = after_joining(sketched_plan("d", []), going, unstocked(), cora(), store.Table(), "b")
  expect joined.listings[0].moved is none and joined.listings[0].taken_along is none
}
