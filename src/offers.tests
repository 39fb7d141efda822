import ./listing { Listing }
import ./merge { Ask }
import ./requests { Editor }
import ./samples { Sketch, sample_capacity, sketched_plan }

// What an up-to-date `add` of the product's minimum makes of a plan.
fn after_adding(plan: Plan, product: Product) -> List<Listing> {
  var listings = copy plan.listings
  editor = Editor { name: "ann", base_version: 1, version: 2 }
  add = merge.Change.add(Ask { product: "new", facings: 1 })
  expect merge.merge(edit listings, editor, [add], _ => product, _ => none, _ => false).is_empty()
  Plan(plan.capacity, listings).listings
}

test "a shelf is offered just if an add finds a place there, and says whether that trims" (
  listed: List<Sketch>,
  new: Sketch,
) {
  plan = sketched_plan("p", listed)
  after = after_adding(plan, new.product())
  offer = Offer.of("a", plan, new.product())
  expect (offer is not none) == after.any(now => now.code == "new" and now.facings > 0)
  is_trimmed =
    plan.listings.any(was => after.any(now => now.code == was.code and now.facings < was.facings))
  expect offer is none or offer?.needs_trims == is_trimmed
}

test "a family that only waits on a shelf isn't there" {
  plan = sketched_plan("p", [Sketch { family: :tins, is_tall: true }, Sketch { family: :jars }])
  expect Offer.of("a", plan, Sketch { family: :tins }.product())?.has_family == false
  expect Offer.of("a", plan, Sketch { family: :jars }.product())?.has_family == true
}

test "the ten best go by family, trims, free width and code" {
  ranked = [
    ("k", true, false, 100),
    ("j", true, true, 200),
    ("i", true, true, 0),
    ("h", false, false, 900),
    ("b10", false, false, 300),
    ("b2", false, false, 300),
    ("c", false, false, 300),
    ("a", false, false, 100),
    ("e", false, true, 999),
    ("f", false, true, 0),
    ("g", false, true, 0),
  ].map(((shelf, has_family, needs_trims, free_mm)) => Offer {
    shelf,
    has_family,
    free_mm,
    needs_trims,
  })

  expect best(ranked.reversed()) == ranked[..10]
}
