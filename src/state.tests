// These tests break each rule in `State.rules` on purpose. The routes never do, so nothing else
// would notice if a rule were weakened or removed.
import ./listing { Listing }
import ./requests { Editor }
import ./samples { sample_capacity, sample_listings, sample_product }

fn beans() -> List<Listing> { sample_listings([("beans", sample_product("tins"), 2)]) }

// Saves a shelf's next version, as `revise` does for a member.
fn save(edit state: State, code: Str, width_mm: Int, listings: [Listing]) {
  plan = Plan(sample_capacity(width_mm), listings)
  version = (state.shelves.get(code)?.version else 0) + 1
  revision = Revision {
    by: "ann",
    at: Moment.epoch(),
    cause: :shelf_changed,
    conflicts: [],
    displaced: [],
    layout: Layout.of(plan),
  }

  state.revisions.put((code, version), revision)
  state.shelves.put(code, Shelf { name: "Aisle 1", version, plan })
}

fn confirm(edit state: State, version: Int, arranged_as: Int) {
  arrangement = state.report("a1", arranged_as)?.revision.layout.arrangement else []
  state.confirmations.put("a1", Confirmation {
    version,
    by: "sam",
    at: Moment.epoch(),
    arrangement,
  })
}

// Returns the name or the message of the rule that this edit breaks, or "" if it breaks none.
fn broken_by(role: Role, make_edit: fn(edit State)) -> Text {
  var before = State {}
  before.products.put("beans", sample_product("tins"))
  save(edit before, "a1", 300, beans())
  confirm(edit before, 1, 1)
  var after = copy before, tx = saved_state.fake_tx("ann", Moment.epoch(), role.rank)
  make_edit(edit after)
  saved_state.run_rules(before, after, edit tx)
  if tx.broken_rule is some(rule) { rule.text() } else { "" }
}

fn raise_minimum(edit state: State) {
  product = Product { ..sample_product("tins"), minimum_facings: 2 }
  state.products.put("beans", product)
  save(edit state, "a1", 300, sample_listings([("beans", product, 2)]))
}

test "only a coordinator changes a product or its minimum" {
  expect broken_by(:coordinator, raise_minimum) == ""
  expect broken_by(:volunteer, raise_minimum)
    == "only a coordinator changes a product or its minimum"
}

test "the catalog has a limit" {
  expect broken_by(:coordinator, state => {
    for i in 0..max_products { state.products.put("p{i}", sample_product("tins")) }
  }) == "The catalog is full."
}

test "only a coordinator changes a shelf's limits" {
  rule = "only a coordinator changes a shelf's limits"
  expect broken_by(:coordinator, state => save(edit state, "a1", 400, beans())) == ""
  expect broken_by(:volunteer, state => save(edit state, "a1", 400, beans())) == rule
  expect broken_by(:volunteer, state => save(edit state, "b2", 400, [])) == rule
}

test "each plan is recorded, and the record is kept" {
  rule = "each plan is recorded with its trims, as a new version"
  expect broken_by(:coordinator, state => {
    _ = state.shelves.update("a1", shelf => { shelf.plan = Plan(sample_capacity(100), beans()) })
  }) == rule

  expect broken_by(:coordinator, state => {
    save(edit state, "a1", 100, beans())
    _ = state.revisions.update(("a1", 2), revision => revision.layout.trims.clear())
  }) == rule

  expect broken_by(:coordinator, state => state.revisions.remove(("a1", 1)))
    == "a recorded version never changes"
}

test "the shelves have a limit" {
  expect broken_by(:coordinator, state => {
    for i in 0..max_shelves { save(edit state, "s{i}", 100, []) }
  }) == "There are too many shelves."
}

test "only a coordinator takes a product off a shelf" {
  rule = "only a coordinator takes a product off a shelf"
  expect broken_by(:coordinator, state => save(edit state, "a1", 300, [])) == ""
  expect broken_by(:volunteer, state => save(edit state, "a1", 300, beans())) == ""
  expect broken_by(:volunteer, state => save(edit state, "a1", 300, [])) == rule

  // The rice jumps the queue, which sends the beans to the waiting list.
  crowded = sample_listings([
    ("rice", sample_product("grains", 300), 1),
    ("beans", sample_product("tins"), 2),
  ])
  expect broken_by(:volunteer, state => save(edit state, "a1", 300, crowded)) == rule
}

test "a product's requests have a limit" {
  rivals = each(max_rival_requests, max_rival_requests + 1)
  var listings = beans()
  for i in 1..rivals {
    editor = Editor { name: "v{i}", base_version: 0, version: 2 }
    listings[0].requests = listings[0].requests.after_asking(editor, 1, "")
  }

  broken = broken_by(:volunteer, state => save(edit state, "a1", 300, listings))
  expect broken.starts_with("Too many requests") == (rivals > max_rival_requests)
}

test "plans use the catalog's sizes and minimums" {
  rule = "plans use the catalog's sizes and minimums"
  wider = sample_product("tins", 200)
  expect broken_by(:coordinator, state => state.products.put("beans", wider)) == rule
  expect broken_by(:volunteer, state => save(edit state, "a1", 300, sample_listings([
    ("beans", wider, 1),
  ]))) == rule
}

test "a product's shelves have a limit" {
  count = each(max_shelves_per_product, max_shelves_per_product + 1)
  broken =
    broken_by(:coordinator, state => for i in 1..count { save(edit state, "s{i}", 100, beans()) })
  expect broken
    == if count > max_shelves_per_product {
      "A product is listed for too many shelves."
    } else {
      ""
    }
}

test "what's confirmed was planned, and never goes back" {
  rule = "what's confirmed was planned, and never goes back"
  expect broken_by(:stocker, state => confirm(edit state, 2, 1)) == rule
  expect broken_by(:stocker, state => confirm(edit state, 1, 2)) == rule
  expect broken_by(:stocker, state => state.confirmations.remove("a1")) == rule
}
