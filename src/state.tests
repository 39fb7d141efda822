// These tests break each rule in `State.rules` on purpose. The routes never do, so nothing else
// would notice if a rule were weakened or removed.
import server/members
import ./listing { AlsoAsked, Destination, Listing, PendingRemoval, find }
import ./quotas {
  max_also_asked, max_products, max_rival_requests, max_shelves, max_shelves_per_product,
}
import ./requests { Editor, Requests, Stamp }
import ./samples { sample_capacity, sample_listings, sample_product }

fn beans() -> List<Listing> { sample_listings([("beans", sample_product("tins"), 2)]) }

// Saves a shelf's next version, as `revise` does for a member.
fn save(edit state: State, code: Str, width_mm: Int, listings: [Listing], base_version: Int? = 1) {
  plan = Plan(sample_capacity(width_mm), listings)
  version = (state.shelves.get(code)?.version else 0) + 1
  revision = Revision {
    by: "ann",
    at: Moment.epoch(),
    cause: :shelf_changed,
    conflicts: [],
    displaced: state.shelves.get(code).map(shelf => displaced(shelf.plan, plan)) else [],
    layout: Layout.of(plan),
    base_version,
  }

  for was in state.shelves.get(code)?.plan.listings else [] {
    if find(plan.listings, was.code) is none { state.removals.put((code, was.code), version) }
  }

  state.revisions.put((code, version), revision)
  state.shelves.put(code, Shelf { name: "Aisle 1", version, plan })
}

fn confirm(edit state: State, version: Int, arranged_as: Int, is_correction: Bool = false) {
  arrangement = state.report("a1", arranged_as)?.revision.layout.arrangement else []
  state.confirmations.put("a1", Confirmation {
    version,
    by: "sam",
    at: Moment.epoch(),
    arrangement,
    is_correction,
  })
}

fn tx_of_ann(role: Role) -> Tx {
  var joining = saved_state.fake_tx("", Moment.epoch())
  ann = members.add_account(edit joining, "ann", members.no_password(), database).to_member()
  var tx = saved_state.fake_tx(ann.id, Moment.epoch(), role.rank)
  tx.members = joining.members
  tx
}

// Returns the name or the message of the rule that this edit breaks, or "" if it breaks none.
fn broken_by(role: Role, make_edit: fn(edit State)) -> Text {
  broken_from(beans(), role, make_edit)
}

// The same, for a shelf that begins with these listings. The edit is Ann's.
fn broken_from(listings: [Listing], role: Role, make_edit: fn(edit State)) -> Text {
  var before = State {}
  before.products.put("beans", sample_product("tins"))
  save(edit before, "a1", 300, listings)
  confirm(edit before, 1, 1)
  broken_after(before, role, make_edit)
}

fn broken_after(before: State, role: Role, make_edit: fn(edit State)) -> Text {
  var after = copy before, tx = tx_of_ann(role)
  make_edit(edit after)
  saved_state.run_rules(before, after, edit tx)
  if tx.broken_rule is some(rule) { rule.text() } else { "" }
}

fn raise_minimum(edit state: State) {
  product = Product { ..sample_product("tins"), minimum_facings: 2 }
  state.products.put("beans", product)
  save(edit state, "a1", 300, sample_listings([("beans", product, 2)]))
}

test "only a coordinator changes a product or its minimum" {
  expect broken_by(:coordinator, raise_minimum) == ""
  expect broken_by(:volunteer, raise_minimum)
    == "only a coordinator changes a product or its minimum"
}

test "the catalog has a limit" {
  expect broken_by(:coordinator, state => {
    for i in 0..max_products { state.products.put("p{i}", sample_product("tins")) }
  }) == "The catalog is full."
}

test "only a coordinator changes a shelf's limits" {
  rule = "only a coordinator changes a shelf's limits"
  expect broken_by(:coordinator, state => save(edit state, "a1", 400, beans())) == ""
  expect broken_by(:volunteer, state => save(edit state, "a1", 400, beans())) == rule
  expect broken_by(:volunteer, state => save(edit state, "b2", 400, [])) == rule
}

test "each plan is recorded, and the record is kept" {
  rule = "each plan is recorded with its trims, as a new version"
  expect broken_by(:coordinator, state => {
    _ = state.shelves.update("a1", shelf => { shelf.plan = Plan(sample_capacity(100), beans()) })
  }) == rule

  expect broken_by(:coordinator, state => {
    save(edit state, "a1", 100, beans())
    _ = state.revisions.update(("a1", 2), revision => revision.layout.trims.clear())
  }) == rule

  expect broken_by(:coordinator, state => {
    save(edit state, "a1", 100, beans())
    save(edit state, "a1", 200, beans())
  }) == rule

  expect broken_by(:coordinator, state => state.revisions.remove(("a1", 1)))
    == "a recorded version never changes"
}

test "the shelves have a limit" {
  expect broken_by(:coordinator, state => {
    for i in 0..max_shelves { save(edit state, "s{i}", 100, []) }
  }) == "There are too many shelves."
}

test "only a coordinator takes a product off a shelf" {
  rule = "only a coordinator takes a product off a shelf"
  expect broken_by(:coordinator, state => save(edit state, "a1", 300, [])) == ""
  expect broken_by(:volunteer, state => save(edit state, "a1", 300, beans())) == ""
  expect broken_by(:volunteer, state => save(edit state, "a1", 300, [])) == rule

  // The rice jumps the queue, which sends the beans to the waiting list.
  crowded = sample_listings([
    ("rice", sample_product("grains", 300), 1),
    ("beans", sample_product("tins"), 2),
  ])
  expect broken_by(:volunteer, state => save(edit state, "a1", 300, crowded)) == rule
}

test "a product's requests have a limit" {
  rivals = each(max_rival_requests, max_rival_requests + 1)
  var listings = beans()
  for i in 1..rivals {
    editor = Editor { name: "v{i}", base_version: 0, version: 2 }
    listings[0].requests = listings[0].requests.after_asking(editor, 1, "")
  }

  broken = broken_by(:volunteer, state => save(edit state, "a1", 300, listings))
  expect broken.starts_with("Too many requests") == (rivals > max_rival_requests)
}

test "plans use the catalog's sizes and minimums" {
  rule = "plans use the catalog's sizes and minimums"
  wider = sample_product("tins", 200)
  expect broken_by(:coordinator, state => state.products.put("beans", wider)) == rule
  expect broken_by(:volunteer, state => save(edit state, "a1", 300, sample_listings([
    ("beans", wider, 1),
  ]))) == rule
}

test "a product's shelves have a limit" {
  count = each(max_shelves_per_product, max_shelves_per_product + 1)
  broken =
    broken_by(:coordinator, state => for i in 1..count { save(edit state, "s{i}", 100, beans()) })
  expect broken
    == if count > max_shelves_per_product {
      "A product is listed for too many shelves."
    } else {
      ""
    }
}

test "what's confirmed was planned, and only goes back by a coordinator's correction" {
  rule = "what's confirmed was planned, and only goes back by a coordinator's correction"
  expect broken_by(:stocker, state => confirm(edit state, 2, 1)) == rule
  expect broken_by(:stocker, state => confirm(edit state, 1, 2)) == rule
  expect broken_by(:stocker, state => state.confirmations.remove("a1")) == rule

  var before = State {}
  before.products.put("beans", sample_product("tins"))
  for width_mm in [100, 200, 300] { save(edit before, "a1", width_mm, beans()) }
  confirm(edit before, 2, 2)
  expect broken_after(before, :stocker, state => confirm(edit state, 3, 3)) == ""
  expect broken_after(before, :stocker, state => confirm(edit state, 1, 1)) == rule
  expect broken_after(before, :coordinator, state => confirm(edit state, 1, 1)) == rule
  expect broken_after(before, :volunteer, state => confirm(edit state, 1, 1, true)) == rule
  expect broken_after(before, :coordinator, state => confirm(edit state, 1, 1, true)) == ""
  expect broken_after(before, :coordinator, state => confirm(edit state, 1, 2, true)) == rule
}

fn beans_asked_by(name: Str, facings: Int) -> List<Listing> {
  var listings = beans()
  listings[0].requests = Requests(Editor { name, base_version: 0, version: 1 }, facings, "")
  listings
}

test "only someone who has seen a request replaces it" {
  rule = "only someone who has seen a request replaces it"
  later = each(beans_asked_by("ann", 1), beans_asked_by("bo", 1), List<Listing>())
  (asker, base_version, broken) = each<(Str, Int?, Str)>(
    ("bo", 1, ""),
    ("bo", 0, rule),
    ("bo", none, rule),
    ("ann", 0, if later.is_empty() { rule } else { "" }),
    ("ann", none, rule),
  )

  expect broken_from(
    beans_asked_by(asker, 3),
    :coordinator,
    state => save(edit state, "a1", 300, later, base_version),
  ) == broken
}

test "someone's own request from a later version isn't replaced, or dropped with its listing" {
  rule = "only someone who has seen a request replaces it"
  var newer = beans()
  newer[0].requests = Requests(Editor { name: "ann", base_version: 1, version: 2 }, 3, "")
  expect broken_from(newer, :volunteer, state => save(edit state, "a1", 300, beans(), 1)) == ""
  expect broken_from(newer, :volunteer, state => save(edit state, "a1", 300, beans(), 0)) == rule
  expect broken_from(newer, :coordinator, state => save(edit state, "a1", 300, [], 0)) == rule
}

test "an unseen request may stand beside a new one" {
  var later = beans_asked_by("bo", 3)
  later[0].requests =
    later[0].requests.after_asking(Editor { name: "ann", base_version: 0, version: 2 }, 1, "")
  expect broken_from(
    beans_asked_by("bo", 3),
    :volunteer,
    state => save(edit state, "a1", 300, later, 0),
  ) == ""
}

test "only a coordinator who has seen a pending removal ends it" {
  rule = "only a coordinator who has seen a pending removal ends it"
  var pending = beans()
  pending[0].removal = PendingRemoval {
    note: "",
    asked: Stamp { by: each("bo", "ann"), version: 2 },
  }

  expect broken_from(pending, :volunteer, state => save(edit state, "a1", 300, pending, 0)) == ""
  expect broken_from(pending, :volunteer, state => save(edit state, "a1", 300, beans(), 2)) == rule
  var replaced = copy pending
  replaced[0].removal = PendingRemoval { note: "", asked: Stamp { by: "ann", version: 3 } }
  expect broken_from(pending, :volunteer, state => save(edit state, "a1", 300, replaced, 2)) == rule
  for later in [beans(), List<Listing>()] {
    expect broken_from(pending, :coordinator, state => save(edit state, "a1", 300, later, 2)) == ""
    expect broken_from(pending, :coordinator, state => save(edit state, "a1", 300, later, 1))
      == rule
  }
}

// Bo asked for their removal in version 1, and Cy did this many times in version 2.
fn beans_also_asked(times: Int) -> List<Listing> {
  var listings = beans()
  listings[0].removal = PendingRemoval {
    note: "",
    asked: Stamp { by: "bo", version: 1 },
    also_asked: List.filled(times, AlsoAsked { note: "", asked: Stamp { by: "cy", version: 2 } }),
  }

  listings
}

test "a removal that's kept beside a pending one only ends once a coordinator has seen it" {
  rule = "only a coordinator who has seen a pending removal ends it"
  (role, later, base_version, broken) = each<(Role, List<Listing>, Int, Str)>(
    (:volunteer, beans_also_asked(3), 0, ""),
    (:volunteer, beans_also_asked(1), 2, rule),
    (:coordinator, beans(), 1, rule),
    (:coordinator, beans(), 2, ""),
  )

  expect broken_from(
    beans_also_asked(2),
    role,
    state => save(edit state, "a1", 300, later, base_version),
  ) == broken
}

test "the removals beside a pending one have a limit" {
  times = each(max_also_asked, max_also_asked + 1)
  broken = broken_by(:volunteer, state => save(edit state, "a1", 300, beans_also_asked(times)))
  expect broken.starts_with("Too many removals") == (times > max_also_asked)
}

// The beans were listed in version 1, and removed in version 2.
fn state_without_beans() -> State {
  var state = State {}
  state.products.put("beans", sample_product("tins"))
  save(edit state, "a1", 300, beans())
  save(edit state, "a1", 300, [])
  state
}

test "each product's latest removal is remembered" {
  rule = "each product's latest removal is remembered"
  expect broken_by(:coordinator, state => {
    save(edit state, "a1", 300, [])
    state.removals.remove(("a1", "beans"))
  }) == rule

  before = state_without_beans()
  expect broken_after(before, :coordinator, state => state.removals.remove(("a1", "beans"))) == rule
  expect broken_after(before, :coordinator, state => state.removals.put(("a1", "beans"), 1)) == rule
}

test "a removed product only comes back by an edit from that version or a later one" {
  rule = "a removed product only comes back by an edit from that version or a later one"
  (base_version, broken) = each<(Int?, Str)>((2, ""), (1, rule), (none, rule))
  expect broken_after(
    state_without_beans(),
    :coordinator,
    state => save(edit state, "a1", 300, beans(), base_version),
  ) == broken
}

fn displace_beans(edit state: State, may_displace: Bool) {
  save(edit state, "a1", 99, beans())
  _ = state.revisions.update(("a1", 2), revision => { revision.may_displace = may_displace })
}

test "only a coordinator's say-so sends a product to the waiting list" {
  expect broken_by(:coordinator, state => displace_beans(edit state, true)) == ""
  expect broken_by(:coordinator, state => displace_beans(edit state, false))
    == "only a coordinator's say-so sends a product to the waiting list"
  expect broken_by(:coordinator, state => save(edit state, "a1", 100, beans())) == ""
}

test "a product that's sent to the waiting list is reported" {
  expect broken_by(:coordinator, state => {
    displace_beans(edit state, true)
    _ = state.revisions.update(("a1", 2), revision => revision.displaced.clear())
  }) == "a product that's sent to the waiting list is reported"
}

test "a version is recorded under its author's name" {
  expect broken_by(:volunteer, state => {
    save(edit state, "a1", 300, beans())
    _ = state.revisions.update(("a1", 2), revision => { revision.by = "bo" })
  }) == "a version is recorded under its author's name"
}

fn tins() -> List<Listing> {
  sample_listings([("beans", sample_product("tins"), 2), ("corn", sample_product("tins"), 1)])
}

// The beans on a1 are to go to b2 with their family.
fn state_before_transfer() -> State {
  var state = State {}, listings = tins()
  for listing in listings { state.products.put(listing.code, listing.product) }
  listings[0].removal = PendingRemoval {
    note: "",
    asked: Stamp { by: "bo", version: 1 },
    destination: Destination { shelf: "b2", with_family: true },
  }

  save(edit state, "a1", 300, listings)
  for code in ["b2", "c3"] { save(edit state, code, 300, []) }
  state
}

fn broken_by_transfer(left: [Listing], to: Str, width_mm: Int, joined: [Listing]) -> Text {
  broken_after(state_before_transfer(), :coordinator, state => {
    save(edit state, "a1", 300, left)
    save(edit state, to, width_mm, joined)
  })
}

test "a transfer places each mover, with all of its requests" {
  rule = "a transfer places each mover, with all of its requests"
  expect broken_by_transfer([], "b2", 200, tins()) == ""
  expect broken_by_transfer([], "b2", 199, tins()) == rule
  expect broken_by_transfer([], "c3", 200, tins()) == rule
  expect broken_by_transfer([], "b2", 200, []) == rule
  expect broken_by_transfer([], "b2", 200, tins()[..1]) == rule
  expect broken_by_transfer(tins()[1..], "b2", 200, tins()) == rule
  for (name, facings, note) in [("bo", 1, ""), ("ann", 2, ""), ("ann", 1, "Reworded")] {
    var joined = tins()
    joined[1].requests = Requests(Editor { name, base_version: 2, version: 2 }, facings, note)
    expect broken_by_transfer([], "b2", 200, joined) == rule
  }
}

test "a transfer changes both shelves or neither" {
  (code, listings, cause) =
    each(("a1", List<Listing>(), Cause.transferred_out), ("b2", beans(), Cause.transferred_in))
  var before = State {}
  before.products.put("beans", sample_product("tins"))
  save(edit before, "a1", 300, beans())
  save(edit before, "b2", 300, [])
  expect broken_after(before, :coordinator, state => {
    save(edit state, code, 300, listings)
    _ = state.revisions.update((code, 2), revision => { revision.cause = cause })
  }) == "a transfer changes both shelves or neither"
}

// That breaks several rules, and the first of them is named.
test "nobody deletes a shelf" {
  expect broken_by(:volunteer, state => state.shelves.remove("a1"))
    == "only a coordinator changes a shelf's limits"
  expect broken_by(:coordinator, state => state.shelves.remove("a1"))
    == "plans use the catalog's sizes and minimums"
}
