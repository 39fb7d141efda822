// These tests run the real server on a simulated network, disk and clock.
import json
import server/access_test { Customer }
import server/request_search
import server/scenarios { TestClient, as_user, kill, start }
import ./catalog { Code }
import ./layout { Layout, Placement }
import ./moves
import ./requests { Request, Stamp }
import ./scenes/shop {
  ShownStep, add, approve_transfer, confirm, conflicts, coordinator, cube, decide, enter, member,
  move, open_shop, put_product, put_shelf, remove, send_edit, sized, transfer,
}

with scenarios

pub fn with_server(scene: fn()) {
  scenarios.run(
    main,
    settings: ["COORDINATOR_NAME=cora", "COORDINATOR_PASSWORD=cora password"],
    scene,
  )
}

// The next two tests find every route by themselves. This takes a shelf through each state that
// they should start from, with a person for each role.
fn set_up_shop(name: Str) -> Customer {
  cora = coordinator()
  (volunteer, stocker) =
    (member("{name}-volunteer", :volunteer), member("{name}-stocker", :stocker))
  newcomer = as_user("{name}-newcomer").with_login(enter("/join", "{name}-newcomer"))
  (shelf, beans, rice) = ("{name}-shelf", "{name}-beans", "{name}-rice")
  _ = put_shelf(cora, shelf, sized(300))
  for code in [beans, rice] { _ = put_product(cora, code, cube(code)) }
  _ = send_edit(volunteer, 1, [add(beans, 3), add(rice, 2), remove(beans), remove(rice)], shelf)
  _ = confirm(stocker, 2, shelf)
  _ = decide(cora, beans, 2, true, shelf)
  _ = cora.patch("/products/{rice}", `{"minimum_facings":2}`)
  _ = send_edit(volunteer, 2, [add(beans, 1)], shelf)
  _ = send_edit(volunteer, 3, [add(beans, 1), move(beans, none)], shelf)
  other = "{name}-other"
  _ = put_shelf(cora, other, sized(300))
  _ = send_edit(volunteer, 6, [transfer(beans, other)], shelf)
  _ = approve_transfer(cora, beans, 7, 1, shelf)

  var refused: List<(TestClient, Text)> = [
    (newcomer, "/* except /join /login /logout /healthz"),
    (stocker, "/shelves/:code/edits"),
  ]
  for routes in [
    "/members/*",
    "PUT PATCH /products/*",
    "PUT /shelves/*",
    "/shelves/:code/removals/*",
  ] {
    for who in [stocker, volunteer] { refused.push((who, routes)) }
  }

  Customer { people: [cora, volunteer, stocker, newcomer], refused }
}

test "each route refuses those whose role is too low" {
  set_time_limit(5m)
  access_test.run(with_server, set_up_shop, [:shared("/*")])
}

test "no sequence of requests breaks a rule, panics or gets a 500" (seed: request_search.Seed) {
  request_search.run(with_server, seed, set_up_shop)
}

// The proofs start from the values that a route passes, and end before its JSON. So the last two
// tests follow a co-op's day through the real routes, beside a plain account of what people were
// told.
type Item = beans | corn | rice
type Person = ann | bob | cora
type Few = Int where 1 <= it <= 4
type Keeps = Int where 1 <= it <= 12
type Behind = Int where 0 <= it <= 3  // how many versions someone has missed

type Action =
  | ask(Person, Behind, Item, Few)
  | ask_removal(Person, Behind, Item)
  | decide(Behind, Item, Bool)
  | set_minimum(Item, Few, may_displace: Bool)
  | set_fresh_days(Item, Keeps?)
  | set_width(Few, may_displace: Bool)
  | confirm(Person, Behind, is_correction: Bool)
  | restart

// `removals` has all who have asked for the product's removal since that was last decided.
data Wishes { requests: List<Request> = [], removals: List<Plea> = [] }

data Plea { note: Text, asked: Stamp }

const max_pleas = 11  // the one that's pending, and ten more

const daily_sales: Map<Text, Int> = Map.of_pairs([("beans", 1), ("corn", 2), ("rice", 10)])

data Account {
  version: Int = 1,
  width_mm: Int = 600,
  minimums: Map<Text, Int> = Map(),
  fresh_days: Map<Text, Int> = Map(),
  listed: Map<Text, Wishes> = Map(),
  removed_in: Map<Text, Int> = Map(),
  made_from: Map<Int, Int> = Map(),  // each request's base_version, by the version that it made
  planned: List<Placement> = [],
  history: Map<Int, List<Placement>> = Map.of_pairs([(1, [])]),  // what each version planned
  confirmed: Int = 0,
}

fn Account.next_stamp(edit self, name: Str) -> Stamp {
  @version += 1
  Stamp { by: name, version: @version }
}

// Whether all that's on the shelf could stay, with these minimums and this width.
fn Account.has_room(self, minimums: Map<Text, Int>, width_mm: Int) -> Bool {
  @planned.sum(placement => (minimums.get(placement.product) else 1) * 100) <= width_mm
}

// The most facings that sell while they're fresh, if the product goes off. Each has four packages.
fn Account.fresh_facings(self, code: Str) -> Int? {
  (try @fresh_days.get(code)) * daily_sales[code] / 4
}

// The facings that a listed product would get on an endless shelf.
fn Account.most_facings(self, code: Str) -> Int {
  var most = @listed[code].requests.map(request => Int(request.facings)).max() else panic("asked")
  if @fresh_facings(code) is some(fresh) { most = min(most, fresh) }
  max(most, @minimums.get(code) else 1)
}

// `people` has a client for each Person.
fn Account.act(edit self, people: [TestClient], action: Action) {
  cora = people[Int(Person.cora)]
  match action {
    :ask(person, behind, item, facings) => {
      base = max(@version - behind, 0)
      report = send_edit(people[Int(person)], base, [add(item.name, facings)])
      expect report.status() == 200
      asked = @next_stamp(person.name)
      is_too_late = not @listed.has(item.name) and base < (@removed_in.get(item.name) else 0)
      expect is_too_late == (conflicts(report) == "0 removed")
      if is_too_late { return }
      edit wishes = @listed.get_or_insert(item.name, Wishes {})
      wishes.requests.retain(request => if request.asked.by == person.name {
        @made_from[request.asked.version] > base
      } else {
        request.asked.version > base
      })

      @made_from[asked.version] = base
      wishes.requests.push(Request { facings, note: "", asked })
    }
    :ask_removal(person, behind, item) => {
      (base, note) = (max(@version - behind, 0), "after {@version}")
      status = send_edit(people[Int(person)], base, [remove(item.name, note)]).status()
      expect status == if @listed.get(item.name)?.removals.size == max_pleas { 409 } else { 200 }
      if status != 200 { return }
      asked = @next_stamp(person.name)
      if edit @listed.get(item.name) is some(wishes) { wishes.removals.push(Plea { note, asked }) }
    }
    :decide(behind, item, approve) => {
      base = max(@version - behind, 0)
      status = decide(cora, item.name, base, approve).status()
      wishes = copy (@listed.get(item.name) else Wishes {})
      Wishes { requests, removals } = wishes
      has_news = removals.any(plea => plea.asked.version > base)
        or (approve and requests.any(request => request.asked.version > base))
      expect status == if removals.is_empty() { 404 } else if has_news { 409 } else { 200 }
      if status != 200 { return }
      @version += 1
      if approve {
        _ = @listed.swap_remove(item.name)
        @removed_in[item.name] = @version
      } else {
        @listed[item.name] = Wishes { requests }
      }
    }
    :set_minimum(item, minimum, may_displace) => {
      body = json.object().put("minimum_facings", minimum).finish()
      status = cora.patch("/products/{item.name}?displace={may_displace}", body).status()
      var minimums = copy @minimums
      minimums[item.name] = minimum
      expect status == if may_displace or @has_room(minimums, @width_mm) { 200 } else { 409 }
      if status != 200 { return }
      if @listed.has(item.name) and minimum != (@minimums.get(item.name) else 1) { @version += 1 }
      @minimums = minimums
    }
    :set_fresh_days(item, days) => {
      expect cora.patch("/products/{item.name}", "\{\"fresh_days\":{json.encode(days)}}").status()
        == 200
      if @listed.has(item.name) and days != @fresh_days.get(item.name) { @version += 1 }
      if days is some(new) {
        @fresh_days[item.name] = new
      } else {
        _ = @fresh_days.swap_remove(item.name)
      }
    }
    :set_width(few, may_displace) => {
      width_mm = few * 200 - 100
      status = put_shelf(cora, "a", sized(width_mm), displace: may_displace).status()
      expect status == if may_displace or @has_room(@minimums, width_mm) { 200 } else { 409 }
      if status != 200 { return }
      @width_mm = width_mm
      @version += 1
    }
    :confirm(person, behind, is_correction) => {
      version = max(@version - behind, 1)
      client = people[Int(person)]
      reply = if is_correction {
        confirm(client, version, correction: true)
      } else {
        confirm(client, version)
      }

      if is_correction {
        expect reply.status() == if person is :cora { 200 } else { 403 }
      } else {
        expect reply.status() == if version >= @confirmed { 200 } else { 409 }
      }

      if reply.status() == 200 { @confirmed = version }
    }
    :restart => {
      kill()
      start([])
    }
  }
}

data ShownListing is json.Json {
  product: Text,
  requests: List<Request>,
  pending_removal: ShownRemoval?,
}

data ShownRemoval { note: Text, asked: Stamp, also_asked: List<Plea> = [] }

// All that a coordinator is shown before deciding whether the product leaves, oldest first.
fn ShownListing.pleas(self) -> List<Plea> {
  ShownRemoval { note, asked, also_asked } = @pending_removal else return []
  [Plea { note, asked }] + also_asked
}

fn Account.compare(edit self, reader: TestClient) {
  shelf = reader.get("/shelves/a")
  expect shelf.int_at("version") == @version
  expect @listed == Map.of(
    json.decode<List<ShownListing>>(shelf.json_at("listings")),
    shown => (shown.product, Wishes { requests: shown.requests, removals: shown.pleas() }),
  )

  Layout { arrangement, trims, waiting, spoiling } = json.decode<Layout>(shelf.json_at("layout"))
  free_mm = @width_mm - arrangement.sum(placement => placement.facings * 100)
  expect free_mm >= 0
  expect arrangement.size + waiting.size == @listed.size
  for code, wishes in @listed {
    if arrangement.first_where(placement => placement.product == code) is some(placement) {
      expect placement.facings >= (@minimums.get(code) else 1)
      most = @most_facings(code)
      expect placement.facings == most or (placement.facings < most and free_mm < 100)
      expect trims.any(trim => trim.product == code)
        == wishes.requests.any(request => request.facings > placement.facings)
    } else {
      expect waiting.any(entry => entry.product == code and entry.requests == wishes.requests)
    }
  }

  for trim in trims {
    expect (trim.fresh_days else none) == @fresh_days.get(trim.product)
  }

  overstocked = arrangement.filter(
    placement => @fresh_facings(placement.product) is some(fresh) and placement.facings > fresh
  )
  expect spoiling.map(entry => entry.product) == overstocked.map(placement => placement.product)

  if arrangement != @planned {
    displaced =
      waiting.map(entry => entry.product).filter(code => @planned.any(was => was.product == code))
    report = reader.get("/shelves/a/versions/{@version}")
    expect json.decode<List<Code>>(report.json_at("revision.displaced")).sorted()
      == displaced.sorted()
  }

  @planned = arrangement
  @history[@version] = arrangement
  on_shelf = @history.get(@confirmed) else []
  expect reader.get("/shelves/a/moves").json_at("steps")
    == json.encode(moves.steps(on_shelf, @planned))
  expect reader.get("/shelves").json_at("items.0.needs_reset") == "{on_shelf != @planned}"
}

type Actions = List<Action> where it.size <= 24

test "whatever people do, the shelf shows their requests and reports what they didn't get" (
  actions: Actions,
) {
  set_time_limit(120s)
  with_server(() => {
    people = [member("ann", :volunteer), member("bob", :volunteer), open_shop()]
    for (code, family) in [("beans", "tins"), ("corn", "tins"), ("rice", "grains")] {
      _ = put_product(people[2], code, cube(family, weekly_sales: daily_sales[code] * 7))
    }

    // Every run begins with a full shelf, a pending removal and an approved one, so that short ones
    // have effects.
    opening: List<Action> = [
      :ask(:ann, 0, :beans, 4),
      :ask(:bob, 0, :rice, 3),
      :ask_removal(:bob, 0, :beans),
      :ask(:ann, 0, :corn, 1),
      :ask_removal(:ann, 0, :corn),
      :decide(0, :corn, true),
    ]
    var account = Account {}
    for action in opening + actions {
      account.act(people, action)
      account.compare(people[0])
    }
  })
}

// This day is one of transfers, among shelves that have room for three facings, two and one.
type Place = a | b | c
type Good = oat | soy | tea

type Errand =
  | ask(Place, Good, Person, Behind, Few)
  | ask_removal(Place, Good, Person)
  | ask_transfer(Place, Good, to: Place, with_family: Bool)
  | decide(Place, Behind, to_behind: Behind, decline: Bool)
  | confirm(Place, Behind)

data Leaving { pleas: List<Plea>, to: Place? = none, with_family: Bool = false }
data Entry { requests: List<Request> = [], leaving: Leaving? = none, carried: (Place, Int)? = none }

// A plain account of one shelf. It takes the server's word for which products have facings.
data Ledger {
  version: Int = 1,
  listed: Map<Text, Entry> = Map(),
  left: Map<Text, (Int, Place?)> = Map(),  // when each product last left, and for where
  placed: Map<Int, List<Text>> = Map.of_pairs([(0, []), (1, [])]),  // by version
  confirmed: Int = 0,
}

// Returns the refusal, or else makes the transfer and returns "".
fn transfer_plainly(
  edit from: Ledger,
  edit to: Ledger,
  places: (Place, Place),
  movers: [Text],
  to_base: Int,
) -> Text {
  if movers.count(code => from.listed[code].leaving is not none) > 1 { return "already_pending" }
  if movers.any(code => to.listed.has(code)) { return "already_listed" }
  if movers.any(code => to.left.get(code) is some((version, _)) and version > to_base) {
    return "removed"
  }

  if to.placed[to.version].size + movers.size > 3 - Int(places.1) { return "no_room" }
  from.version += 1
  to.version += 1
  for code in movers {
    to.listed[code] = Entry {
      requests: from.listed[code].requests.map(request => Request {
        ..request,
        asked: Stamp { by: request.asked.by, version: to.version },
        base_version: to.version,
      }),
      carried: if from.placed[from.confirmed].has(code) { (places.0, to.version) } else { none },
    }

    _ = from.listed.swap_remove(code)
    from.left[code] = (from.version, places.1)
  }

  ""
}

// The same, for any decision.
fn decide_plainly(
  edit ledgers: List<Ledger>,
  place: Place,
  code: Str,
  base: Int,
  to_base: Int,
  approve: Bool,
) -> Text {
  ledger = copy ledgers[Int(place)]
  Leaving { pleas, to, with_family } = ledger.listed[code].leaving else panic("it's pending")
  movers = ledger.listed.keys()
    .filter(other => other == code or (with_family and other != "tea" and code != "tea"))
  requests = movers.flat_map(mover => ledger.listed[mover].requests)
  if pleas.any(plea => plea.asked.version > base)
      or (approve and requests.any(request => request.asked.version > base)) {
    return "unseen_request"
  }

  if approve and to is some(other) {
    return ledgers.edit_two(Int(place), Int(other), (source, destination) => {
      transfer_plainly(edit source, edit destination, (place, other), movers, to_base)
    })
  }

  edit shelf = ledgers[Int(place)]
  shelf.version += 1
  shelf.listed[code].leaving = none
  if approve {
    _ = shelf.listed.swap_remove(code)
    shelf.left[code] = (shelf.version, none)
  }

  ""
}

// Every removal is kept, but a transfer is only if nothing was pending.
fn Ledger.ask_to_leave(edit self, code: Str, new: Leaving) {
  edit entry = @listed.get(code) else return
  if edit entry.leaving is some(pending) {
    if new.to is none { pending.pleas += new.pleas }
  } else {
    entry.leaving = new
  }
}

fn Ledger.next_plea(edit self, person: Person, note: Str) -> Plea {
  @version += 1
  Plea { note, asked: Stamp { by: person.name, version: @version } }
}

fn run_errand(edit ledgers: List<Ledger>, people: [TestClient], errand: Errand) {
  (ann, cora) = (people[Int(Person.ann)], people[Int(Person.cora)])
  match errand {
    :ask(place, good, person, behind, facings) => {
      edit ledger = ledgers[Int(place)]
      (base, note) = (max(ledger.version - behind, 0), "{place.name}{ledger.version}")
      _ = send_edit(people[Int(person)], base, [add(good.name, facings, note)], place.name)
      ledger.version += 1
      if not ledger.listed.has(good.name) and base < (ledger.left.get(good.name)?.0 else 0) {
        return
      }

      edit requests = ledger.listed.get_or_insert(good.name, Entry {}).requests
      requests.retain(request => if request.asked.by == person.name {
        request.base_version is some(made_from) and made_from > base
      } else {
        request.asked.version > base
      })

      asked = Stamp { by: person.name, version: ledger.version }
      requests.push(Request { facings, note, asked, base_version: base })
    }
    :ask_removal(place, good, person) => {
      edit ledger = ledgers[Int(place)]
      note = "{place.name}{ledger.version}"
      status = send_edit(people[Int(person)], 1, [remove(good.name, note)], place.name).status()
      is_full = ledger.listed.get(good.name)?.leaving?.pleas.size == max_pleas
      expect status == if is_full { 409 } else { 200 }
      if is_full { return }
      plea = ledger.next_plea(person, note)
      ledger.ask_to_leave(good.name, Leaving { pleas: [plea] })
    }
    :ask_transfer(place, good, to, with_family) => {
      _ = send_edit(ann, 1, [transfer(good.name, to.name, with_family)], place.name)
      edit ledger = ledgers[Int(place)]
      plea = ledger.next_plea(:ann, "")
      if to != place {
        ledger.ask_to_leave(good.name, Leaving { pleas: [plea], to, with_family })
      }
    }
    :decide(place, behind, to_behind, decline) => {
      ledger = copy ledgers[Int(place)]
      code = copy ledger.listed.keys().first_where(key => ledger.listed[key].leaving is not none)
        else return
      to = ledger.listed[code].leaving?.to else place
      (base, to_base) =
        (max(ledger.version - behind, 0), max(ledgers[Int(to)].version - to_behind, 0))
      reply = if decline {
        decide(cora, code, base, false, place.name)
      } else {
        approve_transfer(cora, code, base, to_base, place.name)
      }

      expect decide_plainly(edit ledgers, place, code, base, to_base, not decline)
        == if reply.status() == 200 { "" } else { reply.text_at("error") }
    }
    :confirm(place, behind) => {
      edit ledger = ledgers[Int(place)]
      ledger.confirmed = max(ledger.version - behind, 1)
      expect confirm(cora, ledger.confirmed, place.name, correction: true).status() == 200
    }
  }
}

// `listed_on` has the products that each Place lists.
fn Ledger.compare(edit self, reader: TestClient, place: Place, listed_on: [List<Text>]) {
  shelf = reader.get("/shelves/{place.name}")
  expect shelf.int_at("version") == @version and shelf.int_at("listings.size") == @listed.size
  for shown in json.decode<List<ShownListing>>(shelf.json_at("listings")) {
    entry = @listed[shown.product]
    expect json.encode(shown.requests) == json.encode(entry.requests)
    expect shown.pleas() == (entry.leaving?.pleas else [])
  }

  arrangement = json.decode<List<Placement>>(shelf.json_at("layout.arrangement"))
  @placed[@version] = arrangement.map(placement => Text(placement.product))
  for step in json.decode<List<ShownStep>>(
    reader.get("/shelves/{place.name}/moves").json_at("steps")
  ) {
    var to: Text? = none, from: Text? = none
    if step.kind == "take_off"
        and not @listed.has(step.product)
        and @left[step.product].1 is some(other)
        and listed_on[Int(other)].has(step.product) {
      to = other.name
    }

    if step.kind == "put_on"
        and @listed[step.product].carried is some((other, version))
        and version > @confirmed
        and not listed_on[Int(other)].has(step.product) {
      from = other.name
    }

    expect (step.to_shelf, step.from_shelf) == (to, from)
  }
}

type Errands = List<Errand> where it.size <= 24

test "transfers leave the same shelves, refusals and stock to carry as a plain account does" (
  errands: Errands,
) {
  set_time_limit(120s)
  with_server(() => {
    people = [member("ann", :volunteer), member("bob", :volunteer), coordinator()]
    for place in Place.all {
      _ = put_shelf(people[2], place.name, sized(300 - 100 * Int(place)))
    }

    for good in Good.all {
      _ = put_product(people[2], good.name, cube(if good is :tea { "tea" } else { "milk" }))
    }

    // Every run begins with stock on two shelves, and a transfer pending from each.
    opening: List<Errand> = [
      :ask(:a, :oat, :ann, 0, 2),
      :ask(:a, :soy, :bob, 0, 1),
      :ask(:c, :tea, :bob, 0, 1),
      :confirm(:a, 0),
      :confirm(:c, 0),
      :ask_transfer(:a, :oat, :b, true),
      :ask_transfer(:c, :tea, :b, false),
    ]
    var ledgers = List.filled(3, Ledger {})
    for errand in opening + errands {
      run_errand(edit ledgers, people, errand)
      listed_on = ledgers.map(ledger => ledger.listed.keys())
      for place in Place.all { ledgers[Int(place)].compare(people[0], place, listed_on) }
    }
  })
}
