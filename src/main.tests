// These tests run the real server on a simulated network, disk and clock.
import json
import tasks
import server/access_test { Customer }
import server/request_search
import server/scenarios { TestClient, as_user, kill, power_loss, start }
import ./catalog { Code }
import ./layout { Layout, Placement }
import ./moves
import ./requests { Request, Stamp }
import ./scenes/shop {
  ShownStep, add, approve_transfer, confirm, conflicts, coordinator, crowd_out_salt, cube, decide,
  enter, member, move, open_shop, planned, put_product, put_shelf, remove, room, send_edit,
  set_facings, sized, standing, steps_of, transfer, trims_of,
}

with scenarios

pub fn with_server(scene: fn()) {
  scenarios.run(
    main,
    settings: ["COORDINATOR_NAME=cora", "COORDINATOR_PASSWORD=cora password"],
    scene,
  )
}

test "moves start from what was last confirmed, even if the plan changed during that reset" {
  with_server(() => {
    (cora, sam) = (open_shop(), member("sam", :stocker))
    expect sam.get("/shelves").json_at("items.0.needs_reset") == "false"
    _ = send_edit(cora, 1, [add("beans", 4), add("rice", 2)])
    first = sam.get("/shelves/a/moves")
    expect first.json_at("from_version") == "null" and first.int_at("steps.size") == 2

    // This arrives while Sam is still at work.
    _ = send_edit(cora, 2, [add("rice", 3)])
    expect confirm(sam, first.int_at("to_version")).text_at("by") == "sam"
    expect sam.get("/shelves").json_at("items.0.needs_reset") == "true"

    power_loss()
    start([])
    second = sam.get("/shelves/a/moves")
    expect second.int_at("from_version") == 2 and second.int_at("steps.size") == 3
    expect second.json_at("steps.0")
      == `{"type":"take_off","product":"beans","facings":1,"left_mm":300,"packages_deep":4}`
    expect second.json_at("steps.1")
      == `{"type":"slide","product":"rice","facings":2,"from_mm":400,"to_mm":300}`
    expect second.json_at("steps.2")
      == `{"type":"put_on","product":"rice","facings":1,"left_mm":500,"packages_deep":4}`

    expect confirm(sam, 3).status() == 200
    expect sam.get("/shelves/a/moves").json_at("steps") == "[]"
    expect sam.get("/shelves").json_at("items.0.needs_reset") == "false"
  })
}

test "only a version that exists is confirmed, and the latest stands whichever arrives first" {
  with_server(() => {
    (cora, sam) = (open_shop(), member("sam", :stocker))
    _ = send_edit(cora, 1, [add("beans", 1)])
    expect confirm(sam, 0).text_at("error") == "unknown_version"
    expect confirm(sam, 3).text_at("error") == "unknown_version"
    expect confirm(sam, 1, "c").status() == 404

    _ = simulate(only: [], () => tasks.map_index(2, i => confirm([sam, cora][i], i + 1)))
    expect sam.get("/shelves/a/moves").int_at("from_version") == 2
    expect confirm(sam, 1).text_at("error") == "already_superseded"
  })
}

test "a coordinator takes back a mistaken confirmation, and nobody else can" {
  with_server(() => {
    (cora, ann, sam) = (open_shop(), member("ann", :volunteer), member("sam", :stocker))
    _ = send_edit(ann, 1, [add("rice", 1)])
    _ = confirm(sam, 2)
    _ = send_edit(ann, 2, [set_facings("rice", 3)])
    (plan, to_do) = (sam.get("/shelves/a"), sam.get("/shelves/a/moves"))
    expect to_do.int_at("from_version") == 2 and to_do.int_at("to_version") == 3
    expect confirm(sam, 3).status() == 200

    expect confirm(cora, 2).text_at("error") == "already_superseded"
    expect confirm(cora, 2, correction: true).status() == 200
    expect confirm(sam, 3, correction: false).status() == 200
    expect confirm(cora, 2, correction: false).text_at("error") == "already_superseded"
    for who in [sam, ann] {
      for version in [2, 3, 9] {
        expect confirm(who, version, correction: true).status() == 403
      }
    }

    expect confirm(cora, 2, correction: true).int_at("version") == 2
    for _ in 0..2 {
      expect sam.get("/shelves/a").body == plan.body
      expect sam.get("/shelves/a/moves").body == to_do.body
      expect sam.get("/shelves").json_at("items.0.needs_reset") == "true"
      kill()
      start([])
    }

    unknown = confirm(cora, 9, correction: true)
    expect unknown.status() == 409 and unknown.text_at("error") == "unknown_version"
    expect confirm(cora, 1, correction: true).status() == 200
    expect sam.get("/shelves/a/moves").body
      == `{"from_version":1,"to_version":3,"steps":[{"type":"put_on","product":"rice","facings":3,"left_mm":0,"packages_deep":4}]}`
    expect confirm(sam, 2).status() == 200
  })
}

test "a confirmation that races with a correction counts just if it comes after it" {
  with_server(() => {
    (cora, sam) = (open_shop(), member("sam", :stocker))
    for base in [1, 2] { _ = send_edit(cora, base, [add("rice", base)]) }
    _ = confirm(sam, 3)
    statuses = simulate(
      only: [],
      () => tasks.map_index(2, i => confirm([cora, sam][i], i + 1, correction: i == 0).status()),
    )
    confirmed = sam.get("/shelves/a/moves").int_at("from_version")
    expect (statuses, confirmed) is ([200, 200], 2) | ([200, 409], 1)
  })
}

test "a product that only waited has no stock to carry" {
  with_server(() => {
    (cora, ann) = crowd_out_salt()
    sam = member("sam", :stocker)
    _ = confirm(sam, 2)
    _ = send_edit(ann, 2, [transfer("salt", "c")])
    expect approve_transfer(cora, "salt", 3, 1).json_at("revision.layout.waiting") == "[]"
    expect steps_of(sam, "c") == "put_on salt 2"
    expect sam.get("/products/salt/shelves").json_at("listed") == `[{"shelf":"c","facings":2}]`
    expect room(sam, "salt") == "b d e"
  })
}

test "stock isn't sent to another shelf once its product is listed again, or then removed" {
  with_server(() => {
    (cora, ann, sam) = (open_shop(), member("ann", :volunteer), member("sam", :stocker))
    _ = send_edit(ann, 1, [add("beans", 3), transfer("beans", "b")])
    _ = confirm(sam, 2)
    _ = approve_transfer(cora, "beans", 2, 1)
    expect steps_of(sam) == "take_off beans 3 to b"
    _ = send_edit(ann, 3, [add("beans", 1), remove("beans")])
    expect steps_of(sam) == "take_off beans 2"
    _ = decide(cora, "beans", 4, true)
    expect steps_of(sam) == "take_off beans 3"

    // The destination goes by what the source had at approval.
    _ = confirm(sam, 5)
    expect steps_of(sam, "b") == "put_on beans 3 from a"
  })
}

test "stock doesn't follow a product through two transfers" {
  with_server(() => {
    (cora, ann, sam) = (open_shop(), member("ann", :volunteer), member("sam", :stocker))
    _ = put_shelf(cora, "c", sized(400))
    _ = send_edit(ann, 1, [add("beans", 2)])
    _ = confirm(sam, 2)
    _ = send_edit(ann, 2, [transfer("beans", "b")])
    _ = approve_transfer(cora, "beans", 3, 1)
    expect steps_of(sam) == "take_off beans 2 to b"

    _ = send_edit(ann, 2, [transfer("beans", "c")], "b")
    _ = approve_transfer(cora, "beans", 3, 1, "b")
    expect ["a", "b", "c"].map(shelf => steps_of(sam, shelf))
      == ["take_off beans 2", "", "put_on beans 2"]
  })
}

test "stock is sent to a transfer's destination just while that lists the product" {
  with_server(() => {
    (cora, ann, sam) = (open_shop(), member("ann", :volunteer), member("sam", :stocker))
    _ = send_edit(ann, 1, [add("beans", 2), transfer("beans", "b")])
    _ = confirm(sam, 2)
    _ = approve_transfer(cora, "beans", 2, 1)
    _ = send_edit(ann, 2, [remove("beans")], "b")
    expect steps_of(sam) == "take_off beans 2 to b"
    _ = decide(cora, "beans", 3, true, "b")
    expect steps_of(sam) == "take_off beans 2"

    // They're listed there again, though they only wait.
    _ = put_shelf(cora, "b", sized(400, height_mm: 50))
    _ = send_edit(ann, 5, [add("beans", 1)], "b")
    expect planned(sam, "b") == "" and steps_of(sam) == "take_off beans 2 to b"
  })
}

test "a coordinator says how long a product keeps, and it's shown until it's cleared" {
  with_server(() => {
    (cora, ann) = (open_shop(), member("ann", :volunteer))
    _ = put_product(cora, "milk", cube("milk"))
    plain = ann.get("/products/milk").json_at("product")
    expect not plain.contains("fresh_days")
    for days in ["0", "3651", "1.5", "-1", `"3"`, "true"] {
      whole = plain.replace("}", ",\"fresh_days\":{days}}")
      for reply in [
        cora.patch("/products/milk", "\{\"fresh_days\":{days}}"),
        cora.put("/products/milk", whole),
      ] {
        expect reply.status() == 400 and reply.text_at("field") == "fresh_days"
      }
    }

    expect ann.patch("/products/milk", `{"fresh_days":3}`).status() == 403
    expect cora.patch("/products/milk", `{"fresh_days":3650}`).status() == 200
    expect cora.patch("/products/milk", `{"name":"Milk"}`).int_at("product.fresh_days") == 3650
    expect ann.get("/products").int_at("items.2.product.fresh_days") == 3650
    for cleared in [plain, plain.replace("}", `,"fresh_days":null}`)] {
      expect cora.put("/products/milk", cleared).status() == 200
      expect ann.get("/products/milk").json_at("product") == plain
      _ = cora.put("/products/milk", plain.replace("}", `,"fresh_days":1}`))
      expect ann.get("/products/milk").int_at("product.fresh_days") == 1
    }
  })
}

test "a product gets what sells while it's fresh, and its request is met if sales pick up" {
  with_server(() => {
    (cora, ann) = (open_shop(), member("ann", :volunteer))
    _ = put_product(cora, "milk", cube("milk", fresh_days: 3))
    sam = member("sam", :stocker)
    report = send_edit(ann, 1, [add("milk", 5, "for the weekend")])
    expect report.int_at("version") == 2 and planned(ann) == "milk 3"
    expect ann.get("/shelves/a").int_at("used_width_mm") == 300
    expect report.json_at("revision.layout.trims")
      == `[{"product":"milk","requested":5,"facings":3,"days_of_stock":3.0,"fresh_days":3}]`
    asked = `[{"facings":5,"note":"for the weekend","asked":{"by":"ann","version":2}}]`
    expect ann.get("/shelves/a").json_at("listings.0.requests") == asked

    _ = confirm(sam, 2)
    slower = cora.patch("/products/milk", `{"weekly_sales":27}`)
    expect slower.status() == 200 and slower.int_at("shelves.0.version") == 3
    expect trims_of(ann)
      == `[{"product":"milk","requested":5,"facings":2,"days_of_stock":2.0,"fresh_days":3}]`
    expect planned(ann) == "milk 2" and steps_of(sam) == "take_off milk 1"

    kill()
    start([])
    expect ann.get("/products/milk").int_at("product.fresh_days") == 3
    expect ann.get("/shelves/a/versions/2").body == report.body
    expect cora.patch("/products/milk", `{"weekly_sales":56}`).int_at("shelves.0.version") == 4
    expect planned(ann) == "milk 5" and trims_of(ann) == "[]"
    expect ann.get("/shelves/a").json_at("listings.0.requests") == asked
  })
}

test "others get the room that a fresh product leaves, until its fresh_days are cleared" {
  with_server(() => {
    (cora, ann) = (open_shop(), member("ann", :volunteer))
    _ = put_product(cora, "milk", cube("milk", fresh_days: 2))
    _ = put_product(cora, "rice", cube("rice", weekly_sales: 7))
    report = send_edit(ann, 1, [add("milk", 5), add("rice", 5)])
    expect report.int_at("version") == 2 and planned(ann) == "milk 2, rice 4"
    expect trims_of(ann)
      == `[{"product":"milk","requested":5,"facings":2,"days_of_stock":2.0,"fresh_days":2},{"product":"rice","requested":5,"facings":4,"days_of_stock":16.0}]`

    expect cora.patch("/products/milk", `{"fresh_days":null}`).int_at("shelves.0.version") == 3
    expect planned(ann) == "milk 5, rice 1"
    expect not ann.get("/products/milk").contains("fresh_days")
    expect ann.get("/shelves/a/versions/2").body == report.body
  })
}

test "days of stock are compared with fresh_days exactly, and not as they're shown" {
  with_server(() => {
    (cora, ann) = (open_shop(), member("ann", :volunteer))
    _ = put_product(cora, "bread", cube("bread", weekly_sales: 139, fresh_days: 1))
    _ = send_edit(ann, 1, [add("bread", 5)])
    expect trims_of(ann)
      == `[{"product":"bread","requested":5,"facings":4,"days_of_stock":0.8,"fresh_days":1}]`
    expect cora.patch("/products/bread", `{"weekly_sales":140}`).int_at("shelves.0.version") == 3
    expect planned(ann) == "bread 5" and trims_of(ann) == "[]"
  })
}

test "a fresh product that's transferred to a deeper shelf gets fewer facings" {
  with_server(() => {
    (cora, ann) = (open_shop(b: sized(depth_mm: 800)), member("ann", :volunteer))
    _ = put_product(cora, "milk", cube("milk", fresh_days: 4))
    _ = send_edit(ann, 1, [add("milk", 4)])
    expect planned(ann) == "milk 4"

    _ = send_edit(ann, 2, [transfer("milk", "b")])
    expect approve_transfer(cora, "milk", 3, 1).int_at("destination.version") == 2
    expect planned(ann, "b") == "milk 2" and standing(ann, 0, "b") == "ann 4"
    expect trims_of(ann, "b")
      == `[{"product":"milk","requested":4,"facings":2,"days_of_stock":4.0,"fresh_days":4}]`
  })
}

test "freshness never costs a product its minimum, its place or an offer of room" {
  with_server(() => {
    (cora, ann) = (open_shop(), member("ann", :volunteer))
    _ = put_product(cora, "milk", cube("milk", fresh_days: 1))
    _ = send_edit(ann, 1, [add("milk", 5)])
    expect cora.patch("/products/milk", `{"minimum_facings":3}`).status() == 200
    expect trims_of(ann)
      == `[{"product":"milk","requested":5,"facings":3,"days_of_stock":3.0,"fresh_days":1}]`
    expect cora.patch("/products/milk", `{"weekly_sales":0}`).status() == 200
    expect trims_of(ann)
      == `[{"product":"milk","requested":5,"facings":3,"days_of_stock":null,"fresh_days":1}]`

    expect room(ann, "milk") == "b"
    _ = send_edit(ann, 1, [add("milk", 1)], "b")
    expect planned(ann, "b") == "milk 3" and trims_of(ann, "b") == "[]"
  })
}

test "a trim shows fresh_days even if it was the width that ran out" {
  with_server(() => {
    (cora, ann) = (open_shop(), member("ann", :volunteer))
    _ = put_product(cora, "milk", cube("milk", fresh_days: 30))
    _ = send_edit(ann, 1, [add("milk", 7)])
    expect trims_of(ann)
      == `[{"product":"milk","requested":7,"facings":6,"days_of_stock":6.0,"fresh_days":30}]`
  })
}

test "a request that races with new fresh_days is held back whichever comes first" {
  with_server(() => {
    (cora, ann) = (open_shop(), member("ann", :volunteer))
    _ = put_product(cora, "milk", cube("milk"))
    statuses = simulate(only: [], () => tasks.map_index(2, i => if i == 0 {
      cora.patch("/products/milk", `{"fresh_days":2}`).status()
    } else {
      send_edit(ann, 1, [add("milk", 5)]).status()
    }))

    expect statuses == [200, 200]
    expect planned(ann) == "milk 2" and standing(ann, 0) == "ann 5"
  })
}

test "a minimum that won't sell while it's fresh is reported, though nothing is trimmed" {
  with_server(() => {
    (cora, ann) = (open_shop(), member("ann", :volunteer))
    _ = put_product(cora, "milk", cube("milk", fresh_days: 3))
    cream = cube("cream", weekly_sales: 7, minimum_facings: 3, fresh_days: 2)
    _ = put_product(cora, "cream", cream)
    report = send_edit(ann, 1, [add("cream", 1), add("milk", 3)])
    expect planned(ann) == "cream 3, milk 3" and trims_of(ann) == "[]"
    spoiling = `[{"product":"cream","facings":3,"days_of_stock":12.0,"fresh_days":2}]`
    expect report.json_at("revision.layout.spoiling") == spoiling
    expect ann.get("/shelves/a").json_at("layout.spoiling") == spoiling

    replanned = "shelves.0.revision.layout.spoiling"
    expect cora.patch("/products/cream", `{"weekly_sales":41}`).json_at(replanned)
      == spoiling.replace("12.0", "2.0")
    sold_in_time = cora.patch("/products/cream", `{"weekly_sales":42}`)
    expect sold_in_time.int_at("shelves.0.version") == 4 and not sold_in_time.contains("spoiling")
    expect cora.patch("/products/cream", `{"weekly_sales":0}`).json_at(replanned)
      == spoiling.replace("12.0", "null")

    kill()
    start([])
    expect ann.get("/shelves/a/versions/2").body == report.body
  })
}

test "stock is only fetched from a transfer's source while that doesn't list the product" {
  with_server(() => {
    (cora, ann, sam) = (open_shop(), member("ann", :volunteer), member("sam", :stocker))
    _ = send_edit(ann, 1, [add("beans", 2)])
    _ = confirm(sam, 2)
    _ = send_edit(ann, 2, [transfer("beans", "b")])
    _ = approve_transfer(cora, "beans", 3, 1)
    expect steps_of(sam, "b") == "put_on beans 2 from a"
    _ = send_edit(ann, 4, [add("beans", 2)])
    expect steps_of(sam) == "" and steps_of(sam, "b") == "put_on beans 2"

    // They're still listed while they only wait, until their removal is approved.
    _ = put_shelf(cora, "a", sized(400, height_mm: 50), displace: true)
    _ = send_edit(ann, 6, [remove("beans")])
    expect planned(sam) == "" and steps_of(sam, "b") == "put_on beans 2"
    _ = decide(cora, "beans", 7, true)
    expect steps_of(sam, "b") == "put_on beans 2 from a"
  })
}

// The next two tests find every route by themselves. This takes a shelf through each state that
// they should start from, with a person for each role.
fn set_up_shop(name: Str) -> Customer {
  cora = coordinator()
  (volunteer, stocker) =
    (member("{name}-volunteer", :volunteer), member("{name}-stocker", :stocker))
  newcomer = as_user("{name}-newcomer").with_login(enter("/join", "{name}-newcomer"))
  (shelf, beans, rice) = ("{name}-shelf", "{name}-beans", "{name}-rice")
  _ = put_shelf(cora, shelf, sized(300))
  for code in [beans, rice] { _ = put_product(cora, code, cube(code)) }
  _ = send_edit(volunteer, 1, [add(beans, 3), add(rice, 2), remove(beans), remove(rice)], shelf)
  _ = confirm(stocker, 2, shelf)
  _ = decide(cora, beans, 2, true, shelf)
  _ = cora.patch("/products/{rice}", `{"minimum_facings":2}`)
  _ = send_edit(volunteer, 2, [add(beans, 1)], shelf)
  _ = send_edit(volunteer, 3, [add(beans, 1), move(beans, none)], shelf)
  other = "{name}-other"
  _ = put_shelf(cora, other, sized(300))
  _ = send_edit(volunteer, 6, [transfer(beans, other)], shelf)
  _ = approve_transfer(cora, beans, 7, 1, shelf)

  var refused: List<(TestClient, Text)> = [
    (newcomer, "/* except /join /login /logout /healthz"),
    (stocker, "/shelves/:code/edits"),
  ]
  for routes in [
    "/members/*",
    "PUT PATCH /products/*",
    "PUT /shelves/*",
    "/shelves/:code/removals/*",
  ] {
    for who in [stocker, volunteer] { refused.push((who, routes)) }
  }

  Customer { people: [cora, volunteer, stocker, newcomer], refused }
}

test "each route refuses those whose role is too low" {
  set_time_limit(5m)
  access_test.run(with_server, set_up_shop, [:shared("/*")])
}

test "no sequence of requests breaks a rule, panics or gets a 500" (seed: request_search.Seed) {
  request_search.run(with_server, seed, set_up_shop)
}

// The proofs start from the values that a route passes, and end before its JSON. So the last two
// tests follow a co-op's day through the real routes, beside a plain account of what people were
// told.
type Item = beans | corn | rice
type Person = ann | bob | cora
type Few = Int where 1 <= it <= 4
type Keeps = Int where 1 <= it <= 12
type Behind = Int where 0 <= it <= 3  // how many versions someone has missed

type Action =
  | ask(Person, Behind, Item, Few)
  | ask_removal(Person, Behind, Item)
  | decide(Behind, Item, Bool)
  | set_minimum(Item, Few, may_displace: Bool)
  | set_fresh_days(Item, Keeps?)
  | set_width(Few, may_displace: Bool)
  | confirm(Person, Behind, is_correction: Bool)
  | restart

// `removals` has all who have asked for the product's removal since that was last decided.
data Wishes { requests: List<Request> = [], removals: List<Plea> = [] }

data Plea { note: Text, asked: Stamp }

const max_pleas = 11  // the one that's pending, and ten more

const daily_sales: Map<Text, Int> = Map.of_pairs([("beans", 1), ("corn", 2), ("rice", 10)])

data Account {
  version: Int = 1,
  width_mm: Int = 600,
  minimums: Map<Text, Int> = Map(),
  fresh_days: Map<Text, Int> = Map(),
  listed: Map<Text, Wishes> = Map(),
  removed_in: Map<Text, Int> = Map(),
  made_from: Map<Int, Int> = Map(),  // each request's base_version, by the version that it made
  planned: List<Placement> = [],
  history: Map<Int, List<Placement>> = Map.of_pairs([(1, [])]),  // what each version planned
  confirmed: Int = 0,
}

fn Account.next_stamp(edit self, name: Str) -> Stamp {
  @version += 1
  Stamp { by: name, version: @version }
}

// Whether all that's on the shelf could stay, with these minimums and this width.
fn Account.has_room(self, minimums: Map<Text, Int>, width_mm: Int) -> Bool {
  @planned.sum(placement => (minimums.get(placement.product) else 1) * 100) <= width_mm
}

// The most facings that sell while they're fresh, if the product goes off. Each has four packages.
fn Account.fresh_facings(self, code: Str) -> Int? {
  (try @fresh_days.get(code)) * daily_sales[code] / 4
}

// The facings that a listed product would get on an endless shelf.
fn Account.most_facings(self, code: Str) -> Int {
  var most = @listed[code].requests.map(request => Int(request.facings)).max() else panic("asked")
  if @fresh_facings(code) is some(fresh) { most = min(most, fresh) }
  max(most, @minimums.get(code) else 1)
}

// `people` has a client for each Person.
fn Account.act(edit self, people: [TestClient], action: Action) {
  cora = people[Int(Person.cora)]
  match action {
    :ask(person, behind, item, facings) => {
      base = max(@version - behind, 0)
      report = send_edit(people[Int(person)], base, [add(item.name, facings)])
      expect report.status() == 200
      asked = @next_stamp(person.name)
      is_too_late = not @listed.has(item.name) and base < (@removed_in.get(item.name) else 0)
      expect is_too_late == (conflicts(report) == "0 removed")
      if is_too_late { return }
      edit wishes = @listed.get_or_insert(item.name, Wishes {})
      wishes.requests.retain(request => if request.asked.by == person.name {
        @made_from[request.asked.version] > base
      } else {
        request.asked.version > base
      })

      @made_from[asked.version] = base
      wishes.requests.push(Request { facings, note: "", asked })
    }
    :ask_removal(person, behind, item) => {
      (base, note) = (max(@version - behind, 0), "after {@version}")
      status = send_edit(people[Int(person)], base, [remove(item.name, note)]).status()
      expect status == if @listed.get(item.name)?.removals.size == max_pleas { 409 } else { 200 }
      if status != 200 { return }
      asked = @next_stamp(person.name)
      if edit @listed.get(item.name) is some(wishes) { wishes.removals.push(Plea { note, asked }) }
    }
    :decide(behind, item, approve) => {
      base = max(@version - behind, 0)
      status = decide(cora, item.name, base, approve).status()
      wishes = copy (@listed.get(item.name) else Wishes {})
      Wishes { requests, removals } = wishes
      has_news = removals.any(plea => plea.asked.version > base)
        or (approve and requests.any(request => request.asked.version > base))
      expect status == if removals.is_empty() { 404 } else if has_news { 409 } else { 200 }
      if status != 200 { return }
      @version += 1
      if approve {
        _ = @listed.swap_remove(item.name)
        @removed_in[item.name] = @version
      } else {
        @listed[item.name] = Wishes { requests }
      }
    }
    :set_minimum(item, minimum, may_displace) => {
      body = json.object().put("minimum_facings", minimum).finish()
      status = cora.patch("/products/{item.name}?displace={may_displace}", body).status()
      var minimums = copy @minimums
      minimums[item.name] = minimum
      expect status == if may_displace or @has_room(minimums, @width_mm) { 200 } else { 409 }
      if status != 200 { return }
      if @listed.has(item.name) and minimum != (@minimums.get(item.name) else 1) { @version += 1 }
      @minimums = minimums
    }
    :set_fresh_days(item, days) => {
      expect cora.patch("/products/{item.name}", "\{\"fresh_days\":{json.encode(days)}}").status()
        == 200
      if @listed.has(item.name) and days != @fresh_days.get(item.name) { @version += 1 }
      if days is some(new) {
        @fresh_days[item.name] = new
      } else {
        _ = @fresh_days.swap_remove(item.name)
      }
    }
    :set_width(few, may_displace) => {
      width_mm = few * 200 - 100
      status = put_shelf(cora, "a", sized(width_mm), displace: may_displace).status()
      expect status == if may_displace or @has_room(@minimums, width_mm) { 200 } else { 409 }
      if status != 200 { return }
      @width_mm = width_mm
      @version += 1
    }
    :confirm(person, behind, is_correction) => {
      version = max(@version - behind, 1)
      client = people[Int(person)]
      reply = if is_correction {
        confirm(client, version, correction: true)
      } else {
        confirm(client, version)
      }

      if is_correction {
        expect reply.status() == if person is :cora { 200 } else { 403 }
      } else {
        expect reply.status() == if version >= @confirmed { 200 } else { 409 }
      }

      if reply.status() == 200 { @confirmed = version }
    }
    :restart => {
      kill()
      start([])
    }
  }
}

data ShownListing is json.Json {
  product: Text,
  requests: List<Request>,
  pending_removal: ShownRemoval?,
}

data ShownRemoval { note: Text, asked: Stamp, also_asked: List<Plea> = [] }

// All that a coordinator is shown before deciding whether the product leaves, oldest first.
fn ShownListing.pleas(self) -> List<Plea> {
  ShownRemoval { note, asked, also_asked } = @pending_removal else return []
  [Plea { note, asked }] + also_asked
}

fn Account.compare(edit self, reader: TestClient) {
  shelf = reader.get("/shelves/a")
  expect shelf.int_at("version") == @version
  expect @listed == Map.of(
    json.decode<List<ShownListing>>(shelf.json_at("listings")),
    shown => (shown.product, Wishes { requests: shown.requests, removals: shown.pleas() }),
  )

  Layout { arrangement, trims, waiting, spoiling } = json.decode<Layout>(shelf.json_at("layout"))
  free_mm = @width_mm - arrangement.sum(placement => placement.facings * 100)
  expect free_mm >= 0
  expect arrangement.size + waiting.size == @listed.size
  for code, wishes in @listed {
    if arrangement.first_where(placement => placement.product == code) is some(placement) {
      expect placement.facings >= (@minimums.get(code) else 1)
      most = @most_facings(code)
      expect placement.facings == most or (placement.facings < most and free_mm < 100)
      expect trims.any(trim => trim.product == code)
        == wishes.requests.any(request => request.facings > placement.facings)
    } else {
      expect waiting.any(entry => entry.product == code and entry.requests == wishes.requests)
    }
  }

  for trim in trims {
    expect (trim.fresh_days else none) == @fresh_days.get(trim.product)
  }

  overstocked = arrangement.filter(
    placement => @fresh_facings(placement.product) is some(fresh) and placement.facings > fresh
  )
  expect spoiling.map(entry => entry.product) == overstocked.map(placement => placement.product)

  if arrangement != @planned {
    displaced =
      waiting.map(entry => entry.product).filter(code => @planned.any(was => was.product == code))
    report = reader.get("/shelves/a/versions/{@version}")
    expect json.decode<List<Code>>(report.json_at("revision.displaced")).sorted()
      == displaced.sorted()
  }

  @planned = arrangement
  @history[@version] = arrangement
  on_shelf = @history.get(@confirmed) else []
  expect reader.get("/shelves/a/moves").json_at("steps")
    == json.encode(moves.steps(on_shelf, @planned))
  expect reader.get("/shelves").json_at("items.0.needs_reset") == "{on_shelf != @planned}"
}

type Actions = List<Action> where it.size <= 24

test "whatever people do, the shelf shows their requests and reports what they didn't get" (
  actions: Actions,
) {
  set_time_limit(120s)
  with_server(() => {
    people = [member("ann", :volunteer), member("bob", :volunteer), open_shop()]
    for (code, family) in [("beans", "tins"), ("corn", "tins"), ("rice", "grains")] {
      _ = put_product(people[2], code, cube(family, weekly_sales: daily_sales[code] * 7))
    }

    // Every run begins with a full shelf, a pending removal and an approved one, so that short ones
    // have effects.
    opening: List<Action> = [
      :ask(:ann, 0, :beans, 4),
      :ask(:bob, 0, :rice, 3),
      :ask_removal(:bob, 0, :beans),
      :ask(:ann, 0, :corn, 1),
      :ask_removal(:ann, 0, :corn),
      :decide(0, :corn, true),
    ]
    var account = Account {}
    for action in opening + actions {
      account.act(people, action)
      account.compare(people[0])
    }
  })
}

// This day is one of transfers, among shelves that have room for three facings, two and one.
type Place = a | b | c
type Good = oat | soy | tea

type Errand =
  | ask(Place, Good, Person, Behind, Few)
  | ask_removal(Place, Good, Person)
  | ask_transfer(Place, Good, to: Place, with_family: Bool)
  | decide(Place, Behind, to_behind: Behind, decline: Bool)
  | confirm(Place, Behind)

data Leaving { pleas: List<Plea>, to: Place? = none, with_family: Bool = false }
data Entry { requests: List<Request> = [], leaving: Leaving? = none, carried: (Place, Int)? = none }

// A plain account of one shelf. It takes the server's word for which products have facings.
data Ledger {
  version: Int = 1,
  listed: Map<Text, Entry> = Map(),
  left: Map<Text, (Int, Place?)> = Map(),  // when each product last left, and for where
  placed: Map<Int, List<Text>> = Map.of_pairs([(0, []), (1, [])]),  // by version
  confirmed: Int = 0,
}

// Returns the refusal, or else makes the transfer and returns "".
fn transfer_plainly(
  edit from: Ledger,
  edit to: Ledger,
  places: (Place, Place),
  movers: [Text],
  to_base: Int,
) -> Text {
  if movers.count(code => from.listed[code].leaving is not none) > 1 { return "already_pending" }
  if movers.any(code => to.listed.has(code)) { return "already_listed" }
  if movers.any(code => to.left.get(code) is some((version, _)) and version > to_base) {
    return "removed"
  }

  if to.placed[to.version].size + movers.size > 3 - Int(places.1) { return "no_room" }
  from.version += 1
  to.version += 1
  for code in movers {
    to.listed[code] = Entry {
      requests: from.listed[code].requests.map(request => Request {
        ..request,
        asked: Stamp { by: request.asked.by, version: to.version },
        base_version: to.version,
      }),
      carried: if from.placed[from.confirmed].has(code) { (places.0, to.version) } else { none },
    }

    _ = from.listed.swap_remove(code)
    from.left[code] = (from.version, places.1)
  }

  ""
}

// The same, for any decision.
fn decide_plainly(
  edit ledgers: List<Ledger>,
  place: Place,
  code: Str,
  base: Int,
  to_base: Int,
  approve: Bool,
) -> Text {
  ledger = copy ledgers[Int(place)]
  Leaving { pleas, to, with_family } = ledger.listed[code].leaving else panic("it's pending")
  movers = ledger.listed.keys()
    .filter(other => other == code or (with_family and other != "tea" and code != "tea"))
  requests = movers.flat_map(mover => ledger.listed[mover].requests)
  if pleas.any(plea => plea.asked.version > base)
      or (approve and requests.any(request => request.asked.version > base)) {
    return "unseen_request"
  }

  if approve and to is some(other) {
    return ledgers.edit_two(Int(place), Int(other), (source, destination) => {
      transfer_plainly(edit source, edit destination, (place, other), movers, to_base)
    })
  }

  edit shelf = ledgers[Int(place)]
  shelf.version += 1
  shelf.listed[code].leaving = none
  if approve {
    _ = shelf.listed.swap_remove(code)
    shelf.left[code] = (shelf.version, none)
  }

  ""
}

// Every removal is kept, but a transfer is only if nothing was pending.
fn Ledger.ask_to_leave(edit self, code: Str, new: Leaving) {
  edit entry = @listed.get(code) else return
  if edit entry.leaving is some(pending) {
    if new.to is none { pending.pleas += new.pleas }
  } else {
    entry.leaving = new
  }
}

fn Ledger.next_plea(edit self, person: Person, note: Str) -> Plea {
  @version += 1
  Plea { note, asked: Stamp { by: person.name, version: @version } }
}

fn run_errand(edit ledgers: List<Ledger>, people: [TestClient], errand: Errand) {
  (ann, cora) = (people[Int(Person.ann)], people[Int(Person.cora)])
  match errand {
    :ask(place, good, person, behind, facings) => {
      edit ledger = ledgers[Int(place)]
      (base, note) = (max(ledger.version - behind, 0), "{place.name}{ledger.version}")
      _ = send_edit(people[Int(person)], base, [add(good.name, facings, note)], place.name)
      ledger.version += 1
      if not ledger.listed.has(good.name) and base < (ledger.left.get(good.name)?.0 else 0) {
        return
      }

      edit requests = ledger.listed.get_or_insert(good.name, Entry {}).requests
      requests.retain(request => if request.asked.by == person.name {
        request.base_version is some(made_from) and made_from > base
      } else {
        request.asked.version > base
      })

      asked = Stamp { by: person.name, version: ledger.version }
      requests.push(Request { facings, note, asked, base_version: base })
    }
    :ask_removal(place, good, person) => {
      edit ledger = ledgers[Int(place)]
      note = "{place.name}{ledger.version}"
      status = send_edit(people[Int(person)], 1, [remove(good.name, note)], place.name).status()
      is_full = ledger.listed.get(good.name)?.leaving?.pleas.size == max_pleas
      expect status == if is_full { 409 } else { 200 }
      if is_full { return }
      plea = ledger.next_plea(person, note)
      ledger.ask_to_leave(good.name, Leaving { pleas: [plea] })
    }
    :ask_transfer(place, good, to, with_family) => {
      _ = send_edit(ann, 1, [transfer(good.name, to.name, with_family)], place.name)
      edit ledger = ledgers[Int(place)]
      plea = ledger.next_plea(:ann, "")
      if to != place {
        ledger.ask_to_leave(good.name, Leaving { pleas: [plea], to, with_family })
      }
    }
    :decide(place, behind, to_behind, decline) => {
      ledger = copy ledgers[Int(place)]
      code = copy ledger.listed.keys().first_where(key => ledger.listed[key].leaving is not none)
        else return
      to = ledger.listed[code].leaving?.to else place
      (base, to_base) =
        (max(ledger.version - behind, 0), max(ledgers[Int(to)].version - to_behind, 0))
      reply = if decline {
        decide(cora, code, base, false, place.name)
      } else {
        approve_transfer(cora, code, base, to_base, place.name)
      }

      expect decide_plainly(edit ledgers, place, code, base, to_base, not decline)
        == if reply.status() == 200 { "" } else { reply.text_at("error") }
    }
    :confirm(place, behind) => {
      edit ledger = ledgers[Int(place)]
      ledger.confirmed = max(ledger.version - behind, 1)
      expect confirm(cora, ledger.confirmed, place.name, correction: true).status() == 200
    }
  }
}

// `listed_on` has the products that each Place lists.
fn Ledger.compare(edit self, reader: TestClient, place: Place, listed_on: [List<Text>]) {
  shelf = reader.get("/shelves/{place.name}")
  expect shelf.int_at("version") == @version and shelf.int_at("listings.size") == @listed.size
  for shown in json.decode<List<ShownListing>>(shelf.json_at("listings")) {
    entry = @listed[shown.product]
    expect json.encode(shown.requests) == json.encode(entry.requests)
    expect shown.pleas() == (entry.leaving?.pleas else [])
  }

  arrangement = json.decode<List<Placement>>(shelf.json_at("layout.arrangement"))
  @placed[@version] = arrangement.map(placement => Text(placement.product))
  for step in json.decode<List<ShownStep>>(
    reader.get("/shelves/{place.name}/moves").json_at("steps")
  ) {
    var to: Text? = none, from: Text? = none
    if step.kind == "take_off"
        and not @listed.has(step.product)
        and @left[step.product].1 is some(other)
        and listed_on[Int(other)].has(step.product) {
      to = other.name
    }

    if step.kind == "put_on"
        and @listed[step.product].carried is some((other, version))
        and version > @confirmed
        and not listed_on[Int(other)].has(step.product) {
      from = other.name
    }

    expect (step.to_shelf, step.from_shelf) == (to, from)
  }
}

type Errands = List<Errand> where it.size <= 24

test "transfers leave the same shelves, refusals and stock to carry as a plain account does" (
  errands: Errands,
) {
  set_time_limit(120s)
  with_server(() => {
    people = [member("ann", :volunteer), member("bob", :volunteer), coordinator()]
    for place in Place.all {
      _ = put_shelf(people[2], place.name, sized(300 - 100 * Int(place)))
    }

    for good in Good.all {
      _ = put_product(people[2], good.name, cube(if good is :tea { "tea" } else { "milk" }))
    }

    // Every run begins with stock on two shelves, and a transfer pending from each.
    opening: List<Errand> = [
      :ask(:a, :oat, :ann, 0, 2),
      :ask(:a, :soy, :bob, 0, 1),
      :ask(:c, :tea, :bob, 0, 1),
      :confirm(:a, 0),
      :confirm(:c, 0),
      :ask_transfer(:a, :oat, :b, true),
      :ask_transfer(:c, :tea, :b, false),
    ]
    var ledgers = List.filled(3, Ledger {})
    for errand in opening + errands {
      run_errand(edit ledgers, people, errand)
      listed_on = ledgers.map(ledger => ledger.listed.keys())
      for place in Place.all { ledgers[Int(place)].compare(people[0], place, listed_on) }
    }
  })
}
