// A generated day on one shelf, compared with a plain account of it.
import json
import server/scenarios { TestClient, kill, start }
import ../catalog { Code }
import ../layout { Layout, Placement }
import ../main { with_server }
import ../steps
import ../requests { Request, Stamp }
import ./day_terms { Behind, Few, Person, Plea, ShownListing, max_pleas }
import ./shop {
  add, confirm, conflicts, cube, decide, member, open_shop, put_product, put_shelf, remove,
  send_edit, sized,
}

with scenarios

type Item = beans | corn | rice
type Keeps = Int where 1 <= it <= 12

type Action =
  | ask(Person, Behind, Item, Few)
  | ask_removal(Person, Behind, Item)
  | decide(Behind, Item, Bool)
  | set_minimum(Item, Few, may_displace: Bool)
  | set_fresh_days(Item, Keeps?)
  | set_width(Few, may_displace: Bool)
  | confirm(Person, Behind, is_correction: Bool)
  | restart

// `removals` has all who have asked for the product's removal since that was last decided.
data Wishes { requests: List<Request> = [], removals: List<Plea> = [] }

const daily_sales: Map<Text, Int> = Map.of_pairs([("beans", 1), ("corn", 2), ("rice", 10)])

data Account {
  version: Int = 1,
  width_mm: Int = 600,
  minimums: Map<Text, Int> = Map(),
  fresh_days: Map<Text, Int> = Map(),
  listed: Map<Text, Wishes> = Map(),
  removed_in: Map<Text, Int> = Map(),
  made_from: Map<Int, Int> = Map(),  // each request's base_version, by the version that it made
  planned: List<Placement> = [],
  history: Map<Int, List<Placement>> = Map.of_pairs([(1, [])]),  // what each version planned
  confirmed: Int = 0,
}

fn Account.next_stamp(edit self, name: Str) -> Stamp {
  @version += 1
  Stamp { by: name, version: @version }
}

// Whether all that's on the shelf could stay, with these minimums and this width.
fn Account.has_room(self, minimums: Map<Text, Int>, width_mm: Int) -> Bool {
  @planned.sum(placement => (minimums.get(placement.product) else 1) * 100) <= width_mm
}

// The most facings that sell while they're fresh, if the product goes off. Each has four packages.
fn Account.fresh_facings(self, code: Str) -> Int? {
  (try @fresh_days.get(code)) * daily_sales[code] / 4
}

// The facings that a listed product would get on an endless shelf.
fn Account.most_facings(self, code: Str) -> Int {
  var most = @listed[code].requests.map(request => Int(request.facings)).max() else panic("asked")
  if @fresh_facings(code) is some(fresh) { most = min(most, fresh) }
  max(most, @minimums.get(code) else 1)
}

// `people` has a client for each Person.
fn Account.act(edit self, people: [TestClient], action: Action) {
  cora = people[Int(Person.cora)]
  match action {
    :ask(person, behind, item, facings) => {
      base = max(@version - behind, 0)
      report = send_edit(people[Int(person)], base, [add(item.name, facings)])
      expect report.status() == 200
      asked = @next_stamp(person.name)
      is_too_late = not @listed.has(item.name) and base < (@removed_in.get(item.name) else 0)
      expect is_too_late == (conflicts(report) == "0 removed")
      if is_too_late { return }
      edit wishes = @listed.get_or_insert(item.name, Wishes {})
      wishes.requests.retain(request => if request.asked.by == person.name {
        @made_from[request.asked.version] > base
      } else {
        request.asked.version > base
      })

      @made_from[asked.version] = base
      wishes.requests.push(Request { facings, note: "", asked })
    }
    :ask_removal(person, behind, item) => {
      (base, note) = (max(@version - behind, 0), "after {@version}")
      status = send_edit(people[Int(person)], base, [remove(item.name, note)]).status()
      expect status == if @listed.get(item.name)?.removals.size == max_pleas { 409 } else { 200 }
      if status != 200 { return }
      asked = @next_stamp(person.name)
      if edit @listed.get(item.name) is some(wishes) { wishes.removals.push(Plea { note, asked }) }
    }
    :decide(behind, item, approve) => {
      base = max(@version - behind, 0)
      status = decide(cora, item.name, base, approve).status()
      wishes = copy (@listed.get(item.name) else Wishes {})
      Wishes { requests, removals } = wishes
      has_news = removals.any(plea => plea.asked.version > base)
        or (approve and requests.any(request => request.asked.version > base))
      expect status == if removals.is_empty() { 404 } else if has_news { 409 } else { 200 }
      if status != 200 { return }
      @version += 1
      if approve {
        _ = @listed.swap_remove(item.name)
        @removed_in[item.name] = @version
      } else {
        @listed[item.name] = Wishes { requests }
      }
    }
    :set_minimum(item, minimum, may_displace) => {
      body = json.object().put("minimum_facings", minimum).finish()
      status = cora.patch("/products/{item.name}?displace={may_displace}", body).status()
      var minimums = copy @minimums
      minimums[item.name] = minimum
      expect status == if may_displace or @has_room(minimums, @width_mm) { 200 } else { 409 }
      if status != 200 { return }
      if @listed.has(item.name) and minimum != (@minimums.get(item.name) else 1) { @version += 1 }
      @minimums = minimums
    }
    :set_fresh_days(item, days) => {
      expect cora.patch("/products/{item.name}", "\{\"fresh_days\":{json.encode(days)}}").status()
        == 200
      if @listed.has(item.name) and days != @fresh_days.get(item.name) { @version += 1 }
      if days is some(new) {
        @fresh_days[item.name] = new
      } else {
        _ = @fresh_days.swap_remove(item.name)
      }
    }
    :set_width(few, may_displace) => {
      width_mm = few * 200 - 100
      status = put_shelf(cora, "a", sized(width_mm), displace: may_displace).status()
      expect status == if may_displace or @has_room(@minimums, width_mm) { 200 } else { 409 }
      if status != 200 { return }
      @width_mm = width_mm
      @version += 1
    }
    :confirm(person, behind, is_correction) => {
      version = max(@version - behind, 1)
      client = people[Int(person)]
      reply = if is_correction {
        confirm(client, version, correction: true)
      } else {
        confirm(client, version)
      }

      if is_correction {
        expect reply.status() == if person is :cora { 200 } else { 403 }
      } else {
        expect reply.status() == if version >= @confirmed { 200 } else { 409 }
      }

      if reply.status() == 200 { @confirmed = version }
    }
    :restart => {
      kill()
      start([])
    }
  }
}

fn Account.compare(edit self, reader: TestClient) {
  shelf = reader.get("/shelves/a")
  expect shelf.int_at("version") == @version
  expect @listed == Map.of(
    json.decode<List<ShownListing>>(shelf.json_at("listings")),
    shown => (shown.product, Wishes { requests: shown.requests, removals: shown.pleas() }),
  )

  Layout { arrangement, trims, waiting, spoiling } = json.decode<Layout>(shelf.json_at("layout"))
  free_mm = @width_mm - arrangement.sum(placement => placement.facings * 100)
  expect free_mm >= 0
  expect arrangement.size + waiting.size == @listed.size
  for code, wishes in @listed {
    if arrangement.first_where(placement => placement.product == code) is some(placement) {
      expect placement.facings >= (@minimums.get(code) else 1)
      most = @most_facings(code)
      expect placement.facings == most or (placement.facings < most and free_mm < 100)
      expect trims.any(trim => trim.product == code)
        == wishes.requests.any(request => request.facings > placement.facings)
    } else {
      expect waiting.any(entry => entry.product == code and entry.requests == wishes.requests)
    }
  }

  for trim in trims {
    expect (trim.fresh_days else none) == @fresh_days.get(trim.product)
  }

  overstocked = arrangement.filter(
    placement => @fresh_facings(placement.product) is some(fresh) and placement.facings > fresh
  )
  expect spoiling.map(entry => entry.product) == overstocked.map(placement => placement.product)

  if arrangement != @planned {
    displaced =
      waiting.map(entry => entry.product).filter(code => @planned.any(was => was.product == code))
    report = reader.get("/shelves/a/versions/{@version}")
    expect json.decode<List<Code>>(report.json_at("revision.displaced")).sorted()
      == displaced.sorted()
  }

  @planned = arrangement
  @history[@version] = arrangement
  on_shelf = @history.get(@confirmed) else []
  expect reader.get("/shelves/a/moves").json_at("steps")
    == json.encode(steps.between(on_shelf, @planned))
  expect reader.get("/shelves").json_at("items.0.needs_reset") == "{on_shelf != @planned}"
}

type Actions = List<Action> where it.size <= 24

test "whatever people do, the shelf shows their requests and reports what they didn't get" (
  actions: Actions,
) {
  set_time_limit(120s)
  with_server(() => {
    people = [member("ann", :volunteer), member("bob", :volunteer), open_shop()]
    for (code, family) in [("beans", "tins"), ("corn", "tins"), ("rice", "grains")] {
      _ = put_product(people[2], code, cube(family, weekly_sales: daily_sales[code] * 7))
    }

    // Every run begins with a full shelf, a pending removal and an approved one, so that short ones
    // have effects.
    opening: List<Action> = [
      :ask(:ann, 0, :beans, 4),
      :ask(:bob, 0, :rice, 3),
      :ask_removal(:bob, 0, :beans),
      :ask(:ann, 0, :corn, 1),
      :ask_removal(:ann, 0, :corn),
      :decide(0, :corn, true),
    ]
    var account = Account {}
    for action in opening + actions {
      account.act(people, action)
      account.compare(people[0])
    }
  })
}
