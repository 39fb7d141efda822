// A generated day of transfers among three shelves, compared with a plain account of it.
import json
import server/scenarios { TestClient }
import ../layout { Placement }
import ../main { with_server }
import ../requests { Request, Stamp }
import ./day_terms { Behind, Few, Person, Plea, ShownListing, max_pleas }
import ./shop {
  ShownStep, add, approve_transfer, confirm, coordinator, cube, decide, member, put_product,
  put_shelf, remove, send_edit, sized, transfer,
}

with scenarios

// The shelves have room for three facings, two and one.
type Place = a | b | c
type Good = oat | soy | tea

type Errand =
  | ask(Place, Good, Person, Behind, Few)
  | ask_removal(Place, Good, Person)
  | ask_transfer(Place, Good, to: Place, with_family: Bool)
  | decide(Place, Behind, to_behind: Behind, decline: Bool)
  | confirm(Place, Behind)

data Leaving { pleas: List<Plea>, to: Place? = none, with_family: Bool = false }
data Entry { requests: List<Request> = [], leaving: Leaving? = none, carried: (Place, Int)? = none }

// A plain account of one shelf. It takes the server's word for which products have facings.
data Ledger {
  version: Int = 1,
  listed: Map<Text, Entry> = Map(),
  left: Map<Text, (Int, Place?)> = Map(),  // when each product last left, and for where
  placed: Map<Int, List<Text>> = Map.of_pairs([(0, []), (1, [])]),  // by version
  confirmed: Int = 0,
}

// Returns the refusal, or else makes the transfer and returns "".
fn transfer_plainly(
  edit from: Ledger,
  edit to: Ledger,
  places: (Place, Place),
  movers: [Text],
  to_base: Int,
) -> Text {
  if movers.count(code => from.listed[code].leaving is not none) > 1 { return "already_pending" }
  if movers.any(code => to.listed.has(code)) { return "already_listed" }
  if movers.any(code => to.left.get(code) is some((version, _)) and version > to_base) {
    return "removed"
  }

  if to.placed[to.version].size + movers.size > 3 - Int(places.1) { return "no_room" }
  from.version += 1
  to.version += 1
  for code in movers {
    to.listed[code] = Entry {
      requests: from.listed[code].requests.map(request => Request {
        ..request,
        asked: Stamp { by: request.asked.by, version: to.version },
        base_version: to.version,
      }),
      carried: if from.placed[from.confirmed].has(code) { (places.0, to.version) } else { none },
    }

    _ = from.listed.swap_remove(code)
    from.left[code] = (from.version, places.1)
  }

  ""
}

// The same, for any decision.
fn decide_plainly(
  edit ledgers: List<Ledger>,
  place: Place,
  code: Str,
  base: Int,
  to_base: Int,
  approve: Bool,
) -> Text {
  ledger = copy ledgers[Int(place)]
  Leaving { pleas, to, with_family } = ledger.listed[code].leaving else panic("it's pending")
  movers = ledger.listed.keys()
    .filter(other => other == code or (with_family and other != "tea" and code != "tea"))
  requests = movers.flat_map(mover => ledger.listed[mover].requests)
  if pleas.any(plea => plea.asked.version > base)
      or (approve and requests.any(request => request.asked.version > base)) {
    return "unseen_request"
  }

  if approve and to is some(other) {
    return ledgers.edit_two(Int(place), Int(other), (source, destination) => {
      transfer_plainly(edit source, edit destination, (place, other), movers, to_base)
    })
  }

  edit shelf = ledgers[Int(place)]
  shelf.version += 1
  shelf.listed[code].leaving = none
  if approve {
    _ = shelf.listed.swap_remove(code)
    shelf.left[code] = (shelf.version, none)
  }

  ""
}

// Every removal is kept, but a transfer is only if nothing was pending.
fn Ledger.ask_to_leave(edit self, code: Str, new: Leaving) {
  edit entry = @listed.get(code) else return
  if edit entry.leaving is some(pending) {
    if new.to is none { pending.pleas += new.pleas }
  } else {
    entry.leaving = new
  }
}

fn Ledger.next_plea(edit self, person: Person, note: Str) -> Plea {
  @version += 1
  Plea { note, asked: Stamp { by: person.name, version: @version } }
}

fn run_errand(edit ledgers: List<Ledger>, people: [TestClient], errand: Errand) {
  (ann, cora) = (people[Int(Person.ann)], people[Int(Person.cora)])
  match errand {
    :ask(place, good, person, behind, facings) => {
      edit ledger = ledgers[Int(place)]
      (base, note) = (max(ledger.version - behind, 0), "{place.name}{ledger.version}")
      _ = send_edit(people[Int(person)], base, [add(good.name, facings, note)], place.name)
      ledger.version += 1
      if not ledger.listed.has(good.name) and base < (ledger.left.get(good.name)?.0 else 0) {
        return
      }

      edit requests = ledger.listed.get_or_insert(good.name, Entry {}).requests
      requests.retain(request => if request.asked.by == person.name {
        request.base_version is some(made_from) and made_from > base
      } else {
        request.asked.version > base
      })

      asked = Stamp { by: person.name, version: ledger.version }
      requests.push(Request { facings, note, asked, base_version: base })
    }
    :ask_removal(place, good, person) => {
      edit ledger = ledgers[Int(place)]
      note = "{place.name}{ledger.version}"
      status = send_edit(people[Int(person)], 1, [remove(good.name, note)], place.name).status()
      is_full = ledger.listed.get(good.name)?.leaving?.pleas.size == max_pleas
      expect status == if is_full { 409 } else { 200 }
      if is_full { return }
      plea = ledger.next_plea(person, note)
      ledger.ask_to_leave(good.name, Leaving { pleas: [plea] })
    }
    :ask_transfer(place, good, to, with_family) => {
      _ = send_edit(ann, 1, [transfer(good.name, to.name, with_family)], place.name)
      edit ledger = ledgers[Int(place)]
      plea = ledger.next_plea(:ann, "")
      if to != place {
        ledger.ask_to_leave(good.name, Leaving { pleas: [plea], to, with_family })
      }
    }
    :decide(place, behind, to_behind, decline) => {
      ledger = copy ledgers[Int(place)]
      code = copy ledger.listed.keys().first_where(key => ledger.listed[key].leaving is not none)
        else return
      to = ledger.listed[code].leaving?.to else place
      (base, to_base) =
        (max(ledger.version - behind, 0), max(ledgers[Int(to)].version - to_behind, 0))
      reply = if decline {
        decide(cora, code, base, false, place.name)
      } else {
        approve_transfer(cora, code, base, to_base, place.name)
      }

      expect decide_plainly(edit ledgers, place, code, base, to_base, not decline)
        == if reply.status() == 200 { "" } else { reply.text_at("error") }
    }
    :confirm(place, behind) => {
      edit ledger = ledgers[Int(place)]
      ledger.confirmed = max(ledger.version - behind, 1)
      expect confirm(cora, ledger.confirmed, place.name, correction: true).status() == 200
    }
  }
}

// `listed_on` has the products that each Place lists.
fn Ledger.compare(edit self, reader: TestClient, place: Place, listed_on: [List<Text>]) {
  shelf = reader.get("/shelves/{place.name}")
  expect shelf.int_at("version") == @version and shelf.int_at("listings.size") == @listed.size
  for shown in json.decode<List<ShownListing>>(shelf.json_at("listings")) {
    entry = @listed[shown.product]
    expect json.encode(shown.requests) == json.encode(entry.requests)
    expect shown.pleas() == (entry.leaving?.pleas else [])
  }

  arrangement = json.decode<List<Placement>>(shelf.json_at("layout.arrangement"))
  @placed[@version] = arrangement.map(placement => Text(placement.product))
  for step in json.decode<List<ShownStep>>(
    reader.get("/shelves/{place.name}/moves").json_at("steps")
  ) {
    var to: Text? = none, from: Text? = none
    if step.kind == "take_off"
        and not @listed.has(step.product)
        and @left[step.product].1 is some(other)
        and listed_on[Int(other)].has(step.product) {
      to = other.name
    }

    if step.kind == "put_on"
        and @listed[step.product].carried is some((other, version))
        and version > @confirmed
        and not listed_on[Int(other)].has(step.product) {
      from = other.name
    }

    expect (step.to_shelf, step.from_shelf) == (to, from)
  }
}

type Errands = List<Errand> where it.size <= 24

test "transfers leave the same shelves, refusals and stock to carry as a plain account does" (
  errands: Errands,
) {
  set_time_limit(120s)
  with_server(() => {
    people = [member("ann", :volunteer), member("bob", :volunteer), coordinator()]
    for place in Place.all {
      _ = put_shelf(people[2], place.name, sized(300 - 100 * Int(place)))
    }

    for good in Good.all {
      _ = put_product(people[2], good.name, cube(if good is :tea { "tea" } else { "milk" }))
    }

    // Every run begins with stock on two shelves, and a transfer pending from each.
    opening: List<Errand> = [
      :ask(:a, :oat, :ann, 0, 2),
      :ask(:a, :soy, :bob, 0, 1),
      :ask(:c, :tea, :bob, 0, 1),
      :confirm(:a, 0),
      :confirm(:c, 0),
      :ask_transfer(:a, :oat, :b, true),
      :ask_transfer(:c, :tea, :b, false),
    ]
    var ledgers = List.filled(3, Ledger {})
    for errand in opening + errands {
      run_errand(edit ledgers, people, errand)
      listed_on = ledgers.map(ledger => ledger.listed.keys())
      for place in Place.all { ledgers[Int(place)].compare(people[0], place, listed_on) }
    }
  })
}
