// Takes the built server to its quotas, and then kills it to see that nothing is lost.
//
// It runs in an empty folder, with the program's path in PROGRAM and its address in URL.
import exec
import json
import settings
import web

const shelf_count = 20                // for one product
const product_count = 200             // for one shelf
const rival_count = 10                // for one product on one shelf
const also_asked_count = 10           // for one pending removal
const longest_note = `"`.repeat(400)  // Each takes two bytes in JSON.
const password = "a long password"

fn start() -> exec.Child {
  program = settings.program("PROGRAM") else panic("PROGRAM isn't set")
  options = exec.Start {
    output: :pipe,
    env: [
      exec.Variable { name: "COORDINATOR_NAME", value: "cora" },
      exec.Variable { name: "COORDINATOR_PASSWORD", value: password },
    ],
    overrides: exec.any_environment(),
  }

  :started(server) = exec.start(program, options) else panic("the server didn't start")
  if Exec.stream(server, :output)?.next() is none { panic("the server didn't start") }
  server
}

fn send(client: web.Client, method: Str, path: Url, body: Str = "") -> json.Doc {
  began = Clock.monotonic()
  request = web.Request { method, body: :bytes("application/json", body.bytes), max_body: 1 << 27 }
  reply = client.request(path, request)
  took = Clock.monotonic() - began
  if took > 100ms {
    Console.print("{method} {Str(path)}: {reply.body.size} bytes in {took}")
  }

  json.parse(reply.body)
}

// Returns a client who is signed in, and their id.
fn enter(url: Url, path: Url, name: Str) -> (web.Client, Text) {
  var client = web.Client { site: web.site(url) }
  reply =
    send(client, "POST", path, json.object().put("name", name).put("password", password).finish())
  client.auth = web.bearer_from_secret(reply.at("token").text(), url)
  (client, reply.at("id").text())
}

// The longest code that's allowed.
fn code(number: Int) -> Text { number.zero_pad(40) }

// The longest name that's allowed, as JSON writes it.
fn volunteer_name(number: Int) -> Text { "{number}".pad_start(64, '"') }

// Those that sell 10 or more a week have `fresh_days`, which planning has to test for every facing
// but which hold none back.
fn product_body(number: Int, family: Int) -> Text {
  fresh_days: Int? = if number >= 10 { 3_650 } else { none }
  json.object()
    .put("name", "Product {number}")
    .put("family", code(family))
    .put("width_mm", 1)
    .put("height_mm", 100)
    .put("depth_mm", 7)
    .put("grams", 1)
    .put("weekly_sales", number)
    .put("minimum_facings", 1)
    .put("fresh_days", fresh_days)
    .finish()
}

fn shelf_body(height_mm: Int) -> Text {
  capacity = json.object()
    .put("width_mm", 9_900)
    .put("height_mm", height_mm)
    .put("depth_mm", 700)
    .put("max_grams", 10_000_000)
  json.object().put("name", "A shelf").object("capacity", capacity).finish()
}

fn edit_body(base_version: Int, changes: [Text]) -> Text {
  "\{\"base_version\":{base_version},\"changes\":[{changes.join(",")}]}"
}

fn add(number: Int) -> Text {
  json.object()
    .put("type", "add")
    .put("product", code(number))
    .put("facings", 50)
    .put("note", longest_note)
    .finish()
}

fn remove(number: Int) -> Text {
  json.object()
    .put("type", "remove")
    .put("product", code(number))
    .put("note", longest_note)
    .finish()
}

// Each of these takes half of the shelf past the other half.
fn move(number: Int) -> Text {
  json.object()
    .put("type", "move")
    .put("product", code(number % product_count))
    .put("after", code((number + 1) % product_count))
    .finish()
}

fn check(holds: Bool, what: Str) {
  if not holds { panic("expected that {what}") }
}

// Each change here conflicts, so on a shelf where everything waits, no report is larger.
fn check_retry(client: web.Client) {
  stray = json.object().put("type", "move").put("product", code(0)).put("after", "tea").finish()
  body = edit_body(1, List.filled(400, stray))
  request = web.Request {
    method: "POST",
    headers: [("idempotency-key", "largest")],
    body: :bytes("application/json", body.bytes),
  }

  first = client.request("/shelves/s0/edits", request)
  again = client.request("/shelves/s0/edits", request)
  check(again.body == first.body, "a retry gets the same report")
}

// The first product would fill every shelf by itself, so no refusal is larger.
fn check_refusal(client: web.Client) {
  body = `{"width_mm":9900}`
  request = web.Request { method: "PATCH", body: :bytes("application/json", body.bytes) }
  :response(refusal) = client.send("/products/{code(0)}", request) else panic("no reply came")
  losses = json.parse(refusal.body)
    .at("displaced")
    .items()
    .map(loss => loss.at("products").items().count())
  check(
    losses == List.filled(shelf_count, product_count - 1),
    "a refusal names all that it would displace",
  )
}

// A facing has 100 packages, so at 100 a week it lasts a week.
fn check_freshness(cora: web.Client) {
  saved = send(cora, "PATCH", "/products/{code(100)}", `{"fresh_days":20}`)
  facings = send(cora, "GET", "/products/{code(100)}/shelves")
    .at("listed")
    .items()
    .map(listed => listed.at("facings").int())
  check(saved.at("shelves").items().count() == shelf_count, "each shelf is planned for freshness")
  check(facings == List.filled(shelf_count, 2), "each shelf has what sells while it's fresh")
}

// Every product on this shelf has more out than sells in the day that it keeps.
fn check_spoiling(cora: web.Client) {
  first = 2 * product_count
  for i in first..first + product_count {
    _ = send(cora, "PUT", "/products/{code(i)}", product_body(i, 0))
    _ = send(cora, "PATCH", "/products/{code(i)}", `{"fresh_days":1}`)
  }

  _ = send(cora, "PUT", "/shelves/dairy", shelf_body(100))
  additions = edit_body(1, List.filled_by(product_count, i => add(first + i)))
  report = send(cora, "POST", "/shelves/dairy/edits", additions)
  spoiling = report.at("revision").at("layout").at("spoiling").items().count()
  check(spoiling == product_count, "all that will spoil is reported")
}

// Asks for the removal of everything on one shelf, as often as that's kept, and declines one.
fn check_removals(cora: web.Client, volunteer: web.Client) {
  removals = edit_body(1, List.filled_by(product_count, remove))
  for _ in 0..=also_asked_count { _ = send(volunteer, "POST", "/shelves/s0/edits", removals) }
  shelf = send(cora, "GET", "/shelves/s0")
  kept = shelf.at("listings")
    .items()
    .map(listing => listing.at("pending_removal").at("also_asked").items().count())
  check(kept == List.filled(product_count, also_asked_count), "every removal is kept")

  decline = json.object().put("approve", false).put("base_version", shelf.at("version").int())
  _ = send(cora, "POST", "/shelves/s0/removals/{code(0)}", decline.finish())
}

// Asks for a transfer and approves it, and then sends the approval again.
fn transfer(cora: web.Client, product: Str, from: Str, to: Str, with_family: Bool) -> json.Doc {
  change = json.object()
    .put("type", "transfer")
    .put("product", product)
    .put("to", to)
    .put("with_family", with_family)
    .finish()
  version = send(cora, "POST", "/shelves/{from}/edits", edit_body(1, [change])).at("version").int()
  body = json.object()
    .put("approve", true)
    .put("base_version", version)
    .put("to_base_version", 1)
    .finish()
  request = web.Request {
    method: "POST",
    headers: [("idempotency-key", "transfer-{from}")],
    body: :bytes("application/json", body.bytes),
  }

  began = Clock.monotonic()
  first = cora.request("/shelves/{from}/removals/{product}", request)
  Console.print("transfer from {from}: {first.body.size} bytes in {Clock.monotonic() - began}")
  again = cora.request("/shelves/{from}/removals/{product}", request)
  check(again.body == first.body, "a retried transfer gets the same reports")
  json.parse(first.body)
}

// The first transfer leaves 199 products waiting on each shelf, so no reply is larger. The second
// takes a whole shelf, with all the requests and nearly all the facings that it may have.
fn check_transfers(cora: web.Client, volunteers: [web.Client]) {
  first = product_count
  for i in first..first + product_count {
    _ = send(cora, "PUT", "/products/{code(i)}", product_body(i, 0))
  }

  _ = send(cora, "PATCH", "/products/{code(first)}", `{"height_mm":99}`)
  for (shelf, height_mm) in [("t0", 99), ("t1", 99), ("t2", 100)] {
    _ = send(cora, "PUT", "/shelves/{shelf}", shelf_body(height_mm))
  }

  additions = List.filled_by(product_count, i => add(first + i))
  for volunteer in volunteers {
    _ = send(volunteer, "POST", "/shelves/t0/edits", edit_body(1, additions))
    _ = send(volunteer, "POST", "/shelves/t1/edits", edit_body(1, additions[1..]))
  }

  room = send(cora, "GET", "/products/{code(first)}/shelves").at("room").items().count()
  check(room == 2, "only the shelves that can list another product are offered")
  _ = transfer(cora, code(first), "t0", "t1", false)
  whole = transfer(cora, code(first), "t1", "t2", true)
  placed = whole.at("destination").at("revision").at("layout").at("arrangement").items().count()
  check(placed == product_count, "the whole family is placed")
}

fn main() {
  url = settings.url("URL") else panic("URL isn't set")
  var server = start()
  (cora, _) = enter(url, "/login", "cora")
  for i in 0..product_count {
    _ = send(cora, "PUT", "/products/{code(i)}", product_body(i, i % 2))
  }

  // The shelves begin too low, so everything waits, which makes the largest replies.
  for shelf in 0..shelf_count { _ = send(cora, "PUT", "/shelves/s{shelf}", shelf_body(99)) }
  additions = edit_body(1, List.filled_by(product_count, add))
  var volunteers = List<web.Client>()
  for rival in 0..rival_count {
    (volunteer, id) = enter(url, "/join", volunteer_name(rival))
    _ = send(cora, "PUT", "/members/{id}/role", `{"role":"volunteer"}`)
    for shelf in 0..shelf_count {
      _ = send(volunteer, "POST", "/shelves/s{shelf}/edits", additions)
    }

    volunteers.push(volunteer)
  }

  check_removals(cora, volunteers[0])
  check_transfers(cora, volunteers)
  listed = send(cora, "GET", "/products/{code(0)}/shelves").at("listed").items().count()
  check(listed == shelf_count, "each of a product's shelves is found")
  waiting = send(cora, "GET", "/shelves/s0").at("layout").at("waiting").items().count()
  check(waiting == product_count, "every product waits")
  check_retry(cora)
  _ = send(cora, "PATCH", "/products/{code(1)}", `{"weekly_sales":1000}`)

  // Now nearly every facing fits, which takes longest to plan.
  for shelf in 0..shelf_count { _ = send(cora, "PUT", "/shelves/s{shelf}", shelf_body(100)) }
  replanned = send(cora, "PATCH", "/products/{code(1)}", `{"minimum_facings":50}`)
  check(replanned.at("shelves").items().count() == shelf_count, "each shelf is planned again")
  check_refusal(cora)

  version = send(cora, "GET", "/shelves/s0/moves").at("to_version").int()
  _ = send(
    cora,
    "POST",
    "/shelves/s0/confirmations",
    json.object().put("version", version).finish(),
  )
  _ = send(cora, "POST", "/shelves/s0/edits", edit_body(version, List.filled_by(400, move)))
  _ = send(cora, "GET", "/shelves?limit=200")

  _ = exec.stop(server, :kill, 0s)
  server = start()
  shelf = send(cora, "GET", "/shelves/s0")
  check(shelf.at("version").int() == version + 1, "the last edit is kept")
  check(shelf.at("used_width_mm").int() == 9_900, "the shelf is full")
  check(
    send(cora, "GET", "/shelves/s0/moves").at("from_version").int() == version,
    "the confirmation is kept",
  )
  check(
    send(cora, "GET", "/shelves/s0/versions/2").at("revision").at("by").text() == volunteer_name(0),
    "old versions are kept",
  )
  check_freshness(cora)
  check_spoiling(cora)
  check(exec.stop(server, :term, 10s) is :exited(0), "the server stops cleanly")
}
