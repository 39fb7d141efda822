// What the scenes in this folder share. A scene runs the real server on a simulated network, disk
// and clock.
import json
import server/scenarios { Reply, TestClient, anonymous, as_user }
import ../access { Role }
import ../catalog { Code, Facings, FreshDays, Product }
import ../layout { Placement }
import ../listing { Capacity }
import ../merge { Ask, Change, Move, Removal, Transfer }
import ../offers { Offer }
import ../requests { Request }
import ../samples { sample_capacity, sample_product }

// The shops.

// Sets up shelf a, which is 600 mm wide and at version 1, and returns the coordinator. Each
// product is 100 mm wide, and those later in the alphabet sell faster.
pub fn open_shop() -> TestClient {
  cora = coordinator()
  _ = put_shelf(cora, "a", sample_capacity(600))
  _ = put_product(cora, "beans", sample_product("tins", weekly_sales: 7))
  _ = put_product(cora, "corn", sample_product("tins", weekly_sales: 14))
  _ = put_product(cora, "oats", Product {
    ..sample_product("grains", weekly_sales: 28),
    minimum_facings: 5,
  })

  _ = put_product(cora, "rice", sample_product("grains", weekly_sales: 70))
  cora
}

// Sets up shelf a at version 1, and returns the coordinator. Each product is 100 mm wide, sells as
// fast as the others, and is the only one of its family.
pub fn open_plain_shop(width_mm: Int = 400) -> TestClient {
  cora = coordinator()
  _ = put_shelf(cora, "a", sample_capacity(width_mm))
  for code in ["beans", "jam", "oats", "rice", "salt", "tea"] {
    _ = put_product(cora, code, sample_product(code, weekly_sales: 10))
  }

  cora
}

// Sets up shelves a and b at version 1, and returns Cora, Ann, Bob and Sam. The packages are alike,
// and each product is the only one of its family, but for the milks and spices.
pub fn open_two_shelves(width_of_a: Int = 400) -> (TestClient, TestClient, TestClient, TestClient) {
  cora = coordinator()
  _ = put_shelf(cora, "a", sized(width_of_a))
  _ = put_shelf(cora, "b", sized(400))
  for code in ["beans", "jam", "rice", "tea"] { _ = put_product(cora, code, cube(code)) }
  for code in ["oat", "soy", "almond", "goat"] { _ = put_product(cora, code, cube("milk")) }
  _ = put_product(cora, "pepper", cube("spice"))
  _ = put_product(cora, "salt", Product { ..cube("spice"), minimum_facings: 2 })
  (cora, member("ann", :volunteer), member("bob", :volunteer), member("sam", :stocker))
}

// Sets up shelf a at version 1, and returns Cora and Ann. A facing of milk lasts one day there.
pub fn open_dairy(fresh_days: FreshDays?) -> (TestClient, TestClient) {
  cora = coordinator()
  _ = put_shelf(cora, "a", sized(600))
  _ = put_product(cora, "milk", Product { ..cube("milk"), weekly_sales: 28, fresh_days })
  (cora, member("ann", :volunteer))
}

pub fn cube(family: Code) -> Product {
  Product { ..sample_product(family, weekly_sales: 10), height_mm: 100, grams: 100 }
}

pub fn sized(
  width_mm: Int = 600,
  height_mm: Int = 300,
  depth_mm: Int = 400,
  max_grams: Int = 30_000,
) -> Capacity {
  Capacity { width_mm, height_mm, depth_mm, max_grams }
}

// People.

pub fn enter(path: Str, name: Str) -> Reply {
  anonymous().post(path, "name={name}&password={name}+password", :form)
}

pub fn coordinator() -> TestClient { as_user("cora").with_login(enter("/login", "cora")) }

pub fn give_role(by: TestClient, id: Str, role: Role) -> Reply {
  by.put("/members/{id}/role", json.object().put("role", role.name).finish())
}

pub fn member(name: Str, role: Role) -> TestClient {
  joined = enter("/join", name)
  expect give_role(coordinator(), joined.text_at("id"), role).status() == 200
  as_user(name).with_login(joined)
}

// The changes that an edit can have.

pub fn add(product: Code, facings: Facings, note: Str = "") -> Change {
  :add(Ask { product, facings, note })
}

pub fn set_facings(product: Code, facings: Facings, note: Str = "") -> Change {
  :set_facings(Ask { product, facings, note })
}

pub fn move(product: Code, after: Code?) -> Change { :move(Move { product, after }) }

pub fn remove(product: Code, note: Str = "") -> Change { :remove(Removal { product, note }) }

pub fn transfer(product: Code, to: Code, with_family: Bool = false) -> Change {
  :transfer(Transfer { product, to, with_family })
}

// Requests. One that's about a shelf goes to shelf a, unless it names another.

fn displace_query(displace: Bool?) -> Text { displace.map(answer => "?displace={answer}") else "" }

pub fn put_product(by: TestClient, code: Str, product: Product, displace: Bool? = none) -> Reply {
  by.put("/products/{code}{displace_query(displace)}", json.encode(product))
}

pub fn put_shelf(
  by: TestClient,
  code: Str,
  capacity: Capacity = sized(),
  name: Str = "Aisle 1",
  displace: Bool? = none,
) -> Reply {
  body = json.object().put("name", name).put("capacity", capacity)
  by.put("/shelves/{code}{displace_query(displace)}", body.finish())
}

pub fn send_edit(
  by: TestClient,
  base_version: Int,
  changes: List<Change>,
  shelf: Str = "a",
) -> Reply {
  by.post(
    "/shelves/{shelf}/edits",
    json.object().put("base_version", base_version).put("changes", changes).finish(),
  )
}

pub fn decide(
  by: TestClient,
  product: Str,
  base_version: Int,
  approve: Bool,
  shelf: Str = "a",
) -> Reply {
  by.post(
    "/shelves/{shelf}/removals/{product}",
    json.object().put("base_version", base_version).put("approve", approve).finish(),
  )
}

pub fn approve_transfer(
  by: TestClient,
  product: Str,
  base: Int,
  to_base: Int,
  shelf: Str = "a",
) -> Reply {
  body =
    json.object().put("approve", true).put("base_version", base).put("to_base_version", to_base)
  by.post("/shelves/{shelf}/removals/{product}", body.finish())
}

data SentConfirmation is json.Json { version: Int, correction: Bool? }

pub fn confirm(by: TestClient, version: Int, shelf: Str = "a", correction: Bool? = none) -> Reply {
  by.post("/shelves/{shelf}/confirmations", json.encode(SentConfirmation { version, correction }))
}

// Replies, in brief.

pub fn refusal_of(reply: Reply) -> Text { "{reply.status()} {reply.text_at("error")}" }

data ShownConflict is json.Json { change: Int, reason: Text }

pub fn conflicts(report: Reply) -> Text {
  shown = json.decode<List<ShownConflict>>(report.json_at("revision.conflicts"))
  shown.map(conflict => "{conflict.change} {conflict.reason}").join(", ")
}

// What's planned for a shelf, from left to right.
pub fn planned(by: TestClient, shelf: Str = "a") -> Text {
  arrangement =
    json.decode<List<Placement>>(by.get("/shelves/{shelf}").json_at("layout.arrangement"))
  arrangement.map(placement => "{placement.product} {placement.facings}").join(", ")
}

pub fn trims_of(by: TestClient, shelf: Str = "a") -> Text {
  by.get("/shelves/{shelf}").json_at("layout.trims")
}

// The requests that stand for the product at this position on a shelf.
pub fn standing(by: TestClient, at: Int, shelf: Str = "a") -> Text {
  shown = json.decode<List<Request>>(by.get("/shelves/{shelf}").json_at("listings.{at}.requests"))
  shown.map(request => "{request.asked.by} {request.facings}").join(", ")
}

// The versions of shelves a and b.
pub fn versions(by: TestClient) -> List<Int> {
  ["a", "b"].map(shelf => by.get("/shelves/{shelf}").int_at("version"))
}

// The shelves that are offered for a product.
pub fn room(by: TestClient, product: Str) -> Text {
  offers = json.decode<List<Offer>>(by.get("/products/{product}/shelves").json_at("room"))
  offers.map(offer => offer.shelf).join(" ")
}

pub data ShownStep { kind: Text, product: Text, facings: Int, to_shelf: Text?, from_shelf: Text? }
pub ShownStep is json.Json { kind as "type" }

// A shelf's moves, in brief.
pub fn steps_of(by: TestClient, shelf: Str = "a") -> Text {
  steps = json.decode<List<ShownStep>>(by.get("/shelves/{shelf}/moves").json_at("steps"))
  steps
    .map(step => {
      to = step.to_shelf.map(other => " to {other}") else ""
      from = step.from_shelf.map(other => " from {other}") else ""
      "{step.kind} {step.product} {step.facings}{to}{from}"
    })
    .join(", ")
}
