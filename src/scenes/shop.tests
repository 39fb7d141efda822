// What the scenes in this folder share. A scene runs the real server on a simulated network, disk
// and clock.
import json
import server/scenarios { Reply, TestClient, anonymous, as_user }
import ../access { Role }
import ../catalog { Code, Facings, FreshDays, Product, WeeklySales }
import ../layout { Placement }
import ../listing { Capacity }
import ../merge { Ask, Change, Move, Removal, Transfer }
import ../offers { Offer }
import ../requests { Request }

// The shop.

// Sets up shelves a and b, empty at version 1, and returns Cora, the coordinator. Each product is a
// `cube`, and the only one of its family.
pub fn open_shop(a: Capacity = sized(), b: Capacity = sized()) -> TestClient {
  cora = coordinator()
  _ = put_shelf(cora, "a", a)
  _ = put_shelf(cora, "b", b)
  for code in ["beans", "jam", "rice", "tea"] { _ = put_product(cora, code, cube(code)) }
  cora
}

// A package of 100 mm each way. With the usual sales, a facing lasts one day on the usual shelf.
pub fn cube(
  family: Code,
  weekly_sales: WeeklySales = 28,
  minimum_facings: Facings = 1,
  fresh_days: FreshDays? = none,
) -> Product {
  Product {
    name: "A box of {family}",
    family,
    width_mm: 100,
    height_mm: 100,
    depth_mm: 100,
    grams: 100,
    weekly_sales,
    minimum_facings,
    fresh_days,
  }
}

pub fn put_family(by: TestClient, family: Code, codes: [Str]) {
  for code in codes { _ = put_product(by, code, cube(family)) }
}

pub fn sized(
  width_mm: Int = 600,
  height_mm: Int = 300,
  depth_mm: Int = 400,
  max_grams: Int = 30_000,
) -> Capacity {
  Capacity { width_mm, height_mm, depth_mm, max_grams }
}

// Salt waits on shelf a, and of the shelves b to g, only some have room for it. Returns Cora and
// Ann.
pub fn crowd_out_salt() -> (TestClient, TestClient) {
  (cora, ann) = (open_shop(a: sized(100), b: sized(400)), member("ann", :volunteer))
  _ = put_product(cora, "pepper", cube("spice"))
  _ = put_product(cora, "salt", cube("spice", minimum_facings: 2))
  for code in ["c", "d", "e", "f"] { _ = put_shelf(cora, code, sized(400)) }
  _ = put_shelf(cora, "g", sized(400, height_mm: 50))
  _ = send_edit(ann, 1, [add("salt", 1)])
  _ = send_edit(ann, 1, [add("pepper", 4)], "b")
  _ = send_edit(ann, 1, [add("tea", 1)], "d")
  _ = send_edit(ann, 1, [add("tea", 3)], "e")
  _ = send_edit(ann, 1, [add("tea", 1), add("jam", 1), add("rice", 1)], "f")
  (cora, ann)
}

// People.

pub fn enter(path: Str, name: Str) -> Reply {
  anonymous().post(path, "name={name}&password={name}+password", :form)
}

pub fn coordinator() -> TestClient { as_user("cora").with_login(enter("/login", "cora")) }

pub fn give_role(by: TestClient, id: Str, role: Role) -> Reply {
  by.put("/members/{id}/role", json.object().put("role", role.name).finish())
}

pub fn member(name: Str, role: Role) -> TestClient {
  joined = enter("/join", name)
  expect give_role(coordinator(), joined.text_at("id"), role).status() == 200
  as_user(name).with_login(joined)
}

// The changes that an edit can have.

pub fn add(product: Code, facings: Facings, note: Str = "") -> Change {
  :add(Ask { product, facings, note })
}

pub fn set_facings(product: Code, facings: Facings, note: Str = "") -> Change {
  :set_facings(Ask { product, facings, note })
}

pub fn move(product: Code, after: Code?) -> Change { :move(Move { product, after }) }

pub fn remove(product: Code, note: Str = "") -> Change { :remove(Removal { product, note }) }

pub fn transfer(product: Code, to: Code, with_family: Bool = false) -> Change {
  :transfer(Transfer { product, to, with_family })
}

// Requests. One that's about a shelf goes to shelf a, unless it names another.

fn displace_query(displace: Bool?) -> Text { displace.map(answer => "?displace={answer}") else "" }

pub fn put_product(by: TestClient, code: Str, product: Product, displace: Bool? = none) -> Reply {
  by.put("/products/{code}{displace_query(displace)}", json.encode(product))
}

pub fn put_shelf(
  by: TestClient,
  code: Str,
  capacity: Capacity = sized(),
  name: Str = "Aisle 1",
  displace: Bool? = none,
) -> Reply {
  body = json.object().put("name", name).put("capacity", capacity)
  by.put("/shelves/{code}{displace_query(displace)}", body.finish())
}

pub fn send_edit(
  by: TestClient,
  base_version: Int,
  changes: List<Change>,
  shelf: Str = "a",
) -> Reply {
  by.post(
    "/shelves/{shelf}/edits",
    json.object().put("base_version", base_version).put("changes", changes).finish(),
  )
}

pub fn decide(
  by: TestClient,
  product: Str,
  base_version: Int,
  approve: Bool,
  shelf: Str = "a",
) -> Reply {
  by.post(
    "/shelves/{shelf}/removals/{product}",
    json.object().put("base_version", base_version).put("approve", approve).finish(),
  )
}

pub fn approve_transfer(
  by: TestClient,
  product: Str,
  base: Int,
  to_base: Int,
  shelf: Str = "a",
) -> Reply {
  body =
    json.object().put("approve", true).put("base_version", base).put("to_base_version", to_base)
  by.post("/shelves/{shelf}/removals/{product}", body.finish())
}

data SentConfirmation is json.Json { version: Int, correction: Bool? }

pub fn confirm(by: TestClient, version: Int, shelf: Str = "a", correction: Bool? = none) -> Reply {
  by.post("/shelves/{shelf}/confirmations", json.encode(SentConfirmation { version, correction }))
}

// Replies, in brief.

pub fn refusal_of(reply: Reply) -> Text { "{reply.status()} {reply.text_at("error")}" }

data ShownConflict is json.Json { change: Int, reason: Text }

pub fn conflicts(report: Reply) -> Text {
  shown = json.decode<List<ShownConflict>>(report.json_at("revision.conflicts"))
  shown.map(conflict => "{conflict.change} {conflict.reason}").join(", ")
}

// What's planned for a shelf, from left to right.
pub fn planned(by: TestClient, shelf: Str = "a") -> Text {
  arrangement =
    json.decode<List<Placement>>(by.get("/shelves/{shelf}").json_at("layout.arrangement"))
  arrangement.map(placement => "{placement.product} {placement.facings}").join(", ")
}

pub fn trims_of(by: TestClient, shelf: Str = "a") -> Text {
  by.get("/shelves/{shelf}").json_at("layout.trims")
}

// The requests that stand for the product at this position on a shelf.
pub fn standing(by: TestClient, at: Int, shelf: Str = "a") -> Text {
  shown = json.decode<List<Request>>(by.get("/shelves/{shelf}").json_at("listings.{at}.requests"))
  shown.map(request => "{request.asked.by} {request.facings}").join(", ")
}

// The versions of shelves a and b.
pub fn versions(by: TestClient) -> List<Int> {
  ["a", "b"].map(shelf => by.get("/shelves/{shelf}").int_at("version"))
}

// The shelves that are offered for a product.
pub fn room(by: TestClient, product: Str) -> Text {
  offers = json.decode<List<Offer>>(by.get("/products/{product}/shelves").json_at("room"))
  offers.map(offer => offer.shelf).join(" ")
}

pub data ShownStep { kind: Text, product: Text, facings: Int, to_shelf: Text?, from_shelf: Text? }
pub ShownStep is json.Json { kind as "type" }

// A stocker's steps for a shelf.
pub fn steps_of(by: TestClient, shelf: Str = "a") -> Text {
  steps = json.decode<List<ShownStep>>(by.get("/shelves/{shelf}/moves").json_at("steps"))
  steps
    .map(step => {
      to = step.to_shelf.map(other => " to {other}") else ""
      from = step.from_shelf.map(other => " from {other}") else ""
      "{step.kind} {step.product} {step.facings}{to}{from}"
    })
    .join(", ")
}
