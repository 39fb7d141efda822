// These tests run the real server on a simulated network, disk and clock.
import json
import tasks
import server/scenarios { Reply, TestClient, anonymous, as_user, kill, start }
import ./catalog { Product }
import ./samples { sample_capacity, sample_product }

with scenarios

fn with_server(scene: fn()) {
  scenarios.run(
    main,
    settings: ["COORDINATOR_NAME=cora", "COORDINATOR_PASSWORD=cora password"],
    scene,
  )
}

fn enter(path: Str, name: Str) -> Reply {
  anonymous().post(path, "name={name}&password={name}+password", :form)
}

fn coordinator() -> TestClient { as_user("cora").with_login(enter("/login", "cora")) }

fn give_role(by: TestClient, id: Str, role: Role) -> Reply {
  by.put("/members/{id}/role", json.object().put("role", role.name).finish())
}

fn member(name: Str, role: Role) -> TestClient {
  joined = enter("/join", name)
  expect give_role(coordinator(), joined.text_at("id"), role).status() == 200
  as_user(name).with_login(joined)
}

fn put_product(by: TestClient, code: Str, product: Product) -> Reply {
  by.put("/products/{code}", json.encode(product))
}

fn put_shelf(by: TestClient, code: Str, width_mm: Int) -> Reply {
  by.put(
    "/shelves/{code}",
    json.object().put("name", "Aisle 1").put("capacity", sample_capacity(width_mm)).finish(),
  )
}

test "a coordinator adds a product and replaces it, and nobody else can" {
  with_server(() => {
    cora = coordinator()
    expect put_product(cora, "beans", sample_product("tins")).status() == 201
    expect put_product(cora, "beans", sample_product("tins", 80)).status() == 200

    for role in [Role.newcomer, Role.stocker, Role.volunteer] {
      expect put_product(member(role.name, role), "beans", sample_product("tins")).status() == 403
    }

    expect put_product(anonymous(), "beans", sample_product("tins")).status() == 401
  })
}

test "a product's code and numbers are checked" {
  with_server(() => {
    cora = coordinator()
    expect put_product(cora, "Beans", sample_product("tins")).status() == 404

    flat = json.encode(sample_product("tins")).replace(`"width_mm":100`, `"width_mm":0`)
    reply = cora.put("/products/beans", flat)
    expect reply.status() == 400 and reply.text_at("field") == "width_mm"
  })
}

test "someone who joins sees nothing until they're given a role, or after it's taken away" {
  with_server(() => {
    (cora, joined) = (coordinator(), enter("/join", "nat"))
    nat = as_user("nat").with_login(joined)
    expect nat.get("/products").status() == 403
    expect cora.get("/members").text_at("items.1.role") == "newcomer"

    expect give_role(cora, joined.text_at("id"), :volunteer).status() == 200
    expect nat.get("/products").status() == 200
    expect give_role(nat, joined.text_at("id"), :coordinator).status() == 403

    expect give_role(cora, joined.text_at("id"), :newcomer).status() == 200
    expect nat.get("/products").status() == 403
    expect give_role(cora, "nobody", :stocker).status() == 404
  })
}

test "the co-op always has a coordinator" {
  with_server(() => {
    people = [coordinator(), member("dev", :coordinator)]
    ids = [0, 1].map(i => people[0].get("/members").text_at("items.{i}.id"))
    expect give_role(people[0], ids[0], :stocker).status() == 409

    // Each demotes the other at once.
    _ = simulate(
      only: [],
      () => tasks.map_index(2, i => give_role(people[i], ids[1 - i], :stocker)),
    )
    expect people.count(person => person.get("/members").status() == 200) == 1
  })
}

test "the catalog is read by code, or in pages" {
  with_server(() => {
    (cora, sam) = (coordinator(), member("sam", :stocker))
    for code in ["corn", "beans", "peas"] { _ = put_product(cora, code, sample_product("tins")) }
    expect sam.get("/products/peas").json_at("product") == json.encode(sample_product("tins"))
    expect sam.get("/products/rice").status() == 404

    first = sam.get("/products?limit=2")
    expect first.int_at("items.size") == 2 and first.text_at("items.0.code") == "beans"
    second = sam.get("/products?limit=2&from={first.text_at("next")}")
    expect second.text_at("items.0.code") == "peas" and second.json_at("next") == "null"
  })
}

test "a coordinator sets a shelf's limits, and each version is kept" {
  with_server(() => {
    (cora, ann) = (coordinator(), member("ann", :volunteer))
    expect put_shelf(cora, "a1", 900).status() == 201
    expect put_shelf(cora, "a1", 1200).int_at("version") == 2
    expect put_shelf(ann, "a1", 5000).status() == 403

    kill()
    start([])
    expect ann.get("/shelves").json_at("items.0.version") == "2"
    expect ann.get("/shelves/a1").int_at("capacity.width_mm") == 1200
    expect ann.get("/shelves/a1/versions/1").text_at("revision.by") == "cora"
    expect ann.get("/shelves/a1/versions/3").status() == 404
    expect ann.get("/shelves/b2").status() == 404
  })
}
