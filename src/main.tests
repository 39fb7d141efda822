// These tests run the real server on a simulated network, disk and clock.
import json
import server/scenarios { Reply, TestClient, anonymous, as_user }
import ./catalog { Product }
import ./samples { sample_product }

with scenarios

fn with_server(scene: fn()) {
  scenarios.run(
    main,
    settings: ["COORDINATOR_NAME=cora", "COORDINATOR_PASSWORD=cora password"],
    scene,
  )
}

fn enter(path: Str, name: Str) -> Reply {
  anonymous().post(path, "name={name}&password={name}+password", :form)
}

fn coordinator() -> TestClient { as_user("cora").with_login(enter("/login", "cora")) }

fn put_product(by: TestClient, code: Str, product: Product) -> Reply {
  by.put("/products/{code}", json.encode(product))
}

test "a coordinator adds a product and replaces it, and nobody else can" {
  with_server(() => {
    cora = coordinator()
    expect put_product(cora, "beans", sample_product("tins")).status() == 201
    expect put_product(cora, "beans", sample_product("tins", 80)).status() == 200

    newcomer = as_user("nat").with_login(enter("/join", "nat"))
    expect put_product(newcomer, "beans", sample_product("tins")).status() == 403
    expect put_product(anonymous(), "beans", sample_product("tins")).status() == 401
  })
}

test "a product's code and numbers are checked" {
  with_server(() => {
    cora = coordinator()
    expect put_product(cora, "Beans", sample_product("tins")).status() == 404

    flat = json.encode(sample_product("tins")).replace(`"width_mm":100`, `"width_mm":0`)
    reply = cora.put("/products/beans", flat)
    expect reply.status() == 400 and reply.text_at("field") == "width_mm"
  })
}
