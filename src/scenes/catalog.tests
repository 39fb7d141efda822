// Setting products, and reading them.
import json
import server/scenarios { anonymous }
import ../access { Role }
import ../catalog { Product }
import ../main { with_server }
import ../samples { sample_product }
import ./shop { add, coordinator, cube, member, open_shop, planned, put_product, send_edit, sized }

with scenarios

test "a coordinator adds a product and replaces it, and nobody else can" {
  with_server(() => {
    cora = coordinator()
    expect put_product(cora, "beans", sample_product("tins")).status() == 201
    expect put_product(cora, "beans", sample_product("tins", 80)).status() == 200

    for role in [Role.newcomer, Role.stocker, Role.volunteer] {
      expect put_product(member(role.name, role), "beans", sample_product("tins")).status() == 403
    }

    expect put_product(anonymous(), "beans", sample_product("tins")).status() == 401
  })
}

test "a product's code and numbers are checked" {
  with_server(() => {
    cora = coordinator()
    expect put_product(cora, "Beans", sample_product("tins")).status() == 404

    flat = json.encode(sample_product("tins")).replace(`"width_mm":100`, `"width_mm":0`)
    reply = cora.put("/products/beans", flat)
    expect reply.status() == 400 and reply.text_at("field") == "width_mm"
  })
}

test "the catalog is read by code, or in pages" {
  with_server(() => {
    (cora, sam) = (coordinator(), member("sam", :stocker))
    for code in ["corn", "beans", "peas"] { _ = put_product(cora, code, sample_product("tins")) }
    expect sam.get("/products/peas").json_at("product") == json.encode(sample_product("tins"))
    expect sam.get("/products/rice").status() == 404

    first = sam.get("/products?limit=2")
    expect first.int_at("items.size") == 2 and first.text_at("items.0.code") == "beans"
    second = sam.get("/products?limit=2&from={first.text_at("next")}")
    expect second.text_at("items.0.code") == "peas" and second.json_at("next") == "null"
  })
}

test "a new minimum or size plans each of the product's shelves again" {
  with_server(() => {
    (cora, ann) = (open_shop(b: sized(200)), member("ann", :volunteer))
    _ = send_edit(ann, 1, [add("beans", 2), add("rice", 4)])
    _ = send_edit(ann, 1, [add("beans", 2)], "b")
    expect ann.patch("/products/beans", `{"minimum_facings":3}`).status() == 403

    reply = cora.patch("/products/beans?displace=true", `{"minimum_facings":3}`)
    expect planned(ann) == "beans 3, rice 3"
    expect reply.text_at("shelves.0.revision.layout.trims.0.product") == "rice"
    expect reply.json_at("shelves.1.revision.displaced") == `["beans"]`
    expect cora.patch("/products/beans", `{"minimum_facings":3}`).int_at("shelves.size") == 0

    _ = put_product(cora, "beans", Product { ..cube("beans"), height_mm: 301 }, displace: true)
    expect planned(ann) == "rice 4"
    expect ann.get("/shelves/a").text_at("layout.waiting.0.reason") == "too_tall"
    expect cora.patch("/products/beans", `{"minimum_facings":0}`).status() == 400
    expect cora.patch("/products/kale", `{"minimum_facings":1}`).status() == 404
  })
}
