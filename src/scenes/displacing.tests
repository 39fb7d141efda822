// A coordinator's changes that would send products to the waiting list.
import json
import server/scenarios
import ../main { with_server }
import ./shop {
  add, cube, member, move, open_shop, planned, put_product, put_shelf, send_edit, sized,
}

with scenarios

test "a change to a product that would cost one its place is refused, unless it says that it may" {
  with_server(() => {
    (cora, ann) = (open_shop(a: sized(300), b: sized(2_000)), member("ann", :volunteer))
    _ = send_edit(ann, 1, [add("beans", 1), add("tea", 1), add("jam", 1), add("rice", 1)])
    _ = send_edit(ann, 1, [add("beans", 1)], "b")

    typo = `{"minimum_facings":11}`
    whole = cube("beans", minimum_facings: 11)
    for refusal in [
      cora.patch("/products/beans", typo),
      cora.patch("/products/beans?displace=false", typo),
      put_product(cora, "beans", whole),
    ] {
      expect refusal.status() == 409 and refusal.text_at("error") == "would_displace"
      expect refusal.json_at("displaced") == `[{"shelf":"a","products":["beans"]}]`
      expect not refusal.text_at("message").is_empty()
    }

    for value in ["yes", "1", "0", "on", "TRUE", ""] {
      expect cora.patch("/products/beans?displace={value}", typo).status() == 400
      expect cora.put("/products/beans?displace={value}", json.encode(whole)).status() == 400
    }

    expect ann.patch("/products/beans?displace=true", typo).status() == 403
    expect cora.get("/products/beans").int_at("product.minimum_facings") == 1
    for shelf in ["a", "b"] { expect cora.get("/shelves/{shelf}").int_at("version") == 2 }

    saved = cora.patch("/products/beans?displace=true", typo)
    expect saved.status() == 200 and planned(ann) == "tea 1, jam 1, rice 1"
    expect saved.int_at("shelves.0.version") == 3 and saved.int_at("shelves.1.version") == 3
    expect saved.json_at("shelves.0.revision.displaced") == `["beans"]`
    expect saved.int_at("shelves.1.revision.layout.arrangement.0.facings") == 11
  })
}

test "a shelf's new limits may trim, but only displace if the change says that they may" {
  with_server(() => {
    (cora, ann) = (open_shop(), member("ann", :volunteer))
    _ = put_product(cora, "oats", cube("oats", weekly_sales: 10))
    _ = send_edit(ann, 1, [add("oats", 2), add("tea", 1), add("jam", 1)])
    trimmed = put_shelf(cora, "a", sized(300))
    expect trimmed.status() == 200 and trimmed.int_at("version") == 3
    expect trimmed.json_at("revision.layout.trims")
      == `[{"product":"oats","requested":2,"facings":1,"days_of_stock":2.8}]`

    keyed = cora.with_header("idempotency-key", "key")
    refusal = put_shelf(keyed, "a", sized(100), name: "Narrow")
    expect refusal.status() == 409 and refusal.text_at("error") == "would_displace"
    expect refusal.json_at("displaced") == `[{"shelf":"a","products":["tea","jam"]}]`
    narrow = json.object().put("name", "Narrow").put("capacity", sized(100)).finish()
    expect cora.put("/shelves/a?displace=yes", narrow).status() == 400
    shelf = ann.get("/shelves/a")
    expect shelf.text_at("name") == "Aisle 1" and shelf.int_at("capacity.width_mm") == 300
    expect shelf.int_at("version") == 3

    // A refusal doesn't use up its key.
    saved = put_shelf(keyed, "a", sized(100), name: "Narrow", displace: true)
    expect saved.json_at("revision.displaced") == `["tea","jam"]`
  })
}

test "a refusal names each shelf that would lose something, in order of code" {
  with_server(() => {
    cora = open_shop()
    for (shelf, width_mm) in [("c", 200), ("b2", 400), ("b10", 300), ("b3", 900)] {
      _ = put_shelf(cora, shelf, sized(width_mm))
      _ = send_edit(cora, 1, [add("beans", 1), add("tea", 1), add("jam", 1)], shelf)
    }

    _ = send_edit(cora, 2, [move("jam", none)], "b10")
    expect cora.patch("/products/beans", `{"width_mm":300}`).json_at("displaced")
      == `[{"shelf":"b10","products":["jam","tea"]},{"shelf":"b2","products":["jam"]},{"shelf":"c","products":["beans"]}]`
  })
}
