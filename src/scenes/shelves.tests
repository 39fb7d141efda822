// Setting shelves, and reading them.
import json
import server/scenarios { kill, start }
import ../main { with_server }
import ../samples { sample_product }
import ./shop {
  add, coordinator, cube, member, open_shop, planned, put_product, put_shelf, send_edit, sized,
}

with scenarios

test "a coordinator sets a shelf's limits, and each version is kept" {
  with_server(() => {
    (cora, ann) = (coordinator(), member("ann", :volunteer))
    expect put_shelf(cora, "a", sized(900)).status() == 201
    expect put_shelf(cora, "a", sized(1200)).int_at("version") == 2
    expect put_shelf(ann, "a", sized(5000)).status() == 403

    kill()
    start([])
    expect ann.get("/shelves").json_at("items.0.version") == "2"
    expect ann.get("/shelves/a").int_at("capacity.width_mm") == 1200
    expect ann.get("/shelves/a/versions/1").text_at("revision.by") == "cora"
    expect ann.get("/shelves/a/versions/3").status() == 404
    expect ann.get("/shelves/b").status() == 404
  })
}

test "each of a shelf's new limits applies to what's already on it" {
  with_server(() => {
    cora = open_shop()
    _ = put_product(cora, "beans", sample_product("tins"))
    _ = send_edit(cora, 1, [add("beans", 3)])
    for (capacity, outcome) in [
      (sized(max_grams: 5_999), "beans 2"),
      (sized(max_grams: 1_999), "too_heavy"),
      (sized(height_mm: 119), "too_tall"),
      (sized(depth_mm: 99), "too_deep"),
      (sized(300, height_mm: 120, depth_mm: 100, max_grams: 1_500), "beans 3"),
    ] {
      _ = put_shelf(cora, "a", capacity, name: outcome, displace: true)
      shelf = cora.get("/shelves/a")
      expect shelf.text_at("name") == outcome and shelf.json_at("capacity") == json.encode(capacity)
      is_waiting = shelf.int_at("layout.waiting.size") == 1
      expect outcome
        == if is_waiting { shelf.text_at("layout.waiting.0.reason") } else { planned(cora) }
    }
  })
}

test "a shelf shows what was asked for beside what was granted, and counts what's waiting" {
  with_server(() => {
    cora = open_shop()
    _ = put_product(cora, "beans", sample_product("tins"))
    _ = put_product(cora, "oats", cube("oats", minimum_facings: 5))
    _ = send_edit(cora, 1, [add("beans", 5), add("rice", 4), add("oats", 5)])
    shelf = cora.get("/shelves/a")
    expect shelf.json_at("listings.0")
      == `{"product":"beans","name":"A tin of tins","family":"tins","minimum_facings":1,"requested":5,"facings":2,"requests":[{"facings":5,"note":"","asked":{"by":"cora","version":2}}],"pending_removal":null}`
    expect shelf.int_at("used_width_mm") == 600 and shelf.int_at("used_grams") == 5_600
    expect cora.get("/shelves").json_at("items.0")
      == `{"code":"a","name":"Aisle 1","version":2,"waiting":1,"pending_removals":0,"needs_reset":true}`
    expect not cora.get("/shelves/a/versions/2").contains("base_version")
  })
}
