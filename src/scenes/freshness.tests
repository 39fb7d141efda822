// Products that only keep for so long.
import tasks
import server/scenarios { kill, start }
import ../main { with_server }
import ./shop {
  add, approve_transfer, confirm, cube, member, open_shop, planned, put_product, room, send_edit,
  sized, standing, steps_of, transfer, trims_of,
}

with scenarios

test "a coordinator says how long a product keeps, and it's shown until it's cleared" {
  with_server(() => {
    (cora, ann) = (open_shop(), member("ann", :volunteer))
    _ = put_product(cora, "milk", cube("milk"))
    plain = ann.get("/products/milk").json_at("product")
    expect not plain.contains("fresh_days")
    for days in ["0", "3651", "1.5", "-1", `"3"`, "true"] {
      whole = plain.replace("}", ",\"fresh_days\":{days}}")
      for reply in [
        cora.patch("/products/milk", "\{\"fresh_days\":{days}}"),
        cora.put("/products/milk", whole),
      ] {
        expect reply.status() == 400 and reply.text_at("field") == "fresh_days"
      }
    }

    expect ann.patch("/products/milk", `{"fresh_days":3}`).status() == 403
    expect cora.patch("/products/milk", `{"fresh_days":3650}`).status() == 200
    expect cora.patch("/products/milk", `{"name":"Milk"}`).int_at("product.fresh_days") == 3650
    expect ann.get("/products").int_at("items.2.product.fresh_days") == 3650
    for cleared in [plain, plain.replace("}", `,"fresh_days":null}`)] {
      expect cora.put("/products/milk", cleared).status() == 200
      expect ann.get("/products/milk").json_at("product") == plain
      _ = cora.put("/products/milk", plain.replace("}", `,"fresh_days":1}`))
      expect ann.get("/products/milk").int_at("product.fresh_days") == 1
    }
  })
}

test "a product gets what sells while it's fresh, and its request is met if sales pick up" {
  with_server(() => {
    (cora, ann) = (open_shop(), member("ann", :volunteer))
    _ = put_product(cora, "milk", cube("milk", fresh_days: 3))
    sam = member("sam", :stocker)
    report = send_edit(ann, 1, [add("milk", 5, "for the weekend")])
    expect report.int_at("version") == 2 and planned(ann) == "milk 3"
    expect ann.get("/shelves/a").int_at("used_width_mm") == 300
    expect report.json_at("revision.layout.trims")
      == `[{"product":"milk","requested":5,"facings":3,"days_of_stock":3.0,"fresh_days":3}]`
    asked = `[{"facings":5,"note":"for the weekend","asked":{"by":"ann","version":2}}]`
    expect ann.get("/shelves/a").json_at("listings.0.requests") == asked

    _ = confirm(sam, 2)
    slower = cora.patch("/products/milk", `{"weekly_sales":27}`)
    expect slower.status() == 200 and slower.int_at("shelves.0.version") == 3
    expect trims_of(ann)
      == `[{"product":"milk","requested":5,"facings":2,"days_of_stock":2.0,"fresh_days":3}]`
    expect planned(ann) == "milk 2" and steps_of(sam) == "take_off milk 1"

    kill()
    start([])
    expect ann.get("/products/milk").int_at("product.fresh_days") == 3
    expect ann.get("/shelves/a/versions/2").body == report.body
    expect cora.patch("/products/milk", `{"weekly_sales":56}`).int_at("shelves.0.version") == 4
    expect planned(ann) == "milk 5" and trims_of(ann) == "[]"
    expect ann.get("/shelves/a").json_at("listings.0.requests") == asked
  })
}

test "others get the room that a fresh product leaves, until its fresh_days are cleared" {
  with_server(() => {
    (cora, ann) = (open_shop(), member("ann", :volunteer))
    _ = put_product(cora, "milk", cube("milk", fresh_days: 2))
    _ = put_product(cora, "rice", cube("rice", weekly_sales: 7))
    report = send_edit(ann, 1, [add("milk", 5), add("rice", 5)])
    expect report.int_at("version") == 2 and planned(ann) == "milk 2, rice 4"
    expect trims_of(ann)
      == `[{"product":"milk","requested":5,"facings":2,"days_of_stock":2.0,"fresh_days":2},{"product":"rice","requested":5,"facings":4,"days_of_stock":16.0}]`

    expect cora.patch("/products/milk", `{"fresh_days":null}`).int_at("shelves.0.version") == 3
    expect planned(ann) == "milk 5, rice 1"
    expect not ann.get("/products/milk").contains("fresh_days")
    expect ann.get("/shelves/a/versions/2").body == report.body
  })
}

test "each shelf counts all of a fresh product's sales" {
  with_server(() => {
    (cora, ann) = (open_shop(), member("ann", :volunteer))
    _ = put_product(cora, "bread", cube("bread", fresh_days: 3))
    for shelf in ["a", "b"] { _ = send_edit(ann, 1, [add("bread", 5)], shelf) }
    for shelf in ["a", "b"] {
      expect planned(ann, shelf) == "bread 3"
      expect not ann.get("/shelves/{shelf}").contains("spoiling")
      expect trims_of(ann, shelf)
        == `[{"product":"bread","requested":5,"facings":3,"days_of_stock":3.0,"fresh_days":3}]`
    }
  })
}

test "days of stock are compared with fresh_days exactly, and not as they're shown" {
  with_server(() => {
    (cora, ann) = (open_shop(), member("ann", :volunteer))
    _ = put_product(cora, "bread", cube("bread", weekly_sales: 139, fresh_days: 1))
    _ = send_edit(ann, 1, [add("bread", 5)])
    expect trims_of(ann)
      == `[{"product":"bread","requested":5,"facings":4,"days_of_stock":0.8,"fresh_days":1}]`
    expect cora.patch("/products/bread", `{"weekly_sales":140}`).int_at("shelves.0.version") == 3
    expect planned(ann) == "bread 5" and trims_of(ann) == "[]"
  })
}

test "a trim shows fresh_days even if it was the width that ran out" {
  with_server(() => {
    (cora, ann) = (open_shop(), member("ann", :volunteer))
    _ = put_product(cora, "milk", cube("milk", fresh_days: 30))
    _ = send_edit(ann, 1, [add("milk", 7)])
    expect trims_of(ann)
      == `[{"product":"milk","requested":7,"facings":6,"days_of_stock":6.0,"fresh_days":30}]`
  })
}

test "a fresh product that's transferred to a deeper shelf gets fewer facings" {
  with_server(() => {
    (cora, ann) = (open_shop(b: sized(depth_mm: 800)), member("ann", :volunteer))
    _ = put_product(cora, "milk", cube("milk", fresh_days: 4))
    _ = send_edit(ann, 1, [add("milk", 4)])
    expect planned(ann) == "milk 4"

    _ = send_edit(ann, 2, [transfer("milk", "b")])
    expect approve_transfer(cora, "milk", 3, 1).int_at("destination.version") == 2
    expect planned(ann, "b") == "milk 2" and standing(ann, 0, "b") == "ann 4"
    expect trims_of(ann, "b")
      == `[{"product":"milk","requested":4,"facings":2,"days_of_stock":4.0,"fresh_days":4}]`
  })
}

test "freshness never costs a product its minimum, its place or an offer of room" {
  with_server(() => {
    (cora, ann) = (open_shop(), member("ann", :volunteer))
    _ = put_product(cora, "milk", cube("milk", fresh_days: 1))
    _ = send_edit(ann, 1, [add("milk", 5)])
    expect cora.patch("/products/milk", `{"minimum_facings":3}`).status() == 200
    expect trims_of(ann)
      == `[{"product":"milk","requested":5,"facings":3,"days_of_stock":3.0,"fresh_days":1}]`
    expect cora.patch("/products/milk", `{"weekly_sales":0}`).status() == 200
    expect trims_of(ann)
      == `[{"product":"milk","requested":5,"facings":3,"days_of_stock":null,"fresh_days":1}]`

    expect room(ann, "milk") == "b"
    _ = send_edit(ann, 1, [add("milk", 1)], "b")
    expect planned(ann, "b") == "milk 3" and trims_of(ann, "b") == "[]"
  })
}

test "a minimum that won't sell while it's fresh is reported, though nothing is trimmed" {
  with_server(() => {
    (cora, ann) = (open_shop(), member("ann", :volunteer))
    _ = put_product(cora, "milk", cube("milk", fresh_days: 3))
    cream = cube("cream", weekly_sales: 7, minimum_facings: 3, fresh_days: 2)
    _ = put_product(cora, "cream", cream)
    report = send_edit(ann, 1, [add("cream", 1), add("milk", 3)])
    expect planned(ann) == "cream 3, milk 3" and trims_of(ann) == "[]"
    spoiling = `[{"product":"cream","facings":3,"days_of_stock":12.0,"fresh_days":2}]`
    expect report.json_at("revision.layout.spoiling") == spoiling
    expect ann.get("/shelves/a").json_at("layout.spoiling") == spoiling

    replanned = "shelves.0.revision.layout.spoiling"
    expect cora.patch("/products/cream", `{"weekly_sales":41}`).json_at(replanned)
      == spoiling.replace("12.0", "2.0")
    sold_in_time = cora.patch("/products/cream", `{"weekly_sales":42}`)
    expect sold_in_time.int_at("shelves.0.version") == 4 and not sold_in_time.contains("spoiling")
    expect cora.patch("/products/cream", `{"weekly_sales":0}`).json_at(replanned)
      == spoiling.replace("12.0", "null")

    kill()
    start([])
    expect ann.get("/shelves/a/versions/2").body == report.body
  })
}

test "a request that races with new fresh_days is held back whichever comes first" {
  with_server(() => {
    (cora, ann) = (open_shop(), member("ann", :volunteer))
    _ = put_product(cora, "milk", cube("milk"))
    statuses = simulate(only: [], () => tasks.map_index(2, i => if i == 0 {
      cora.patch("/products/milk", `{"fresh_days":2}`).status()
    } else {
      send_edit(ann, 1, [add("milk", 5)]).status()
    }))

    expect statuses == [200, 200]
    expect planned(ann) == "milk 2" and standing(ann, 0) == "ann 5"
  })
}
