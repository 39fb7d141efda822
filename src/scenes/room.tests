// Finding the shelves that have room for a product.
import server/scenarios
import ../main { with_server }
import ./shop {
  add, crowd_out_salt, cube, member, open_shop, put_product, put_shelf, room, send_edit, sized,
}

with scenarios

test "a product's shelves are those that list it, and the best of those with room" {
  with_server(() => {
    _ = crowd_out_salt()
    sam = member("sam", :stocker)
    found = sam.get("/products/salt/shelves")
    expect found.json_at("listed") == `[{"shelf":"a","facings":0}]`
    expect found.int_at("room.size") == 4
    for at, offer in [
      `{"shelf":"b","has_family":true,"free_mm":0,"needs_trims":true}`,
      `{"shelf":"c","has_family":false,"free_mm":400,"needs_trims":false}`,
      `{"shelf":"d","has_family":false,"free_mm":300,"needs_trims":false}`,
      `{"shelf":"e","has_family":false,"free_mm":100,"needs_trims":true}`,
    ] {
      expect found.json_at("room.{at}") == offer
    }

    expect sam.get("/products/tea/shelves").json_at("listed")
      == `[{"shelf":"d","facings":1},{"shelf":"e","facings":3},{"shelf":"f","facings":1}]`
    expect sam.get("/products/kale/shelves").status() == 404
  })
}

test "a shelf that lists all that it may isn't offered, however wide it is" {
  with_server(() => {
    cora = open_shop(a: sized(30_000, max_grams: 1_000_000))
    for i in 0..200 { _ = put_product(cora, "p{i}", cube("tins")) }
    _ = send_edit(cora, 1, List.filled_by(199, i => add("p{i}", 1)))
    expect room(cora, "tea") == "a b"
    _ = send_edit(cora, 2, [add("p199", 1)])
    expect room(cora, "tea") == "b"
  })
}

test "a product that's on the most shelves that it may be is offered no more" {
  with_server(() => {
    (cora, ann, sam) = (open_shop(), member("ann", :volunteer), member("sam", :stocker))
    for i in 0..20 {
      expect room(sam, "tea") == "a b"
      _ = put_shelf(cora, "s{i}", sized(400))
      _ = send_edit(ann, 1, [add("tea", 1)], "s{i}")
    }

    expect room(sam, "tea") == "" and send_edit(ann, 1, [add("tea", 1)]).status() == 409
    expect sam.get("/products/tea/shelves").text_at("listed.2.shelf") == "s10"
    expect room(sam, "jam") == "a b s0 s1 s10 s11 s12 s13 s14 s15"
  })
}
