// Stockers' steps, the stock that they carry between shelves, and their confirmations.
import tasks
import server/scenarios { kill, power_loss, start }
import ../main { with_server }
import ./shop {
  add, approve_transfer, confirm, crowd_out_salt, decide, member, open_shop, planned, put_shelf,
  remove, room, send_edit, set_facings, sized, steps_of, transfer,
}

with scenarios

test "steps start from what was last confirmed, even if the plan changed during that reset" {
  with_server(() => {
    (cora, sam) = (open_shop(), member("sam", :stocker))
    expect sam.get("/shelves").json_at("items.0.needs_reset") == "false"
    _ = send_edit(cora, 1, [add("beans", 4), add("rice", 2)])
    first = sam.get("/shelves/a/moves")
    expect first.json_at("from_version") == "null" and first.int_at("steps.size") == 2

    // This arrives while Sam is still at work.
    _ = send_edit(cora, 2, [add("rice", 3)])
    expect confirm(sam, first.int_at("to_version")).text_at("by") == "sam"
    expect sam.get("/shelves").json_at("items.0.needs_reset") == "true"

    power_loss()
    start([])
    second = sam.get("/shelves/a/moves")
    expect second.int_at("from_version") == 2 and second.int_at("steps.size") == 3
    expect second.json_at("steps.0")
      == `{"type":"take_off","product":"beans","facings":1,"left_mm":300,"packages_deep":4}`
    expect second.json_at("steps.1")
      == `{"type":"slide","product":"rice","facings":2,"from_mm":400,"to_mm":300}`
    expect second.json_at("steps.2")
      == `{"type":"put_on","product":"rice","facings":1,"left_mm":500,"packages_deep":4}`

    expect confirm(sam, 3).status() == 200
    expect sam.get("/shelves/a/moves").json_at("steps") == "[]"
    expect sam.get("/shelves").json_at("items.0.needs_reset") == "false"
  })
}

test "only a version that exists is confirmed, and the latest stands whichever arrives first" {
  with_server(() => {
    (cora, sam) = (open_shop(), member("sam", :stocker))
    _ = send_edit(cora, 1, [add("beans", 1)])
    expect confirm(sam, 0).text_at("error") == "unknown_version"
    expect confirm(sam, 3).text_at("error") == "unknown_version"
    expect confirm(sam, 1, "c").status() == 404

    _ = simulate(only: [], () => tasks.map_index(2, i => confirm([sam, cora][i], i + 1)))
    expect sam.get("/shelves/a/moves").int_at("from_version") == 2
    expect confirm(sam, 1).text_at("error") == "already_superseded"
  })
}

test "a coordinator takes back a mistaken confirmation, and nobody else can" {
  with_server(() => {
    (cora, ann, sam) = (open_shop(), member("ann", :volunteer), member("sam", :stocker))
    _ = send_edit(ann, 1, [add("rice", 1)])
    _ = confirm(sam, 2)
    _ = send_edit(ann, 2, [set_facings("rice", 3)])
    (plan, to_do) = (sam.get("/shelves/a"), sam.get("/shelves/a/moves"))
    expect to_do.int_at("from_version") == 2 and to_do.int_at("to_version") == 3
    expect confirm(sam, 3).status() == 200

    expect confirm(cora, 2).text_at("error") == "already_superseded"
    expect confirm(cora, 2, correction: true).status() == 200
    expect confirm(sam, 3, correction: false).status() == 200
    expect confirm(cora, 2, correction: false).text_at("error") == "already_superseded"
    for who in [sam, ann] {
      for version in [2, 3, 9] {
        expect confirm(who, version, correction: true).status() == 403
      }
    }

    expect confirm(cora, 2, correction: true).int_at("version") == 2
    for _ in 0..2 {
      expect sam.get("/shelves/a").body == plan.body
      expect sam.get("/shelves/a/moves").body == to_do.body
      expect sam.get("/shelves").json_at("items.0.needs_reset") == "true"
      kill()
      start([])
    }

    unknown = confirm(cora, 9, correction: true)
    expect unknown.status() == 409 and unknown.text_at("error") == "unknown_version"
    expect confirm(cora, 1, correction: true).status() == 200
    expect sam.get("/shelves/a/moves").body
      == `{"from_version":1,"to_version":3,"steps":[{"type":"put_on","product":"rice","facings":3,"left_mm":0,"packages_deep":4}]}`
    expect confirm(sam, 2).status() == 200
  })
}

test "a repeated confirmation undoes a correction, unless it has its Idempotency-Key" {
  with_server(() => {
    (cora, ann, sam) = (open_shop(), member("ann", :volunteer), member("sam", :stocker))
    _ = send_edit(ann, 1, [add("rice", 1)])
    _ = send_edit(ann, 2, [set_facings("rice", 3)])
    keyed = sam.with_header("idempotency-key", "key")
    first = confirm(keyed, 3)
    expect first.status() == 200 and confirm(cora, 2, correction: true).status() == 200

    expect confirm(keyed, 3).body == first.body
    expect sam.get("/shelves/a/moves").json_at("steps")
      == `[{"type":"put_on","product":"rice","facings":2,"left_mm":100,"packages_deep":4}]`
    expect confirm(sam, 3).status() == 200 and steps_of(sam) == ""
  })
}

test "a confirmation that races with a correction counts just if it comes after it" {
  with_server(() => {
    (cora, sam) = (open_shop(), member("sam", :stocker))
    for base in [1, 2] { _ = send_edit(cora, base, [add("rice", base)]) }
    _ = confirm(sam, 3)
    statuses = simulate(
      only: [],
      () => tasks.map_index(2, i => confirm([cora, sam][i], i + 1, correction: i == 0).status()),
    )
    confirmed = sam.get("/shelves/a/moves").int_at("from_version")
    expect (statuses, confirmed) is ([200, 200], 2) | ([200, 409], 1)
  })
}

test "a product that only waited has no stock to carry" {
  with_server(() => {
    (cora, ann) = crowd_out_salt()
    sam = member("sam", :stocker)
    _ = confirm(sam, 2)
    _ = send_edit(ann, 2, [transfer("salt", "c")])
    expect approve_transfer(cora, "salt", 3, 1).json_at("revision.layout.waiting") == "[]"
    expect steps_of(sam, "c") == "put_on salt 2"
    expect sam.get("/products/salt/shelves").json_at("listed") == `[{"shelf":"c","facings":2}]`
    expect room(sam, "salt") == "b d e"
  })
}

test "stock is sent to a transfer's destination just while that lists the product" {
  with_server(() => {
    (cora, ann, sam) = (open_shop(), member("ann", :volunteer), member("sam", :stocker))
    _ = send_edit(ann, 1, [add("beans", 2), transfer("beans", "b")])
    _ = confirm(sam, 2)
    _ = approve_transfer(cora, "beans", 2, 1)
    _ = send_edit(ann, 2, [remove("beans")], "b")
    expect steps_of(sam) == "take_off beans 2 to b"
    _ = decide(cora, "beans", 3, true, "b")
    expect steps_of(sam) == "take_off beans 2"

    // They're listed there again, though they only wait.
    _ = put_shelf(cora, "b", sized(400, height_mm: 50))
    _ = send_edit(ann, 5, [add("beans", 1)], "b")
    expect planned(sam, "b") == "" and steps_of(sam) == "take_off beans 2 to b"
  })
}

test "stock is only fetched from a transfer's source while that doesn't list the product" {
  with_server(() => {
    (cora, ann, sam) = (open_shop(), member("ann", :volunteer), member("sam", :stocker))
    _ = send_edit(ann, 1, [add("beans", 2)])
    _ = confirm(sam, 2)
    _ = send_edit(ann, 2, [transfer("beans", "b")])
    _ = approve_transfer(cora, "beans", 3, 1)
    expect steps_of(sam, "b") == "put_on beans 2 from a"
    _ = send_edit(ann, 4, [add("beans", 2)])
    expect steps_of(sam) == "" and steps_of(sam, "b") == "put_on beans 2"

    // They're still listed while they only wait, until their removal is approved.
    _ = put_shelf(cora, "a", sized(400, height_mm: 50), displace: true)
    _ = send_edit(ann, 6, [remove("beans")])
    expect planned(sam) == "" and steps_of(sam, "b") == "put_on beans 2"
    _ = decide(cora, "beans", 7, true)
    expect steps_of(sam, "b") == "put_on beans 2 from a"
  })
}

test "stock isn't sent to another shelf once its product is listed again, or then removed" {
  with_server(() => {
    (cora, ann, sam) = (open_shop(), member("ann", :volunteer), member("sam", :stocker))
    _ = send_edit(ann, 1, [add("beans", 3), transfer("beans", "b")])
    _ = confirm(sam, 2)
    _ = approve_transfer(cora, "beans", 2, 1)
    expect steps_of(sam) == "take_off beans 3 to b"
    _ = send_edit(ann, 3, [add("beans", 1), remove("beans")])
    expect steps_of(sam) == "take_off beans 2"
    _ = decide(cora, "beans", 4, true)
    expect steps_of(sam) == "take_off beans 3"

    // The destination goes by what the source had at approval.
    _ = confirm(sam, 5)
    expect steps_of(sam, "b") == "put_on beans 3 from a"
  })
}

test "stock doesn't follow a product through two transfers" {
  with_server(() => {
    (cora, ann, sam) = (open_shop(), member("ann", :volunteer), member("sam", :stocker))
    _ = put_shelf(cora, "c", sized(400))
    _ = send_edit(ann, 1, [add("beans", 2)])
    _ = confirm(sam, 2)
    _ = send_edit(ann, 2, [transfer("beans", "b")])
    _ = approve_transfer(cora, "beans", 3, 1)
    expect steps_of(sam) == "take_off beans 2 to b"

    _ = send_edit(ann, 2, [transfer("beans", "c")], "b")
    _ = approve_transfer(cora, "beans", 3, 1, "b")
    expect ["a", "b", "c"].map(shelf => steps_of(sam, shelf))
      == ["take_off beans 2", "", "put_on beans 2"]
  })
}
