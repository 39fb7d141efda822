// These tests run the real server on a simulated network, disk and clock.
import json
import tasks
import server/access_test { Customer }
import server/request_search
import server/scenarios { TestClient, as_user, kill, power_loss, start }
import ./catalog { Code, Product }
import ./layout { Layout, Placement }
import ./merge { Change }
import ./moves
import ./requests { Request, Stamp }
import ./scenes/shop {
  ShownStep, add, approve_transfer, confirm, conflicts, coordinator, cube, decide, enter, member,
  move, open_shop, planned, put_family, put_product, put_shelf, refusal_of, remove, room, send_edit,
  set_facings, sized, standing, steps_of, transfer, trims_of, versions,
}

with scenarios

pub fn with_server(scene: fn()) {
  scenarios.run(
    main,
    settings: ["COORDINATOR_NAME=cora", "COORDINATOR_PASSWORD=cora password"],
    scene,
  )
}

test "a shelf that lists all that it may isn't offered, however wide it is" {
  with_server(() => {
    cora = open_shop(a: sized(30_000, max_grams: 1_000_000))
    for i in 0..200 { _ = put_product(cora, "p{i}", cube("tins")) }
    _ = send_edit(cora, 1, List.filled_by(199, i => add("p{i}", 1)))
    expect room(cora, "tea") == "a b"
    _ = send_edit(cora, 2, [add("p199", 1)])
    expect room(cora, "tea") == "b"
  })
}

test "a product stays until a coordinator approves its removal, which lets a waiting one in" {
  with_server(() => {
    (cora, ann) = (open_shop(), member("ann", :volunteer))
    _ = put_product(cora, "oats", cube("oats", minimum_facings: 5))
    _ = send_edit(ann, 1, [add("beans", 1), add("jam", 1), add("oats", 5)])
    expect decide(cora, "beans", 2, true).status() == 404

    _ = send_edit(ann, 2, [remove("beans"), remove("jam")])
    expect planned(ann) == "beans 1, jam 1"
    expect cora.get("/shelves").int_at("items.0.pending_removals") == 2
    expect decide(ann, "beans", 3, true).status() == 403

    expect decide(cora, "jam", 3, false).text_at("revision.cause") == "removal_declined"
    expect decide(cora, "beans", 3, true).text_at("revision.cause") == "removal_approved"
    expect planned(ann) == "jam 1, oats 5"
    expect cora.get("/shelves/a").json_at("listings.0.pending_removal") == "null"

    // A `set_facings` from before the removal doesn't undo it.
    late = send_edit(ann, 2, [set_facings("beans", 3)])
    expect late.text_at("revision.conflicts.0.reason") == "not_listed"
    expect planned(ann) == "jam 1, oats 5"
  })
}

test "a removal can't be approved over a request that the coordinator hasn't seen" {
  with_server(() => {
    (cora, ann, bob) = (open_shop(), member("ann", :volunteer), member("bob", :volunteer))
    _ = send_edit(ann, 1, [add("beans", 1), remove("beans")])
    expect decide(cora, "beans", 1, false).text_at("error") == "unseen_request"

    _ = send_edit(bob, 2, [add("beans", 4, "These sell out")])
    expect decide(cora, "beans", 2, true).text_at("error") == "unseen_request"
    expect decide(cora, "beans", 3, true).status() == 200 and planned(ann) == ""
  })
}

test "when two coordinators decide at once, one decision counts" {
  with_server(() => {
    people = [open_shop(), member("dev", :coordinator)]
    _ = send_edit(people[0], 1, [add("beans", 1), remove("beans")])
    statuses = simulate(
      only: [],
      () => tasks.map_index(2, i => decide(people[i], "beans", 2, i == 0).status()),
    )
    expect statuses.has(200) and statuses.has(404)
    expect planned(people[0]) == if statuses[0] == 200 { "" } else { "beans 1" }
  })
}

test "a request that races with an approval either stops it, or is reported as too late" {
  with_server(() => {
    (cora, bob) = (open_shop(), member("bob", :volunteer))
    _ = send_edit(cora, 1, [add("beans", 1), remove("beans")])
    replies = simulate(only: [], () => tasks.map_index(2, i => if i == 0 {
      decide(cora, "beans", 2, true)
    } else {
      send_edit(bob, 2, [set_facings("beans", 4)])
    }))

    if replies[0].status() == 200 {
      expect replies[1].text_at("revision.conflicts.0.reason") == "not_listed"
        and planned(bob) == ""
    } else {
      expect replies[0].text_at("error") == "unseen_request" and planned(bob) == "beans 4"
    }
  })
}

test "moves start from what was last confirmed, even if the plan changed during that reset" {
  with_server(() => {
    (cora, sam) = (open_shop(), member("sam", :stocker))
    expect sam.get("/shelves").json_at("items.0.needs_reset") == "false"
    _ = send_edit(cora, 1, [add("beans", 4), add("rice", 2)])
    first = sam.get("/shelves/a/moves")
    expect first.json_at("from_version") == "null" and first.int_at("steps.size") == 2

    // This arrives while Sam is still at work.
    _ = send_edit(cora, 2, [add("rice", 3)])
    expect confirm(sam, first.int_at("to_version")).text_at("by") == "sam"
    expect sam.get("/shelves").json_at("items.0.needs_reset") == "true"

    power_loss()
    start([])
    second = sam.get("/shelves/a/moves")
    expect second.int_at("from_version") == 2 and second.int_at("steps.size") == 3
    expect second.json_at("steps.0")
      == `{"type":"take_off","product":"beans","facings":1,"left_mm":300,"packages_deep":4}`
    expect second.json_at("steps.1")
      == `{"type":"slide","product":"rice","facings":2,"from_mm":400,"to_mm":300}`
    expect second.json_at("steps.2")
      == `{"type":"put_on","product":"rice","facings":1,"left_mm":500,"packages_deep":4}`

    expect confirm(sam, 3).status() == 200
    expect sam.get("/shelves/a/moves").json_at("steps") == "[]"
    expect sam.get("/shelves").json_at("items.0.needs_reset") == "false"
  })
}

test "only a version that exists is confirmed, and the latest stands whichever arrives first" {
  with_server(() => {
    (cora, sam) = (open_shop(), member("sam", :stocker))
    _ = send_edit(cora, 1, [add("beans", 1)])
    expect confirm(sam, 0).text_at("error") == "unknown_version"
    expect confirm(sam, 3).text_at("error") == "unknown_version"
    expect confirm(sam, 1, "c").status() == 404

    _ = simulate(only: [], () => tasks.map_index(2, i => confirm([sam, cora][i], i + 1)))
    expect sam.get("/shelves/a/moves").int_at("from_version") == 2
    expect confirm(sam, 1).text_at("error") == "already_superseded"
  })
}

test "an old edit doesn't bring back a removed product, but counts once it's listed again" {
  with_server(() => {
    (cora, ann, bob) = (open_shop(), member("ann", :volunteer), member("bob", :volunteer))
    _ = send_edit(ann, 1, [add("beans", 2)])
    _ = send_edit(ann, 2, [remove("beans")])
    expect decide(cora, "beans", 3, true).int_at("version") == 4
    kill()
    start([])

    late = send_edit(bob, 2, [add("beans", 3), add("rice", 1), set_facings("beans", 2)])
    expect late.int_at("version") == 5 and planned(bob) == "rice 1"
    expect conflicts(late) == "0 removed, 2 not_listed"
    expect bob.get("/shelves/a").int_at("listings.size") == 1

    informed = send_edit(bob, 4, [add("beans", 3)])
    expect informed.int_at("version") == 6 and conflicts(informed) == ""
    expect planned(bob) == "rice 1, beans 3"

    rival = send_edit(ann, 2, [add("beans", 1)])
    expect rival.int_at("version") == 7 and conflicts(rival) == "0 rival_request"
    expect standing(ann, 1) == "bob 3, ann 1" and planned(ann) == "rice 1, beans 3"
  })
}

test "a product's latest removal stops even its approver's old edit, but only on that shelf" {
  with_server(() => {
    cora = open_shop()
    for base in [1, 3] {
      expect conflicts(send_edit(cora, base, [add("beans", 1), remove("beans")])) == ""
      expect decide(cora, "beans", base + 1, true).int_at("version") == base + 2
    }

    expect conflicts(send_edit(cora, 4, [add("beans", 1)])) == "0 removed" and planned(cora) == ""
    expect conflicts(send_edit(cora, 1, [add("beans", 1)], "b")) == ""
  })
}

test "a coordinator takes back a mistaken confirmation, and nobody else can" {
  with_server(() => {
    (cora, ann, sam) = (open_shop(), member("ann", :volunteer), member("sam", :stocker))
    _ = send_edit(ann, 1, [add("rice", 1)])
    _ = confirm(sam, 2)
    _ = send_edit(ann, 2, [set_facings("rice", 3)])
    (plan, to_do) = (sam.get("/shelves/a"), sam.get("/shelves/a/moves"))
    expect to_do.int_at("from_version") == 2 and to_do.int_at("to_version") == 3
    expect confirm(sam, 3).status() == 200

    expect confirm(cora, 2).text_at("error") == "already_superseded"
    expect confirm(cora, 2, correction: true).status() == 200
    expect confirm(sam, 3, correction: false).status() == 200
    expect confirm(cora, 2, correction: false).text_at("error") == "already_superseded"
    for who in [sam, ann] {
      for version in [2, 3, 9] {
        expect confirm(who, version, correction: true).status() == 403
      }
    }

    expect confirm(cora, 2, correction: true).int_at("version") == 2
    for _ in 0..2 {
      expect sam.get("/shelves/a").body == plan.body
      expect sam.get("/shelves/a/moves").body == to_do.body
      expect sam.get("/shelves").json_at("items.0.needs_reset") == "true"
      kill()
      start([])
    }

    unknown = confirm(cora, 9, correction: true)
    expect unknown.status() == 409 and unknown.text_at("error") == "unknown_version"
    expect confirm(cora, 1, correction: true).status() == 200
    expect sam.get("/shelves/a/moves").body
      == `{"from_version":1,"to_version":3,"steps":[{"type":"put_on","product":"rice","facings":3,"left_mm":0,"packages_deep":4}]}`
    expect confirm(sam, 2).status() == 200
  })
}

test "a confirmation that races with a correction counts just if it comes after it" {
  with_server(() => {
    (cora, sam) = (open_shop(), member("sam", :stocker))
    for base in [1, 2] { _ = send_edit(cora, base, [add("rice", base)]) }
    _ = confirm(sam, 3)
    statuses = simulate(
      only: [],
      () => tasks.map_index(2, i => confirm([cora, sam][i], i + 1, correction: i == 0).status()),
    )
    confirmed = sam.get("/shelves/a/moves").int_at("from_version")
    expect (statuses, confirmed) is ([200, 200], 2) | ([200, 409], 1)
  })
}

// Salt waits on shelf a, and of the shelves b to g, only some have room for it. Returns Cora and
// Ann.
fn crowd_out_salt() -> (TestClient, TestClient) {
  (cora, ann) = (open_shop(a: sized(100), b: sized(400)), member("ann", :volunteer))
  _ = put_product(cora, "pepper", cube("spice"))
  _ = put_product(cora, "salt", cube("spice", minimum_facings: 2))
  for code in ["c", "d", "e", "f"] { _ = put_shelf(cora, code, sized(400)) }
  _ = put_shelf(cora, "g", sized(400, height_mm: 50))
  _ = send_edit(ann, 1, [add("salt", 1)])
  _ = send_edit(ann, 1, [add("pepper", 4)], "b")
  _ = send_edit(ann, 1, [add("tea", 1)], "d")
  _ = send_edit(ann, 1, [add("tea", 3)], "e")
  _ = send_edit(ann, 1, [add("tea", 1), add("jam", 1), add("rice", 1)], "f")
  (cora, ann)
}

test "a product's shelves are those that list it, and the best of those with room" {
  with_server(() => {
    _ = crowd_out_salt()
    sam = member("sam", :stocker)
    found = sam.get("/products/salt/shelves")
    expect found.json_at("listed") == `[{"shelf":"a","facings":0}]`
    expect found.int_at("room.size") == 4
    for at, offer in [
      `{"shelf":"b","has_family":true,"free_mm":0,"needs_trims":true}`,
      `{"shelf":"c","has_family":false,"free_mm":400,"needs_trims":false}`,
      `{"shelf":"d","has_family":false,"free_mm":300,"needs_trims":false}`,
      `{"shelf":"e","has_family":false,"free_mm":100,"needs_trims":true}`,
    ] {
      expect found.json_at("room.{at}") == offer
    }

    expect sam.get("/products/tea/shelves").json_at("listed")
      == `[{"shelf":"d","facings":1},{"shelf":"e","facings":3},{"shelf":"f","facings":1}]`
    expect sam.get("/products/kale/shelves").status() == 404
  })
}

test "a product that's on the most shelves that it may be is offered no more" {
  with_server(() => {
    (cora, ann, sam) = (open_shop(), member("ann", :volunteer), member("sam", :stocker))
    for i in 0..20 {
      expect room(sam, "tea") == "a b"
      _ = put_shelf(cora, "s{i}", sized(400))
      _ = send_edit(ann, 1, [add("tea", 1)], "s{i}")
    }

    expect room(sam, "tea") == "" and send_edit(ann, 1, [add("tea", 1)]).status() == 409
    expect sam.get("/products/tea/shelves").text_at("listed.2.shelf") == "s10"
    expect room(sam, "jam") == "a b s0 s1 s10 s11 s12 s13 s14 s15"
  })
}

test "a transfer takes a product and its requests to another shelf, where old edits can't undo it" {
  with_server(() => {
    cora = open_shop(a: sized(400), b: sized(400))
    for code in ["beans", "tea"] { _ = put_product(cora, code, cube(code, weekly_sales: 10)) }
    (ann, bob, sam) =
      (member("ann", :volunteer), member("bob", :volunteer), member("sam", :stocker))
    _ = send_edit(ann, 1, [add("beans", 3, "chili"), add("rice", 2)])
    _ = send_edit(bob, 1, [add("tea", 3)], "b")
    for shelf in ["a", "b"] { _ = confirm(sam, 2, shelf) }
    _ = send_edit(bob, 2, [transfer("beans", "b")])
    expect versions(sam) == [3, 2] and planned(sam) == "beans 2, rice 2"
    expect sam.get("/shelves").int_at("items.0.pending_removals") == 1
    kill()
    start([])

    done = approve_transfer(cora, "beans", 3, 2)
    expect done.text_at("revision.cause") == "transferred_out"
    expect done.text_at("destination.revision.cause") == "transferred_in"
    (left, joined) = (sam.get("/shelves/a/versions/4").body, sam.get("/shelves/b/versions/3").body)
    expect done.body == "{left.trim_suffix("}")},\"destination\":{joined}}"
    expect planned(sam) == "rice 2" and planned(sam, "b") == "tea 2, beans 2"
    expect done.json_at("destination.revision.layout.trims")
      == `[{"product":"tea","requested":3,"facings":2,"days_of_stock":5.6},{"product":"beans","requested":3,"facings":2,"days_of_stock":5.6}]`
    expect sam.get("/shelves/b").json_at("listings.1.requests")
      == `[{"facings":3,"note":"chili","asked":{"by":"ann","version":3}}]`
    expect steps_of(sam) == "take_off beans 2 to b, slide rice 2"
    expect steps_of(sam, "b") == "take_off tea 1, put_on beans 2 from a"
    expect sam.get("/shelves/b/moves").json_at("steps.1")
      == `{"type":"put_on","from_shelf":"a","product":"beans","facings":2,"left_mm":200,"packages_deep":4}`

    expect conflicts(send_edit(bob, 3, [add("beans", 1)])) == "0 removed"
    rival = send_edit(ann, 2, [add("beans", 1)], "b")
    expect rival.int_at("version") == 4 and conflicts(rival) == "0 rival_request"
    expect standing(ann, 1, "b") == "ann 3, ann 1"

    _ = confirm(sam, 4, "b")
    _ = send_edit(bob, 4, [set_facings("tea", 1)], "b")
    expect planned(sam, "b") == "tea 1, beans 3"
    expect steps_of(sam, "b") == "take_off tea 1, slide beans 2, put_on beans 1"
    _ = confirm(cora, 3, "b", correction: true)
    expect steps_of(sam, "b") == "take_off tea 1, slide beans 2, put_on beans 1"
    _ = confirm(cora, 2, "b", correction: true)
    expect steps_of(sam, "b") == "take_off tea 2, put_on beans 3 from a"
  })
}

test "a family is transferred whole and in order, or not at all" {
  with_server(() => {
    (cora, ann) = (open_shop(b: sized(400)), member("ann", :volunteer))
    put_family(cora, "milk", ["oat", "soy", "almond", "goat"])
    _ = send_edit(ann, 1, [add("oat", 1), add("soy", 1), add("almond", 1), add("rice", 1)])
    _ = send_edit(ann, 1, [add("goat", 1), add("tea", 1)], "b")
    _ = send_edit(ann, 2, [transfer("soy", "b", with_family: true)])
    expect refusal_of(approve_transfer(cora, "soy", 3, 2)) == "409 no_room"
    expect versions(ann) == [3, 2]
    expect ann.get("/shelves/a").json_at("listings.1.pending_removal.with_family") == "true"

    _ = put_shelf(cora, "b", sized(500))
    expect approve_transfer(cora, "soy", 3, 2).status() == 200
    expect versions(ann) == [4, 4] and planned(ann) == "rice 1"
    expect planned(ann, "b") == "goat 1, oat 1, soy 1, almond 1, tea 1"
  })
}

test "a transfer's approver has to have seen both shelves, and decided on the other movers" {
  with_server(() => {
    (cora, ann, bob) = (open_shop(), member("ann", :volunteer), member("bob", :volunteer))
    put_family(cora, "milk", ["oat", "soy"])
    _ = send_edit(ann, 1, [add("oat", 1), add("soy", 1)])
    _ = send_edit(ann, 2, [transfer("oat", "b", with_family: true)])
    expect refusal_of(approve_transfer(cora, "oat", 2, 1)) == "409 unseen_request"
    _ = send_edit(bob, 3, [set_facings("soy", 2)])
    expect refusal_of(approve_transfer(cora, "oat", 3, 1)) == "409 unseen_request"

    // Soy's removal is now pending, which is only reported if no earlier refusal applies.
    _ = send_edit(bob, 4, [remove("soy")])
    expect refusal_of(decide(cora, "oat", 3, true)) == "409 unseen_request"
    expect decide(cora, "oat", 5, true).text_at("field") == "to_base_version"
    expect refusal_of(approve_transfer(cora, "oat", 5, 2)) == "409 unknown_version"
    expect refusal_of(approve_transfer(cora, "oat", 5, 1)) == "409 already_pending"

    expect decide(cora, "soy", 5, false).int_at("version") == 6
    expect decide(cora, "oat", 6, true).status() == 400
    expect approve_transfer(cora, "oat", 6, -1).status() == 400
    expect refusal_of(approve_transfer(cora, "oat", 6, 9)) == "409 unknown_version"
    expect approve_transfer(ann, "oat", 6, 1).status() == 403
    expect approve_transfer(cora, "oat", 6, 1).status() == 200
    expect versions(ann) == [7, 2] and ann.get("/shelves/a").json_at("listings") == "[]"
    expect planned(ann, "b") == "oat 1, soy 2"
  })
}

test "a transfer doesn't list a product twice, or undo a removal that its approver hasn't seen" {
  with_server(() => {
    (cora, ann) = (open_shop(), member("ann", :volunteer))
    for shelf in ["a", "b"] { _ = send_edit(ann, 1, [add("beans", 1)], shelf) }
    _ = send_edit(ann, 2, [transfer("beans", "b")])
    expect refusal_of(approve_transfer(cora, "beans", 3, 2)) == "409 already_listed"

    _ = send_edit(ann, 2, [remove("beans")], "b")
    expect decide(cora, "beans", 3, true, "b").int_at("version") == 4
    expect refusal_of(approve_transfer(cora, "beans", 3, 2)) == "409 removed"
    expect approve_transfer(cora, "beans", 3, 4).int_at("destination.version") == 5
    expect planned(ann, "b") == "beans 1"
  })
}

test "a transfer is asked for and declined as a removal is, and leaves its destination alone" {
  with_server(() => {
    (cora, ann) = (open_shop(), member("ann", :volunteer))
    _ = send_edit(ann, 1, [add("beans", 1)])
    changes: List<Change> = [
      transfer("rice", "b"),
      transfer("beans", "zz"),
      transfer("beans", "a"),
      transfer("beans", "b"),
      remove("beans"),
    ]
    expect conflicts(send_edit(ann, 2, changes))
      == "0 not_listed, 1 bad_destination, 2 bad_destination, 4 already_pending"
    expect ann.get("/shelves/a").json_at("listings.0.pending_removal")
      == `{"note":"","asked":{"by":"ann","version":3},"to":"b","with_family":false,"also_asked":[{"note":"","asked":{"by":"ann","version":3}}]}`

    expect decide(cora, "beans", 3, false).text_at("revision.cause") == "removal_declined"
    expect versions(ann) == [4, 1] and planned(ann) == "beans 1"
  })
}

test "a plain removal shows no destination, and other decisions ignore to_base_version" {
  with_server(() => {
    (cora, ann) = (open_shop(), member("ann", :volunteer))
    _ = send_edit(ann, 1, [add("rice", 1), add("tea", 1), remove("rice")])
    _ = ann.post(
      "/shelves/a/edits",
      `{"base_version":2,"changes":[{"type":"transfer","product":"tea","to":"b","note":"Too low"}]}`,
    )
    shelf = ann.get("/shelves/a")
    expect shelf.json_at("listings.0.pending_removal")
      == `{"note":"","asked":{"by":"ann","version":2}}`
    expect shelf.text_at("listings.1.pending_removal.note") == "Too low"

    approved = approve_transfer(cora, "rice", 3, -1)
    expect approved.status() == 200 and not approved.contains("destination")
    decline = `{"approve":false,"base_version":3,"to_base_version":"none"}`
    expect cora.post("/shelves/a/removals/tea", decline).status() == 200
    expect versions(ann) == [5, 1] and planned(ann) == "tea 1"
  })
}

test "a coordinator's own request only goes along if they approve from a version that has it" {
  with_server(() => {
    (cora, ann) = (open_shop(), member("ann", :volunteer))
    _ = send_edit(ann, 1, [add("beans", 1), transfer("beans", "b")])
    for base in [2, 3] { _ = send_edit(cora, base, [add("beans", base)]) }
    for base in [2, 3] {
      expect refusal_of(approve_transfer(cora, "beans", base, 1)) == "409 unseen_request"
    }

    expect approve_transfer(cora, "beans", 4, 1).status() == 200
    expect standing(ann, 0, "b") == "cora 3"
  })
}

test "a product that only waited has no stock to carry" {
  with_server(() => {
    (cora, ann) = crowd_out_salt()
    sam = member("sam", :stocker)
    _ = confirm(sam, 2)
    _ = send_edit(ann, 2, [transfer("salt", "c")])
    expect approve_transfer(cora, "salt", 3, 1).json_at("revision.layout.waiting") == "[]"
    expect steps_of(sam, "c") == "put_on salt 2"
    expect sam.get("/products/salt/shelves").json_at("listed") == `[{"shelf":"c","facings":2}]`
    expect room(sam, "salt") == "b d e"
  })
}

test "stock isn't sent to another shelf once its product is listed again, or then removed" {
  with_server(() => {
    (cora, ann, sam) = (open_shop(), member("ann", :volunteer), member("sam", :stocker))
    _ = send_edit(ann, 1, [add("beans", 3), transfer("beans", "b")])
    _ = confirm(sam, 2)
    _ = approve_transfer(cora, "beans", 2, 1)
    expect steps_of(sam) == "take_off beans 3 to b"
    _ = send_edit(ann, 3, [add("beans", 1), remove("beans")])
    expect steps_of(sam) == "take_off beans 2"
    _ = decide(cora, "beans", 4, true)
    expect steps_of(sam) == "take_off beans 3"

    // The destination goes by what the source had at approval.
    _ = confirm(sam, 5)
    expect steps_of(sam, "b") == "put_on beans 3 from a"
  })
}

test "stock doesn't follow a product through two transfers" {
  with_server(() => {
    (cora, ann, sam) = (open_shop(), member("ann", :volunteer), member("sam", :stocker))
    _ = put_shelf(cora, "c", sized(400))
    _ = send_edit(ann, 1, [add("beans", 2)])
    _ = confirm(sam, 2)
    _ = send_edit(ann, 2, [transfer("beans", "b")])
    _ = approve_transfer(cora, "beans", 3, 1)
    expect steps_of(sam) == "take_off beans 2 to b"

    _ = send_edit(ann, 2, [transfer("beans", "c")], "b")
    _ = approve_transfer(cora, "beans", 3, 1, "b")
    expect ["a", "b", "c"].map(shelf => steps_of(sam, shelf))
      == ["take_off beans 2", "", "put_on beans 2"]
  })
}

test "stock is sent to a transfer's destination just while that lists the product" {
  with_server(() => {
    (cora, ann, sam) = (open_shop(), member("ann", :volunteer), member("sam", :stocker))
    _ = send_edit(ann, 1, [add("beans", 2), transfer("beans", "b")])
    _ = confirm(sam, 2)
    _ = approve_transfer(cora, "beans", 2, 1)
    _ = send_edit(ann, 2, [remove("beans")], "b")
    expect steps_of(sam) == "take_off beans 2 to b"
    _ = decide(cora, "beans", 3, true, "b")
    expect steps_of(sam) == "take_off beans 2"

    // They're listed there again, though they only wait.
    _ = put_shelf(cora, "b", sized(400, height_mm: 50))
    _ = send_edit(ann, 5, [add("beans", 1)], "b")
    expect planned(sam, "b") == "" and steps_of(sam) == "take_off beans 2 to b"
  })
}

test "the limits on listings apply to a transfer's result" {
  with_server(() => {
    (cora, ann) = (open_shop(), member("ann", :volunteer))
    for i in 0..19 {
      _ = put_shelf(cora, "s{i}", sized(400))
      _ = send_edit(ann, 1, [add("tea", 1)], "s{i}")
    }

    _ = put_shelf(cora, "b", sized(1_000))
    for i in 0..199 {
      _ = put_product(cora, "p{i}", Product { ..cube("tall"), height_mm: 301 })
    }

    _ = send_edit(ann, 2, List.filled_by(199, i => add("p{i}", 1)), "b")
    _ = send_edit(ann, 1, [
      add("tea", 1),
      add("jam", 1),
      transfer("tea", "b"),
      transfer("jam", "b"),
    ])

    // The tea stays on 20 shelves, and is the 200th on b.
    expect approve_transfer(cora, "tea", 2, 3).status() == 200
    expect approve_transfer(cora, "jam", 3, 4).text_at("message")
      == "The shelf has too many products listed."
    expect versions(ann) == [3, 4] and planned(ann) == "jam 1"
  })
}

test "when a transfer and an add race for the last place, the product stays on one shelf" {
  with_server(() => {
    (cora, ann, bob) =
      (open_shop(a: sized(100)), member("ann", :volunteer), member("bob", :volunteer))
    _ = send_edit(ann, 1, [add("beans", 1), transfer("beans", "a")], "b")
    replies = simulate(only: [], () => tasks.map_index(2, i => if i == 0 {
      approve_transfer(cora, "beans", 2, 1, "b")
    } else {
      send_edit(bob, 1, [add("tea", 1)])
    }))

    if replies[0].status() == 200 {
      expect planned(ann) == "beans 1" and planned(ann, "b") == ""
    } else {
      expect refusal_of(replies[0]) == "409 no_room"
      expect planned(ann) == "tea 1" and planned(ann, "b") == "beans 1"
    }
  })
}

test "whatever fails, a transfer changes both shelves or neither, and a retry doesn't repeat it" {
  with_server(() => {
    (cora, ann) = (open_shop(), member("ann", :volunteer))
    _ = send_edit(ann, 1, [add("beans", 1), transfer("beans", "b")])
    keyed = cora.with_header("idempotency-key", "key")
    reply = simulate(() => approve_transfer(keyed, "beans", 2, 1))
    if versions(ann) == [2, 1] {
      expect reply.end is not :status(200)
      expect planned(ann) == "beans 1" and planned(ann, "b") == ""
    } else {
      expect versions(ann) == [3, 2]
    }

    expect approve_transfer(keyed, "beans", 2, 1).status() == 200
    expect versions(ann) == [3, 2] and planned(ann) == "" and planned(ann, "b") == "beans 1"
  })
}

test "a coordinator says how long a product keeps, and it's shown until it's cleared" {
  with_server(() => {
    (cora, ann) = (open_shop(), member("ann", :volunteer))
    _ = put_product(cora, "milk", cube("milk"))
    plain = ann.get("/products/milk").json_at("product")
    expect not plain.contains("fresh_days")
    for days in ["0", "3651", "1.5", "-1", `"3"`, "true"] {
      whole = plain.replace("}", ",\"fresh_days\":{days}}")
      for reply in [
        cora.patch("/products/milk", "\{\"fresh_days\":{days}}"),
        cora.put("/products/milk", whole),
      ] {
        expect reply.status() == 400 and reply.text_at("field") == "fresh_days"
      }
    }

    expect ann.patch("/products/milk", `{"fresh_days":3}`).status() == 403
    expect cora.patch("/products/milk", `{"fresh_days":3650}`).status() == 200
    expect cora.patch("/products/milk", `{"name":"Milk"}`).int_at("product.fresh_days") == 3650
    expect ann.get("/products").int_at("items.2.product.fresh_days") == 3650
    for cleared in [plain, plain.replace("}", `,"fresh_days":null}`)] {
      expect cora.put("/products/milk", cleared).status() == 200
      expect ann.get("/products/milk").json_at("product") == plain
      _ = cora.put("/products/milk", plain.replace("}", `,"fresh_days":1}`))
      expect ann.get("/products/milk").int_at("product.fresh_days") == 1
    }
  })
}

test "a product gets what sells while it's fresh, and its request is met if sales pick up" {
  with_server(() => {
    (cora, ann) = (open_shop(), member("ann", :volunteer))
    _ = put_product(cora, "milk", cube("milk", fresh_days: 3))
    sam = member("sam", :stocker)
    report = send_edit(ann, 1, [add("milk", 5, "for the weekend")])
    expect report.int_at("version") == 2 and planned(ann) == "milk 3"
    expect ann.get("/shelves/a").int_at("used_width_mm") == 300
    expect report.json_at("revision.layout.trims")
      == `[{"product":"milk","requested":5,"facings":3,"days_of_stock":3.0,"fresh_days":3}]`
    asked = `[{"facings":5,"note":"for the weekend","asked":{"by":"ann","version":2}}]`
    expect ann.get("/shelves/a").json_at("listings.0.requests") == asked

    _ = confirm(sam, 2)
    slower = cora.patch("/products/milk", `{"weekly_sales":27}`)
    expect slower.status() == 200 and slower.int_at("shelves.0.version") == 3
    expect trims_of(ann)
      == `[{"product":"milk","requested":5,"facings":2,"days_of_stock":2.0,"fresh_days":3}]`
    expect planned(ann) == "milk 2" and steps_of(sam) == "take_off milk 1"

    kill()
    start([])
    expect ann.get("/products/milk").int_at("product.fresh_days") == 3
    expect ann.get("/shelves/a/versions/2").body == report.body
    expect cora.patch("/products/milk", `{"weekly_sales":56}`).int_at("shelves.0.version") == 4
    expect planned(ann) == "milk 5" and trims_of(ann) == "[]"
    expect ann.get("/shelves/a").json_at("listings.0.requests") == asked
  })
}

test "others get the room that a fresh product leaves, until its fresh_days are cleared" {
  with_server(() => {
    (cora, ann) = (open_shop(), member("ann", :volunteer))
    _ = put_product(cora, "milk", cube("milk", fresh_days: 2))
    _ = put_product(cora, "rice", cube("rice", weekly_sales: 7))
    report = send_edit(ann, 1, [add("milk", 5), add("rice", 5)])
    expect report.int_at("version") == 2 and planned(ann) == "milk 2, rice 4"
    expect trims_of(ann)
      == `[{"product":"milk","requested":5,"facings":2,"days_of_stock":2.0,"fresh_days":2},{"product":"rice","requested":5,"facings":4,"days_of_stock":16.0}]`

    expect cora.patch("/products/milk", `{"fresh_days":null}`).int_at("shelves.0.version") == 3
    expect planned(ann) == "milk 5, rice 1"
    expect not ann.get("/products/milk").contains("fresh_days")
    expect ann.get("/shelves/a/versions/2").body == report.body
  })
}

test "days of stock are compared with fresh_days exactly, and not as they're shown" {
  with_server(() => {
    (cora, ann) = (open_shop(), member("ann", :volunteer))
    _ = put_product(cora, "bread", cube("bread", weekly_sales: 139, fresh_days: 1))
    _ = send_edit(ann, 1, [add("bread", 5)])
    expect trims_of(ann)
      == `[{"product":"bread","requested":5,"facings":4,"days_of_stock":0.8,"fresh_days":1}]`
    expect cora.patch("/products/bread", `{"weekly_sales":140}`).int_at("shelves.0.version") == 3
    expect planned(ann) == "bread 5" and trims_of(ann) == "[]"
  })
}

test "a fresh product that's transferred to a deeper shelf gets fewer facings" {
  with_server(() => {
    (cora, ann) = (open_shop(b: sized(depth_mm: 800)), member("ann", :volunteer))
    _ = put_product(cora, "milk", cube("milk", fresh_days: 4))
    _ = send_edit(ann, 1, [add("milk", 4)])
    expect planned(ann) == "milk 4"

    _ = send_edit(ann, 2, [transfer("milk", "b")])
    expect approve_transfer(cora, "milk", 3, 1).int_at("destination.version") == 2
    expect planned(ann, "b") == "milk 2" and standing(ann, 0, "b") == "ann 4"
    expect trims_of(ann, "b")
      == `[{"product":"milk","requested":4,"facings":2,"days_of_stock":4.0,"fresh_days":4}]`
  })
}

test "freshness never costs a product its minimum, its place or an offer of room" {
  with_server(() => {
    (cora, ann) = (open_shop(), member("ann", :volunteer))
    _ = put_product(cora, "milk", cube("milk", fresh_days: 1))
    _ = send_edit(ann, 1, [add("milk", 5)])
    expect cora.patch("/products/milk", `{"minimum_facings":3}`).status() == 200
    expect trims_of(ann)
      == `[{"product":"milk","requested":5,"facings":3,"days_of_stock":3.0,"fresh_days":1}]`
    expect cora.patch("/products/milk", `{"weekly_sales":0}`).status() == 200
    expect trims_of(ann)
      == `[{"product":"milk","requested":5,"facings":3,"days_of_stock":null,"fresh_days":1}]`

    expect room(ann, "milk") == "b"
    _ = send_edit(ann, 1, [add("milk", 1)], "b")
    expect planned(ann, "b") == "milk 3" and trims_of(ann, "b") == "[]"
  })
}

test "a trim shows fresh_days even if it was the width that ran out" {
  with_server(() => {
    (cora, ann) = (open_shop(), member("ann", :volunteer))
    _ = put_product(cora, "milk", cube("milk", fresh_days: 30))
    _ = send_edit(ann, 1, [add("milk", 7)])
    expect trims_of(ann)
      == `[{"product":"milk","requested":7,"facings":6,"days_of_stock":6.0,"fresh_days":30}]`
  })
}

test "a request that races with new fresh_days is held back whichever comes first" {
  with_server(() => {
    (cora, ann) = (open_shop(), member("ann", :volunteer))
    _ = put_product(cora, "milk", cube("milk"))
    statuses = simulate(only: [], () => tasks.map_index(2, i => if i == 0 {
      cora.patch("/products/milk", `{"fresh_days":2}`).status()
    } else {
      send_edit(ann, 1, [add("milk", 5)]).status()
    }))

    expect statuses == [200, 200]
    expect planned(ann) == "milk 2" and standing(ann, 0) == "ann 5"
  })
}

test "a removal that meets a pending transfer is kept, and has to be seen before that's decided" {
  with_server(() => {
    (cora, ann, bob) = (open_shop(), member("ann", :volunteer), member("bob", :volunteer))
    _ = send_edit(ann, 1, [add("jam", 2)])
    _ = send_edit(ann, 2, [transfer("jam", "b")])
    recall = send_edit(bob, 3, [remove("jam", "RECALLED")])
    expect recall.int_at("version") == 4 and conflicts(recall) == "0 already_pending"
    kill()
    start([])
    expect cora.get("/shelves/a").json_at("listings.0.pending_removal")
      == `{"note":"","asked":{"by":"ann","version":3},"to":"b","with_family":false,"also_asked":[{"note":"RECALLED","asked":{"by":"bob","version":4}}]}`

    expect refusal_of(approve_transfer(cora, "jam", 3, 1)) == "409 unseen_request"
    expect refusal_of(decide(cora, "jam", 3, false)) == "409 unseen_request"
    expect versions(cora) == [4, 1]
    expect decide(cora, "jam", 4, false).int_at("version") == 5
    expect planned(cora) == "jam 2"
    expect cora.get("/shelves/a").json_at("listings.0.pending_removal") == "null"
  })
}

test "a pending removal keeps ten more removals in order, and no transfer" {
  with_server(() => {
    (cora, ann, bob) = (open_shop(), member("ann", :volunteer), member("bob", :volunteer))
    _ = send_edit(ann, 1, [add("jam", 1)])
    _ = send_edit(ann, 2, [remove("jam")])
    expect not cora.get("/shelves/a").contains("also_asked")

    report = send_edit(bob, 3, List.filled_by(10, i => remove("jam", "{i + 1}")))
    expect conflicts(report) == List.filled_by(10, i => "{i} already_pending").join(", ")
    (full, also_asked) = (cora.get("/shelves/a"), "listings.0.pending_removal.also_asked")
    expect full.int_at("version") == 4 and full.int_at("{also_asked}.size") == 10
    for i in 0..10 { expect full.text_at("{also_asked}.{i}.note") == "{i + 1}" }

    expect send_edit(ann, 4, [add("rice", 1), remove("jam")]).status() == 409
    expect cora.get("/shelves/a").body == full.body

    skipped = send_edit(ann, 4, [transfer("jam", "b")])
    expect skipped.int_at("version") == 5 and conflicts(skipped) == "0 already_pending"
    expect cora.get("/shelves/a").json_at("listings") == full.json_at("listings")
    expect decide(cora, "jam", 4, true).int_at("version") == 6
    expect cora.get("/shelves/a").json_at("listings") == "[]"
  })
}

test "a recall that races with a transfer's approval either stops it, or is reported as too late" {
  with_server(() => {
    (cora, ann, bob) = (open_shop(), member("ann", :volunteer), member("bob", :volunteer))
    _ = send_edit(ann, 1, [add("jam", 1), transfer("jam", "b")])
    replies = simulate(only: [], () => tasks.map_index(2, i => if i == 0 {
      approve_transfer(cora, "jam", 2, 1)
    } else {
      send_edit(bob, 2, [remove("jam", "RECALLED")])
    }))

    if replies[0].status() == 200 {
      expect conflicts(replies[1]) == "0 not_listed" and planned(bob, "b") == "jam 1"
    } else {
      expect refusal_of(replies[0]) == "409 unseen_request" and planned(bob, "b") == ""
      expect cora.get("/shelves/a").contains("RECALLED")
    }
  })
}

test "an old decision doesn't decide what its own coordinator has asked for since" {
  with_server(() => {
    (cora, ann) = (open_shop(), member("ann", :volunteer))
    _ = send_edit(ann, 1, [add("beans", 2)])
    _ = send_edit(ann, 2, [transfer("beans", "b")])
    _ = decide(cora, "beans", 3, false)
    expect send_edit(cora, 4, [remove("beans")]).int_at("version") == 5
    expect refusal_of(approve_transfer(cora, "beans", 3, 1)) == "409 unseen_request"
    expect refusal_of(decide(cora, "beans", 4, false)) == "409 unseen_request"

    expect send_edit(cora, 5, [set_facings("beans", 4)]).int_at("version") == 6
    expect refusal_of(decide(cora, "beans", 5, true)) == "409 unseen_request"
    approved = decide(cora, "beans", 6, true)
    expect approved.int_at("version") == 7
    expect approved.text_at("revision.cause") == "removal_approved"
    expect cora.get("/shelves/a").json_at("listings") == "[]"
  })
}

test "a minimum that won't sell while it's fresh is reported, though nothing is trimmed" {
  with_server(() => {
    (cora, ann) = (open_shop(), member("ann", :volunteer))
    _ = put_product(cora, "milk", cube("milk", fresh_days: 3))
    cream = cube("cream", weekly_sales: 7, minimum_facings: 3, fresh_days: 2)
    _ = put_product(cora, "cream", cream)
    report = send_edit(ann, 1, [add("cream", 1), add("milk", 3)])
    expect planned(ann) == "cream 3, milk 3" and trims_of(ann) == "[]"
    spoiling = `[{"product":"cream","facings":3,"days_of_stock":12.0,"fresh_days":2}]`
    expect report.json_at("revision.layout.spoiling") == spoiling
    expect ann.get("/shelves/a").json_at("layout.spoiling") == spoiling

    replanned = "shelves.0.revision.layout.spoiling"
    expect cora.patch("/products/cream", `{"weekly_sales":41}`).json_at(replanned)
      == spoiling.replace("12.0", "2.0")
    sold_in_time = cora.patch("/products/cream", `{"weekly_sales":42}`)
    expect sold_in_time.int_at("shelves.0.version") == 4 and not sold_in_time.contains("spoiling")
    expect cora.patch("/products/cream", `{"weekly_sales":0}`).json_at(replanned)
      == spoiling.replace("12.0", "null")

    kill()
    start([])
    expect ann.get("/shelves/a/versions/2").body == report.body
  })
}

test "stock is only fetched from a transfer's source while that doesn't list the product" {
  with_server(() => {
    (cora, ann, sam) = (open_shop(), member("ann", :volunteer), member("sam", :stocker))
    _ = send_edit(ann, 1, [add("beans", 2)])
    _ = confirm(sam, 2)
    _ = send_edit(ann, 2, [transfer("beans", "b")])
    _ = approve_transfer(cora, "beans", 3, 1)
    expect steps_of(sam, "b") == "put_on beans 2 from a"
    _ = send_edit(ann, 4, [add("beans", 2)])
    expect steps_of(sam) == "" and steps_of(sam, "b") == "put_on beans 2"

    // They're still listed while they only wait, until their removal is approved.
    _ = put_shelf(cora, "a", sized(400, height_mm: 50), displace: true)
    _ = send_edit(ann, 6, [remove("beans")])
    expect planned(sam) == "" and steps_of(sam, "b") == "put_on beans 2"
    _ = decide(cora, "beans", 7, true)
    expect steps_of(sam, "b") == "put_on beans 2 from a"
  })
}

// The next two tests find every route by themselves. This takes a shelf through each state that
// they should start from, with a person for each role.
fn set_up_shop(name: Str) -> Customer {
  cora = coordinator()
  (volunteer, stocker) =
    (member("{name}-volunteer", :volunteer), member("{name}-stocker", :stocker))
  newcomer = as_user("{name}-newcomer").with_login(enter("/join", "{name}-newcomer"))
  (shelf, beans, rice) = ("{name}-shelf", "{name}-beans", "{name}-rice")
  _ = put_shelf(cora, shelf, sized(300))
  for code in [beans, rice] { _ = put_product(cora, code, cube(code)) }
  _ = send_edit(volunteer, 1, [add(beans, 3), add(rice, 2), remove(beans), remove(rice)], shelf)
  _ = confirm(stocker, 2, shelf)
  _ = decide(cora, beans, 2, true, shelf)
  _ = cora.patch("/products/{rice}", `{"minimum_facings":2}`)
  _ = send_edit(volunteer, 2, [add(beans, 1)], shelf)
  _ = send_edit(volunteer, 3, [add(beans, 1), move(beans, none)], shelf)
  other = "{name}-other"
  _ = put_shelf(cora, other, sized(300))
  _ = send_edit(volunteer, 6, [transfer(beans, other)], shelf)
  _ = approve_transfer(cora, beans, 7, 1, shelf)

  var refused: List<(TestClient, Text)> = [
    (newcomer, "/* except /join /login /logout /healthz"),
    (stocker, "/shelves/:code/edits"),
  ]
  for routes in [
    "/members/*",
    "PUT PATCH /products/*",
    "PUT /shelves/*",
    "/shelves/:code/removals/*",
  ] {
    for who in [stocker, volunteer] { refused.push((who, routes)) }
  }

  Customer { people: [cora, volunteer, stocker, newcomer], refused }
}

test "each route refuses those whose role is too low" {
  set_time_limit(5m)
  access_test.run(with_server, set_up_shop, [:shared("/*")])
}

test "no sequence of requests breaks a rule, panics or gets a 500" (seed: request_search.Seed) {
  request_search.run(with_server, seed, set_up_shop)
}

// The proofs start from the values that a route passes, and end before its JSON. So the last two
// tests follow a co-op's day through the real routes, beside a plain account of what people were
// told.
type Item = beans | corn | rice
type Person = ann | bob | cora
type Few = Int where 1 <= it <= 4
type Keeps = Int where 1 <= it <= 12
type Behind = Int where 0 <= it <= 3  // how many versions someone has missed

type Action =
  | ask(Person, Behind, Item, Few)
  | ask_removal(Person, Behind, Item)
  | decide(Behind, Item, Bool)
  | set_minimum(Item, Few, may_displace: Bool)
  | set_fresh_days(Item, Keeps?)
  | set_width(Few, may_displace: Bool)
  | confirm(Person, Behind, is_correction: Bool)
  | restart

// `removals` has all who have asked for the product's removal since that was last decided.
data Wishes { requests: List<Request> = [], removals: List<Plea> = [] }

data Plea { note: Text, asked: Stamp }

const max_pleas = 11  // the one that's pending, and ten more

const daily_sales: Map<Text, Int> = Map.of_pairs([("beans", 1), ("corn", 2), ("rice", 10)])

data Account {
  version: Int = 1,
  width_mm: Int = 600,
  minimums: Map<Text, Int> = Map(),
  fresh_days: Map<Text, Int> = Map(),
  listed: Map<Text, Wishes> = Map(),
  removed_in: Map<Text, Int> = Map(),
  made_from: Map<Int, Int> = Map(),  // each request's base_version, by the version that it made
  planned: List<Placement> = [],
  history: Map<Int, List<Placement>> = Map.of_pairs([(1, [])]),  // what each version planned
  confirmed: Int = 0,
}

fn Account.next_stamp(edit self, name: Str) -> Stamp {
  @version += 1
  Stamp { by: name, version: @version }
}

// Whether all that's on the shelf could stay, with these minimums and this width.
fn Account.has_room(self, minimums: Map<Text, Int>, width_mm: Int) -> Bool {
  @planned.sum(placement => (minimums.get(placement.product) else 1) * 100) <= width_mm
}

// The most facings that sell while they're fresh, if the product goes off. Each has four packages.
fn Account.fresh_facings(self, code: Str) -> Int? {
  (try @fresh_days.get(code)) * daily_sales[code] / 4
}

// The facings that a listed product would get on an endless shelf.
fn Account.most_facings(self, code: Str) -> Int {
  var most = @listed[code].requests.map(request => Int(request.facings)).max() else panic("asked")
  if @fresh_facings(code) is some(fresh) { most = min(most, fresh) }
  max(most, @minimums.get(code) else 1)
}

// `people` has a client for each Person.
fn Account.act(edit self, people: [TestClient], action: Action) {
  cora = people[Int(Person.cora)]
  match action {
    :ask(person, behind, item, facings) => {
      base = max(@version - behind, 0)
      report = send_edit(people[Int(person)], base, [add(item.name, facings)])
      expect report.status() == 200
      asked = @next_stamp(person.name)
      is_too_late = not @listed.has(item.name) and base < (@removed_in.get(item.name) else 0)
      expect is_too_late == (conflicts(report) == "0 removed")
      if is_too_late { return }
      edit wishes = @listed.get_or_insert(item.name, Wishes {})
      wishes.requests.retain(request => if request.asked.by == person.name {
        @made_from[request.asked.version] > base
      } else {
        request.asked.version > base
      })

      @made_from[asked.version] = base
      wishes.requests.push(Request { facings, note: "", asked })
    }
    :ask_removal(person, behind, item) => {
      (base, note) = (max(@version - behind, 0), "after {@version}")
      status = send_edit(people[Int(person)], base, [remove(item.name, note)]).status()
      expect status == if @listed.get(item.name)?.removals.size == max_pleas { 409 } else { 200 }
      if status != 200 { return }
      asked = @next_stamp(person.name)
      if edit @listed.get(item.name) is some(wishes) { wishes.removals.push(Plea { note, asked }) }
    }
    :decide(behind, item, approve) => {
      base = max(@version - behind, 0)
      status = decide(cora, item.name, base, approve).status()
      wishes = copy (@listed.get(item.name) else Wishes {})
      Wishes { requests, removals } = wishes
      has_news = removals.any(plea => plea.asked.version > base)
        or (approve and requests.any(request => request.asked.version > base))
      expect status == if removals.is_empty() { 404 } else if has_news { 409 } else { 200 }
      if status != 200 { return }
      @version += 1
      if approve {
        _ = @listed.swap_remove(item.name)
        @removed_in[item.name] = @version
      } else {
        @listed[item.name] = Wishes { requests }
      }
    }
    :set_minimum(item, minimum, may_displace) => {
      body = json.object().put("minimum_facings", minimum).finish()
      status = cora.patch("/products/{item.name}?displace={may_displace}", body).status()
      var minimums = copy @minimums
      minimums[item.name] = minimum
      expect status == if may_displace or @has_room(minimums, @width_mm) { 200 } else { 409 }
      if status != 200 { return }
      if @listed.has(item.name) and minimum != (@minimums.get(item.name) else 1) { @version += 1 }
      @minimums = minimums
    }
    :set_fresh_days(item, days) => {
      expect cora.patch("/products/{item.name}", "\{\"fresh_days\":{json.encode(days)}}").status()
        == 200
      if @listed.has(item.name) and days != @fresh_days.get(item.name) { @version += 1 }
      if days is some(new) {
        @fresh_days[item.name] = new
      } else {
        _ = @fresh_days.swap_remove(item.name)
      }
    }
    :set_width(few, may_displace) => {
      width_mm = few * 200 - 100
      status = put_shelf(cora, "a", sized(width_mm), displace: may_displace).status()
      expect status == if may_displace or @has_room(@minimums, width_mm) { 200 } else { 409 }
      if status != 200 { return }
      @width_mm = width_mm
      @version += 1
    }
    :confirm(person, behind, is_correction) => {
      version = max(@version - behind, 1)
      client = people[Int(person)]
      reply = if is_correction {
        confirm(client, version, correction: true)
      } else {
        confirm(client, version)
      }

      if is_correction {
        expect reply.status() == if person is :cora { 200 } else { 403 }
      } else {
        expect reply.status() == if version >= @confirmed { 200 } else { 409 }
      }

      if reply.status() == 200 { @confirmed = version }
    }
    :restart => {
      kill()
      start([])
    }
  }
}

data ShownListing is json.Json {
  product: Text,
  requests: List<Request>,
  pending_removal: ShownRemoval?,
}

data ShownRemoval { note: Text, asked: Stamp, also_asked: List<Plea> = [] }

// All that a coordinator is shown before deciding whether the product leaves, oldest first.
fn ShownListing.pleas(self) -> List<Plea> {
  ShownRemoval { note, asked, also_asked } = @pending_removal else return []
  [Plea { note, asked }] + also_asked
}

fn Account.compare(edit self, reader: TestClient) {
  shelf = reader.get("/shelves/a")
  expect shelf.int_at("version") == @version
  expect @listed == Map.of(
    json.decode<List<ShownListing>>(shelf.json_at("listings")),
    shown => (shown.product, Wishes { requests: shown.requests, removals: shown.pleas() }),
  )

  Layout { arrangement, trims, waiting, spoiling } = json.decode<Layout>(shelf.json_at("layout"))
  free_mm = @width_mm - arrangement.sum(placement => placement.facings * 100)
  expect free_mm >= 0
  expect arrangement.size + waiting.size == @listed.size
  for code, wishes in @listed {
    if arrangement.first_where(placement => placement.product == code) is some(placement) {
      expect placement.facings >= (@minimums.get(code) else 1)
      most = @most_facings(code)
      expect placement.facings == most or (placement.facings < most and free_mm < 100)
      expect trims.any(trim => trim.product == code)
        == wishes.requests.any(request => request.facings > placement.facings)
    } else {
      expect waiting.any(entry => entry.product == code and entry.requests == wishes.requests)
    }
  }

  for trim in trims {
    expect (trim.fresh_days else none) == @fresh_days.get(trim.product)
  }

  overstocked = arrangement.filter(
    placement => @fresh_facings(placement.product) is some(fresh) and placement.facings > fresh
  )
  expect spoiling.map(entry => entry.product) == overstocked.map(placement => placement.product)

  if arrangement != @planned {
    displaced =
      waiting.map(entry => entry.product).filter(code => @planned.any(was => was.product == code))
    report = reader.get("/shelves/a/versions/{@version}")
    expect json.decode<List<Code>>(report.json_at("revision.displaced")).sorted()
      == displaced.sorted()
  }

  @planned = arrangement
  @history[@version] = arrangement
  on_shelf = @history.get(@confirmed) else []
  expect reader.get("/shelves/a/moves").json_at("steps")
    == json.encode(moves.steps(on_shelf, @planned))
  expect reader.get("/shelves").json_at("items.0.needs_reset") == "{on_shelf != @planned}"
}

type Actions = List<Action> where it.size <= 24

test "whatever people do, the shelf shows their requests and reports what they didn't get" (
  actions: Actions,
) {
  set_time_limit(120s)
  with_server(() => {
    people = [member("ann", :volunteer), member("bob", :volunteer), open_shop()]
    for (code, family) in [("beans", "tins"), ("corn", "tins"), ("rice", "grains")] {
      _ = put_product(people[2], code, cube(family, weekly_sales: daily_sales[code] * 7))
    }

    // Every run begins with a full shelf, a pending removal and an approved one, so that short ones
    // have effects.
    opening: List<Action> = [
      :ask(:ann, 0, :beans, 4),
      :ask(:bob, 0, :rice, 3),
      :ask_removal(:bob, 0, :beans),
      :ask(:ann, 0, :corn, 1),
      :ask_removal(:ann, 0, :corn),
      :decide(0, :corn, true),
    ]
    var account = Account {}
    for action in opening + actions {
      account.act(people, action)
      account.compare(people[0])
    }
  })
}

// This day is one of transfers, among shelves that have room for three facings, two and one.
type Place = a | b | c
type Good = oat | soy | tea

type Errand =
  | ask(Place, Good, Person, Behind, Few)
  | ask_removal(Place, Good, Person)
  | ask_transfer(Place, Good, to: Place, with_family: Bool)
  | decide(Place, Behind, to_behind: Behind, decline: Bool)
  | confirm(Place, Behind)

data Leaving { pleas: List<Plea>, to: Place? = none, with_family: Bool = false }
data Entry { requests: List<Request> = [], leaving: Leaving? = none, carried: (Place, Int)? = none }

// A plain account of one shelf. It takes the server's word for which products have facings.
data Ledger {
  version: Int = 1,
  listed: Map<Text, Entry> = Map(),
  left: Map<Text, (Int, Place?)> = Map(),  // when each product last left, and for where
  placed: Map<Int, List<Text>> = Map.of_pairs([(0, []), (1, [])]),  // by version
  confirmed: Int = 0,
}

// Returns the refusal, or else makes the transfer and returns "".
fn transfer_plainly(
  edit from: Ledger,
  edit to: Ledger,
  places: (Place, Place),
  movers: [Text],
  to_base: Int,
) -> Text {
  if movers.count(code => from.listed[code].leaving is not none) > 1 { return "already_pending" }
  if movers.any(code => to.listed.has(code)) { return "already_listed" }
  if movers.any(code => to.left.get(code) is some((version, _)) and version > to_base) {
    return "removed"
  }

  if to.placed[to.version].size + movers.size > 3 - Int(places.1) { return "no_room" }
  from.version += 1
  to.version += 1
  for code in movers {
    to.listed[code] = Entry {
      requests: from.listed[code].requests.map(request => Request {
        ..request,
        asked: Stamp { by: request.asked.by, version: to.version },
        base_version: to.version,
      }),
      carried: if from.placed[from.confirmed].has(code) { (places.0, to.version) } else { none },
    }

    _ = from.listed.swap_remove(code)
    from.left[code] = (from.version, places.1)
  }

  ""
}

// The same, for any decision.
fn decide_plainly(
  edit ledgers: List<Ledger>,
  place: Place,
  code: Str,
  base: Int,
  to_base: Int,
  approve: Bool,
) -> Text {
  ledger = copy ledgers[Int(place)]
  Leaving { pleas, to, with_family } = ledger.listed[code].leaving else panic("it's pending")
  movers = ledger.listed.keys()
    .filter(other => other == code or (with_family and other != "tea" and code != "tea"))
  requests = movers.flat_map(mover => ledger.listed[mover].requests)
  if pleas.any(plea => plea.asked.version > base)
      or (approve and requests.any(request => request.asked.version > base)) {
    return "unseen_request"
  }

  if approve and to is some(other) {
    return ledgers.edit_two(Int(place), Int(other), (source, destination) => {
      transfer_plainly(edit source, edit destination, (place, other), movers, to_base)
    })
  }

  edit shelf = ledgers[Int(place)]
  shelf.version += 1
  shelf.listed[code].leaving = none
  if approve {
    _ = shelf.listed.swap_remove(code)
    shelf.left[code] = (shelf.version, none)
  }

  ""
}

// Every removal is kept, but a transfer is only if nothing was pending.
fn Ledger.ask_to_leave(edit self, code: Str, new: Leaving) {
  edit entry = @listed.get(code) else return
  if edit entry.leaving is some(pending) {
    if new.to is none { pending.pleas += new.pleas }
  } else {
    entry.leaving = new
  }
}

fn Ledger.next_plea(edit self, person: Person, note: Str) -> Plea {
  @version += 1
  Plea { note, asked: Stamp { by: person.name, version: @version } }
}

fn run_errand(edit ledgers: List<Ledger>, people: [TestClient], errand: Errand) {
  (ann, cora) = (people[Int(Person.ann)], people[Int(Person.cora)])
  match errand {
    :ask(place, good, person, behind, facings) => {
      edit ledger = ledgers[Int(place)]
      (base, note) = (max(ledger.version - behind, 0), "{place.name}{ledger.version}")
      _ = send_edit(people[Int(person)], base, [add(good.name, facings, note)], place.name)
      ledger.version += 1
      if not ledger.listed.has(good.name) and base < (ledger.left.get(good.name)?.0 else 0) {
        return
      }

      edit requests = ledger.listed.get_or_insert(good.name, Entry {}).requests
      requests.retain(request => if request.asked.by == person.name {
        request.base_version is some(made_from) and made_from > base
      } else {
        request.asked.version > base
      })

      asked = Stamp { by: person.name, version: ledger.version }
      requests.push(Request { facings, note, asked, base_version: base })
    }
    :ask_removal(place, good, person) => {
      edit ledger = ledgers[Int(place)]
      note = "{place.name}{ledger.version}"
      status = send_edit(people[Int(person)], 1, [remove(good.name, note)], place.name).status()
      is_full = ledger.listed.get(good.name)?.leaving?.pleas.size == max_pleas
      expect status == if is_full { 409 } else { 200 }
      if is_full { return }
      plea = ledger.next_plea(person, note)
      ledger.ask_to_leave(good.name, Leaving { pleas: [plea] })
    }
    :ask_transfer(place, good, to, with_family) => {
      _ = send_edit(ann, 1, [transfer(good.name, to.name, with_family)], place.name)
      edit ledger = ledgers[Int(place)]
      plea = ledger.next_plea(:ann, "")
      if to != place {
        ledger.ask_to_leave(good.name, Leaving { pleas: [plea], to, with_family })
      }
    }
    :decide(place, behind, to_behind, decline) => {
      ledger = copy ledgers[Int(place)]
      code = copy ledger.listed.keys().first_where(key => ledger.listed[key].leaving is not none)
        else return
      to = ledger.listed[code].leaving?.to else place
      (base, to_base) =
        (max(ledger.version - behind, 0), max(ledgers[Int(to)].version - to_behind, 0))
      reply = if decline {
        decide(cora, code, base, false, place.name)
      } else {
        approve_transfer(cora, code, base, to_base, place.name)
      }

      expect decide_plainly(edit ledgers, place, code, base, to_base, not decline)
        == if reply.status() == 200 { "" } else { reply.text_at("error") }
    }
    :confirm(place, behind) => {
      edit ledger = ledgers[Int(place)]
      ledger.confirmed = max(ledger.version - behind, 1)
      expect confirm(cora, ledger.confirmed, place.name, correction: true).status() == 200
    }
  }
}

// `listed_on` has the products that each Place lists.
fn Ledger.compare(edit self, reader: TestClient, place: Place, listed_on: [List<Text>]) {
  shelf = reader.get("/shelves/{place.name}")
  expect shelf.int_at("version") == @version and shelf.int_at("listings.size") == @listed.size
  for shown in json.decode<List<ShownListing>>(shelf.json_at("listings")) {
    entry = @listed[shown.product]
    expect json.encode(shown.requests) == json.encode(entry.requests)
    expect shown.pleas() == (entry.leaving?.pleas else [])
  }

  arrangement = json.decode<List<Placement>>(shelf.json_at("layout.arrangement"))
  @placed[@version] = arrangement.map(placement => Text(placement.product))
  for step in json.decode<List<ShownStep>>(
    reader.get("/shelves/{place.name}/moves").json_at("steps")
  ) {
    var to: Text? = none, from: Text? = none
    if step.kind == "take_off"
        and not @listed.has(step.product)
        and @left[step.product].1 is some(other)
        and listed_on[Int(other)].has(step.product) {
      to = other.name
    }

    if step.kind == "put_on"
        and @listed[step.product].carried is some((other, version))
        and version > @confirmed
        and not listed_on[Int(other)].has(step.product) {
      from = other.name
    }

    expect (step.to_shelf, step.from_shelf) == (to, from)
  }
}

type Errands = List<Errand> where it.size <= 24

test "transfers leave the same shelves, refusals and stock to carry as a plain account does" (
  errands: Errands,
) {
  set_time_limit(120s)
  with_server(() => {
    people = [member("ann", :volunteer), member("bob", :volunteer), coordinator()]
    for place in Place.all {
      _ = put_shelf(people[2], place.name, sized(300 - 100 * Int(place)))
    }

    for good in Good.all {
      _ = put_product(people[2], good.name, cube(if good is :tea { "tea" } else { "milk" }))
    }

    // Every run begins with stock on two shelves, and a transfer pending from each.
    opening: List<Errand> = [
      :ask(:a, :oat, :ann, 0, 2),
      :ask(:a, :soy, :bob, 0, 1),
      :ask(:c, :tea, :bob, 0, 1),
      :confirm(:a, 0),
      :confirm(:c, 0),
      :ask_transfer(:a, :oat, :b, true),
      :ask_transfer(:c, :tea, :b, false),
    ]
    var ledgers = List.filled(3, Ledger {})
    for errand in opening + errands {
      run_errand(edit ledgers, people, errand)
      listed_on = ledgers.map(ledger => ledger.listed.keys())
      for place in Place.all { ledgers[Int(place)].compare(people[0], place, listed_on) }
    }
  })
}
