// Sending a product to another shelf. What stockers then carry across is in resets.tests.
import tasks
import server/scenarios { kill, start }
import ../catalog { Product }
import ../main { with_server }
import ../merge { Change }
import ./shop {
  add, approve_transfer, confirm, conflicts, cube, decide, member, open_shop, planned, put_family,
  put_product, put_shelf, refusal_of, remove, send_edit, set_facings, sized, standing, steps_of,
  transfer, versions,
}

with scenarios

test "a transfer takes a product and its requests to another shelf, where old edits can't undo it" {
  with_server(() => {
    cora = open_shop(a: sized(400), b: sized(400))
    for code in ["beans", "tea"] { _ = put_product(cora, code, cube(code, weekly_sales: 10)) }
    (ann, bob, sam) =
      (member("ann", :volunteer), member("bob", :volunteer), member("sam", :stocker))
    _ = send_edit(ann, 1, [add("beans", 3, "chili"), add("rice", 2)])
    _ = send_edit(bob, 1, [add("tea", 3)], "b")
    for shelf in ["a", "b"] { _ = confirm(sam, 2, shelf) }
    _ = send_edit(bob, 2, [transfer("beans", "b")])
    expect versions(sam) == [3, 2] and planned(sam) == "beans 2, rice 2"
    expect sam.get("/shelves").int_at("items.0.pending_removals") == 1
    kill()
    start([])

    done = approve_transfer(cora, "beans", 3, 2)
    expect done.text_at("revision.cause") == "transferred_out"
    expect done.text_at("destination.revision.cause") == "transferred_in"
    (left, joined) = (sam.get("/shelves/a/versions/4").body, sam.get("/shelves/b/versions/3").body)
    expect done.body == "{left.trim_suffix("}")},\"destination\":{joined}}"
    expect planned(sam) == "rice 2" and planned(sam, "b") == "tea 2, beans 2"
    expect done.json_at("destination.revision.layout.trims")
      == `[{"product":"tea","requested":3,"facings":2,"days_of_stock":5.6},{"product":"beans","requested":3,"facings":2,"days_of_stock":5.6}]`
    expect sam.get("/shelves/b").json_at("listings.1.requests")
      == `[{"facings":3,"note":"chili","asked":{"by":"ann","version":3}}]`
    expect steps_of(sam) == "take_off beans 2 to b, slide rice 2"
    expect steps_of(sam, "b") == "take_off tea 1, put_on beans 2 from a"
    expect sam.get("/shelves/b/moves").json_at("steps.1")
      == `{"type":"put_on","from_shelf":"a","product":"beans","facings":2,"left_mm":200,"packages_deep":4}`

    expect conflicts(send_edit(bob, 3, [add("beans", 1)])) == "0 removed"
    rival = send_edit(ann, 2, [add("beans", 1)], "b")
    expect rival.int_at("version") == 4 and conflicts(rival) == "0 rival_request"
    expect standing(ann, 1, "b") == "ann 3, ann 1"

    _ = confirm(sam, 4, "b")
    _ = send_edit(bob, 4, [set_facings("tea", 1)], "b")
    expect planned(sam, "b") == "tea 1, beans 3"
    expect steps_of(sam, "b") == "take_off tea 1, slide beans 2, put_on beans 1"
    _ = confirm(cora, 3, "b", correction: true)
    expect steps_of(sam, "b") == "take_off tea 1, slide beans 2, put_on beans 1"
    _ = confirm(cora, 2, "b", correction: true)
    expect steps_of(sam, "b") == "take_off tea 2, put_on beans 3 from a"
  })
}

test "a transfer is asked for and declined as a removal is, and leaves its destination alone" {
  with_server(() => {
    (cora, ann) = (open_shop(), member("ann", :volunteer))
    _ = send_edit(ann, 1, [add("beans", 1)])
    changes: List<Change> = [
      transfer("rice", "b"),
      transfer("beans", "zz"),
      transfer("beans", "a"),
      transfer("beans", "b"),
      remove("beans"),
    ]
    expect conflicts(send_edit(ann, 2, changes))
      == "0 not_listed, 1 bad_destination, 2 bad_destination, 4 already_pending"
    expect ann.get("/shelves/a").json_at("listings.0.pending_removal")
      == `{"note":"","asked":{"by":"ann","version":3},"to":"b","with_family":false,"also_asked":[{"note":"","asked":{"by":"ann","version":3}}]}`

    expect decide(cora, "beans", 3, false).text_at("revision.cause") == "removal_declined"
    expect versions(ann) == [4, 1] and planned(ann) == "beans 1"
  })
}

test "a family is transferred whole and in order, or not at all" {
  with_server(() => {
    (cora, ann) = (open_shop(b: sized(400)), member("ann", :volunteer))
    put_family(cora, "milk", ["oat", "soy", "almond", "goat"])
    _ = send_edit(ann, 1, [add("oat", 1), add("soy", 1), add("almond", 1), add("rice", 1)])
    _ = send_edit(ann, 1, [add("goat", 1), add("tea", 1)], "b")
    _ = send_edit(ann, 2, [transfer("soy", "b", with_family: true)])
    expect refusal_of(approve_transfer(cora, "soy", 3, 2)) == "409 no_room"
    expect versions(ann) == [3, 2]
    expect ann.get("/shelves/a").json_at("listings.1.pending_removal.with_family") == "true"

    _ = put_shelf(cora, "b", sized(500))
    expect approve_transfer(cora, "soy", 3, 2).status() == 200
    expect versions(ann) == [4, 4] and planned(ann) == "rice 1"
    expect planned(ann, "b") == "goat 1, oat 1, soy 1, almond 1, tea 1"
  })
}

test "a product that has joined the family since a transfer was asked for goes along" {
  with_server(() => {
    (cora, ann) = (open_shop(), member("ann", :volunteer))
    for code in ["oat", "soy"] { _ = put_product(cora, code, cube(code)) }
    _ = send_edit(ann, 1, [add("soy", 1), add("tea", 1), add("oat", 1)])
    _ = send_edit(ann, 2, [transfer("oat", "b", with_family: true)])
    put_family(cora, "oat", ["soy"])
    expect versions(ann) == [4, 1] and planned(ann) == "tea 1, oat 1, soy 1"

    expect approve_transfer(cora, "oat", 3, 1).status() == 200
    expect planned(ann) == "tea 1" and planned(ann, "b") == "oat 1, soy 1"
  })
}

test "a transfer's approver has to have seen both shelves, and decided on the other movers" {
  with_server(() => {
    (cora, ann, bob) = (open_shop(), member("ann", :volunteer), member("bob", :volunteer))
    put_family(cora, "milk", ["oat", "soy"])
    _ = send_edit(ann, 1, [add("oat", 1), add("soy", 1)])
    _ = send_edit(ann, 2, [transfer("oat", "b", with_family: true)])
    expect refusal_of(approve_transfer(cora, "oat", 2, 1)) == "409 unseen_request"
    _ = send_edit(bob, 3, [set_facings("soy", 2)])
    expect refusal_of(approve_transfer(cora, "oat", 3, 1)) == "409 unseen_request"

    // Soy's removal is now pending, which is only reported if no earlier refusal applies.
    _ = send_edit(bob, 4, [remove("soy")])
    expect refusal_of(decide(cora, "oat", 3, true)) == "409 unseen_request"
    expect decide(cora, "oat", 5, true).text_at("field") == "to_base_version"
    expect refusal_of(approve_transfer(cora, "oat", 5, 2)) == "409 unknown_version"
    expect refusal_of(approve_transfer(cora, "oat", 5, 1)) == "409 already_pending"

    expect decide(cora, "soy", 5, false).int_at("version") == 6
    expect decide(cora, "oat", 6, true).status() == 400
    expect approve_transfer(cora, "oat", 6, -1).status() == 400
    expect refusal_of(approve_transfer(cora, "oat", 6, 9)) == "409 unknown_version"
    expect approve_transfer(ann, "oat", 6, 1).status() == 403
    expect approve_transfer(cora, "oat", 6, 1).status() == 200
    expect versions(ann) == [7, 2] and ann.get("/shelves/a").json_at("listings") == "[]"
    expect planned(ann, "b") == "oat 1, soy 2"
  })
}

test "a coordinator's own request only goes along if they approve from a version that has it" {
  with_server(() => {
    (cora, ann) = (open_shop(), member("ann", :volunteer))
    _ = send_edit(ann, 1, [add("beans", 1), transfer("beans", "b")])
    for base in [2, 3] { _ = send_edit(cora, base, [add("beans", base)]) }
    for base in [2, 3] {
      expect refusal_of(approve_transfer(cora, "beans", base, 1)) == "409 unseen_request"
    }

    expect approve_transfer(cora, "beans", 4, 1).status() == 200
    expect standing(ann, 0, "b") == "cora 3"
  })
}

test "a transfer doesn't list a product twice, or undo a removal that its approver hasn't seen" {
  with_server(() => {
    (cora, ann) = (open_shop(), member("ann", :volunteer))
    for shelf in ["a", "b"] { _ = send_edit(ann, 1, [add("beans", 1)], shelf) }
    _ = send_edit(ann, 2, [transfer("beans", "b")])
    expect refusal_of(approve_transfer(cora, "beans", 3, 2)) == "409 already_listed"

    _ = send_edit(ann, 2, [remove("beans")], "b")
    expect decide(cora, "beans", 3, true, "b").int_at("version") == 4
    expect refusal_of(approve_transfer(cora, "beans", 3, 2)) == "409 removed"
    expect approve_transfer(cora, "beans", 3, 4).int_at("destination.version") == 5
    expect planned(ann, "b") == "beans 1"
  })
}

test "the limits on listings apply to a transfer's result" {
  with_server(() => {
    (cora, ann) = (open_shop(), member("ann", :volunteer))
    for i in 0..19 {
      _ = put_shelf(cora, "s{i}", sized(400))
      _ = send_edit(ann, 1, [add("tea", 1)], "s{i}")
    }

    _ = put_shelf(cora, "b", sized(1_000))
    for i in 0..199 {
      _ = put_product(cora, "p{i}", Product { ..cube("tall"), height_mm: 301 })
    }

    _ = send_edit(ann, 2, List.filled_by(199, i => add("p{i}", 1)), "b")
    _ = send_edit(ann, 1, [
      add("tea", 1),
      add("jam", 1),
      transfer("tea", "b"),
      transfer("jam", "b"),
    ])

    // The tea stays on 20 shelves, and is the 200th on b.
    expect approve_transfer(cora, "tea", 2, 3).status() == 200
    expect approve_transfer(cora, "jam", 3, 4).text_at("message")
      == "The shelf has too many products listed."
    expect versions(ann) == [3, 4] and planned(ann) == "jam 1"
  })
}

test "when a transfer and an add race for the last place, the product stays on one shelf" {
  with_server(() => {
    (cora, ann, bob) =
      (open_shop(a: sized(100)), member("ann", :volunteer), member("bob", :volunteer))
    _ = send_edit(ann, 1, [add("beans", 1), transfer("beans", "a")], "b")
    replies = simulate(only: [], () => tasks.map_index(2, i => if i == 0 {
      approve_transfer(cora, "beans", 2, 1, "b")
    } else {
      send_edit(bob, 1, [add("tea", 1)])
    }))

    if replies[0].status() == 200 {
      expect planned(ann) == "beans 1" and planned(ann, "b") == ""
    } else {
      expect refusal_of(replies[0]) == "409 no_room"
      expect planned(ann) == "tea 1" and planned(ann, "b") == "beans 1"
    }
  })
}

test "whatever fails, a transfer changes both shelves or neither, and a retry doesn't repeat it" {
  with_server(() => {
    (cora, ann) = (open_shop(), member("ann", :volunteer))
    _ = send_edit(ann, 1, [add("beans", 1), transfer("beans", "b")])
    keyed = cora.with_header("idempotency-key", "key")
    reply = simulate(() => approve_transfer(keyed, "beans", 2, 1))
    if versions(ann) == [2, 1] {
      expect reply.end is not :status(200)
      expect planned(ann) == "beans 1" and planned(ann, "b") == ""
    } else {
      expect versions(ann) == [3, 2]
    }

    expect approve_transfer(keyed, "beans", 2, 1).status() == 200
    expect versions(ann) == [3, 2] and planned(ann) == "" and planned(ann, "b") == "beans 1"
  })
}
