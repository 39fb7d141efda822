// Asking for a product's removal, deciding on it, and what stays off the shelf afterward.
import tasks
import server/scenarios { kill, start }
import ../main { with_server }
import ./shop {
  add, approve_transfer, conflicts, cube, decide, member, open_shop, planned, put_product,
  refusal_of, remove, send_edit, set_facings, standing, transfer, versions,
}

with scenarios

test "a product stays until a coordinator approves its removal, which lets a waiting one in" {
  with_server(() => {
    (cora, ann) = (open_shop(), member("ann", :volunteer))
    _ = put_product(cora, "oats", cube("oats", minimum_facings: 5))
    _ = send_edit(ann, 1, [add("beans", 1), add("jam", 1), add("oats", 5)])
    expect decide(cora, "beans", 2, true).status() == 404

    _ = send_edit(ann, 2, [remove("beans"), remove("jam")])
    expect planned(ann) == "beans 1, jam 1"
    expect cora.get("/shelves").int_at("items.0.pending_removals") == 2
    expect decide(ann, "beans", 3, true).status() == 403

    expect decide(cora, "jam", 3, false).text_at("revision.cause") == "removal_declined"
    expect decide(cora, "beans", 3, true).text_at("revision.cause") == "removal_approved"
    expect planned(ann) == "jam 1, oats 5"
    expect cora.get("/shelves/a").json_at("listings.0.pending_removal") == "null"

    // A `set_facings` from before the removal doesn't undo it.
    late = send_edit(ann, 2, [set_facings("beans", 3)])
    expect late.text_at("revision.conflicts.0.reason") == "not_listed"
    expect planned(ann) == "jam 1, oats 5"
  })
}

test "a plain removal shows no destination, and other decisions ignore to_base_version" {
  with_server(() => {
    (cora, ann) = (open_shop(), member("ann", :volunteer))
    _ = send_edit(ann, 1, [add("rice", 1), add("tea", 1), remove("rice")])
    _ = ann.post(
      "/shelves/a/edits",
      `{"base_version":2,"changes":[{"type":"transfer","product":"tea","to":"b","note":"Too low"}]}`,
    )
    shelf = ann.get("/shelves/a")
    expect shelf.json_at("listings.0.pending_removal")
      == `{"note":"","asked":{"by":"ann","version":2}}`
    expect shelf.text_at("listings.1.pending_removal.note") == "Too low"

    approved = approve_transfer(cora, "rice", 3, -1)
    expect approved.status() == 200 and not approved.contains("destination")
    decline = `{"approve":false,"base_version":3,"to_base_version":"none"}`
    expect cora.post("/shelves/a/removals/tea", decline).status() == 200
    expect versions(ann) == [5, 1] and planned(ann) == "tea 1"
  })
}

test "a removal can't be approved over a request that the coordinator hasn't seen" {
  with_server(() => {
    (cora, ann, bob) = (open_shop(), member("ann", :volunteer), member("bob", :volunteer))
    _ = send_edit(ann, 1, [add("beans", 1), remove("beans")])
    expect decide(cora, "beans", 1, false).text_at("error") == "unseen_request"

    _ = send_edit(bob, 2, [add("beans", 4, "These sell out")])
    expect decide(cora, "beans", 2, true).text_at("error") == "unseen_request"
    expect decide(cora, "beans", 3, true).status() == 200 and planned(ann) == ""
  })
}

test "an old decision doesn't decide what its own coordinator has asked for since" {
  with_server(() => {
    (cora, ann) = (open_shop(), member("ann", :volunteer))
    _ = send_edit(ann, 1, [add("beans", 2)])
    _ = send_edit(ann, 2, [transfer("beans", "b")])
    _ = decide(cora, "beans", 3, false)
    expect send_edit(cora, 4, [remove("beans")]).int_at("version") == 5
    expect refusal_of(approve_transfer(cora, "beans", 3, 1)) == "409 unseen_request"
    expect refusal_of(decide(cora, "beans", 4, false)) == "409 unseen_request"

    expect send_edit(cora, 5, [set_facings("beans", 4)]).int_at("version") == 6
    expect refusal_of(decide(cora, "beans", 5, true)) == "409 unseen_request"
    approved = decide(cora, "beans", 6, true)
    expect approved.int_at("version") == 7
    expect approved.text_at("revision.cause") == "removal_approved"
    expect cora.get("/shelves/a").json_at("listings") == "[]"
  })
}

test "a removal that meets a pending transfer is kept, and has to be seen before that's decided" {
  with_server(() => {
    (cora, ann, bob) = (open_shop(), member("ann", :volunteer), member("bob", :volunteer))
    _ = send_edit(ann, 1, [add("jam", 2)])
    _ = send_edit(ann, 2, [transfer("jam", "b")])
    recall = send_edit(bob, 3, [remove("jam", "RECALLED")])
    expect recall.int_at("version") == 4 and conflicts(recall) == "0 already_pending"
    kill()
    start([])
    expect cora.get("/shelves/a").json_at("listings.0.pending_removal")
      == `{"note":"","asked":{"by":"ann","version":3},"to":"b","with_family":false,"also_asked":[{"note":"RECALLED","asked":{"by":"bob","version":4}}]}`

    expect refusal_of(approve_transfer(cora, "jam", 3, 1)) == "409 unseen_request"
    expect refusal_of(decide(cora, "jam", 3, false)) == "409 unseen_request"
    expect versions(cora) == [4, 1]
    expect decide(cora, "jam", 4, false).int_at("version") == 5
    expect planned(cora) == "jam 2"
    expect cora.get("/shelves/a").json_at("listings.0.pending_removal") == "null"
  })
}

test "a transfer may be approved over a removal that was seen, and a later one is too late" {
  with_server(() => {
    (cora, ann, bob) = (open_shop(), member("ann", :volunteer), member("bob", :volunteer))
    _ = send_edit(ann, 1, [add("jam", 2)])
    _ = send_edit(ann, 2, [transfer("jam", "b")])
    _ = send_edit(bob, 3, [remove("jam", "RECALLED")])
    approved = approve_transfer(cora, "jam", 4, 1)
    expect approved.int_at("version") == 5
    expect approved.text_at("revision.cause") == "transferred_out"
    there = cora.get("/shelves/b")
    expect there.int_at("version") == 2 and planned(cora, "b") == "jam 2"
    expect there.json_at("listings.0.pending_removal") == "null"

    late = send_edit(bob, 4, [remove("jam", "RECALLED")])
    expect late.int_at("version") == 6 and conflicts(late) == "0 not_listed"
    expect cora.get("/shelves/b").body == there.body
  })
}

test "a pending removal keeps ten more removals in order, and no transfer" {
  with_server(() => {
    (cora, ann, bob) = (open_shop(), member("ann", :volunteer), member("bob", :volunteer))
    _ = send_edit(ann, 1, [add("jam", 1)])
    _ = send_edit(ann, 2, [remove("jam")])
    expect not cora.get("/shelves/a").contains("also_asked")

    report = send_edit(bob, 3, List.filled_by(10, i => remove("jam", "{i + 1}")))
    expect conflicts(report) == List.filled_by(10, i => "{i} already_pending").join(", ")
    (full, also_asked) = (cora.get("/shelves/a"), "listings.0.pending_removal.also_asked")
    expect full.int_at("version") == 4 and full.int_at("{also_asked}.size") == 10
    for i in 0..10 { expect full.text_at("{also_asked}.{i}.note") == "{i + 1}" }

    expect send_edit(ann, 4, [add("rice", 1), remove("jam")]).status() == 409
    expect cora.get("/shelves/a").body == full.body

    skipped = send_edit(ann, 4, [transfer("jam", "b")])
    expect skipped.int_at("version") == 5 and conflicts(skipped) == "0 already_pending"
    expect cora.get("/shelves/a").json_at("listings") == full.json_at("listings")
    expect decide(cora, "jam", 4, true).int_at("version") == 6
    expect cora.get("/shelves/a").json_at("listings") == "[]"
  })
}

test "an old edit doesn't bring back a removed product, but counts once it's listed again" {
  with_server(() => {
    (cora, ann, bob) = (open_shop(), member("ann", :volunteer), member("bob", :volunteer))
    _ = send_edit(ann, 1, [add("beans", 2)])
    _ = send_edit(ann, 2, [remove("beans")])
    expect decide(cora, "beans", 3, true).int_at("version") == 4
    kill()
    start([])

    late = send_edit(bob, 2, [add("beans", 3), add("rice", 1), set_facings("beans", 2)])
    expect late.int_at("version") == 5 and planned(bob) == "rice 1"
    expect conflicts(late) == "0 removed, 2 not_listed"
    expect bob.get("/shelves/a").int_at("listings.size") == 1

    informed = send_edit(bob, 4, [add("beans", 3)])
    expect informed.int_at("version") == 6 and conflicts(informed) == ""
    expect planned(bob) == "rice 1, beans 3"

    rival = send_edit(ann, 2, [add("beans", 1)])
    expect rival.int_at("version") == 7 and conflicts(rival) == "0 rival_request"
    expect standing(ann, 1) == "bob 3, ann 1" and planned(ann) == "rice 1, beans 3"
  })
}

test "a product's latest removal stops even its approver's old edit, but only on that shelf" {
  with_server(() => {
    cora = open_shop()
    for base in [1, 3] {
      expect conflicts(send_edit(cora, base, [add("beans", 1), remove("beans")])) == ""
      expect decide(cora, "beans", base + 1, true).int_at("version") == base + 2
    }

    expect conflicts(send_edit(cora, 4, [add("beans", 1)])) == "0 removed" and planned(cora) == ""
    expect conflicts(send_edit(cora, 1, [add("beans", 1)], "b")) == ""
  })
}

test "when two coordinators decide at once, one decision counts" {
  with_server(() => {
    people = [open_shop(), member("dev", :coordinator)]
    _ = send_edit(people[0], 1, [add("beans", 1), remove("beans")])
    statuses = simulate(
      only: [],
      () => tasks.map_index(2, i => decide(people[i], "beans", 2, i == 0).status()),
    )
    expect statuses.has(200) and statuses.has(404)
    expect planned(people[0]) == if statuses[0] == 200 { "" } else { "beans 1" }
  })
}

test "a request that races with an approval either stops it, or is reported as too late" {
  with_server(() => {
    (cora, bob) = (open_shop(), member("bob", :volunteer))
    _ = send_edit(cora, 1, [add("beans", 1), remove("beans")])
    replies = simulate(only: [], () => tasks.map_index(2, i => if i == 0 {
      decide(cora, "beans", 2, true)
    } else {
      send_edit(bob, 2, [set_facings("beans", 4)])
    }))

    if replies[0].status() == 200 {
      expect replies[1].text_at("revision.conflicts.0.reason") == "not_listed"
        and planned(bob) == ""
    } else {
      expect replies[0].text_at("error") == "unseen_request" and planned(bob) == "beans 4"
    }
  })
}

test "a recall that races with a transfer's approval either stops it, or is reported as too late" {
  with_server(() => {
    (cora, ann, bob) = (open_shop(), member("ann", :volunteer), member("bob", :volunteer))
    _ = send_edit(ann, 1, [add("jam", 1), transfer("jam", "b")])
    replies = simulate(only: [], () => tasks.map_index(2, i => if i == 0 {
      approve_transfer(cora, "jam", 2, 1)
    } else {
      send_edit(bob, 2, [remove("jam", "RECALLED")])
    }))

    if replies[0].status() == 200 {
      expect conflicts(replies[1]) == "0 not_listed" and planned(bob, "b") == "jam 1"
    } else {
      expect refusal_of(replies[0]) == "409 unseen_request" and planned(bob, "b") == ""
      expect cora.get("/shelves/a").contains("RECALLED")
    }
  })
}
