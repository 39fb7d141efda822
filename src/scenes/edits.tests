// Volunteers' edits, and their requests for facings.
import tasks
import server/scenarios { Reply, TestClient, day, kill, move_clock, start }
import ../main { with_server }
import ./shop {
  add, conflicts, cube, member, move, open_shop, planned, put_product, put_shelf, send_edit,
  set_facings, sized, standing,
}

with scenarios

test "offline edits are merged, and the trims that make them fit are reported" {
  with_server(() => {
    (cora, ann, bob) = (open_shop(), member("ann", :volunteer), member("bob", :volunteer))
    _ = put_product(cora, "beans", cube("tins", weekly_sales: 7))
    _ = put_product(cora, "corn", cube("tins", weekly_sales: 14))
    expect send_edit(ann, 1, [add("beans", 3), add("rice", 2)]).int_at("revision.layout.trims.size")
      == 0

    reply = send_edit(bob, 1, [add("corn", 2), add("rice", 3), move("rice", none)])
    expect planned(ann) == "rice 3, beans 1, corn 2"
    expect reply.json_at("revision.layout.trims")
      == `[{"product":"beans","requested":3,"facings":1,"days_of_stock":4.0}]`
    expect reply.json_at("revision.conflicts")
      == `[{"change":1,"product":"rice","reason":"rival_request"}]`
    expect ann.get("/shelves/a/versions/3").body == reply.body
  })
}

test "a product that can't fit waits with its request, until there's room" {
  with_server(() => {
    (cora, ann) = (open_shop(), member("ann", :volunteer))
    _ = put_product(cora, "oats", cube("oats", minimum_facings: 5))
    reply =
      send_edit(ann, 1, [add("beans", 1), add("jam", 1), add("oats", 6, "Members keep asking")])
    expect reply.json_at("revision.layout.waiting")
      == `[{"product":"oats","reason":"too_wide","requests":[{"facings":6,"note":"Members keep asking","asked":{"by":"ann","version":2}}]}]`

    expect put_shelf(cora, "a", sized(800)).int_at("revision.layout.waiting.size") == 0
    expect planned(ann) == "beans 1, jam 1, oats 6"

    expect put_shelf(cora, "a", sized(600), displace: true).json_at("revision.displaced")
      == `["oats"]`
    expect ann.get("/shelves/a").text_at("layout.waiting.0.requests.0.note")
      == "Members keep asking"
  })
}

test "my older request stands beside my newer one, until I ask again from a version as late" {
  with_server(() => {
    (_, ann) = (open_shop(), member("ann", :volunteer))
    _ = send_edit(ann, 1, [add("rice", 1)])
    expect conflicts(send_edit(ann, 2, [set_facings("rice", 4, "sale")])) == ""
    kill()
    start([])

    older = send_edit(ann, 1, [set_facings("rice", 2)])
    expect older.int_at("version") == 4 and conflicts(older) == "0 rival_request"
    expect standing(ann, 0) == "ann 4, ann 2" and planned(ann) == "rice 4"
    expect ann.get("/shelves/a").text_at("listings.0.requests.0.note") == "sale"

    again = send_edit(ann, 1, [set_facings("rice", 3)])
    expect again.int_at("version") == 5 and conflicts(again) == "0 rival_request"
    expect standing(ann, 0) == "ann 4, ann 3"

    latest = send_edit(ann, 5, [set_facings("rice", 1)])
    expect latest.int_at("version") == 6 and conflicts(latest) == ""
    expect standing(ann, 0) == "ann 1" and planned(ann) == "rice 1"
  })
}

test "an edit needs a volunteer, a shelf and a version that exists" {
  with_server(() => {
    (cora, sam) = (open_shop(), member("sam", :stocker))
    expect send_edit(sam, 1, [add("beans", 1)]).status() == 403
    expect send_edit(cora, 1, [add("beans", 1)], "c").status() == 404
    expect send_edit(cora, 2, [add("beans", 1)]).text_at("error") == "unknown_version"
    expect send_edit(cora, -1, [add("beans", 1)]).status() == 400
    expect send_edit(cora, 1, []).status() == 400
    for note in ["n".repeat(401), "\\u0001"] {
      body =
        `{"base_version":1,"changes":[{"type":"add","product":"beans","facings":1,"note":"NOTE"}]}`
      expect cora.post("/shelves/a/edits", body.replace("NOTE", note)).text_at("field")
        == "changes[0].note"
    }

    expect cora.get("/shelves/a").int_at("version") == 1
  })
}

test "a shelf lists at most 200 products" {
  with_server(() => {
    cora = open_shop()
    for i in 0..200 { _ = put_product(cora, "p{i}", cube("tins")) }
    expect send_edit(cora, 1, List.filled_by(200, i => add("p{i}", 1))).status() == 200
    expect send_edit(cora, 2, [add("beans", 1)]).text_at("message")
      == "The shelf has too many products listed."
  })
}

test "an eleventh request gets its whole edit refused, even if they all agree" {
  with_server(() => {
    (_, ann) = (open_shop(), member("ann", :volunteer))
    for i in 0..10 {
      report = send_edit(member("v{i}", :volunteer), 1, [add("tea", 2)])
      expect report.int_at("version") == i + 2 and conflicts(report) == ""
    }

    full = ann.get("/shelves/a")
    expect send_edit(ann, 1, [add("rice", 1), add("tea", 2)]).status() == 409
    expect ann.get("/shelves/a").body == full.body

    informed = send_edit(ann, 11, [add("rice", 1), add("tea", 2)])
    expect informed.int_at("version") == 12 and conflicts(informed) == ""
    expect planned(ann) == "tea 2, rice 1" and standing(ann, 0) == "ann 2"
  })
}

test "edits that arrive at once all count" {
  with_server(() => {
    cora = open_shop()
    people = ["ann", "bob", "cy"].map(name => member(name, :volunteer))
    _ = simulate(only: [], () => tasks.map_index(3, i => send_edit(people[i], 1, [
      add("rice", 5 + i),
    ])))
    shelf = cora.get("/shelves/a")
    expect shelf.int_at("version") == 4 and shelf.int_at("listings.0.requests.size") == 3
    expect shelf.int_at("layout.trims.0.requested") == 7 and planned(cora) == "rice 6"
  })
}

fn send_keyed_edit(by: TestClient, i: Int) -> Reply {
  send_edit(by.with_header("idempotency-key", "key-{i}"), 1, [add(["beans", "rice"][i], 2)])
}

test "whatever fails, an acknowledged edit is kept and a retry doesn't count twice" {
  with_server(() => {
    cora = open_shop()
    replies = simulate(() => tasks.map_index(2, i => send_keyed_edit(cora, i)))
    for reply in replies {
      if reply.end is :status(200) {
        expect cora.get("/shelves/a/versions/{reply.int_at("version")}").body == reply.body
      }
    }

    move_clock(day * 20)
    for i in 0..2 { expect send_keyed_edit(cora, i).status() == 200 }
    shelf = cora.get("/shelves/a")
    expect shelf.int_at("version") == 3 and shelf.int_at("used_width_mm") == 400
  })
}

test "a retried edit gets its report again, even if the waiting list is long" {
  with_server(() => {
    cora = open_shop()
    for i in 0..200 { _ = put_product(cora, "p{i}", cube("tins")) }
    asks = List.filled_by(200, i => add("p{i}", 1, `"`.repeat(400)))
    for i in 0..7 { _ = send_edit(member("v{i}", :volunteer), 1, asks) }

    keyed = cora.with_header("idempotency-key", "key")
    first = send_edit(keyed, 1, [add("kale", 1)])
    expect first.text_at("revision.conflicts.0.reason") == "unknown_product"
    again = send_edit(keyed, 1, [add("kale", 1)])
    expect again.status() == 200
    expect again.body == first.body
  })
}
