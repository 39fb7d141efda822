// Volunteers' moves, which change the order of a shelf's products.
import server/scenarios { kill, start }
import ../main { with_server }
import ./shop {
  add, conflicts, decide, member, move, open_shop, planned, put_family, remove, send_edit,
}

with scenarios

test "reordering a family doesn't let my older move undo someone else's move of it" {
  with_server(() => {
    (cora, ann, bob) = (open_shop(), member("ann", :volunteer), member("bob", :volunteer))
    put_family(cora, "milk", ["oat", "soy"])
    _ = send_edit(ann, 1, [add("tea", 1), add("oat", 1), add("soy", 1), add("rice", 1)])
    _ = send_edit(bob, 2, [move("oat", none)])
    _ = send_edit(ann, 3, [move("oat", "soy")])
    older = send_edit(ann, 2, [move("soy", "rice")])
    expect older.int_at("version") == 5 and conflicts(older) == "0 already_moved"
    expect planned(ann) == "soy 1, oat 1, tea 1, rice 1"

    expect conflicts(send_edit(ann, 3, [move("soy", "rice")])) == ""
    expect planned(ann) == "tea 1, rice 1, soy 1, oat 1"
  })
}

test "a move still stands once the product that it named has been removed" {
  with_server(() => {
    (cora, ann, bob) = (open_shop(), member("ann", :volunteer), member("bob", :volunteer))
    put_family(cora, "milk", ["oat", "soy"])
    _ = send_edit(ann, 1, [add("tea", 1), add("oat", 1), add("soy", 1), add("rice", 1)])
    _ = send_edit(bob, 2, [move("oat", none)])
    _ = send_edit(bob, 3, [remove("oat")])
    _ = decide(cora, "oat", 4, true)
    kill()
    start([])

    older = send_edit(ann, 2, [move("soy", "rice")])
    expect older.int_at("version") == 6 and conflicts(older) == "0 already_moved"
    expect planned(ann) == "soy 1, tea 1, rice 1"
  })
}

test "an old move within a family is only skipped if someone else's named its product" {
  with_server(() => {
    (cora, ann, bob) = (open_shop(), member("ann", :volunteer), member("bob", :volunteer))
    put_family(cora, "milk", ["oat", "soy", "hemp"])
    _ = send_edit(ann, 1, [add("tea", 1), add("oat", 1), add("soy", 1), add("hemp", 1)])
    _ = send_edit(bob, 2, [move("oat", none)])
    expect conflicts(send_edit(ann, 2, [move("soy", "hemp")])) == ""
    expect planned(ann) == "oat 1, hemp 1, soy 1, tea 1"

    _ = send_edit(ann, 4, [move("oat", "hemp")])
    older = send_edit(ann, 2, [move("oat", "soy")])
    expect older.int_at("version") == 6 and conflicts(older) == "0 already_moved"
    expect planned(ann) == "hemp 1, oat 1, soy 1, tea 1"
  })
}

test "putting a product after itself does nothing, even if someone else has moved it" {
  with_server(() => {
    (_, ann, bob) = (open_shop(), member("ann", :volunteer), member("bob", :volunteer))
    _ = send_edit(ann, 1, [add("tea", 1), add("rice", 1), add("jam", 1)])
    _ = send_edit(bob, 2, [move("rice", none)])
    older = send_edit(ann, 2, [move("jam", none), move("rice", "rice")])
    expect older.int_at("version") == 4 and conflicts(older) == ""
    expect planned(ann) == "jam 1, rice 1, tea 1"
  })
}
