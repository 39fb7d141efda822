// These tests find every route by themselves.
import server/access_test { Customer }
import server/request_search
import server/scenarios { TestClient, as_user }
import ../main { with_server }
import ./shop {
  add, approve_transfer, confirm, coordinator, cube, decide, enter, member, move, put_product,
  put_shelf, remove, send_edit, sized, transfer,
}

with scenarios

// Takes a shelf through each state that the tests should start from, with a person for each role.
fn set_up_shop(name: Str) -> Customer {
  cora = coordinator()
  (volunteer, stocker) =
    (member("{name}-volunteer", :volunteer), member("{name}-stocker", :stocker))
  newcomer = as_user("{name}-newcomer").with_login(enter("/join", "{name}-newcomer"))
  (shelf, beans, rice) = ("{name}-shelf", "{name}-beans", "{name}-rice")
  _ = put_shelf(cora, shelf, sized(300))
  for code in [beans, rice] { _ = put_product(cora, code, cube(code)) }
  _ = send_edit(volunteer, 1, [add(beans, 3), add(rice, 2), remove(beans), remove(rice)], shelf)
  _ = confirm(stocker, 2, shelf)
  _ = decide(cora, beans, 2, true, shelf)
  _ = cora.patch("/products/{rice}", `{"minimum_facings":2}`)
  _ = send_edit(volunteer, 2, [add(beans, 1)], shelf)
  _ = send_edit(volunteer, 3, [add(beans, 1), move(beans, none)], shelf)
  other = "{name}-other"
  _ = put_shelf(cora, other, sized(300))
  _ = send_edit(volunteer, 6, [transfer(beans, other)], shelf)
  _ = approve_transfer(cora, beans, 7, 1, shelf)

  var refused: List<(TestClient, Text)> = [
    (newcomer, "/* except /join /login /logout /healthz"),
    (stocker, "/shelves/:code/edits"),
  ]
  for routes in [
    "/members/*",
    "PUT PATCH /products/*",
    "PUT /shelves/*",
    "/shelves/:code/removals/*",
  ] {
    for who in [stocker, volunteer] { refused.push((who, routes)) }
  }

  Customer { people: [cora, volunteer, stocker, newcomer], refused }
}

test "each route refuses those whose role is too low" {
  set_time_limit(5m)
  access_test.run(with_server, set_up_shop, [:shared("/*")])
}

test "no sequence of requests breaks a rule, panics or gets a 500" (seed: request_search.Seed) {
  request_search.run(with_server, seed, set_up_shop)
}
