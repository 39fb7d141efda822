// Joining, logging in and out, and roles.
import tasks
import server/scenarios { anonymous, as_user, kill, start }
import ../main { with_server }
import ./shop { coordinator, enter, give_role, member }

with scenarios

test "someone who joins sees nothing until they're given a role, or after it's taken away" {
  with_server(() => {
    (cora, joined) = (coordinator(), enter("/join", "nat"))
    nat = as_user("nat").with_login(joined)
    expect nat.get("/products").status() == 403
    expect cora.get("/members").text_at("items.1.role") == "newcomer"

    expect give_role(cora, joined.text_at("id"), :volunteer).status() == 200
    expect nat.get("/products").status() == 200
    expect give_role(nat, joined.text_at("id"), :coordinator).status() == 403

    expect give_role(cora, joined.text_at("id"), :newcomer).status() == 200
    expect nat.get("/products").status() == 403
    expect give_role(cora, "nobody", :stocker).status() == 404
  })
}

test "the co-op always has a coordinator" {
  with_server(() => {
    people = [coordinator(), member("dev", :coordinator)]
    ids = [0, 1].map(i => people[0].get("/members").text_at("items.{i}.id"))
    expect give_role(people[0], ids[0], :stocker).status() == 409

    // Each demotes the other at once.
    _ = simulate(
      only: [],
      () => tasks.map_index(2, i => give_role(people[i], ids[1 - i], :stocker)),
    )
    expect people.count(person => person.get("/members").status() == 200) == 1
  })
}

test "logging out ends just that token, for good" {
  with_server(() => {
    joined = member("ann", :volunteer)
    logged_in = as_user("ann").with_login(enter("/login", "ann"))
    _ = joined.post("/logout", "")
    for _ in 0..2 {
      expect joined.get("/shelves").status() == 401 and logged_in.get("/shelves").status() == 200
      kill()
      start([])
    }
  })
}

test "a changed COORDINATOR_PASSWORD is ignored after the first start" {
  with_server(() => {
    start(["COORDINATOR_PASSWORD=another password"])
    expect enter("/login", "cora").status() == 200
    expect anonymous().post("/login", "name=cora&password=another+password", :form).status() == 401
  })
}
