// Joining, logging in and out, and roles.
import tasks
import server/scenarios { as_user }
import ../main { with_server }
import ./shop { coordinator, enter, give_role, member }

with scenarios

test "someone who joins sees nothing until they're given a role, or after it's taken away" {
  with_server(() => {
    (cora, joined) = (coordinator(), enter("/join", "nat"))
    nat = as_user("nat").with_login(joined)
    expect nat.get("/products").status() == 403
    expect cora.get("/members").text_at("items.1.role") == "newcomer"

    expect give_role(cora, joined.text_at("id"), :volunteer).status() == 200
    expect nat.get("/products").status() == 200
    expect give_role(nat, joined.text_at("id"), :coordinator).status() == 403

    expect give_role(cora, joined.text_at("id"), :newcomer).status() == 200
    expect nat.get("/products").status() == 403
    expect give_role(cora, "nobody", :stocker).status() == 404
  })
}

test "the co-op always has a coordinator" {
  with_server(() => {
    people = [coordinator(), member("dev", :coordinator)]
    ids = [0, 1].map(i => people[0].get("/members").text_at("items.{i}.id"))
    expect give_role(people[0], ids[0], :stocker).status() == 409

    // Each demotes the other at once.
    _ = simulate(
      only: [],
      () => tasks.map_index(2, i => give_role(people[i], ids[1 - i], :stocker)),
    )
    expect people.count(person => person.get("/members").status() == 200) == 1
  })
}
