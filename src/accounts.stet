// Joining, logging in and out, and giving people their roles.
import error
import json { Json }
import server/http { Anyone, NoLimit, Request, Response, SignedIn }
import server/members
import server/verbs { Verbs }
import ./access { Coordinator, Role }
import ./paging { Paged, Wanted }
import ./state { database }

pub fn add_routes(edit router: http.Router<Text>) {
  router.write("POST /logout", log_out)
  router.read("GET /members", list_members)
  router.write("PUT /members/:id/role", set_role)

  // These hash a password, so they get a longer time limit.
  router.with(members.slow, group => {
    group.write("POST /join", join)
    group.write("POST /login", log_in)
  })
}

// server/members limits the rate of these two itself.
fn join(_: Anyone<NoLimit>, request: Request) -> Response {
  members.sign_up_by_name(request, database)
}

fn log_in(_: Anyone<NoLimit>, request: Request) -> Response {
  members.log_in_by_name(request, database)
}

fn log_out(caller: SignedIn<Text>, request: Request) -> Response {
  members.log_out(request, caller, database)
}

data MemberReply is Json { id: Text, name: Text, role: Role }

fn list_members(_: Coordinator, wanted: Wanted) -> Paged<MemberReply> {
  page = database.members().list(wanted.from, wanted.limit)
  items = page.items.map(member => MemberReply {
    id: member.id,
    name: member.name,
    role: Role.of_rank(member.role),
  })

  Paged { items, next: page.next }
}

data NewRole is Json { role: Role }

// Coordinators can change each other's roles but not their own, so the co-op always has one.
fn set_role(by: Coordinator, request: Request, id: Str, new: NewRole) -> Response {
  database.write(request, by.caller, (_, tx) => {
    if id == tx.user_id {
      fail error.conflict("Ask another coordinator to change your role.", code: "own_role")
    }

    member = error.found(tx.members.get(id))
    reply = MemberReply { id, name: member.name, role: new.role }
    members.set_role(edit tx, id, new.role.rank, members.allowed_by_app(), database)
    http.json_of(200, reply)
  })
}
