fn editor(name: Str, base_version: Int, version: Int) -> Editor {
  Editor { name, base_version, version }
}

fn first_request() -> Requests { Requests(editor("ann", 0, 1), 5, "") }

fn Requests.summary(self) -> Text {
  @standing.map(request => "{request.asked.by} {request.facings}").join(", ")
}

test "a request replaces those that its author has seen" {
  requests = first_request().after_asking(editor("bo", 1, 2), 2, "")
  expect requests.facings == 2 and requests.summary() == "bo 2"
}

test "of two offline requests, the larger counts, whichever arrives first" (
  one: Facings,
  other: Facings,
) {
  requests = first_request()
    .after_asking(editor("bo", 1, 2), one, "")
    .after_asking(editor("cy", 1, 3), other, "")
  expect requests.facings == max(one, other) and requests.summary() == "bo {one}, cy {other}"
}

test "someone who changes their mind offline uncovers the request that they had outbid" {
  requests = first_request()
    .after_asking(editor("bo", 1, 2), 4, "")
    .after_asking(editor("cy", 1, 3), 6, "")
    .after_asking(editor("cy", 1, 4), 2, "")
  expect requests.facings == 4 and requests.summary() == "bo 4, cy 2"
}

test "of my own two requests, the one from a later version stands, whichever arrives first" {
  (newer, older) = (editor("bo", 2, 4), editor("bo", 1, 3))
  expect Requests(older, 6, "").after_asking(newer, 2, "").summary() == "bo 2"

  both = Requests(editor("bo", 2, 3), 2, "").after_asking(editor("bo", 1, 4), 6, "")
  expect both.facings == 6 and both.summary() == "bo 2, bo 6"
}

test "its author can replace a request that was stored with no base_version, from any version" {
  stored = Request { facings: 4, note: "", asked: Stamp { by: "ann", version: 3 } }
  requests = Requests { standing: [stored], facings: 4 }
  expect requests.after_asking(editor("ann", 0, 4), 2, "").summary() == "ann 2"
  expect requests.after_asking(editor("bo", 0, 4), 2, "").summary() == "ann 4, bo 2"
}

test "requests that came from another shelf are only replaced from the version that they came in" {
  arrived = first_request().after_asking(editor("bo", 0, 20), 2, "").restamped(7)
  expect arrived.after_asking(editor("ann", 6, 8), 1, "").summary() == "ann 5, bo 2, ann 1"
  expect arrived.after_asking(editor("cy", 7, 8), 1, "").summary() == "cy 1"
}
