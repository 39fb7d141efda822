fn editor(name: Str, base_version: Int, version: Int) -> Editor {
  Editor { name, base_version, version }
}

fn first_request() -> Requests { Requests(editor("ann", 0, 1), 5, "") }

fn Requests.summary(self) -> Text {
  @standing.map(request => "{request.asked.by} {request.facings}").join(", ")
}

test "a request replaces those that its author has seen" {
  requests = first_request().after_asking(editor("bo", 1, 2), 2, "")
  expect requests.facings == 2 and requests.summary() == "bo 2"
}

test "of two offline requests, the larger counts, whichever arrives first" (
  one: Facings,
  other: Facings,
) {
  requests = first_request()
    .after_asking(editor("bo", 1, 2), one, "")
    .after_asking(editor("cy", 1, 3), other, "")
  expect requests.facings == max(one, other) and requests.summary() == "bo {one}, cy {other}"
}

test "someone who changes their mind offline uncovers the request that they had outbid" {
  requests = first_request()
    .after_asking(editor("bo", 1, 2), 4, "")
    .after_asking(editor("cy", 1, 3), 6, "")
    .after_asking(editor("cy", 1, 4), 2, "")
  expect requests.facings == 4 and requests.summary() == "bo 4, cy 2"
}
