// The route for coordinators' decisions on the removals and transfers that volunteers ask for.
import error
import json { Json }
import server/http { Request, Response }
import server/verbs { Verbs }
import ./access { Coordinator, check_coordinator }
import ./catalog { Code }
import ./decisions { Decision, Refusal }
import ./state { database }

pub fn add_routes(edit router: http.Router<Text>) {
  router.write("POST /shelves/:code/removals/:product", decide_removal)
}

// `to_base_version` may be anything, since only the approval of a transfer is refused for it.
data SentDecision is Json { base_version: Size, approve: Bool, to_base_version: json.RawJson? }

fn decide_removal(
  by: Coordinator,
  request: Request,
  code: Code,
  product: Code,
  sent: SentDecision,
) -> Response {
  decision = Decision {
    base_version: sent.base_version,
    approve: sent.approve,
    to_base_version: read_version(sent.to_base_version),
  }

  database.write(request, by.caller, (state, tx) => {
    check_coordinator(tx)
    reports = decisions.decide(edit state, tx, code, product, decision) catch Refusal(refusal) {
      fail refused(refusal)
    }

    http.json_of(200, reports)
  })
}

fn read_version(sent: json.RawJson?) -> Size? { json.try_decode<Size>((try sent).text()) }

fn refused(refusal: Refusal) -> error.Error {
  message: Literal = match refusal {
    :not_pending => return error.not_found()
    :unseen_request =>
      "There's a newer request for this product. Fetch the shelf, and decide again."
    :already_pending => "Another product that would move has a pending removal or transfer."
    :already_listed => "The destination already lists a product that would move."
    :removed =>
      "A product that would move has been removed from the destination since that version."
    :no_room => "A product that would move doesn't fit on the destination."
  }

  error.conflict("{message}", code: "{refusal}")
}
