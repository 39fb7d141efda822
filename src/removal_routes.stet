// Coordinators' decisions on the removals that volunteers have asked for.
import error
import json { Json }
import server/http { Request, Response }
import server/verbs { Verbs }
import ./access { Coordinator, check_coordinator }
import ./catalog { Code }
import ./listing { planning_keeps_requests }
import ./merge
import ./plan { Plan }
import ./removals
import ./shelf { Cause }
import ./state { author, database }

pub fn add_routes(edit router: http.Router<Text>) {
  router.write("POST /shelves/:code/removals/:product", decide_removal)
}

data Decision is Json { base_version: Size, approve: Bool }

fn decide_removal(
  by: Coordinator,
  request: Request,
  code: Code,
  product: Code,
  decision: Decision,
) -> Response {
  database.write(request, by.caller, (state, tx) => {
    check_coordinator(tx)
    shelf = error.found(state.shelves.get(code))
    editor = shelf.editor(author(tx), decision.base_version)
    var listings = copy shelf.plan.listings
    at = error.found(merge.find(listings, product))
    match removals.decide(edit listings, editor, at, decision.approve) {
      none => {}
      some(:not_pending) => fail error.not_found()
      some(:unseen_request) => fail error.conflict(
        "There's a newer request for this product. Fetch the shelf, and decide again.",
        code: "unseen_request",
      )
    }

    if decision.approve { state.removals.put((code, product), editor.version) }
    cause: Cause = if decision.approve { :removal_approved } else { :removal_declined }
    plan = Plan(shelf.plan.capacity, listings)
    proof planning_keeps_requests(
      editor, shelf.plan.listings, listings, plan.listings, decision.approve,
    )
    proof removals.planning_drops_nothing(
      state.removals, code, shelf.plan.listings, listings, plan.listings, editor.version,
    )
    http.json_of(200, state.revise(tx, code, shelf, plan, cause, decision.base_version))
  })
}
