// Coordinators' decisions on the removals that volunteers have asked for.
import error
import json { Json }
import server/http { Request, Response }
import server/verbs { Verbs }
import ./access { Coordinator, check_coordinator }
import ./catalog { Code }
import ./listing {
  displaces_nothing, is_copied_from, is_listed_once, keeps_unseen_requests, planning_keeps_requests,
}
import ./merge
import ./plan { Plan }
import ./removals
import ./requests { Editor }
import ./shelf { Cause }
import ./state { author, database }

pub fn add_routes(edit router: http.Router<Text>) {
  router.write("POST /shelves/:code/removals/:product", decide_removal)
}

data Decision is Json { base_version: Size, approve: Bool }

fn decide_removal(
  by: Coordinator,
  request: Request,
  code: Code,
  product: Code,
  decision: Decision,
) -> Response {
  database.write(request, by.caller, (state, tx) => {
    check_coordinator(tx)
    shelf = error.found(state.shelves.get(code))
    editor = shelf.editor(author(tx), decision.base_version)
    plan = plan_after(shelf.plan, editor, product, decision.approve)
    if decision.approve { state.removals.put((code, product), editor.version) }
    cause: Cause = if decision.approve { :removal_approved } else { :removal_declined }
    http.json_of(200, state.revise(tx, code, shelf, plan, cause, decision.base_version))
  })
}

// The plan that a decision leads to. Its claims are all that the store's rules need to know.
fn plan_after(before: Plan, editor: Editor, product: Str, approve: Bool) -> Plan {
  claim if succeeds {
    keeps_unseen_requests(
      before.listings, result.listings, editor.name, editor.base_version, approve,
    )
      and (not is_listed_once(before.listings) or is_listed_once(result.listings))
      and every now in result.listings { is_copied_from(before.listings, now) }
  }

  claim if succeeds {
    every was in before.listings {
      (was.code == product and was.removal is some(removal) and editor.has_seen(removal.asked))
        or any now in result.listings { now.code == was.code and now.removal == was.removal }
    }
  }

  claim if succeeds and not approve {
    every was in before.listings {
      any now in result.listings { now.code == was.code }
    }
  }

  claim if succeeds and is_listed_once(before.listings) {
    displaces_nothing(before.listings, result.listings)
  }

  var listings = copy before.listings
  at = error.found(merge.find(listings, product))
  match removals.decide(edit listings, editor, at, approve) {
    none => {}
    some(:not_pending) => fail error.not_found()
    some(:unseen_request) => fail error.conflict(
      "There's a newer request for this product. Fetch the shelf, and decide again.",
      code: "unseen_request",
    )
  }

  plan = Plan(before.capacity, listings)
  proof planning_keeps_requests(editor, before.listings, listings, plan.listings, approve)
  prove every now in listings {
    if now.facings > 0 {
      any planned in plan.listings { planned.code == now.code and planned.facings > 0 }
    }
  }

  plan
}
