// Coordinators' decisions on the removals and transfers that volunteers have asked for.
import error
import format { Flat }
import json { Json }
import server/http { Request, Response }
import server/saved_state { Tx }
import server/verbs { Verbs }
import ./access { Coordinator, check_coordinator }
import ./catalog { Code }
import ./listing {
  Destination, Listing, displaces_nothing, find, is_copied_from, is_listed, is_listed_once,
  keeps_unseen_requests, planning_keeps_requests,
}
import ./plan { Plan }
import ./removals
import ./requests { Editor }
import ./shelf { Cause, Shelf }
import ./state { Report, State, author, database, is_current }
import ./transfers

pub fn add_routes(edit router: http.Router<Text>) {
  router.write("POST /shelves/:code/removals/:product", decide_removal)
}

// `to_base_version` is left unread, since only the approval of a transfer may be refused for it.
data Decision is Json { base_version: Size, approve: Bool, to_base_version: json.RawJson? }

fn Decision.destination_version(self) -> Size {
  version = if @to_base_version is some(sent) { json.try_decode<Size>(sent.text()) } else { none }
  error.check_field(
    "to_base_version",
    version,
    "must be the destination's version that you last saw",
  )
}

data TransferReport is Json { source: Flat<Report>, destination: Report }

fn decide_removal(
  by: Coordinator,
  request: Request,
  code: Code,
  product: Code,
  decision: Decision,
) -> Response {
  database.write(request, by.caller, (state, tx) => {
    check_coordinator(tx)
    shelf = error.found(state.shelves.get(code))
    editor = shelf.editor(author(tx), decision.base_version)
    asked = error.found(shelf.plan.listing(product))
    if decision.approve and asked.removal?.destination is some(to) {
      return http.json_of(200, transfer(edit state, tx, code, shelf, editor, asked, to, decision))
    }

    plan = plan_after(shelf.plan, editor, product, decision.approve)
    if decision.approve { state.removals.put((code, product), editor.version) }
    cause: Cause = if decision.approve { :removal_approved } else { :removal_declined }
    http.json_of(200, state.revise(tx, code, shelf, plan, cause, decision.base_version))
  })
}

fn transfer(
  edit state: State,
  tx: Tx,
  code: Code,
  source: Shelf,
  editor: Editor,
  asked: Listing,
  to: Destination,
  decision: Decision,
) -> TransferReport {
  proved require state.shelves.row(code) == source
  proved require source.plan.listings.has(asked) and editor.version == source.version + 1
  proved require tx.members.get(tx.user_id)?.name == editor.name
  claim if succeeds and (old state).is_valid() { state.is_valid() }

  // Both shelves are saved. Each mover has left the one, and is on the other with its requests.
  claim if succeeds and is_listed_once(source.plan.listings) {
    state.shelves.row(code) is some(here)
      and state.shelves.row(to.shelf) is some(there)
      and every was in source.plan.listings {
        if was.code == asked.code
            or (to.with_family and was.product.family == asked.product.family) {
          not is_listed(here.plan.listings, was.code)
            and transfers.has_joined(there.plan, was, there.version)
        } else {
          transfers.stays_in(here.plan.listings, was)
        }
      }
  }

  // The destination keeps all that it had.
  claim if succeeds {
    (old state).shelves.row(to.shelf) is some(before)
      and state.shelves.row(to.shelf) is some(after)
      and every was in before.plan.listings { transfers.stays_in(after.plan.listings, was) }
  }

  movers = transfers.movers(source.plan, asked, to.with_family)
  left = transfers.after_leaving(source.plan, movers, asked, editor) else fail unseen_request()
  destination = state.shelves.get(to.shelf) else panic("shelves are never deleted")
  to_editor = destination.editor(editor.name, decision.destination_version())
  if movers.any(mover => mover != asked and mover.removal is not none) {
    fail refused(:already_pending)
  }

  // If the destination refuses them, the store discards these records.
  removals.record(edit state.removals, code, movers, editor.version)
  state.transfers.put((code, editor.version), to.shelf)
  origin = transfers.Origin { shelf: code, confirmed: state.confirmed_arrangement(code) }
  joined = transfers.after_joining(
    destination.plan, movers, origin, to_editor, state.removals, to.shelf,
  ) catch refusal {
    fail refused(refusal)
  }

  prove to.shelf != code
  prove every now in joined.listings {
    is_copied_from(destination.plan.listings, now) or is_copied_from(source.plan.listings, now)
  }

  prove if (old state).is_valid() {
    is_current(state.products, source.plan) and is_current(state.products, destination.plan)
  }

  prove if (old state).is_valid() {
    is_current(state.products, left) and is_current(state.products, joined)
  }

  TransferReport {
    source: Flat(state.revise(tx, code, source, left, :transferred_out, editor.base_version)),
    destination: state.revise(
      tx, to.shelf, destination, joined, :transferred_in, to_editor.base_version,
    ),
  }
}

fn refused(refusal: transfers.Refusal) -> error.Error {
  error.conflict("{refusal.message}", code: "{refusal}")
}

fn unseen_request() -> error.Error {
  error.conflict(
    "There's a newer request for this product. Fetch the shelf, and decide again.",
    code: "unseen_request",
  )
}

// The plan that a decision leads to. Its claims are all that the store's rules need to know.
fn plan_after(before: Plan, editor: Editor, product: Str, approve: Bool) -> Plan {
  claim if succeeds {
    keeps_unseen_requests(before.listings, result.listings, editor.name, editor.base_version)
      and (not is_listed_once(before.listings) or is_listed_once(result.listings))
      and every now in result.listings { is_copied_from(before.listings, now) }
  }

  claim if succeeds {
    every was in before.listings {
      (was.code == product
          and was.removal is some(removal)
          and not removals.has_news(editor, removal))
        or any now in result.listings { now.code == was.code and now.removal == was.removal }
    }
  }

  claim if succeeds {
    every was in before.listings {
      (approve and was.code == product)
        or any now in result.listings { now.code == was.code and now.requests == was.requests }
    }
  }

  claim if succeeds and is_listed_once(before.listings) {
    displaces_nothing(before.listings, result.listings)
  }

  var listings = copy before.listings
  at = error.found(find(listings, product))
  match removals.decide(edit listings, editor, at, approve) {
    none => {}
    some(:not_pending) => fail error.not_found()
    some(:unseen_request) => fail unseen_request()
  }

  plan = Plan(before.capacity, listings)
  proof planning_keeps_requests(editor, before.listings, listings, plan.listings)
  prove every now in listings {
    if now.facings > 0 {
      any planned in plan.listings { planned.code == now.code and planned.facings > 0 }
    }
  }

  plan
}
