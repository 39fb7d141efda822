// Volunteers' edits.
import error
import json { Json }
import server/http { Request, Response }
import server/verbs { Verbs }
import ./access { Volunteer }
import ./catalog { Code }
import ./listing { displaces_nothing, is_copied_from, is_listed_once, planning_keeps_requests }
import ./merge { Change }
import ./plan { Plan }
import ./state { author, database }

pub fn add_routes(edit router: http.Router<Text>) {
  router.with(http.Options { max_body: 1 << 20 }, group => {
    group.write("POST /shelves/:code/edits", edit_shelf)
  })
}

type Changes = List<Change> where 1 <= it.size <= 400, "must have 1 to 400 changes"
data Edit is Json { base_version: Size, changes: Changes }

fn edit_shelf(by: Volunteer, request: Request, code: Code, sent: Edit) -> Response {
  database.write(request, by.caller, (state, tx) => {
    shelf = error.found(state.shelves.get(code))
    editor = shelf.editor(author(tx), sent.base_version)
    var listings = copy shelf.plan.listings
    conflicts = merge.merge(
      edit listings,
      editor,
      sent.changes,
      product => state.products.get(product),
      product => state.removals.get((code, product)),
      other => other != code and state.shelves.has(other),
    )
    prove every now in listings {
      is_copied_from(shelf.plan.listings, now)
        or not merge.is_too_late(editor, state.removals.row((code, now.code)))
    }

    plan = Plan(shelf.plan.capacity, listings)
    proof planning_keeps_requests(editor, shelf.plan.listings, listings, plan.listings)
    prove if is_listed_once(shelf.plan.listings) {
      displaces_nothing(shelf.plan.listings, plan.listings)
    }

    http.json_of(200, state.revise(tx, code, shelf, plan, :edited, sent.base_version, conflicts))
  })
}
