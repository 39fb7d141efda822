// What stockers use to bring a real shelf in line with its plan.
import error
import json { Json }
import server/http { Request, Response }
import server/verbs { Verbs }
import ./access { Stocker, check_coordinator }
import ./catalog { Code }
import ./moves { Step }
import ./shelf { Confirmation, unknown_version }
import ./state { author, database }

pub fn add_routes(edit router: http.Router<Text>) {
  router.read("GET /shelves/:code/moves", show_moves)
  router.write("POST /shelves/:code/confirmations", confirm)
}

// `from_version` is none if the shelf has never been confirmed.
data MovesReply { from_version: Int?, to_version: Int, steps: List<Step> }
MovesReply is Json { writes_null = true }

fn show_moves(_: Stocker, request: Request, code: Code) -> MovesReply {
  database.read(request, state => {
    shelf = error.found(state.shelves.get(code))
    MovesReply {
      from_version: state.confirmations.get(code)?.version,
      to_version: shelf.version,
      steps: error.found(state.moves_for(code)),
    }
  })
}

data Finished is Json { version: Size, correction: Bool = false }

// The stocker names the version that they worked to, since the plan may have changed meanwhile.
fn confirm(by: Stocker, request: Request, code: Code, finished: Finished) -> Response {
  database.write(request, by.caller, (state, tx) => {
    if finished.correction { check_coordinator(tx) }
    if not state.shelves.has(code) { fail error.not_found() }
    report = state.report(code, finished.version) else fail unknown_version()
    is_superseded = state.confirmations.get(code) is some(last) and last.version > finished.version
    if is_superseded and not finished.correction {
      fail error.conflict("A later version has already been confirmed.", code: "already_superseded")
    }

    confirmation = Confirmation {
      version: finished.version,
      by: author(tx),
      at: tx.now,
      arrangement: report.revision.layout.arrangement,
      is_correction: finished.correction,
    }

    state.confirmations.put(code, confirmation)
    http.json_of(200, confirmation)
  })
}
