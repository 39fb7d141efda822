// What stockers use to bring a real shelf in line with its plan.
import error
import format { Flat }
import json { Json }
import server/http { Request, Response }
import server/verbs { Verbs }
import ./access { Stocker, check_coordinator }
import ./catalog { Code }
import ./listing { is_listed }
import ./plan { Plan }
import ./shelf { Confirmation, unknown_version }
import ./state { State, author, database }
import ./steps { Step }

pub fn add_routes(edit router: http.Router<Text>) {
  router.read("GET /shelves/:code/moves", show_steps)
  router.write("POST /shelves/:code/confirmations", confirm)
}

// A step, and the other shelf if its stock is to be carried across.
data StepReply is Json { step: Flat<Step>, to_shelf: Code? = none, from_shelf: Code? = none }

fn step_reply(state: State, code: Str, plan: Plan, confirmed: Int?, step: Step) -> StepReply {
  // Nobody is sent to fetch stock from a shelf that still wants the product.
  claim if result.from_shelf is some(source) and state.shelves.row(source) is some(there) {
    step is :put_on(block) and not is_listed(there.plan.listings, block.product)
  }

  var reply = StepReply { step: Flat(step) }
  match step {
    :take_off(block) => if plan.listing(block.product) is none {
      reply.to_shelf = state.transferred_to(code, block.product)
    }
    :put_on(block) => if plan.listing(block.product)?.carry is some(carry) {
      is_stock_here = confirmed is some(version) and version >= carry.version
      is_wanted_there = state.shelves_listing(block.product).has(carry.from_shelf)
      if not is_stock_here and not is_wanted_there { reply.from_shelf = carry.from_shelf }
    }
    :slide(_) => {}
  }

  reply
}

// `from_version` is none if the shelf has never been confirmed.
data StepsReply { from_version: Int?, to_version: Int, steps: List<StepReply> }
StepsReply is Json { writes_null = true }

fn show_steps(_: Stocker, request: Request, code: Code) -> StepsReply {
  database.read(request, state => {
    shelf = error.found(state.shelves.get(code))
    from_version = state.confirmations.get(code)?.version
    steps = error.found(state.steps_for(code))
    StepsReply {
      from_version,
      to_version: shelf.version,
      steps: steps.map(step => step_reply(state, code, shelf.plan, from_version, step)),
    }
  })
}

data Finished is Json { version: Size, correction: Bool = false }

// The stocker names the version that they worked to, since the plan may have changed meanwhile.
fn confirm(by: Stocker, request: Request, code: Code, finished: Finished) -> Response {
  database.write(request, by.caller, (state, tx) => {
    if finished.correction { check_coordinator(tx) }
    if not state.shelves.has(code) { fail error.not_found() }
    report = state.report(code, finished.version) else fail unknown_version()
    is_superseded = state.confirmations.get(code) is some(last) and last.version > finished.version
    if is_superseded and not finished.correction {
      fail error.conflict("A later version has already been confirmed.", code: "already_superseded")
    }

    confirmation = Confirmation {
      version: finished.version,
      by: author(tx),
      at: tx.now,
      arrangement: report.revision.layout.arrangement,
      is_correction: finished.correction,
    }

    state.confirmations.put(code, confirmation)
    http.json_of(200, confirmation)
  })
}
