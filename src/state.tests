// These tests break each rule in `State.rules` on purpose. The routes never do, so nothing else
// would notice if a rule were weakened or removed.
import ./samples { sample_product }

// Returns the name or the message of the rule that this edit breaks, or "" if it breaks none.
fn broken_by(role: Role, make_edit: fn(edit State)) -> Text {
  var before = State {}
  before.products.put("beans", sample_product("tins"))
  var after = copy before, tx = saved_state.fake_tx("ann", Moment.epoch(), role.rank)
  make_edit(edit after)
  saved_state.run_rules(before, after, edit tx)
  if tx.broken_rule is some(rule) { rule.text() } else { "" }
}

fn raise_minimum(edit state: State) {
  _ = state.products.update("beans", product => { product.minimum_facings = 2 })
}

test "only a coordinator changes a product or its minimum" {
  expect broken_by(:coordinator, raise_minimum) == ""
  expect broken_by(:volunteer, raise_minimum)
    == "only a coordinator changes a product or its minimum"
}

test "the catalog has a limit" {
  expect broken_by(:coordinator, state => {
    for i in 0..max_products { state.products.put("p{i}", sample_product("tins")) }
  }) == "The catalog is full."
}
