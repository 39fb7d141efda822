// The rules that every change to the stored data has to follow, by subject. Each is checked on
// every write. One that's followed by `proved require` is also proved for every route.
part of state

pub State is saved_state.Stored {
  keeps_members = true

  // If a rule is broken, nothing is saved, and the first that's broken is reported.
  fn rules(before: State, after: State, edit tx: Tx) {
    permission_rules(before, after, edit tx)
    request_rules(before, after, edit tx)
    removal_rules(before, after, edit tx)
    displacing_rules(before, after, edit tx)
    transfer_rules(before, after, edit tx)
    catalog_rules(before, after, edit tx)
    history_rules(before, after, edit tx)
    confirmation_rules(before, after, edit tx)
    quotas.rules(before, after, edit tx)

    // These are only proved, and never run. The tests that break a rule on purpose skip them.
    if not tx.skips_proof {
      proved require if before.is_valid() { after.is_valid() }
      proved require if before.is_valid() and before.has_sound_arrangements() {
        after.has_sound_arrangements()
      }
    }
  }
}

fn permission_rules(before: State, after: State, edit tx: Tx) {
  var is_kept = tx.keeps_rule(
    "only a coordinator changes a product or its minimum",
    is_coordinator(tx) or after.products.all_changes(before.products, (_, _, _) => false),
  )
  proved require is_kept

  is_kept = tx.keeps_rule(
    "only a coordinator changes a shelf's limits",
    is_coordinator(tx)
      or after.shelves.all_changes(
        before.shelves,
        (_, was, now) => was?.plan.capacity == now?.plan.capacity,
      ),
  )
  proved require is_kept

  is_kept = tx.keeps_rule(
    "only a coordinator takes a product off a shelf",
    is_coordinator(tx) or after.shelves.all_changes(before.shelves, (_, was, now) => {
      earlier = was else return true
      now is some(later) and safeguards.keeps_products(earlier.plan, later.plan)
    }),
  )
  proved require is_kept
}

fn request_rules(before: State, after: State, edit tx: Tx) {
  is_kept = tx.keeps_rule(
    "only someone who has seen a request replaces it",
    after.all_replans(before, safeguards.keeps_unseen_requests),
  )
  proved require is_kept
}

fn removal_rules(before: State, after: State, edit tx: Tx) {
  State { shelves, removals, revisions, .. } = after
  var is_kept = tx.keeps_rule(
    "only a coordinator who has seen a pending removal ends it",
    after.all_replans(before, (earlier, later, revision) => {
      safeguards.keeps_removals(earlier, later, revision, is_coordinator(tx))
    }),
  )
  proved require is_kept

  // A removal is recorded with the version that it makes, and only a later one takes its place.
  is_kept = tx.keeps_rule(
    "each product's latest removal is remembered",
    shelves.all_changes(before.shelves, (code, was, now) => {
      earlier = was else return true
      later = now else return true
      safeguards.is_each_drop_recorded(removals, code, earlier.plan, later.plan, later.version)
    })
      and removals.all_changes(
        before.removals,
        (key, _, now) => now is not none and now == shelves.get(key.0)?.version,
      ),
  )
  proved require is_kept

  is_kept = tx.keeps_rule(
    "a removed product only comes back by an edit from that version or a later one",
    shelves.all_changes(before.shelves, (code, was, now) => {
      earlier = was else return true
      later = now else return true
      revision = revisions.get((code, later.version)) else return true
      safeguards.revives_nothing(removals, code, earlier.plan, later.plan, revision)
    }),
  )
  proved require is_kept
}

fn displacing_rules(before: State, after: State, edit tx: Tx) {
  is_kept = tx.keeps_rule(
    "a product that's sent to the waiting list is reported",
    after.all_replans(before, safeguards.names_displaced),
  )
  proved require is_kept

  // With the rule above, this covers every product that goes to the waiting list. It's proved of
  // changes to a valid state.
  is_allowed = after.all_replans(before, (_, _, revision) => {
    revision.displaced.is_empty() or (is_coordinator(tx) and revision.may_displace)
  })

  tx.guard_rule("only a coordinator's say-so sends a product to the waiting list", is_allowed)
  if not tx.skips_proof {
    proved require if before.is_valid() { is_allowed }
  }
}

fn transfer_rules(before: State, after: State, edit tx: Tx) {
  tx.guard_rule(
    "a transfer places each mover, with all of its requests",
    after.all_replans(before, (earlier, later, _) => {
      safeguards.completes_transfers(earlier, later, code => after.shelves.get(code)?.plan)
    }),
  )

  // Whatever a transfer lists or drops is on as many shelves as before.
  tx.guard_rule(
    "a transfer changes both shelves or neither",
    after.all_replans(before, (earlier, later, revision) => match revision.cause {
      :transferred_out => after.lists_as_often(before, earlier)
      :transferred_in => after.lists_as_often(before, later)
      else => true
    }),
  )
}

fn State.lists_as_often(self, before: State, plan: Plan) -> Bool {
  plan.listings.all(
    listing => @shelves.count_by(it => it.product, listing.code)
      == before.shelves.count_by(it => it.product, listing.code)
  )
}

fn catalog_rules(before: State, after: State, edit tx: Tx) {
  // Plans are only within their limits if their copies of the products are right. That's part of
  // being valid, and a valid state is proved to stay so.
  tx.guard_rule(
    "plans use the catalog's sizes and minimums",
    after.shelves.all_changes(before.shelves, (code, _, _) => after.matches_catalog(code))
      and after.products.all_changes(
        before.products,
        (code, _, _) => after.shelves_listing(code).all(shelf => after.matches_catalog(shelf)),
      ),
  )
}

fn State.matches_catalog(self, code: Str) -> Bool {
  shelf = @shelves.get(code) else return false
  shelf.plan.listings.all(listing => @products.get(listing.code) == listing.product)
}

fn history_rules(before: State, after: State, edit tx: Tx) {
  State { shelves, revisions, .. } = after
  var is_kept = tx.keeps_rule(
    "each plan is recorded with its trims, as a new version",
    shelves.all_changes(before.shelves, (code, was, now) => {
      now is some(shelf)
        and shelf.version == (was?.version else 0) + 1
        and revisions.get((code, shelf.version))?.layout == Layout.of(shelf.plan)
    }),
  )
  proved require is_kept

  is_kept = tx.keeps_rule(
    "a version is recorded under its author's name",
    revisions.all_new_values(
      before.revisions,
      revision => revision.by,
      by => tx.members.get(tx.user_id)?.name == by,
    ),
  )
  proved require is_kept

  is_kept = tx.keeps_rule(
    "a recorded version never changes",
    revisions.all_old_rows(before.revisions, _ => false),
  )
  proved require is_kept
}

fn confirmation_rules(before: State, after: State, edit tx: Tx) {
  State { confirmations, revisions, .. } = after
  is_kept = tx.keeps_rule(
    "what's confirmed was planned, and only goes back by a coordinator's correction",
    confirmations.all_changes(before.confirmations, (code, was, now) => {
      now is some(latest)
        and (latest.version >= (was?.version else 0)
          or (is_coordinator(tx) and latest.is_correction))
        and revisions.get((code, latest.version))?.layout.arrangement == latest.arrangement
    }),
  )
  proved require is_kept
}

fn is_coordinator(tx: Tx) -> Bool { tx.role >= Role.coordinator.rank }

// Tests the plans before and after, and the record of the change, for each shelf that was planned
// again. Another rule sees to it that there is a record.
inline fn State.all_replans(self, before: State, rule: fn(Plan, Plan, Revision) -> Bool) -> Bool {
  @shelves.all_changes(before.shelves, (code, was, now) => {
    earlier = was else return true
    later = now else return true
    revision = @revisions.get((code, later.version)) else return true
    rule(earlier.plan, later.plan, revision)
  })
}
