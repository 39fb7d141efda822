// The stored data, and the rules that every change to it has to follow.
import json { Json }
import server/saved_state { Tx }
import server/store
import ./access { Role }
import ./catalog { Code, Product }
import ./layout { Layout, Placement, arrangement, is_arrangement }
import ./listing { displaces_nothing, is_listed_once, keeps_unseen_requests }
import ./merge { Conflict }
import ./plan { Plan }
import ./quotas
import ./removals { RemovalRecords, is_each_drop_recorded, revives_nothing }
import ./safeguards {
  completes_transfers, keeps_products, keeps_removals, keeps_removed_off, keeps_requests,
  names_displaced, records_dropped,
}
import ./shelf { Cause, Confirmation, Revision, Shelf, ShelfIndexes, displaced }
import ./steps { Step, ends_at_plan, lands_in_plan, unloads_first }

pub type State {
  pub products: store.Table<Text, Product> = store.Table(),
  pub readonly shelves: store.Table<Text, Shelf, store.InMemory, ShelfIndexes> = store.Table(),
  pub confirmations: store.Table<Text, Confirmation> = store.Table(),  // each shelf's latest

  pub removals: RemovalRecords = store.Table(),

  // Each transfer's destination, by its source and the version that it made there.
  pub transfers: store.Table<(Text, Int), Code, store.OnDisk> = store.Table(),

  // By shelf and version. These are never removed, so they're kept on disk.
  revisions: store.Table<(Text, Int), Revision, store.OnDisk> = store.Table(),
}

pub State is store.Tables

pub const database = saved_state.Database<State>.new()

// The name of whoever a change is made for. Names never change, so rows can hold them.
pub fn author(tx: Tx) -> Text {
  tx.members.get(tx.user_id)?.name else panic("only a member changes a shelf")
}

pub data Report { shelf: Text, version: Int, revision: Revision }
pub Report is Json

pub fn State.report(self, code: Str, version: Int) -> Report? {
  Report { shelf: code, version, revision: try @revisions.get((code, version)) }
}

pub fn State.shelves_listing(self, product: Str) -> List<Text> {
  claim result.all_distinct(code => code)
  claim every code: Text {
    result.has(code)
      == (@shelves.row(code) is some(shelf)
        and any listing in shelf.plan.listings { listing.code == product })
  }

  @shelves.all_with_key(it => it.product, product).keys()
}

// A shelf counts as empty until it's first confirmed.
pub fn State.confirmed_arrangement(self, shelf: Str) -> List<Placement> {
  @confirmations.get(shelf)?.arrangement else []
}

// The steps from what was last confirmed on a shelf to its plan, if there is such a shelf.
pub fn State.steps_for(self, code: Str) -> List<Step>? {
  claim match (@shelves.row(code), result) {
    (some(shelf), some(steps)) => if @is_valid() and @has_sound_arrangements() {
      ends_at_plan(@confirmations.row(code)?.arrangement else [], arrangement(shelf.plan), steps)
        and unloads_first(steps)
        and every step in steps { lands_in_plan(arrangement(shelf.plan), step) }
    }
    (shelf, steps) => shelf is none and steps is none
  }

  steps.between(@confirmed_arrangement(code), arrangement((try @shelves.get(code)).plan))
}

// The shelf that a product went to, if it last left this one by a transfer and is listed there now.
pub fn State.transferred_to(self, shelf: Str, product: Str) -> Code? {
  claim if result is some(code) {
    @shelves.row(code) is some(there)
      and any listing in there.plan.listings { listing.code == product }
  }

  destination = try @transfers.get((shelf, try @removals.get((shelf, product))))
  if @shelves_listing(product).has(destination) { destination } else { none }
}

// Saves a plan as a shelf's next version. No plan is saved in any other way.
pub fn State.revise(
  edit self,
  tx: Tx,
  code: Str,
  shelf: Shelf,
  take plan: Plan,
  cause: Cause,
  base_version: Int? = none,
  take conflicts: List<Conflict> = [],
  may_displace: Bool = false,
) -> Report {
  proved require keeps_unseen_requests(
    shelf.plan.listings,
    plan.listings,
    tx.members.get(tx.user_id)?.name else "",
    base_version,
  )
  proved require is_each_drop_recorded(
    @removals,
    code,
    shelf.plan.listings,
    plan.listings,
    shelf.version + 1,
  )
  proved require revives_nothing(@removals, code, shelf.plan.listings, plan.listings, base_version)
  claim names_displaced(shelf.plan, old plan, result.revision)
  claim result.revision.displaced.is_empty()
    == displaces_nothing(shelf.plan.listings, (old plan).listings)

  version = shelf.version + 1
  revision = Revision {
    by: author(tx),
    at: tx.now,
    cause,
    conflicts,
    displaced: displaced(shelf.plan, plan),
    layout: Layout.of(plan),
    base_version,
    may_displace,
  }

  prove names_displaced(shelf.plan, plan, revision)
  @shelves.put(code, Shelf { ..shelf, version, plan })
  @revisions.insert((code, version), revision)
  Report { shelf: code, version, revision }
}

pub State is saved_state.Stored {
  keeps_members = true

  // This runs after every change, whichever route made it. If a rule is broken, nothing is saved.
  fn rules(before: State, after: State, edit tx: Tx) {
    State { products, shelves, confirmations, removals, revisions, .. } = after
    is_coordinator = tx.role >= Role.coordinator.rank

    kept_catalog = tx.keeps_rule(
      "only a coordinator changes a product or its minimum",
      is_coordinator or products.all_changes(before.products, (_, _, _) => false),
    )
    proved require kept_catalog

    same_capacities =
      shelves.all_changes(before.shelves, (_, was, now) => was?.plan.capacity == now?.plan.capacity)
    kept_capacities = tx.keeps_rule(
      "only a coordinator changes a shelf's limits",
      is_coordinator or same_capacities,
    )
    proved require kept_capacities

    nothing_taken_off = shelves.all_changes(before.shelves, (_, was, now) => match (was, now) {
      (some(earlier), some(later)) => keeps_products(earlier.plan, later.plan)
      _ => was is none
    })

    kept_products = tx.keeps_rule(
      "only a coordinator takes a product off a shelf",
      is_coordinator or nothing_taken_off,
    )
    proved require kept_products

    nothing_lost = after.all_replans(
      before,
      (earlier, later, revision) => keeps_requests(earlier, later, revision),
    )
    kept_requests = tx.keeps_rule("only someone who has seen a request replaces it", nothing_lost)
    proved require kept_requests

    removals_stand = after.all_replans(
      before,
      (earlier, later, revision) => keeps_removals(earlier, later, revision, is_coordinator),
    )
    kept_removals =
      tx.keeps_rule("only a coordinator who has seen a pending removal ends it", removals_stand)
    proved require kept_removals

    // A removal is recorded with the version that it makes, and only a later one takes its place.
    removals_are_recorded = shelves.all_changes(before.shelves, (code, was, now) => {
      earlier = was else return true
      later = now else return true
      records_dropped(removals, code, earlier.plan, later.plan, later.version)
    })
      and removals.all_changes(
        before.removals,
        (key, _, now) => now is not none and now == shelves.get(key.0)?.version,
      )
    kept_removal_records =
      tx.keeps_rule("each product's latest removal is remembered", removals_are_recorded)
    proved require kept_removal_records

    nothing_revived = shelves.all_changes(before.shelves, (code, was, now) => {
      earlier = was else return true
      later = now else return true
      revision = revisions.get((code, later.version)) else return true
      keeps_removed_off(removals, code, earlier.plan, later.plan, revision)
    })

    kept_removed = tx.keeps_rule(
      "a removed product only comes back by an edit from that version or a later one",
      nothing_revived,
    )
    proved require kept_removed

    displaced_are_named = after.all_replans(before, names_displaced)
    kept_displaced =
      tx.keeps_rule("a product that's sent to the waiting list is reported", displaced_are_named)
    proved require kept_displaced

    // With the rule above, this covers every product that goes to the waiting list.
    displacing_is_allowed = after.all_replans(
      before,
      (_, _, revision) => revision.displaced.is_empty()
        or (is_coordinator and revision.may_displace),
    )
    tx.guard_rule(
      "only a coordinator's say-so sends a product to the waiting list",
      displacing_is_allowed,
    )

    movers_arrive = after.all_replans(
      before,
      (earlier, later, _) => completes_transfers(earlier, later, code => shelves.get(code)?.plan),
    )
    tx.guard_rule("a transfer places each mover, with all of its requests", movers_arrive)

    // Whatever a transfer lists or drops is on as many shelves as before.
    transfers_balance = after.all_replans(
      before,
      (earlier, later, revision) => match revision.cause {
        :transferred_out => after.lists_as_often(before, earlier)
        :transferred_in => after.lists_as_often(before, later)
        else => true
      },
    )
    tx.guard_rule("a transfer changes both shelves or neither", transfers_balance)

    // Plans are only within their limits if their copies of the products are right.
    copies_are_current = shelves.all_changes(
      before.shelves,
      (code, _, _) => after.matches_catalog(code),
    )
      and products.all_changes(
        before.products,
        (code, _, _) => after.shelves_listing(code).all(shelf => after.matches_catalog(shelf)),
      )
    tx.guard_rule("plans use the catalog's sizes and minimums", copies_are_current)

    is_recorded = shelves.all_changes(before.shelves, (code, was, now) => {
      now is some(shelf)
        and shelf.version == (was?.version else 0) + 1
        and revisions.get((code, shelf.version))?.layout == Layout.of(shelf.plan)
    })

    kept_recorded =
      tx.keeps_rule("each plan is recorded with its trims, as a new version", is_recorded)
    proved require kept_recorded

    is_signed = revisions.all_new_values(
      before.revisions,
      revision => revision.by,
      by => tx.members.get(tx.user_id)?.name == by,
    )
    kept_signed = tx.keeps_rule("a version is recorded under its author's name", is_signed)
    proved require kept_signed

    kept_history = tx.keeps_rule(
      "a recorded version never changes",
      revisions.all_old_rows(before.revisions, _ => false),
    )
    proved require kept_history

    confirms_a_plan = confirmations.all_changes(before.confirmations, (code, was, now) => {
      now is some(latest)
        and (latest.version >= (was?.version else 0) or (is_coordinator and latest.is_correction))
        and revisions.get((code, latest.version))?.layout.arrangement == latest.arrangement
    })

    kept_confirmed = tx.keeps_rule(
      "what's confirmed was planned, and only goes back by a coordinator's correction",
      confirms_a_plan,
    )
    proved require kept_confirmed

    quotas.rules(before, after, edit tx)

    // Only the tests that break a rule on purpose skip this.
    if not tx.skips_proof {
      proved require if before.is_valid() { after.is_valid() }
      proved require if before.is_valid() { displacing_is_allowed }
      proved require if before.is_valid() and before.has_sound_arrangements() {
        after.has_sound_arrangements()
      }
    }
  }
}

pub spec fn State.is_valid(self) -> Bool {
  every code: Text {
    if @shelves.row(code) is some(shelf) { is_current(@products, shelf.plan) }
  }
}

// The plan lists a product at most once, and with the catalog's current sizes and minimum.
pub spec fn is_current(products: store.Table<Text, Product>, plan: Plan) -> Bool {
  is_listed_once(plan.listings)
    and every listing in plan.listings { products.row(listing.code) == listing.product }
}

// No arrangement that's recorded or confirmed has a product twice, or two that overlap.
spec fn State.has_sound_arrangements(self) -> Bool {
  (every key: (Text, Int) {
    if @revisions.row(key) is some(revision) { is_arrangement(revision.layout.arrangement) }
  })
    and every code: Text {
      if @confirmations.row(code) is some(confirmed) { is_arrangement(confirmed.arrangement) }
    }
}

pub proof fn new_state_is_valid() {
  claim State {}.is_valid() and State {}.has_sound_arrangements()
}

// Tests the plans before and after, and the record of the change, for each shelf that was planned
// again. Another rule sees to it that there is a record.
inline fn State.all_replans(self, before: State, rule: fn(Plan, Plan, Revision) -> Bool) -> Bool {
  @shelves.all_changes(before.shelves, (code, was, now) => {
    earlier = was else return true
    later = now else return true
    revision = @revisions.get((code, later.version)) else return true
    rule(earlier.plan, later.plan, revision)
  })
}

fn State.lists_as_often(self, before: State, plan: Plan) -> Bool {
  plan.listings.all(
    listing => @shelves.count_by(it => it.product, listing.code)
      == before.shelves.count_by(it => it.product, listing.code)
  )
}

fn State.matches_catalog(self, code: Str) -> Bool {
  shelf = @shelves.get(code) else return false
  shelf.plan.listings.all(listing => @products.get(listing.code) == listing.product)
}
