// The stored data. rules.stet has the rules that every change to it has to follow.
part rules

import json { Json }
import server/saved_state { Tx }
import server/store
import ./access { Role }
import ./catalog { Code, Product }
import ./layout { Layout, Placement, arrangement, is_arrangement }
import ./listing { displaces_nothing, is_listed_once, keeps_unseen_requests }
import ./merge { Conflict }
import ./plan { Plan }
import ./quotas
import ./removals { RemovalRecords, is_each_drop_recorded, revives_nothing }
import ./safeguards { names_displaced }
import ./shelf { Cause, Confirmation, Revision, Shelf, ShelfIndexes, displaced }
import ./steps { Step, ends_at_plan, lands_in_plan, unloads_first }

pub type State {
  pub products: store.Table<Text, Product> = store.Table(),
  pub readonly shelves: store.Table<Text, Shelf, store.InMemory, ShelfIndexes> = store.Table(),
  pub confirmations: store.Table<Text, Confirmation> = store.Table(),  // each shelf's latest

  pub removals: RemovalRecords = store.Table(),

  // Each transfer's destination, by its source and the version that it made there.
  pub transfers: store.Table<(Text, Int), Code, store.OnDisk> = store.Table(),

  // By shelf and version. These are never removed, so they're kept on disk.
  revisions: store.Table<(Text, Int), Revision, store.OnDisk> = store.Table(),
}

pub State is store.Tables

pub const database = saved_state.Database<State>.new()

// The name of whoever a change is made for. Names never change, so rows can hold them.
pub fn author(tx: Tx) -> Text {
  tx.members.get(tx.user_id)?.name else panic("only a member changes a shelf")
}

pub data Report { shelf: Text, version: Int, revision: Revision }
pub Report is Json

pub fn State.report(self, code: Str, version: Int) -> Report? {
  Report { shelf: code, version, revision: try @revisions.get((code, version)) }
}

pub fn State.shelves_listing(self, product: Str) -> List<Text> {
  claim result.all_distinct(code => code)
  claim every code: Text {
    result.has(code)
      == (@shelves.row(code) is some(shelf)
        and any listing in shelf.plan.listings { listing.code == product })
  }

  @shelves.all_with_key(it => it.product, product).keys()
}

// A shelf counts as empty until it's first confirmed.
pub fn State.confirmed_arrangement(self, shelf: Str) -> List<Placement> {
  @confirmations.get(shelf)?.arrangement else []
}

// The steps from what was last confirmed on a shelf to its plan, if there is such a shelf.
pub fn State.steps_for(self, code: Str) -> List<Step>? {
  claim match (@shelves.row(code), result) {
    (some(shelf), some(steps)) => if @is_valid() and @has_sound_arrangements() {
      ends_at_plan(@confirmations.row(code)?.arrangement else [], arrangement(shelf.plan), steps)
        and unloads_first(steps)
        and every step in steps { lands_in_plan(arrangement(shelf.plan), step) }
    }
    (shelf, steps) => shelf is none and steps is none
  }

  steps.between(@confirmed_arrangement(code), arrangement((try @shelves.get(code)).plan))
}

// The shelf that a product went to, if it last left this one by a transfer and is listed there now.
pub fn State.transferred_to(self, shelf: Str, product: Str) -> Code? {
  claim if result is some(code) {
    @shelves.row(code) is some(there)
      and any listing in there.plan.listings { listing.code == product }
  }

  destination = try @transfers.get((shelf, try @removals.get((shelf, product))))
  if @shelves_listing(product).has(destination) { destination } else { none }
}

// Saves a plan as a shelf's next version. No plan is saved in any other way.
pub fn State.revise(
  edit self,
  tx: Tx,
  code: Str,
  shelf: Shelf,
  take plan: Plan,
  cause: Cause,
  base_version: Int? = none,
  take conflicts: List<Conflict> = [],
  may_displace: Bool = false,
) -> Report {
  proved require keeps_unseen_requests(
    shelf.plan.listings,
    plan.listings,
    tx.members.get(tx.user_id)?.name else "",
    base_version,
  )
  proved require is_each_drop_recorded(
    @removals,
    code,
    shelf.plan.listings,
    plan.listings,
    shelf.version + 1,
  )
  proved require revives_nothing(@removals, code, shelf.plan.listings, plan.listings, base_version)
  claim names_displaced(shelf.plan, old plan, result.revision)
  claim result.revision.displaced.is_empty()
    == displaces_nothing(shelf.plan.listings, (old plan).listings)

  version = shelf.version + 1
  revision = Revision {
    by: author(tx),
    at: tx.now,
    cause,
    conflicts,
    displaced: displaced(shelf.plan, plan),
    layout: Layout.of(plan),
    base_version,
    may_displace,
  }

  prove names_displaced(shelf.plan, plan, revision)
  @shelves.put(code, Shelf { ..shelf, version, plan })
  @revisions.insert((code, version), revision)
  Report { shelf: code, version, revision }
}

pub spec fn State.is_valid(self) -> Bool {
  every code: Text {
    if @shelves.row(code) is some(shelf) { is_current(@products, shelf.plan) }
  }
}

// The plan lists a product at most once, and with the catalog's current sizes and minimum.
pub spec fn is_current(products: store.Table<Text, Product>, plan: Plan) -> Bool {
  is_listed_once(plan.listings)
    and every listing in plan.listings { products.row(listing.code) == listing.product }
}

// No arrangement that's recorded or confirmed has a product twice, or two that overlap.
spec fn State.has_sound_arrangements(self) -> Bool {
  (every key: (Text, Int) {
    if @revisions.row(key) is some(revision) { is_arrangement(revision.layout.arrangement) }
  })
    and every code: Text {
      if @confirmations.row(code) is some(confirmed) { is_arrangement(confirmed.arrangement) }
    }
}

pub proof fn new_state_is_valid() {
  claim State {}.is_valid() and State {}.has_sound_arrangements()
}
