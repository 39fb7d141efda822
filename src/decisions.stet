// A coordinator's decision on a pending removal or transfer: when it's refused, and what it saves.
import error
import format { Flat }
import json { Json }
import server/saved_state { Tx }
import ./catalog { Code }
import ./fitting { takes_no_more_room }
import ./listing {
  Destination, Listing, PendingRemoval, displaces_nothing, find, has_new_request, is_copied_from,
  is_listed, is_listed_once, keeps_unseen_requests, planning_keeps_requests,
}
import ./plan { Plan }
import ./removals { RemovalRecords, is_each_drop_recorded, revives_nothing }
import ./requests { Editor, Stamp }
import ./shelf { Cause, Shelf }
import ./state { Report, State, author, is_current }
import ./transfers { Origin, has_joined, stays_in }

// `to_base_version` is none if it's missing or malformed. Only a transfer's approval needs it.
pub data Decision { base_version: Size, approve: Bool, to_base_version: Size? }

pub type Refusal =
  | not_pending
  | unseen_request
  | already_pending
  | already_listed
  | removed
  | no_room

// Only a transfer's approval has a `destination`.
pub data Reports { source: Flat<Report>, destination: Report? = none }
pub Reports is Json

pub fn decide(edit state: State, tx: Tx, code: Code, product: Code, decision: Decision) -> Reports {
  claim if succeeds and (old state).is_valid() { state.is_valid() }

  Decision { base_version, approve, to_base_version } = decision
  shelf = error.found(state.shelves.get(code))
  editor = shelf.editor(author(tx), base_version)
  asked = error.found(shelf.plan.listing(product))
  if approve and asked.removal?.destination is some(to) {
    return transfer(edit state, tx, code, shelf, editor, asked, to, to_base_version)
  }

  plan = plan_after(shelf.plan, editor, product, approve)
  if approve {
    removals.record(edit state.removals, code, [asked], editor.version)
  }

  cause: Cause = if approve { :removal_approved } else { :removal_declined }
  Reports { source: Flat(state.revise(tx, code, shelf, plan, cause, base_version)) }
}

// The coordinator has to have seen all that their decision would end: what's pending for `asked`,
// and the requests of the listings that are `leaving`.
fn check_seen(editor: Editor, asked: Listing, leaving: [Listing]) {
  claim match asked.removal {
    none => fails :not_pending
    some(removal) => if has_news(editor, removal) or has_new_request(editor, leaving) {
      fails :unseen_request
    } else {
      succeeds
    }
  }

  pending = asked.removal else fail Refusal.not_pending
  is_seen = editor.has_seen(pending.asked)
    and pending.also_asked.all(also => editor.has_seen(also.asked))
    and leaving.all(listing => listing.requests.standing.all(ask => editor.has_seen(ask.asked)))
  if not is_seen { fail Refusal.unseen_request }
}

// The plan that a decision leads to, unless it approves a transfer. Its claims are all that the
// store's rules need to know.
fn plan_after(before: Plan, editor: Editor, product: Str, approve: Bool) -> Plan {
  claim if succeeds {
    keeps_unseen_requests(before.listings, result.listings, editor.name, editor.base_version)
      and (not is_listed_once(before.listings) or is_listed_once(result.listings))
      and every now in result.listings { is_copied_from(before.listings, now) }
  }

  claim if succeeds {
    every was in before.listings {
      (was.code == product and was.removal is some(removal) and not has_news(editor, removal))
        or any now in result.listings { now.code == was.code and now.removal == was.removal }
    }
  }

  claim if succeeds {
    every was in before.listings {
      (approve and was.code == product)
        or any now in result.listings { now.code == was.code and now.requests == was.requests }
    }
  }

  claim if succeeds and is_listed_once(before.listings) {
    displaces_nothing(before.listings, result.listings)
  }

  claim if succeeds {
    every now in result.listings { is_listed(before.listings, now.code) }
  }

  var listings = copy before.listings
  at = error.found(find(listings, product))
  end_removal(edit listings, editor, at, approve)
  plan = Plan(before.capacity, listings)
  proof planning_keeps_requests(editor, before.listings, listings, plan.listings)
  prove every now in listings {
    if now.facings > 0 {
      any planned in plan.listings { planned.code == now.code and planned.facings > 0 }
    }
  }

  plan
}

// Drops the listing at this position, or else just its pending removal.
fn end_removal(edit listings: List<Listing>, editor: Editor, at: Size, approve: Bool) {
  require at < listings.size
  spec was = (old listings)[at]

  // It's refused just if nobody asked for it, or it would drop something that they haven't seen.
  claim match was.removal {
    none => fails :not_pending
    some(removal) => if has_news(editor, removal)
        or (approve and was.requests.standing.any(request => is_news(editor, request.asked))) {
      fails :unseen_request
    } else {
      succeeds
    }
  }

  claim listings
    == if fails {
      old listings
    } else if approve {
      (old listings).without(at)
    } else {
      (old listings).with_item_at(at, Listing { ..was, removal: none })
    }

  // These follow from the two above, in the terms that planning and the store's rules use.
  claim keeps_unseen_requests(old listings, listings, editor.name, editor.base_version)
  claim every listing in old listings {
    (approve and listing.code == was.code) or any now in listings { now.code == listing.code }
  }

  claim every listing in listings { is_copied_from(old listings, listing) }
  claim takes_no_more_room(old listings, listings)
  claim if is_listed_once(old listings) { is_listed_once(listings) }

  // Declining drops no request for facings.
  check_seen(editor, listings[at], if approve { listings[at..at + 1] } else { [] })
  if approve { _ = listings.remove(at) } else { listings[at].removal = none }
}

fn transfer(
  edit state: State,
  tx: Tx,
  code: Code,
  source: Shelf,
  editor: Editor,
  asked: Listing,
  to: Destination,
  to_base_version: Size?,
) -> Reports {
  proved require state.shelves.row(code) == source
  proved require source.plan.listings.has(asked) and editor.version == source.version + 1
  proved require tx.members.get(tx.user_id)?.name == editor.name
  claim if succeeds and (old state).is_valid() { state.is_valid() }

  // Both shelves are saved. Each mover has left the one, and is on the other with its requests.
  claim if succeeds and is_listed_once(source.plan.listings) {
    state.shelves.row(code) is some(here)
      and state.shelves.row(to.shelf) is some(there)
      and every was in source.plan.listings {
        if was.code == asked.code
            or (to.with_family and was.product.family == asked.product.family) {
          not is_listed(here.plan.listings, was.code) and has_joined(there.plan, was, there.version)
        } else {
          stays_in(here.plan.listings, was)
        }
      }
  }

  // The destination keeps all that it had.
  claim if succeeds {
    (old state).shelves.row(to.shelf) is some(before)
      and state.shelves.row(to.shelf) is some(after)
      and every was in before.plan.listings { stays_in(after.plan.listings, was) }
  }

  // The store's rules need this of both shelves.
  claim if succeeds {
    every shelf: Text {
      if (old state).shelves.row(shelf) is some(was) and state.shelves.row(shelf) is some(now) {
        is_each_drop_recorded(
          state.removals, shelf, was.plan.listings, now.plan.listings, now.version,
        )
      }
    }
  }

  movers = transfers.movers(source.plan, asked, to.with_family)
  origin = Origin { shelf: code, confirmed: state.confirmed_arrangement(code) }
  destination = state.shelves.get(to.shelf) else panic("shelves are never deleted")
  joined = admit_movers(
    editor, asked, movers, origin, to.shelf, destination, to_base_version, state.removals,
  )
  left = transfers.after_leaving(source.plan, movers)

  prove to.shelf != code
  prove keeps_unseen_requests(source.plan.listings, left.listings, editor.name, editor.base_version)
  prove every now in joined.listings {
    is_copied_from(destination.plan.listings, now) or is_copied_from(source.plan.listings, now)
  }

  prove if (old state).is_valid() {
    is_current(state.products, source.plan) and is_current(state.products, destination.plan)
  }

  prove if (old state).is_valid() {
    is_current(state.products, left) and is_current(state.products, joined)
  }

  removals.record(edit state.removals, code, movers, editor.version)
  state.transfers.put((code, editor.version), to.shelf)
  Reports {
    source: Flat(state.revise(tx, code, source, left, :transferred_out, editor.base_version)),
    destination: state.revise(tx, to.shelf, destination, joined, :transferred_in, to_base_version),
  }
}

// Returns the destination's new plan, or else the first of a transfer's refusals that applies.
// They're all here, but for the quotas, which the store checks last.
fn admit_movers(
  editor: Editor,
  asked: Listing,
  movers: [Listing],
  origin: Origin,
  to: Str,
  destination: Shelf,
  to_base_version: Size?,
  records: RemovalRecords,
) -> Plan {
  spec before = destination.plan.listings
  claim (fails Refusal.unseen_request)
    == (asked.removal is some(pending)
      and (has_news(editor, pending) or has_new_request(editor, movers)))

  claim if succeeds {
    asked.removal is some(pending)
      and not has_news(editor, pending)
      and not has_new_request(editor, movers)
      and every mover in movers { mover == asked or mover.removal is none }
  }

  claim if succeeds {
    every mover in movers {
      has_joined(result, mover, destination.version + 1) and not is_listed(before, mover.code)
    }
  }

  // What was there stays, and only the movers join it.
  claim if succeeds {
    result.capacity == destination.plan.capacity
      and (every was in before { stays_in(result.listings, was) })
      and every now in result.listings {
        is_copied_from(before, now) or is_copied_from(movers, now)
      }
  }

  claim if succeeds {
    keeps_unseen_requests(before, result.listings, editor.name, to_base_version)
      and revives_nothing(records, to, before, result.listings, to_base_version)
  }

  claim if succeeds and is_listed_once(before) and is_listed_once(movers) {
    is_listed_once(result.listings) and displaces_nothing(before, result.listings)
  }

  check_seen(editor, asked, movers)
  to_base = error.check_field(
    "to_base_version",
    to_base_version,
    "must be the destination's version that you last saw",
  )
  to_editor = destination.editor(editor.name, to_base)  // This refuses an unknown version.
  if movers.any(mover => mover != asked and mover.removal is not none) {
    fail Refusal.already_pending
  }

  if movers.any(mover => find(destination.plan.listings, mover.code) is not none) {
    fail Refusal.already_listed
  }

  if movers.any(mover => records.get((to, mover.code)) is some(version) and version > to_base) {
    fail Refusal.removed
  }

  plan = transfers.after_joining(destination.plan, movers, origin, to_editor.version)
  if plan.listings.any(now => not now.is_placed() and find(movers, now.code) is not none) {
    fail Refusal.no_room
  }

  plan
}

// Even the coordinator's own request is news to a decision that they made before it.
spec fn is_news(editor: Editor, stamp: Stamp) -> Bool { stamp.version > editor.base_version }

spec fn has_news(editor: Editor, removal: PendingRemoval) -> Bool {
  is_news(editor, removal.asked) or any also in removal.also_asked { is_news(editor, also.asked) }
}
