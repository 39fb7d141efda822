// A coordinator's decision on a pending removal or transfer: when it's refused, and what it saves.
import error
import format { Flat }
import json { Json }
import server/saved_state { Tx }
import ./catalog { Code }
import ./fitting { takes_no_more_room }
import ./listing {
  Destination, Listing, PendingRemoval, displaces_nothing, find, is_copied_from, is_listed,
  is_listed_once, keeps_unseen_requests, planning_keeps_requests,
}
import ./plan { Plan }
import ./removals
import ./requests { Editor, Stamp }
import ./shelf { Cause, Shelf }
import ./state { Report, State, author, is_current }
import ./transfers

// `to_base_version` is none if it's missing or malformed. Only a transfer's approval needs it.
pub data Decision { base_version: Size, approve: Bool, to_base_version: Size? }

pub type Refusal =
  | not_pending
  | unseen_request
  | already_pending
  | already_listed
  | removed
  | no_room

// Only a transfer's approval has a `destination`.
pub data Reports { source: Flat<Report>, destination: Report? = none }
pub Reports is Json

pub fn decide(edit state: State, tx: Tx, code: Code, product: Code, decision: Decision) -> Reports {
  Decision { base_version, approve, to_base_version } = decision
  shelf = error.found(state.shelves.get(code))
  editor = shelf.editor(author(tx), base_version)
  asked = error.found(shelf.plan.listing(product))
  if approve and asked.removal?.destination is some(to) {
    return transfer(edit state, tx, code, shelf, editor, asked, to, to_base_version)
  }

  plan = plan_after(shelf.plan, editor, product, approve)
  if approve {
    removals.record(edit state.removals, code, [asked], editor.version)
  }

  cause: Cause = if approve { :removal_approved } else { :removal_declined }
  Reports { source: Flat(state.revise(tx, code, shelf, plan, cause, base_version)) }
}

// The plan that a decision leads to, unless it approves a transfer. Its claims are all that the
// store's rules need to know.
fn plan_after(before: Plan, editor: Editor, product: Str, approve: Bool) -> Plan {
  claim if succeeds {
    keeps_unseen_requests(before.listings, result.listings, editor.name, editor.base_version)
      and (not is_listed_once(before.listings) or is_listed_once(result.listings))
      and every now in result.listings { is_copied_from(before.listings, now) }
  }

  claim if succeeds {
    every was in before.listings {
      (was.code == product and was.removal is some(removal) and not has_news(editor, removal))
        or any now in result.listings { now.code == was.code and now.removal == was.removal }
    }
  }

  claim if succeeds {
    every was in before.listings {
      (approve and was.code == product)
        or any now in result.listings { now.code == was.code and now.requests == was.requests }
    }
  }

  claim if succeeds and is_listed_once(before.listings) {
    displaces_nothing(before.listings, result.listings)
  }

  var listings = copy before.listings
  at = error.found(find(listings, product))
  end_removal(edit listings, editor, at, approve)
  plan = Plan(before.capacity, listings)
  proof planning_keeps_requests(editor, before.listings, listings, plan.listings)
  prove every now in listings {
    if now.facings > 0 {
      any planned in plan.listings { planned.code == now.code and planned.facings > 0 }
    }
  }

  plan
}

// Drops the listing at this position, or else just its pending removal.
fn end_removal(edit listings: List<Listing>, editor: Editor, at: Size, approve: Bool) {
  require at < listings.size
  spec was = (old listings)[at]

  // It's refused just if nobody asked for it, or it would drop something that they haven't seen.
  claim match was.removal {
    none => fails :not_pending
    some(removal) => if has_news(editor, removal)
        or (approve and was.requests.standing.any(request => is_news(editor, request.asked))) {
      fails :unseen_request
    } else {
      succeeds
    }
  }

  claim listings
    == if fails {
      old listings
    } else if approve {
      (old listings).without(at)
    } else {
      (old listings).with_item_at(at, Listing { ..was, removal: none })
    }

  // These follow from the two above, in the terms that planning and the store's rules use.
  claim keeps_unseen_requests(old listings, listings, editor.name, editor.base_version)
  claim every listing in old listings {
    (approve and listing.code == was.code) or any now in listings { now.code == listing.code }
  }

  claim every listing in listings { is_copied_from(old listings, listing) }
  claim takes_no_more_room(old listings, listings)
  claim if is_listed_once(old listings) { is_listed_once(listings) }

  removal = listings[at].removal else fail Refusal.not_pending

  // Approving drops the product's requests, so the coordinator has to have seen them all.
  seen_requests = listings[at].requests.standing.all(ask => editor.has_seen(ask.asked))
  if not removal.is_seen_by(editor) or (approve and not seen_requests) {
    fail Refusal.unseen_request
  }

  if approve { _ = listings.remove(at) } else { listings[at].removal = none }
}

fn transfer(
  edit state: State,
  tx: Tx,
  code: Code,
  source: Shelf,
  editor: Editor,
  asked: Listing,
  to: Destination,
  to_base_version: Size?,
) -> Reports {
  proved require state.shelves.row(code) == source
  proved require source.plan.listings.has(asked) and editor.version == source.version + 1
  proved require tx.members.get(tx.user_id)?.name == editor.name
  claim if succeeds and (old state).is_valid() { state.is_valid() }

  // Both shelves are saved. Each mover has left the one, and is on the other with its requests.
  claim if succeeds and is_listed_once(source.plan.listings) {
    state.shelves.row(code) is some(here)
      and state.shelves.row(to.shelf) is some(there)
      and every was in source.plan.listings {
        if was.code == asked.code
            or (to.with_family and was.product.family == asked.product.family) {
          not is_listed(here.plan.listings, was.code)
            and transfers.has_joined(there.plan, was, there.version)
        } else {
          transfers.stays_in(here.plan.listings, was)
        }
      }
  }

  // The destination keeps all that it had.
  claim if succeeds {
    (old state).shelves.row(to.shelf) is some(before)
      and state.shelves.row(to.shelf) is some(after)
      and every was in before.plan.listings { transfers.stays_in(after.plan.listings, was) }
  }

  movers = transfers.movers(source.plan, asked, to.with_family)
  left =
    transfers.after_leaving(source.plan, movers, asked, editor) else fail Refusal.unseen_request
  destination = state.shelves.get(to.shelf) else panic("shelves are never deleted")
  to_editor = destination.editor(
    editor.name,
    error.check_field(
      "to_base_version",
      to_base_version,
      "must be the destination's version that you last saw",
    ),
  )
  if movers.any(mover => mover != asked and mover.removal is not none) {
    fail Refusal.already_pending
  }

  // If the destination refuses them, the store discards these records.
  removals.record(edit state.removals, code, movers, editor.version)
  state.transfers.put((code, editor.version), to.shelf)
  origin = transfers.Origin { shelf: code, confirmed: state.confirmed_arrangement(code) }
  joined =
    transfers.after_joining(destination.plan, movers, origin, to_editor, state.removals, to.shelf)
  prove to.shelf != code
  prove every now in joined.listings {
    is_copied_from(destination.plan.listings, now) or is_copied_from(source.plan.listings, now)
  }

  prove if (old state).is_valid() {
    is_current(state.products, source.plan) and is_current(state.products, destination.plan)
  }

  prove if (old state).is_valid() {
    is_current(state.products, left) and is_current(state.products, joined)
  }

  Reports {
    source: Flat(state.revise(tx, code, source, left, :transferred_out, editor.base_version)),
    destination: state.revise(
      tx, to.shelf, destination, joined, :transferred_in, to_editor.base_version,
    ),
  }
}

// Even the coordinator's own request is news to a decision that they made before it.
spec fn is_news(editor: Editor, stamp: Stamp) -> Bool { stamp.version > editor.base_version }

pub spec fn has_news(editor: Editor, removal: PendingRemoval) -> Bool {
  is_news(editor, removal.asked) or any also in removal.also_asked { is_news(editor, also.asked) }
}
