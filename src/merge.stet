// Merges a volunteer's edit into a shelf's listings, which others may have changed meanwhile.
part merge_terms

import json { Json }
import ./catalog { Code, Facings, Product }
import ./families
import ./fitting { takes_no_more_room }
import ./listing {
  AlsoAsked, Destination, Listing, PendingRemoval, find, is_copied_from, is_listed, is_listed_once,
  keeps_unseen_requests, next_ticket, stays_pending,
}
import ./reordering { move_after, remembers_moves }
import ./requests { Editor, Note, Request, Requests, Stamp, is_replaceable }

pub data Ask { product: Code, facings: Facings, note: Note = "" }

// With nothing to come `after`, the product goes to the far left.
pub data Move { product: Code, after: Code? }

pub data Removal { product: Code, note: Note = "" }
pub data Transfer { product: Code, to: Code, note: Note = "", with_family: Bool = false }

// `add` and `set_facings` differ only for a product that isn't listed. `set_facings` won't list it,
// and `add` will, unless a coordinator has removed it since the edit's `base_version`.
pub type Change = add(Ask) | set_facings(Ask) | move(Move) | remove(Removal) | transfer(Transfer)
pub Change is Json { tag = :member("type") }

pub fn Change.product(self) -> Code {
  match self {
    :add(ask) | :set_facings(ask) => ask.product
    :move(move) => move.product
    :remove(removal) => removal.product
    :transfer(transfer) => transfer.product
  }
}

// Why a change didn't simply take effect. With `rival_request` it stands beside another request,
// and a `remove` that's `already_pending` is kept in `also_asked`. Otherwise it's skipped.
pub type Clash =
  | rival_request
  | unknown_product
  | not_listed
  | neighbor_not_listed
  | already_moved
  | already_pending
  | removed
  | bad_destination

// `change` is a position in the edit's list of changes, from 0.
pub data Conflict { change: Int, product: Code, reason: Clash }
pub Conflict is Json

// Applies the changes in order. One that clashes doesn't stop the rest. This decides no facings,
// which is left to `Plan.new`. `removed_in` gives the version that a product's latest approved
// removal from this shelf made, and `is_other_shelf` says whether a transfer may go to that code.
pub fn merge(
  edit listings: List<Listing>,
  editor: Editor,
  changes: [Change],
  look_up: fn(Str) -> Product?,
  removed_in: fn(Str) -> Int?,
  is_other_shelf: fn(Str) -> Bool,
) -> List<Conflict> {
  claim loses_nothing(editor, changes, old listings, listings)
  claim keeps_unseen_requests(old listings, listings, editor.name, editor.base_version)
  claim if is_listed_once(old listings) { is_listed_once(listings) }
  claim takes_no_more_room(old listings, listings)
  claim every now in listings {
    look_up(now.code) == now.product or is_copied_from(old listings, now)
  }

  claim every now in listings {
    is_copied_from(old listings, now) or not is_too_late(editor, removed_in(now.code))
  }

  // Each change is carried out, or else it's reported.
  claim every position in 0..changes.size {
    is_reported(result, position)
      or is_overruled(changes, position)
      or is_done(editor, changes[position], listings)
  }

  // A request for facings is never skipped if the product is listed, or is added from the catalog
  // and hasn't been removed since the edit's `base_version`.
  claim every conflict in result {
    0 <= conflict.change < changes.size
      and (conflict.reason is :rival_request or match changes[conflict.change] {
        :add(ask) => not is_listed(old listings, ask.product)
          and (look_up(ask.product) is none or is_too_late(editor, removed_in(ask.product)))
        :set_facings(ask) => not is_listed(old listings, ask.product)
        :move(_) | :remove(_) | :transfer(_) => true
      })
  }

  // A removal of a listed product is there for a coordinator to read, whatever else is pending.
  claim every change in changes {
    if change is :remove(removal) and is_listed(old listings, removal.product) {
      is_done(editor, change, listings)
    }
  }

  var conflicts = List<Conflict>()
  for position, change in changes {
    invariant loses_nothing(editor, changes[..position], old listings, listings)

    // Each change so far has been reported, overruled or carried out.
    invariant every done in 0..position {
      is_reported(conflicts, done)
        or is_overruled(changes[..position], done)
        or is_done(editor, changes[done], listings)
    }

    invariant every done in 0..position {
      if changes[done] is :remove(removal) and is_listed(old listings, removal.product) {
        is_done(editor, changes[done], listings)
      }
    }

    if apply(edit listings, editor, change, look_up, removed_in, is_other_shelf) is some(reason) {
      conflicts.push(Conflict { change: position, product: change.product(), reason })
    }
  }

  conflicts
}

fn apply(
  edit listings: List<Listing>,
  editor: Editor,
  change: Change,
  look_up: fn(Str) -> Product?,
  removed_in: fn(Str) -> Int?,
  is_other_shelf: fn(Str) -> Bool,
) -> Clash? {
  claim loses_nothing(editor, [change], old listings, listings)
  claim if is_listed_once(old listings) { is_listed_once(listings) }
  claim takes_no_more_room(old listings, listings)
  claim every now in listings {
    look_up(now.code) == now.product or is_copied_from(old listings, now)
  }

  claim every now in listings {
    is_copied_from(old listings, now) or not is_too_late(editor, removed_in(now.code))
  }

  claim if result is none | some(:rival_request) { is_done(editor, change, listings) }
  claim if change is :remove(removal) and is_listed(old listings, removal.product) {
    is_done(editor, change, listings)
  }

  match (change, find(listings, change.product())) {
    (:add(ask), none)
      if removed_in(ask.product) is some(version) and version > editor.base_version => :removed
    (:add(ask), none) => add(edit listings, editor, ask, look_up(ask.product))
    (_, none) => :not_listed
    (:add(ask) | :set_facings(ask), some(at)) => ask_again(edit listings[at], editor, ask)
    (:move(move), some(at)) => move_after(edit listings, editor, at, move.after)
    (:remove(removal), some(at)) => ask_removal(edit listings[at], editor, removal.note, none)
    (:transfer(transfer), some(_)) if not is_other_shelf(transfer.to) => :bad_destination
    (:transfer(Transfer { to, note, with_family, .. }), some(at)) =>
      ask_removal(edit listings[at], editor, note, Destination { shelf: to, with_family })
  }
}

fn add(edit listings: List<Listing>, editor: Editor, ask: Ask, known: Product?) -> Clash? {
  // A new product is last in line for a place.
  claim known is none or any added in listings {
    added.code == ask.product and every was in old listings { was.ticket < added.ticket }
  }

  product = known else return :unknown_product
  ticket = next_ticket(listings)
  requests = Requests(editor, ask.facings, ask.note)
  families.join_family(edit listings, Listing { code: ask.product, product, requests, ticket })
  none
}

fn ask_again(edit listing: Listing, editor: Editor, ask: Ask) -> Clash? {
  listing.requests = listing.requests.after_asking(editor, ask.facings, ask.note)
  has_rival = listing.requests.standing.any(request => request.facings != ask.facings)
  if has_rival { :rival_request } else { none }
}

fn ask_removal(
  edit listing: Listing,
  editor: Editor,
  note: Note,
  destination: Destination?,
) -> Clash? {
  if edit listing.removal is some(pending) {
    if destination is none {
      pending.also_asked.push(AlsoAsked { note, asked: editor.stamp() })
    }

    return :already_pending
  }

  listing.removal = PendingRemoval { note, asked: editor.stamp(), destination }
  none
}
