// The terms that claims about a merge use.
part of merge

spec fn asks_for(change: Change, code: Str) -> Bool {
  change is :add(ask) | :set_facings(ask) and ask.product == code
}

// Whether the edit was made from a version before that removal, if there was one.
pub spec fn is_too_late(editor: Editor, removed_in: Int?) -> Bool {
  removed_in is some(version) and editor.base_version < version
}

// `now` is the same listing as `was`, with its place, its moves, its pending removal and every
// request that the editor can't replace. The others only go if they ask for this product
// themselves.
spec fn survives_edit(editor: Editor, changes: [Change], was: Listing, now: Listing) -> Bool {
  now.code == was.code
    and now.product == was.product
    and now.ticket == was.ticket
    and now.facings == was.facings
    and stays_pending(was.removal, now.removal)
    and remembers_moves(was, now)
    and (now.requests == was.requests or any change in changes { asks_for(change, was.code) })
    and every request in was.requests.standing {
      if not is_replaceable(request, editor.name, editor.base_version) {
        now.requests.standing.has(request)
      }
    }
}

pub spec fn loses_nothing(
  editor: Editor,
  changes: [Change],
  before: [Listing],
  after: [Listing],
) -> Bool {
  every was in before {
    any now in after { survives_edit(editor, changes, was, now) }
  }
}

// Whether the listings show what was asked for. This says nothing about a move.
spec fn is_done(editor: Editor, change: Change, listings: [Listing]) -> Bool {
  stamp = Stamp { by: editor.name, version: editor.version }
  match change {
    :add(ask) | :set_facings(ask) => any listing in listings {
      listing.code == ask.product and listing.requests.standing.has(Request {
        facings: ask.facings,
        note: ask.note,
        asked: stamp,
        base_version: editor.base_version,
      })
    }
    :remove(removal) => any listing in listings {
      listing.code == removal.product
        and listing.removal is some(pending)
        and ((pending.note == removal.note
            and pending.asked == stamp
            and pending.destination is none)
          or pending.also_asked.has(AlsoAsked { note: removal.note, asked: stamp }))
    }
    :transfer(transfer) => any listing in listings {
      listing.code == transfer.product
        and listing.removal is some(pending)
        and pending.note == transfer.note
        and pending.asked == stamp
        and pending.destination
          == Destination { shelf: transfer.to, with_family: transfer.with_family }
    }
    :move(_) => true
  }
}

// Whether the same edit goes on to ask for that product's facings again.
spec fn is_overruled(changes: [Change], position: Int) -> Bool {
  require 0 <= position < changes.size

  changes[position] is :add(ask) | :set_facings(ask)
    and any later in position + 1..changes.size { asks_for(changes[later], ask.product) }
}

// Whether the change is reported as skipped. One that has a rival isn't skipped.
spec fn is_reported(conflicts: [Conflict], position: Int) -> Bool {
  any conflict in conflicts {
    conflict.change == position and conflict.reason != :rival_request
  }
}
