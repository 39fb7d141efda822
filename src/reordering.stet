// A volunteer's move, which changes the order of a shelf's listings, and the records of past moves
// that keep an old edit from undoing one.
import ./catalog { Code }
import ./families
import ./fitting { takes_no_more_room }
import ./listing { LastMove, Listing, find, is_listed_once }
import ./merge { Clash }
import ./requests { Editor }

// Within its family, a product moves alone. Otherwise it leads its family to the far side of the
// neighbor's. If two people move the same thing, the edit that arrived first stands.
pub fn move_after(edit listings: List<Listing>, editor: Editor, at: Size, after: Code?) -> Clash? {
  spec named = (old listings)[at]
  spec takes_family = not any left in old listings {
    left.code == after and left.product.family == named.product.family
  }

  // Nothing changes but the order, and the records of moves.
  claim if result is none and after != named.code {
    listings.size == (old listings).size
      and (every was in old listings {
        any now in listings { only_gains_moves(was, now) }
      })
      and every now in listings {
        any was in old listings { only_gains_moves(was, now) }
      }
  } else {
    listings == old listings
  }

  claim if is_listed_once(old listings) { is_listed_once(listings) }
  claim takes_no_more_room(old listings, listings)

  // It only goes ahead if the editor has seen everyone else's moves that named the product, and
  // if its family goes too, all of theirs that moved any of that family.
  claim if result is none and after != named.code {
    not has_missed(editor, named.moved) and every was in old listings {
      if takes_family and was.product.family == named.product.family {
        not has_missed(editor, was.moved) and not has_missed(editor, was.taken_along)
      }
    }
  }

  claim if result is none and after != named.code {
    is_recorded(editor, named, takes_family, listings)
  }

  var neighbor: Listing? = none
  if after is some(code) {
    if code == listings[at].code { return none }
    neighbor = listings[find(listings, code) else return :neighbor_not_listed]
  }

  family = copy listings[at].product.family
  is_within_family = neighbor?.product.family == family
  if has_missed(editor, listings[at].moved)
      or listings.any(
        other => follows(other, family, is_within_family) and is_moved_unseen(other, editor)
      ) {
    return :already_moved
  }

  record_move(edit listings, editor, at, is_within_family)
  reorder(edit listings, at, neighbor, is_within_family)
  none
}

fn record_move(edit listings: List<Listing>, editor: Editor, at: Size, is_within_family: Bool) {
  require at < listings.size
  claim is_recorded(editor, (old listings)[at], not is_within_family, listings)
  claim listings.size == (old listings).size
    and every position, was in old listings { only_gains_moves(was, listings[position]) }
  claim takes_no_more_room(old listings, listings)

  family = copy listings[at].product.family
  for position, edit listing in listings {
    invariant if position > at { is_news_to_others(editor, listings[at].moved) }

    if position == at {
      listing.moved = after_moving(listing.moved, editor)
    } else if follows(listing, family, is_within_family) {
      listing.taken_along = after_moving(listing.taken_along, editor)
    }
  }
}

fn reorder(edit listings: List<Listing>, at: Size, neighbor: Listing?, is_within_family: Bool) {
  claim is_permutation(listings, old listings)
  claim if is_listed_once(old listings) { is_listed_once(listings) }
  claim takes_no_more_room(old listings, listings)

  mover = listings.remove(at)
  family = copy mover.product.family
  block = [mover] + listings.filter(other => follows(other, family, is_within_family))
  listings.retain(other => not follows(other, family, is_within_family))
  gap = match neighbor {
    none => 0
    some(left) if is_within_family => (find(listings, left.code) else panic("it hasn't moved")) + 1
    some(left) =>
      families.end_of_family(listings, left.product.family) else panic("it hasn't moved")
  }

  rest = listings.split_off(gap)
  listings += block + rest
}

fn follows(listing: Listing, family: Str, is_within_family: Bool) -> Bool {
  not is_within_family and listing.product.family == family
}

fn is_moved_unseen(listing: Listing, editor: Editor) -> Bool {
  has_missed(editor, listing.moved) or has_missed(editor, listing.taken_along)
}

// The record once this editor has made another move.
fn after_moving(last: LastMove?, editor: Editor) -> LastMove {
  require if last is some(was) { was.version <= editor.version }
  require if last?.others_version is some(version) { version <= editor.version }

  // No earlier move is forgotten, and everyone else misses this one until they've seen its version.
  claim every other: Editor {
    has_missed(other, result)
      == (has_missed(other, last)
        or (other.name != editor.name and other.base_version < editor.version))
  }

  others_version = latest_by_others(last, editor.name)
  LastMove { by: editor.name, version: editor.version, others_version }
}

// Whether someone else made any of the moves after the editor's `base_version`.
fn has_missed(editor: Editor, last: LastMove?) -> Bool {
  claim if last is none { not result }

  latest_by_others(last, editor.name) is some(version) and version > editor.base_version
}

fn latest_by_others(last: LastMove?, name: Str) -> Int? {
  if last?.by == name { last?.others_version } else { last?.version }
}

// Whoever had missed one of the listing's moves is still known to have.
pub spec fn remembers_moves(was: Listing, now: Listing) -> Bool {
  every other: Editor {
    (not has_missed(other, was.moved) or has_missed(other, now.moved))
      and (not has_missed(other, was.taken_along) or has_missed(other, now.taken_along))
  }
}

spec fn only_gains_moves(was: Listing, now: Listing) -> Bool {
  now == Listing { ..was, moved: now.moved, taken_along: now.taken_along }
    and remembers_moves(was, now)
}

// Whoever else is working from before this edit has missed a move.
spec fn is_news_to_others(editor: Editor, last: LastMove?) -> Bool {
  opaque
  every other: Editor {
    if other.name != editor.name and other.base_version < editor.version { has_missed(other, last) }
  }
}

// The editor's move is on record for the product that it named, and for any that it took along.
spec fn is_recorded(
  editor: Editor,
  named: Listing,
  takes_family: Bool,
  listings: [Listing],
) -> Bool {
  (any now in listings {
    now.code == named.code and is_news_to_others(editor, now.moved)
  })
    and every now in listings {
      if takes_family and now.product.family == named.product.family and now.code != named.code {
        is_news_to_others(editor, now.taken_along)
      }
    }
}
