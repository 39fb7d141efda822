// A volunteer's move, which changes the order of a shelf's listings, and the records of past moves
// that keep an old edit from undoing one.
import ./catalog { Code }
import ./families
import ./fitting { takes_no_more_room }
import ./listing { LastMove, Listing, find, is_listed_once }
import ./merge { Clash }
import ./requests { Editor }

// Within its family, a product moves alone. Otherwise it leads its family to the far side of the
// neighbor's. If two people move the same thing, the edit that arrived first stands.
pub fn move_after(edit listings: List<Listing>, editor: Editor, at: Size, after: Code?) -> Clash? {
  spec named = (old listings)[at]
  spec takes_family = not any left in old listings {
    left.code == after and left.product.family == named.product.family
  }

  // Nothing changes but the order, and the records of moves.
  claim if result is none and after != named.code {
    listings.size == (old listings).size
      and (every was in old listings {
        any now in listings { only_gains_moves(was, now) }
      })
      and every now in listings {
        any was in old listings { only_gains_moves(was, now) }
      }
  } else {
    listings == old listings
  }

  claim if is_listed_once(old listings) { is_listed_once(listings) }
  claim takes_no_more_room(old listings, listings)

  // It only goes ahead if the editor has seen everyone else's moves that named the product, and
  // if its family goes too, all of theirs that moved any of that family.
  claim if result is none and after != named.code {
    not has_missed(editor, named.moved) and every was in old listings {
      if takes_family and was.product.family == named.product.family {
        not has_missed(editor, was.moved) and not has_missed(editor, was.taken_along)
      }
    }
  }

  claim if result is none and after != named.code {
    is_recorded(editor, named, takes_family, listings)
  }

  if after == listings[at].code { return none }
  target = target_for(listings, at, after) else return :neighbor_not_listed
  goes_along = listings.map(
    listing => target.takes_family and listing.product.family == listings[at].product.family
  )
  if undoes_unseen_move(listings, editor, at, goes_along) { return :already_moved }

  record_move(edit listings, editor, at, goes_along)
  reorder(edit listings, at, goes_along, target.gap)
  none
}

// `gap` is a position among the listings as they stand before the move.
data Target { gap: Size, takes_family: Bool }

// Returns none if the neighbor isn't listed.
fn target_for(listings: [Listing], at: Size, after: Code?) -> Target? {
  code = after else return Target { gap: 0, takes_family: true }
  neighbor = try find(listings, code)
  family = listings[neighbor].product.family
  if family == listings[at].product.family {
    return Target { gap: neighbor + 1, takes_family: false }
  }

  gap = families.end_of_family(listings, family) else panic("the neighbor is in it")
  Target { gap, takes_family: true }
}

// Here and below, `goes_along` says of each listing whether it's in a family that's moving.
fn undoes_unseen_move(listings: [Listing], editor: Editor, at: Size, goes_along: [Bool]) -> Bool {
  has_missed(editor, listings[at].moved) or any position, listing in listings {
    goes_along[position]
      and (has_missed(editor, listing.moved) or has_missed(editor, listing.taken_along))
  }
}

fn record_move(edit listings: List<Listing>, editor: Editor, at: Size, goes_along: [Bool]) {
  require at < listings.size and goes_along.size == listings.size
  claim listings.size == (old listings).size
    and every position, was in old listings { only_gains_moves(was, listings[position]) }
  claim is_news_to_others(editor, listings[at].moved)
  claim every position, now in listings {
    if position != at and goes_along[position] { is_news_to_others(editor, now.taken_along) }
  }

  claim takes_no_more_room(old listings, listings)

  for position, edit listing in listings {
    if position == at {
      listing.moved = after_moving(listing.moved, editor)
    } else if goes_along[position] {
      listing.taken_along = after_moving(listing.taken_along, editor)
    }
  }
}

fn reorder(edit listings: List<Listing>, at: Size, goes_along: [Bool], gap: Size) {
  claim is_permutation(listings, old listings)
  claim if is_listed_once(old listings) { is_listed_once(listings) }
  claim takes_no_more_room(old listings, listings)

  var left = List<Listing>(), block = List<Listing>(), right = List<Listing>()
  before = replace(edit listings, [])
  for position, listing in take before {
    invariant is_permutation(left + block + right, (old listings)[..position])

    if position == at {
      block.insert(0, listing)
    } else if goes_along[position] {
      block.push(listing)
    } else if position < gap {
      left.push(listing)
    } else {
      right.push(listing)
    }
  }

  listings = left + block + right
}

// The record once this editor has made another move.
fn after_moving(last: LastMove?, editor: Editor) -> LastMove {
  require if last is some(was) { was.version <= editor.version }
  require if last?.others_version is some(version) { version <= editor.version }

  // No earlier move is forgotten, and everyone else misses this one until they've seen its version.
  claim every other: Editor {
    has_missed(other, result)
      == (has_missed(other, last)
        or (other.name != editor.name and other.base_version < editor.version))
  }

  others_version = latest_by_others(last, editor.name)
  LastMove { by: editor.name, version: editor.version, others_version }
}

// Whether someone else made any of the moves after the editor's `base_version`.
fn has_missed(editor: Editor, last: LastMove?) -> Bool {
  claim if last is none { not result }

  latest_by_others(last, editor.name) is some(version) and version > editor.base_version
}

fn latest_by_others(last: LastMove?, name: Str) -> Int? {
  if last?.by == name { last?.others_version } else { last?.version }
}

// Whoever had missed one of the listing's moves is still known to have.
pub spec fn remembers_moves(was: Listing, now: Listing) -> Bool {
  every other: Editor {
    (not has_missed(other, was.moved) or has_missed(other, now.moved))
      and (not has_missed(other, was.taken_along) or has_missed(other, now.taken_along))
  }
}

spec fn only_gains_moves(was: Listing, now: Listing) -> Bool {
  now == Listing { ..was, moved: now.moved, taken_along: now.taken_along }
    and remembers_moves(was, now)
}

// Whoever else is working from before this edit has missed a move.
spec fn is_news_to_others(editor: Editor, last: LastMove?) -> Bool {
  opaque
  every other: Editor {
    if other.name != editor.name and other.base_version < editor.version { has_missed(other, last) }
  }
}

// The editor's move is on record for the product that it named, and for any that it took along.
spec fn is_recorded(
  editor: Editor,
  named: Listing,
  takes_family: Bool,
  listings: [Listing],
) -> Bool {
  (any now in listings {
    now.code == named.code and is_news_to_others(editor, now.moved)
  })
    and every now in listings {
      if takes_family and now.product.family == named.product.family and now.code != named.code {
        is_news_to_others(editor, now.taken_along)
      }
    }
}
