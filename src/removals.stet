// A coordinator's decision on a removal that a volunteer has asked for.
import server/store
import ./fitting { takes_no_more_room }
import ./listing {
  Listing, PendingRemoval, is_copied_from, is_listed, is_listed_once, keeps_unseen_requests,
}
import ./requests { Editor, Stamp }

// By shelf and product, the version that its latest approved removal made.
pub type RemovalRecords = store.Table<(Text, Text), Int>

// Whatever is no longer listed is recorded as removed in this version. This is opaque, as
// `revives_nothing` is, so that the proofs of the store's rules just pass it along.
pub spec fn is_each_drop_recorded(
  records: RemovalRecords,
  shelf: Str,
  before: [Listing],
  after: [Listing],
  version: Int,
) -> Bool {
  opaque
  every was in before {
    (any now in after { now.code == was.code }) or records.row((shelf, was.code)) == version
  }
}

// Nothing is newly listed that was removed after `base_version`, or at all if there's none.
pub spec fn revives_nothing(
  records: RemovalRecords,
  shelf: Str,
  before: [Listing],
  after: [Listing],
  base_version: Int?,
) -> Bool {
  opaque
  every now in after {
    if records.row((shelf, now.code)) is some(removed_in) {
      (any was in before { was.code == now.code })
        or (base_version is some(base) and base >= removed_in)
    }
  }
}

// Records that these left the shelf in this version.
pub fn record(edit records: RemovalRecords, shelf: Str, gone: [Listing], version: Int) {
  claim every key: (Text, Text) {
    records.row(key)
      == if key.0 == shelf and is_listed(gone, key.1) {
        some(version)
      } else {
        (old records).row(key)
      }
  }

  for listing in gone { records.put((shelf, listing.code), version) }
}

pub type Refusal = not_pending | unseen_request

// Even the coordinator's own request is news to a decision that they made before it.
spec fn is_news(editor: Editor, stamp: Stamp) -> Bool { stamp.version > editor.base_version }

pub spec fn has_news(editor: Editor, removal: PendingRemoval) -> Bool {
  is_news(editor, removal.asked) or any also in removal.also_asked { is_news(editor, also.asked) }
}

// Drops the listing at this position, or else just its pending removal. Returns why it can't.
pub fn decide(edit listings: List<Listing>, editor: Editor, at: Size, approve: Bool) -> Refusal? {
  require at < listings.size
  spec was = (old listings)[at]

  // It's refused just if nobody asked for it, or it would drop something that they haven't seen.
  claim match was.removal {
    none => result is some(:not_pending)
    some(removal) => if has_news(editor, removal)
        or (approve and was.requests.standing.any(request => is_news(editor, request.asked))) {
      result is some(:unseen_request)
    } else {
      result is none
    }
  }

  claim listings
    == if result is not none {
      old listings
    } else if approve {
      (old listings).without(at)
    } else {
      (old listings).with_item_at(at, Listing { ..was, removal: none })
    }

  // These follow from the two above, in the terms that planning and the store's rules use.
  claim keeps_unseen_requests(old listings, listings, editor.name, editor.base_version)
  claim every listing in old listings {
    (approve and listing.code == was.code) or any now in listings { now.code == listing.code }
  }

  claim every listing in listings { is_copied_from(old listings, listing) }
  claim takes_no_more_room(old listings, listings)
  claim if is_listed_once(old listings) { is_listed_once(listings) }

  removal = listings[at].removal else return :not_pending

  // Approving drops the product's requests, so the coordinator has to have seen them all.
  seen_requests = listings[at].requests.standing.all(ask => editor.has_seen(ask.asked))
  if not removal.is_seen_by(editor) or (approve and not seen_requests) { return :unseen_request }

  if approve { _ = listings.remove(at) } else { listings[at].removal = none }
  none
}
