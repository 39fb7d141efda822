// A coordinator's decision on a removal that a volunteer has asked for.
import ./listing { Listing, is_copied_from, is_listed_once, keeps_unseen_requests }
import ./requests { Editor, Stamp }

pub type Refusal = not_pending | unseen_request

spec fn is_news(editor: Editor, stamp: Stamp) -> Bool {
  stamp.by != editor.name and stamp.version > editor.base_version
}

spec fn drops_no_news(editor: Editor, before: [Listing], after: [Listing]) -> Bool {
  every listing in before {
    after.has(listing)
      or (listing.removal is some(removal)
        and not is_news(editor, removal.asked)
        and (after.has(Listing { ..listing, removal: none })
          or every request in listing.requests.standing { not is_news(editor, request.asked) }))
  }
}

// Drops the listing at this position, or else just its pending removal. Returns why it can't.
pub fn decide(edit listings: List<Listing>, editor: Editor, at: Size, approve: Bool) -> Refusal? {
  require at < listings.size
  spec was = (old listings)[at]

  // It's refused just if nobody asked for it, or it would drop something that they haven't seen.
  claim match was.removal {
    none => result is some(:not_pending)
    some(removal) => if is_news(editor, removal.asked)
        or (approve and was.requests.standing.any(request => is_news(editor, request.asked))) {
      result is some(:unseen_request)
    } else {
      result is none
    }
  }

  claim listings
    == if result is not none {
      old listings
    } else if approve {
      (old listings).without(at)
    } else {
      (old listings).with_item_at(at, Listing { ..was, removal: none })
    }

  // So no other listing changes, and this one loses nothing that the coordinator hasn't seen.
  claim drops_no_news(editor, old listings, listings)
  claim keeps_unseen_requests(old listings, listings, editor.name, editor.base_version)
  claim every listing in listings { is_copied_from(old listings, listing) }
  claim if is_listed_once(old listings) { is_listed_once(listings) }

  removal = listings[at].removal else return :not_pending

  // Approving drops the product's requests, so the coordinator has to have seen them all.
  seen_requests = listings[at].requests.standing.all(ask => editor.has_seen(ask.asked))
  if not editor.has_seen(removal.asked) or (approve and not seen_requests) {
    return :unseen_request
  }

  if approve { _ = listings.remove(at) } else { listings[at].removal = none }
  none
}
