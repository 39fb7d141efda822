// What `State.rules` asks of a shelf's plans before and after a change. These call nothing that the
// routes do, so that a slip there doesn't change them too. One that's proved to agree with a spec
// function has that function's name.
import ./listing { Listing, PendingRemoval, stays_pending }
import ./plan { Plan }
import ./removals { RemovalRecords }
import ./requests { Request, Stamp }
import ./shelf { Revision }

// Whether all that was listed still is, and all that was on the shelf is still on it.
pub fn keeps_products(before: Plan, after: Plan) -> Bool {
  before.listings.all(
    was => after.listings.any(now => now.code == was.code and (now.facings > 0 or was.facings == 0))
  )
}

// Whether each request still stands, unless the change's author had seen it. While its product
// stays listed, they may also replace their own, unless they made it from a later version.
pub fn keeps_unseen_requests(before: Plan, after: Plan, revision: Revision) -> Bool {
  claim result == listing.keeps_unseen_requests(
    before.listings, after.listings, revision.by, revision.base_version,
  )

  before.listings.all(was => {
    asked = was.requests.standing
    asked.all(request => was_seen(request.asked, revision))
      or after.listings.any(
        now => now.code == was.code
          and asked.all(
            request => may_replace(request, revision) or now.requests.standing.has(request)
          )
      )
  })
}

// Whether each pending removal still is, unless the author may decide it and had seen all of it.
pub fn keeps_removals(before: Plan, after: Plan, revision: Revision, may_decide: Bool) -> Bool {
  claim result == every was in before.listings {
    if was.removal is some(removal) {
      (may_decide and was_all_seen(removal, revision)) or any now in after.listings {
        now.code == was.code and stays_pending(was.removal, now.removal)
      }
    }
  }

  before.listings.all(was => {
    removal = was.removal else return true
    (may_decide and was_all_seen(removal, revision))
      or after.listings.any(now => now.code == was.code and is_pending(removal, now))
  })
}

// Whether the listing has this removal, with nothing taken from its `also_asked`.
fn is_pending(removal: PendingRemoval, listing: Listing) -> Bool {
  listing.removal is some(now)
    and now.note == removal.note
    and now.asked == removal.asked
    and now.destination == removal.destination
    and now.also_asked.first_items(removal.also_asked.size) == removal.also_asked
}

// Whether each product that's no longer listed is recorded as removed in this version.
pub fn is_each_drop_recorded(
  records: RemovalRecords,
  shelf: Str,
  before: Plan,
  after: Plan,
  version: Int,
) -> Bool {
  claim result
    == removals.is_each_drop_recorded(records, shelf, before.listings, after.listings, version)

  before.listings.all(was => lists(after, was.code) or records.get((shelf, was.code)) == version)
}

// Whether each removed product that's listed anew was added from its removal's version or later.
pub fn revives_nothing(
  records: RemovalRecords,
  shelf: Str,
  before: Plan,
  after: Plan,
  revision: Revision,
) -> Bool {
  claim result == removals.revives_nothing(
    records, shelf, before.listings, after.listings, revision.base_version,
  )

  after.listings.all(now => {
    removed_in = records.get((shelf, now.code)) else return true
    lists(before, now.code) or (revision.base_version is some(base) and base >= removed_in)
  })
}

// Whether the record names each product that was on the shelf and now waits.
pub fn names_displaced(before: Plan, after: Plan, revision: Revision) -> Bool {
  claim result == every was in before.listings {
    every now in after.listings {
      if was.code == now.code and was.facings > 0 and now.facings == 0 {
        revision.displaced.has(was.code)
      }
    }
  }

  after.listings.all(
    now => now.facings > 0
      or before.listings.all(was => was.facings == 0 or was.code != now.code)
      or revision.displaced.has(now.code)
  )
}

// Whether each product that has left with a transfer pending is now on its destination, along with
// any family that was to go too. `plan_of` gives a shelf's plan after the change.
pub fn completes_transfers(before: Plan, after: Plan, plan_of: fn(Str) -> Plan?) -> Bool {
  before.listings.all(asked => {
    to = asked.removal?.destination else return true
    if lists(after, asked.code) { return true }
    destination = plan_of(to.shelf) else return false
    before.listings.all(was => {
      is_mover =
        was.code == asked.code or (to.with_family and was.product.family == asked.product.family)
      not is_mover or (not lists(after, was.code) and has_arrived(was, destination))
    })
  })
}

// Whether the product has facings there, and the same requests.
fn has_arrived(was: Listing, destination: Plan) -> Bool {
  destination.listings.any(
    now => now.code == was.code and now.facings > 0 and wishes(now) == wishes(was)
  )
}

fn wishes(listing: Listing) -> List<(Text, Int, Text)> {
  listing.requests.standing.map(
    request => (request.asked.by, Int(request.facings), Text(request.note))
  )
}

fn was_seen(stamp: Stamp, revision: Revision) -> Bool {
  revision.base_version is some(base) and stamp.version <= base
}

fn was_all_seen(removal: PendingRemoval, revision: Revision) -> Bool {
  was_seen(removal.asked, revision)
    and removal.also_asked.all(also => was_seen(also.asked, revision))
}

// An author may also replace their own request, unless they made it from a later version than this
// change.
fn may_replace(request: Request, revision: Revision) -> Bool {
  base = revision.base_version else return false
  is_newer = request.base_version is some(from) and from > base
  was_seen(request.asked, revision) or (request.asked.by == revision.by and not is_newer)
}

fn lists(plan: Plan, code: Str) -> Bool { plan.listings.any(listing => listing.code == code) }
