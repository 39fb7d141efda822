// What `State.rules` asks of a shelf's plans before and after a change. These call nothing that the
// routes do, so that a slip there doesn't change them too.
import ./listing { keeps_unseen_requests }
import ./plan { Plan }
import ./removals { RemovalRecords, is_each_drop_recorded, revives_nothing }
import ./requests { Request, Stamp }
import ./shelf { Revision }

// Whether all that was listed still is, and all that was on the shelf is still on it.
pub fn keeps_products(before: Plan, after: Plan) -> Bool {
  before.listings.all(
    was => after.listings.any(now => now.code == was.code and (now.facings > 0 or was.facings == 0))
  )
}

// Whether each request still stands, unless the change's author had seen it.
pub fn keeps_requests(before: Plan, after: Plan, revision: Revision) -> Bool {
  claim result == keeps_unseen_requests(
    before.listings,
    after.listings,
    revision.by,
    revision.base_version,
    revision.cause is :removal_approved | :transferred_out,
  )

  before.listings.all(was => {
    asked = was.requests.standing
    asked.all(request => may_drop(request, revision))
      or after.listings.any(
        now => now.code == was.code
          and asked.all(
            request => may_drop(request, revision) or now.requests.standing.has(request)
          )
      )
  })
}

// Whether each pending removal still is, unless the author may decide it and had seen it.
pub fn keeps_removals(before: Plan, after: Plan, revision: Revision, may_decide: Bool) -> Bool {
  before.listings.all(was => {
    removal = was.removal else return true
    (may_decide and was_seen(removal.asked, revision))
      or after.listings.any(now => now.code == was.code and now.removal == removal)
  })
}

// Whether each product that's no longer listed is recorded as removed in this version.
pub fn records_dropped(
  records: RemovalRecords,
  shelf: Str,
  before: Plan,
  after: Plan,
  version: Int,
) -> Bool {
  claim result == is_each_drop_recorded(records, shelf, before.listings, after.listings, version)

  before.listings.all(was => lists(after, was.code) or records.get((shelf, was.code)) == version)
}

// Whether each removed product that's listed anew was added from its removal's version or later.
pub fn keeps_removed_off(
  records: RemovalRecords,
  shelf: Str,
  before: Plan,
  after: Plan,
  revision: Revision,
) -> Bool {
  claim result
    == revives_nothing(records, shelf, before.listings, after.listings, revision.base_version)

  after.listings.all(now => {
    removed_in = records.get((shelf, now.code)) else return true
    lists(before, now.code) or (revision.base_version is some(base) and base >= removed_in)
  })
}

// Whether the record names each product that was on the shelf and now waits.
pub fn names_displaced(before: Plan, after: Plan, revision: Revision) -> Bool {
  claim result == every was in before.listings {
    every now in after.listings {
      if was.code == now.code and was.facings > 0 and now.facings == 0 {
        revision.displaced.has(was.code)
      }
    }
  }

  after.listings.all(
    now => now.facings > 0
      or before.listings.all(was => was.facings == 0 or was.code != now.code)
      or revision.displaced.has(now.code)
  )
}

fn was_seen(stamp: Stamp, revision: Revision) -> Bool {
  revision.base_version is some(base) and (stamp.by == revision.by or stamp.version <= base)
}

// An author has seen their own request unless they made it from a later version than this change.
// Even then, approving the product's removal or transfer takes it off this shelf.
fn may_drop(request: Request, revision: Revision) -> Bool {
  base = revision.base_version else return false
  is_newer = request.asked.version > base and request.base_version is some(from) and from > base
  was_seen(request.asked, revision)
    and (not is_newer or revision.cause is :removal_approved | :transferred_out)
}

fn lists(plan: Plan, code: Str) -> Bool { plan.listings.any(listing => listing.code == code) }
