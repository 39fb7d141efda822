// A shelf as it's stored, and the record of each version of its plan.
import error
import json { Json }
import server/store
import ./catalog { Code, Name }
import ./layout { Layout, Placement }
import ./listing { displaces_nothing }
import ./merge { Conflict }
import ./plan { Plan }
import ./requests { Editor }

// `version` starts at 1, and goes up by one with each change to the plan.
pub data Shelf { name: Name, version: Int, plan: Plan }

// Whoever is making the next version, having last seen `base_version`.
pub fn Shelf.editor(self, name: Str, base_version: Int) -> Editor {
  claim fails == (base_version > @version)
  claim if succeeds { result.base_version == base_version }

  // What they ask for is news to everyone who has only seen the versions so far.
  claim if succeeds {
    every other: Editor {
      other.has_seen(result.stamp()) == (other.base_version > @version)
    }
  }

  if base_version > @version { fail unknown_version() }

  Editor { name, base_version, version: @version + 1 }
}

pub fn unknown_version() -> error.Error {
  error.conflict("The shelf has no such version.", code: "unknown_version")
}

pub data ShelfIndexes { product: store.Index<Text> }

pub ShelfIndexes is store.Indexes<Text, Shelf> {
  fn add_keys(edit self, _code: Text, shelf: Shelf) {
    claim every code: Text {
      @product.has(code)
        == ((old @product).has(code) or any listing in shelf.plan.listings { listing.code == code })
    }

    for listing in shelf.plan.listings { @product.add(listing.code) }
  }
}

pub type Cause =
  | shelf_changed
  | product_changed
  | edited
  | removal_approved
  | removal_declined
  | transferred_out
  | transferred_in

// What one change led to. It's the reply to whoever made it, and is kept for everyone else.
// `displaced` lists the products that it sent from the shelf to the waiting list.
// `base_version` is the last version that its author saw, if the change could replace requests.
// `may_displace` is true if its author said that it may send products to the waiting list.
pub data Revision {
  by: Text,
  at: Moment,
  cause: Cause,
  conflicts: List<Conflict>,
  displaced: List<Code>,
  layout: Layout,
  base_version: Int? = none,
  may_displace: Bool = false,
}

pub Revision is Json {
  skip base_version
  skip may_displace
}

pub Revision is store.Row

pub fn displaced(before: Plan, after: Plan) -> List<Code> {
  // Whatever was on the shelf and now waits is named, and nothing else is.
  claim every was in before.listings {
    every now in after.listings {
      if was.code == now.code and was.facings > 0 and now.facings == 0 { result.has(was.code) }
    }
  }

  claim every code in result {
    (any was in before.listings { was.code == code and was.facings > 0 })
      and any now in after.listings { now.code == code and now.facings == 0 }
  }

  claim result.is_empty() == displaces_nothing(before.listings, after.listings)

  was_placed =
    Set.of(before.listings.filter(listing => listing.is_placed()).map(listing => listing.code))
  after.listings
    .filter(listing => not listing.is_placed() and was_placed.has(listing.code))
    .map(listing => listing.code)
}

// A stocker's word that the real shelf is now arranged as that version was. A correction is a
// coordinator's, and may go back to an earlier version.
pub data Confirmation {
  version: Int,
  by: Text,
  at: Moment,
  arrangement: List<Placement>,
  is_correction: Bool = false,
}

pub Confirmation is Json { skip is_correction }
pub Confirmation is store.Row
