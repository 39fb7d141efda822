// The record of when each product last left a shelf, which keeps old edits from bringing it back.
import server/store
import ./listing { Listing, is_listed }

// By shelf and product, the version that its latest approved removal made.
pub type RemovalRecords = store.Table<(Text, Text), Int>

// Whatever is no longer listed is recorded as removed in this version. This is opaque, as
// `revives_nothing` is, so that the proofs of the store's rules just pass it along.
pub spec fn is_each_drop_recorded(
  records: RemovalRecords,
  shelf: Str,
  before: [Listing],
  after: [Listing],
  version: Int,
) -> Bool {
  opaque
  every was in before {
    (any now in after { now.code == was.code }) or records.row((shelf, was.code)) == version
  }
}

// Nothing is newly listed that was removed after `base_version`, or at all if there's none.
pub spec fn revives_nothing(
  records: RemovalRecords,
  shelf: Str,
  before: [Listing],
  after: [Listing],
  base_version: Int?,
) -> Bool {
  opaque
  every now in after {
    if records.row((shelf, now.code)) is some(removed_in) {
      (any was in before { was.code == now.code })
        or (base_version is some(base) and base >= removed_in)
    }
  }
}

// Records that these left the shelf in this version.
pub fn record(edit records: RemovalRecords, shelf: Str, gone: [Listing], version: Int) {
  claim every key: (Text, Text) {
    records.row(key)
      == if key.0 == shelf and is_listed(gone, key.1) {
        some(version)
      } else {
        (old records).row(key)
      }
  }

  for listing in gone { records.put((shelf, listing.code), version) }
}
