// The proofs start from the values that a route passes, and end before its JSON. So day_of_edits
// and day_of_transfers follow a co-op's day through the real routes, beside a plain account of what
// people were told. These are the terms that they share.
import json
import ../requests { Request, Stamp }

pub type Person = ann | bob | cora
pub type Few = Int where 1 <= it <= 4
pub type Behind = Int where 0 <= it <= 3  // how many versions someone has missed

pub data Plea { note: Text, asked: Stamp }

pub const max_pleas = 11  // the one that's pending, and ten more

pub data ShownListing is json.Json {
  product: Text,
  requests: List<Request>,
  pending_removal: ShownRemoval?,
}

pub data ShownRemoval { note: Text, asked: Stamp, also_asked: List<Plea> = [] }

// All that a coordinator is shown before deciding whether the product leaves, oldest first.
pub fn ShownListing.pleas(self) -> List<Plea> {
  ShownRemoval { note, asked, also_asked } = @pending_removal else return []
  [Plea { note, asked }] + also_asked
}
