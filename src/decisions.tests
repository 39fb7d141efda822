import ./samples { sample_listings, sample_product }

// Ann asked for the beans in version 1, and Bo for their removal in version 2. Cy, who had seen
// neither, asked for fewer than Ann in version 3. Returns the refusal, or what's still listed.
fn outcome(name: Str, base_version: Int, approve: Bool) -> Text {
  tin = sample_product("tins")
  var listings = sample_listings([("corn", tin, 1), ("beans", tin, 4)])
  listings[1].removal = PendingRemoval { note: "", asked: Stamp { by: "bo", version: 2 } }
  cy = Editor { name: "cy", base_version: 0, version: 3 }
  listings[1].requests = listings[1].requests.after_asking(cy, 2, "")

  editor = Editor { name, base_version, version: 4 }
  end_removal(edit listings, editor, 1, approve) catch refusal { return refusal.name }
  expect listings.all(listing => listing.removal is none)
  listings.map(listing => listing.code).join(" ")
}

test outcome {
  "cora", 1, false => "unseen_request"
  "cora", 2, false => "corn beans"
  "cora", 2, true  => "unseen_request"
  "cora", 3, true  => "corn"
  "cy", 2, true    => "unseen_request"
  "cy", 2, false   => "corn beans"
  "bo", 1, false   => "unseen_request"
  "bo", 1, true    => "unseen_request"
}
