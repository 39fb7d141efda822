import ./samples { sample_capacity, sample_listings, sample_product }

test "a family gathers where its leftmost product stands" {
  listings = sample_listings([
    ("beans", sample_product("tins"), 1),
    ("rice", sample_product("grains"), 1),
    ("corn", sample_product("tins"), 1),
    ("jam", sample_product("jars"), 1),
    ("oats", sample_product("grains"), 1),
  ])

  plan = Plan(sample_capacity(1000), listings)
  expect plan.listings.map(listing => listing.code).join(" ") == "beans corn rice oats jam"
}

test "a product whose family changes goes to that family, or stays if it's the only one" {
  plan = Plan(
    sample_capacity(1000),
    sample_listings([
      ("beans", sample_product("tins"), 1),
      ("rice", sample_product("grains"), 1),
      ("jam", sample_product("jars"), 1),
    ]),
  )

  (family, order) = each(("jars", "rice jam beans"), ("pulses", "beans rice jam"))
  changed = plan.with_product("beans", sample_product(family))
  expect changed.listings.map(listing => listing.code).join(" ") == order
}
