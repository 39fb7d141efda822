import ./catalog { Code, Facings }
import ./samples { sample_capacity, sample_listings, sample_product }

test "a family gathers where its leftmost product stands" {
  listings = sample_listings([
    ("beans", sample_product("tins"), 1),
    ("rice", sample_product("grains"), 1),
    ("corn", sample_product("tins"), 1),
    ("jam", sample_product("jars"), 1),
    ("oats", sample_product("grains"), 1),
  ])

  plan = Plan(sample_capacity(1000), listings)
  expect plan.listings.map(listing => listing.code).join(" ") == "beans corn rice oats jam"
}

test "a product whose family changes goes to that family, or stays if it's the only one" {
  plan = Plan(
    sample_capacity(1000),
    sample_listings([
      ("beans", sample_product("tins"), 1),
      ("rice", sample_product("grains"), 1),
      ("jam", sample_product("jars"), 1),
    ]),
  )

  (family, order) = each(("jars", "rice jam beans"), ("pulses", "beans rice jam"))
  changed = plan.with_product("beans", sample_product(family))
  expect changed.listings.map(listing => listing.code).join(" ") == order
}

// Plans a row such as "a1 a2 b1", in which a product's family is its first letter.
fn plan_of(codes: Str) -> Plan {
  asked = codes.words().map(code => (Code(code), sample_product(code.first_bytes(1)), Facings(1)))
  Plan(sample_capacity(1000), sample_listings(asked))
}

fn order_with_family(code: Str, family: Code) -> Text {
  changed = plan_of("a1 a2 a3 b1 b2 b3 c1").with_product(code, sample_product(family))
  changed.listings.map(listing => listing.code).join(" ")
}

// To a family on its right or its left, which it joins at the right end.
test order_with_family {
  "a1", "b" => "a2 a3 b1 b2 b3 a1 c1"
  "a2", "b" => "a1 a3 b1 b2 b3 a2 c1"
  "a2", "c" => "a1 a3 b1 b2 b3 c1 a2"
  "b2", "a" => "a1 a2 a3 b2 b1 b3 c1"
  "b3", "a" => "a1 a2 a3 b3 b1 b2 c1"
  "c1", "a" => "a1 a2 a3 c1 b1 b2 b3"
}

test "a product that starts a family of its own steps just outside its old one" {
  expect order_with_family("b1", "x") == "a1 a2 a3 b1 b2 b3 c1"
  expect order_with_family("b2", "x") == "a1 a2 a3 b1 b3 b2 c1"
  expect order_with_family("b3", "x") == "a1 a2 a3 b1 b2 b3 c1"
}

test "a change to one product never reorders the others, or moves it if its family is the same" {
  plan = plan_of("a1 a2 a3 b1 b2 b3 c1")
  (at, family) = (each(0..7), each("a", "b", "c", "x"))
  Listing { code, product, .. } = plan.listings[at]
  before = plan.listings.map(listing => listing.code)
  after = plan.with_product(code, sample_product(family, 50)).listings.map(listing => listing.code)
  expect after.filter(other => other != code) == before.filter(other => other != code)
  expect after == before or family != product.family
}
