// Values for tests to start from.
import ./catalog { Code, Facings, Grams, Millimeters, Product, WeeklySales }
import ./listing { Capacity, Listing }
import ./plan { Plan }
import ./requests { Editor, Requests }

// On a shelf that's 400 mm deep, a facing of this has four packages and weighs 2 kg.
pub fn sample_product(
  family: Code,
  width_mm: Millimeters = 100,
  weekly_sales: WeeklySales = 7,
) -> Product {
  Product {
    name: "A tin of {family}",
    family,
    width_mm,
    height_mm: 120,
    depth_mm: 100,
    grams: 500,
    weekly_sales,
    minimum_facings: 1,
  }
}

pub fn sample_capacity(width_mm: Millimeters, max_grams: Grams = 1_000_000) -> Capacity {
  Capacity { width_mm, height_mm: 300, depth_mm: 400, max_grams }
}

// Lists each product in turn, as Ann asked for it in version 1.
pub fn sample_listings(asked: [(Code, Product, Facings)]) -> List<Listing> {
  var listings = List<Listing>()
  for ticket, (code, product, facings) in asked {
    requests = Requests(Editor { name: "ann", base_version: 0, version: 1 }, facings, "")
    listings.push(Listing { code, product, requests, ticket })
  }

  listings
}

pub type Family = tins | jars | bags
pub type Few = Int where 1 <= it <= 3

// A product and a request for it, to be generated. A few of them fill `sketched_plan`'s shelf, by
// width or by weight.
pub data Sketch {
  family: Family,
  width: Few = 1,
  weight: Few = 1,
  minimum: Few = 1,
  asked: Few = 1,
  is_tall: Bool = false,
}

pub fn Sketch.product(self) -> Product {
  Product {
    ..sample_product(@family.name, @width * 50),
    height_mm: if @is_tall { 301 } else { 300 },
    grams: @weight * 250,
    minimum_facings: @minimum,
  }
}

// Each product's code is the prefix and its position.
pub fn sketched_plan(prefix: Str, sketches: [Sketch], height_mm: Millimeters = 300) -> Plan {
  asked = List.filled_by(
    sketches.size,
    at => (Code("{prefix}{at}"), sketches[at].product(), Facings(sketches[at].asked)),
  )
  Plan(Capacity { ..sample_capacity(700, 14_000), height_mm }, sample_listings(asked))
}
