// Values for tests to start from.
import ./catalog { Code, Facings, Grams, Millimeters, Product, WeeklySales }
import ./listing { Capacity, Listing }
import ./requests { Editor, Requests }

// On a shelf that's 400 mm deep, a facing of this has four packages and weighs 2 kg.
pub fn sample_product(
  family: Code,
  width_mm: Millimeters = 100,
  weekly_sales: WeeklySales = 7,
) -> Product {
  Product {
    name: "A tin of {family}",
    family,
    width_mm,
    height_mm: 120,
    depth_mm: 100,
    grams: 500,
    weekly_sales,
    minimum_facings: 1,
  }
}

pub fn sample_capacity(width_mm: Millimeters, max_grams: Grams = 1_000_000) -> Capacity {
  Capacity { width_mm, height_mm: 300, depth_mm: 400, max_grams }
}

// Lists each product in turn, as Ann asked for it in version 1.
pub fn sample_listings(asked: [(Code, Product, Facings)]) -> List<Listing> {
  var listings = List<Listing>()
  for ticket, (code, product, facings) in asked {
    requests = Requests(Editor { name: "ann", base_version: 0, version: 1 }, facings, "")
    listings.push(Listing { code, product, requests, ticket })
  }

  listings
}
