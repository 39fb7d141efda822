// Values for tests to start from.
import ./catalog { Code, Millimeters, Product, WeeklySales }

// On a shelf that's 400 mm deep, a facing of this has four packages and weighs 2 kg.
pub fn sample_product(
  family: Code,
  width_mm: Millimeters = 100,
  weekly_sales: WeeklySales = 7,
) -> Product {
  Product {
    name: "A tin of {family}",
    family,
    width_mm,
    height_mm: 120,
    depth_mm: 100,
    grams: 500,
    weekly_sales,
    minimum_facings: 1,
  }
}
