import ./catalog { Product }
import ./samples { sample_capacity, sample_listings, sample_product }

test "products are packed from the left, and each trim is listed with the stock that's left" {
  listings = sample_listings([
    ("beans", sample_product("tins", 80, weekly_sales: 16), 4),
    ("rice", sample_product("grains", 150, weekly_sales: 700), 2),
    ("salt", sample_product("spices", 50, weekly_sales: 0), 2),
  ])

  layout = Layout.of(Plan(sample_capacity(590), listings))
  expect layout.arrangement
      .map(placement => "{placement.product} at {placement.left_mm}")
      .join(", ")
    == "beans at 0, rice at 240, salt at 540"
  expect layout.trims == [
    Trim { product: "beans", requested: 4, facings: 3, days_of_stock: 5.2 },
    Trim { product: "salt", requested: 2, facings: 1, days_of_stock: none },
  ]
}

test "the waiting list is in order of arrival, and says what's in the way" {
  tin = sample_product("tins")
  listings = sample_listings([
    ("beans", tin, 3),
    ("oil", Product { ..tin, family: "bottles", height_mm: 301 }, 2),
    ("pasta", Product { ..tin, depth_mm: 401 }, 1),
    ("crisps", Product { ..tin, width_mm: 201 }, 1),
    ("flour", Product { ..tin, width_mm: 200, grams: 2001 }, 1),
  ])

  layout = Layout.of(Plan(sample_capacity(300, max_grams: 10_000), listings))
  expect layout.waiting.map(entry => "{entry.product} {entry.reason.name}").join(", ")
    == "oil too_tall, pasta too_deep, crisps too_wide, flour too_heavy"
  expect layout.waiting[0].requests == listings[1].requests.standing
  expect layout.arrangement.size == 1 and layout.trims.is_empty()
}

test "what will spoil is listed from left to right, trimmed or not, but what waits isn't" {
  tub = Product { ..sample_product("tubs"), fresh_days: 3 }
  listings = sample_listings([
    ("yogurt", tub, 2),
    ("kefir", Product { ..tub, family: "bottles", weekly_sales: 0 }, 1),
    ("butter", Product { ..tub, fresh_days: 4 }, 1),
    ("quark", Product { ..tub, height_mm: 301, weekly_sales: 0 }, 1),
    ("ghee", Product { ..tub, weekly_sales: 0, fresh_days: none }, 1),
    ("cream", Product { ..tub, minimum_facings: 2 }, 1),
  ])

  expect Layout.of(Plan(sample_capacity(1000), listings)).spoiling == [
    Spoiling { product: "yogurt", facings: 1, days_of_stock: 4.0, fresh_days: 3 },
    Spoiling { product: "cream", facings: 2, days_of_stock: 8.0, fresh_days: 3 },
    Spoiling { product: "kefir", facings: 1, days_of_stock: none, fresh_days: 3 },
  ]
}
