import ./catalog { Facings, FreshDays }
import ./samples { sample_capacity, sample_listings, sample_product }

fn tin(width_mm: Int = 100, weekly_sales: Int = 7, minimum: Facings = 1) -> Product {
  Product { ..sample_product("tins", width_mm, weekly_sales), minimum_facings: minimum }
}

// Fits these products, of which the first `placed` are already on the shelf.
fn facings_for(capacity: Capacity, asked: [(Product, Facings)], placed: Int = 0) -> List<Int> {
  var listings = sample_listings(asked.map(((product, facings)) => ("tin", product, facings)))
  for edit listing in listings[..placed] { listing.facings = listing.target() }
  fit(capacity, edit listings)
  listings.map(listing => Int(listing.facings))
}

test "the product with the most days of stock is trimmed" {
  asked: List<(Product, Facings)> = [(tin(weekly_sales: 7), 4), (tin(weekly_sales: 70), 4)]
  expect facings_for(sample_capacity(800), asked) == [4, 4]
  expect facings_for(sample_capacity(799), asked) == [3, 4]
  expect facings_for(sample_capacity(400), asked) == [1, 3]
  expect facings_for(sample_capacity(800, max_grams: 12_000), asked) == [2, 4]
}

test "the slower seller is trimmed however close it is, even if it was listed first" {
  asked: List<(Product, Facings)> = [(tin(weekly_sales: 400), 2), (tin(weekly_sales: 401), 2)]
  expect facings_for(sample_capacity(300), asked) == [1, 2]
}

test "a product that doesn't sell is trimmed first, and of two equals, the newer is" {
  expect facings_for(sample_capacity(500), [(tin(weekly_sales: 0), 4), (tin(weekly_sales: 1), 4)])
    == [1, 4]
  expect facings_for(sample_capacity(500), [(tin(), 4), (tin(), 4)]) == [3, 2]
}

test "a minimum isn't trimmed, and lifts a smaller request" {
  expect facings_for(sample_capacity(500), [(tin(minimum: 3), 1), (tin(weekly_sales: 70), 4)])
    == [3, 2]
}

test "a narrow product keeps its facings if a wide one has to be trimmed anyway" {
  expect facings_for(sample_capacity(1000), [(tin(50, 1), 4), (tin(400, 70), 3)]) == [4, 2]
}

test "what's too tall, too deep or too wide waits, and doesn't hold up the rest" {
  (tall, deep) = (Product { ..tin(), height_mm: 301 }, Product { ..tin(), depth_mm: 401 })
  exact = Product { ..tin(), height_mm: 300, depth_mm: 400 }
  expect facings_for(sample_capacity(300), [(tall, 1), (deep, 1), (tin(minimum: 4), 4), (exact, 2)])
    == [0, 0, 0, 2]
}

test "the oldest gets the last place, and the newest loses theirs when a shelf shrinks" (
  placed: Bool,
) {
  asked: List<(Product, Facings)> = [(tin(), 2), (tin(), 2), (tin(), 2)]
  expect facings_for(sample_capacity(200), asked, if placed { 3 } else { 0 }) == [1, 1, 0]
}

test "a product that's on the shelf keeps its place ahead of an older one that's waiting" {
  var listings =
    sample_listings([("waiting", tin(), 1), ("grown", tin(500), 1), ("placed", tin(), 1)])
  for edit listing in listings[1..] { listing.facings = 1 }
  fit(sample_capacity(100), edit listings)
  expect listings.map(listing => Int(listing.facings)) == [0, 0, 1]
}

// What a product gets on a shelf with room for all 50 facings that were asked for.
fn fresh_facings(fresh_days: FreshDays, weekly_sales: Int, minimum: Facings, depth_mm: Int) -> Int {
  product = Product { ..tin(100, weekly_sales, minimum), fresh_days, depth_mm }
  facings_for(sample_capacity(5_000, 10_000_000), [(product, 50)])[0]
}

test fresh_facings {
  // A facing has four packages, and the days are compared exactly.
  3, 28, 1, 100          => 3
  3, 27, 1, 100          => 2
  1, 1_399, 1, 100       => 49
  1, 1_400, 1, 100       => 50

  // Only whole packages count, and one that's too deep waits.
  3, 28, 1, 101          => 4
  3, 28, 1, 401          => 0

  // A minimum is kept, even if it won't sell in time.
  3, 28, 4, 100          => 4
  1, 27, 1, 100          => 1
  3_650, 0, 2, 100       => 2

  3_650, 1_000_000, 1, 1 => 50
}

test "the width or weight that freshness frees goes to the others" {
  capacity = each(sample_capacity(600), sample_capacity(9_000, max_grams: 12_000))
  milk = tin(weekly_sales: 28)
  expect facings_for(capacity, [(milk, 5), (tin(), 5)]) == [5, 1]
  expect facings_for(capacity, [(Product { ..milk, fresh_days: 2 }, 5), (tin(), 5)]) == [2, 4]
}

type Small = Int where 1 <= it <= 6
type Keeps = Int where 1 <= it <= 60

data Ask {
  width: Small,
  depth: Small,
  grams: Small,
  sales: Small,
  minimum: Small,
  facings: Small,
  fresh_days: Keeps?,
}

fn Ask.product(self) -> Product {
  Product {
    ..tin(@width, @sales - 1, @minimum),
    depth_mm: @depth,
    grams: @grams,
    fresh_days: @fresh_days.map(days => FreshDays(days)),
  }
}

// What it gets on an endless shelf: the facings that the packages sold in time would fill.
fn Ask.fresh_plainly(self) -> Int {
  days = @fresh_days else return max(@facings, @minimum)
  packages_sold = days * (@sales - 1) / 7
  max(min(@facings, packages_sold / (6 / @depth)), @minimum)
}

// Trims as SPEC.md puts it, with exact fractions. Then it puts back what fits, last trim first.
fn trim_plainly(asks: [Ask], width: Int, grams: Int) -> List<Int> {
  var facings = asks.map(ask => ask.fresh_plainly()), trimmed = List<Int>()
  while is_overloaded(asks, facings, width, grams) {
    var most: Int? = none
    for at, ask in asks {
      if facings[at] == ask.minimum { continue }
      if most is some(rival)
          and facings[rival] * (6 / asks[rival].depth) * (ask.sales - 1)
            > facings[at] * (6 / ask.depth) * (asks[rival].sales - 1) {
        continue
      }

      most = at
    }

    at = most else panic("the minimums fit")
    facings[at] -= 1
    trimmed.push(at)
  }

  for at in trimmed.reversed() {
    facings[at] += 1
    if is_overloaded(asks, facings, width, grams) { facings[at] -= 1 }
  }

  facings
}

fn is_overloaded(asks: [Ask], facings: [Int], width: Int, grams: Int) -> Bool {
  var width_left = width, grams_left = grams
  for at, ask in asks {
    width_left -= facings[at] * ask.width
    grams_left -= facings[at] * (6 / ask.depth) * ask.grams
  }

  width_left < 0 or grams_left < 0
}

test "it trims the same facings as a plain model does" (
  asks: List<Ask>,
  spare_width: Small,
  spare_grams: u8,
) {
  width = asks.sum(ask => ask.minimum * ask.width) + spare_width * spare_width
  grams = asks.sum(ask => ask.minimum * (6 / ask.depth) * ask.grams) + spare_grams + 1
  asked = asks.map(ask => (ask.product(), Facings(ask.facings)))
  capacity = Capacity { ..sample_capacity(width, grams), depth_mm: 6 }
  expect facings_for(capacity, asked) == trim_plainly(asks, width, grams)
}

// `had` is the facings that it had before the shelf or the products were changed, and `position`
// puts the shelf in a different order from the line.
data Entrant { ask: Ask, had: Small?, is_too_tall: Bool, position: Small }

// Goes down the line as NOTES.md puts it, and returns those who get a place, longest listed first.
fn admit_plainly(entrants: [Entrant], width: Int, grams: Int) -> List<Int> {
  var admitted = List<Int>()
  for is_on_shelf in [true, false] {
    for at, entrant in entrants {
      if (entrant.had is not none) != is_on_shelf or entrant.is_too_tall { continue }
      asks = (admitted + [at]).map(each => entrants[each].ask)
      if not is_overloaded(asks, asks.map(ask => Int(ask.minimum)), width, grams) {
        admitted.push(at)
      }
    }
  }

  admitted.sorted()
}

test "on a shelf of any size, it gives the same places and facings as a plain model does" (
  entrants: List<Entrant>,
  width: u8,
  grams: u8,
) {
  (width_mm, max_grams) = (width / 4 + 1, Int(grams) + 1)
  var listings = sample_listings(entrants.map(entrant => {
    height_mm = if entrant.is_too_tall { 301 } else { 300 }
    ("tin", Product { ..entrant.ask.product(), height_mm }, Facings(entrant.ask.facings))
  }))

  for at, entrant in entrants { listings[at].facings = entrant.had else 0 }
  listings.sort_by(listing => entrants[listing.ticket].position)
  fit(Capacity { ..sample_capacity(width_mm, max_grams), depth_mm: 6 }, edit listings)

  admitted = admit_plainly(entrants, width_mm, max_grams)
  on_shelf = listings.filter(listing => listing.facings > 0).sorted_by(listing => listing.ticket)
  expect on_shelf.map(listing => listing.ticket) == admitted
  expect on_shelf.map(listing => Int(listing.facings))
    == trim_plainly(admitted.map(at => entrants[at].ask), width_mm, max_grams)
}
