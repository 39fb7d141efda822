// What the co-op sells.
import json { Json }

// People choose these, so that an edit made offline can name a product or a shelf. They have no
// capitals, so there's only one way to spell each.
pub type Code = Text where is_code(it), "must be 1 to 40 of a-z, 0-9, - and _"

fn is_code(text: Str) -> Bool {
  1 <= text.size <= 40 and text.bytes.all(byte => byte is 'a'..='z' | '0'..='9' | '-' | '_')
}

pub type Name = Text
  where not it.is_blank() and it.char_count() <= 100, "must be 1 to 100 characters"

pub type Millimeters = Int where 1 <= it <= 100_000
pub type Grams = Int where 1 <= it <= 10_000_000
pub type WeeklySales = Int where 0 <= it <= 1_000_000
pub type FreshDays = Int where 1 <= it <= 3_650

pub const max_facings = 50
pub type Facings = Int where 1 <= it <= max_facings

// The sizes and the weight are those of one package. `fresh_days` is how long it keeps.
pub data Product {
  name: Name,
  family: Code,
  width_mm: Millimeters,
  height_mm: Millimeters,
  depth_mm: Millimeters,
  grams: Grams,
  weekly_sales: WeeklySales,
  minimum_facings: Facings,
  fresh_days: FreshDays? = none,
}

pub Product is Json
