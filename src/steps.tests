type Item = a | b | c | d | e | f | g
type Small = Int where 1 <= it <= 3

// A few products come in a second size, as when their package has changed.
data Stocked { item: Item, facings: Small, is_repackaged: Bool = false }

fn arrange(row: [Stocked]) -> List<Placement> {
  var placements = List<Placement>(), left_mm = 0
  for Stocked { item, facings, is_repackaged } in row {
    if placements.any(placement => placement.product == item.name) { continue }
    facing_mm = Int(item) + if is_repackaged and item is :a { 9 } else { 1 }
    packages_deep = if is_repackaged and item is :b { 2 } else { 4 }
    placements.push(Placement { product: item.name, left_mm, facings, facing_mm, packages_deep })
    left_mm += facings * facing_mm
  }

  placements
}

// Arranges a row such as "a2 b1", which is two facings of a and then one of b.
fn parse_row(row: Str) -> List<Placement> {
  arrange(row.words().map(word => Stocked {
    item: Item.from_name(word[..1]) else panic("no such item"),
    facings: word[1..].to_int() else panic("not a count"),
  }))
}

fn describe(from: Str, to: Str) -> Text {
  between(parse_row(from), parse_row(to))
    .map(step => match step {
      :take_off(block) => "off {block.product}{block.facings} at {block.left_mm}"
      :slide(slide) => "slide {slide.product}{slide.facings} to {slide.to_mm}"
      :put_on(block) => "on {block.product}{block.facings} at {block.left_mm}"
    })
    .join(", ")
}

expect describe("a2 b1", "a2 b1") == ""
expect describe("", "a2 b1") == "on a2 at 0, on b1 at 2"
expect describe("a3 b1", "a1 b2") == "off a2 at 1, slide b1 to 1, on b1 at 3"
expect describe("b1 c1", "a1 b1 c1") == "slide c1 to 3, slide b1 to 1, on a1 at 0"

// Lifting two facings is less work than lifting three.
expect describe("a1 b1 c3", "c3 a1 b1")
  == "off a1 at 0, off b1 at 1, slide c3 to 0, on a1 at 9, on b1 at 10"

// A real shelf, as what stands on each millimeter of it.
data Cell { product: Text, facing_mm: Int, packages_deep: Int }

fn cells_of(arrangement: [Placement], width_mm: Int) -> List<Cell?> {
  var cells = List<Cell?>()
  for Placement { product, facings, facing_mm, packages_deep, .. } in arrangement {
    cells.grow_by(facings * facing_mm, Cell { product, facing_mm, packages_deep })
  }

  cells.grow_to(width_mm, none)
  cells
}

fn lift(edit cells: List<Cell?>, product: Str, facings: Int, left_mm: Int) -> Cell {
  cell = copy cells[left_mm] else panic("there's nothing to lift")
  expect cell.product == product and facings > 0
  for at in left_mm..left_mm + facings * cell.facing_mm {
    expect cells[at] == cell
    cells[at] = none
  }

  cell
}

fn set_down(edit cells: List<Cell?>, cell: Cell, facings: Int, left_mm: Int) {
  for at in left_mm..left_mm + facings * cell.facing_mm {
    expect cells[at] is none
    cells[at] = cell
  }
}

test "a stocker can do each step in turn, and ends up with the plan" (
  was: List<Stocked>,
  now: List<Stocked>,
) {
  (from, to) = (arrange(was), arrange(now))
  width_mm = max(from.last()?.right_mm() else 0, to.last()?.right_mm() else 0)
  var cells = cells_of(from, width_mm), is_filling = false
  for step in between(from, to) {
    match step {
      :take_off(block) => {
        // The load only falls and then rises, so it's never more than at the start or the end.
        expect not is_filling
        _ = lift(edit cells, block.product, block.facings, block.left_mm)
      }
      :slide(Slide { product, facings, from_mm, to_mm }) => {
        cell = lift(edit cells, product, facings, from_mm)
        expect cells[min(from_mm, to_mm)..max(from_mm, to_mm)].all(passed => passed is none)
        set_down(edit cells, cell, facings, to_mm)
      }
      :put_on(Block { product, facings, left_mm, packages_deep }) => {
        is_filling = true
        facing_mm = to.first_where(placement => placement.product == product)?.facing_mm
          else panic("it isn't in the plan")
        set_down(edit cells, Cell { product, facing_mm, packages_deep }, facings, left_mm)
      }
    }
  }

  expect cells == cells_of(to, width_mm)
  expect between(to, to).is_empty()
}
