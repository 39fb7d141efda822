// A stocker and a real shelf, as claims about the steps see them. `from` is what's on the shelf at
// first, and `to` is the plan.
part of steps

// One product's facings, side by side.
spec data Row { left_mm: Int, facings: Int, facing_mm: Int, packages_deep: Int }

spec fn no_row() -> Row {
  Row { left_mm: 0, facings: 0, facing_mm: 0, packages_deep: 0 }
}

spec fn right_of(row: Row) -> Int { row.left_mm + row.facings * row.facing_mm }

spec fn row_in(arrangement: [Placement], code: Str) -> Row {
  at = arrangement.find_where(placement => placement.product == code) else return no_row()
  placement = arrangement[at]
  Row {
    left_mm: placement.left_mm,
    facings: placement.facings,
    facing_mm: placement.facing_mm,
    packages_deep: placement.packages_deep,
  }
}

spec fn product_of(step: Step) -> Text {
  match step {
    :take_off(block) | :put_on(block) => block.product
    :slide(slide) => slide.product
  }
}

// What a step makes of its product's row. Packages that are put on have the plan's width.
spec fn stepped(to: [Placement], row: Row, step: Step) -> Row {
  match step {
    :take_off(block) => if block.facings == row.facings {
      no_row()
    } else {
      Row { ..row, facings: row.facings - block.facings }
    }
    :slide(slide) => Row { ..row, left_mm: slide.to_mm }
    :put_on(block) => if row.facings == 0 {
      new_row(to, block)
    } else {
      Row { ..row, facings: row.facings + block.facings }
    }
  }
}

spec fn new_row(to: [Placement], block: Block) -> Row {
  Row {
    left_mm: block.left_mm,
    facings: block.facings,
    facing_mm: row_in(to, block.product).facing_mm,
    packages_deep: block.packages_deep,
  }
}

spec fn row_after(from: [Placement], to: [Placement], done: [Step], code: Str) -> Row {
  last = done.last() else return row_in(from, code)
  row = row_after(from, to, done[..done.size - 1], code)
  if product_of(last) == code { stepped(to, row, last) } else { row }
}

// Whether no other product stands anywhere from `left_mm` to `right_mm`.
spec fn is_clear(
  from: [Placement],
  to: [Placement],
  done: [Step],
  code: Str,
  left_mm: Int,
  right_mm: Int,
) -> Bool {
  every other: Text {
    row = row_after(from, to, done, other)
    other == code or row.facings == 0 or right_of(row) <= left_mm or right_mm <= row.left_mm
  }
}

// Whether the step says truly where its product stands, and nothing is in its way.
spec fn can_do(from: [Placement], to: [Placement], done: [Step], step: Step) -> Bool {
  row = row_after(from, to, done, product_of(step))
  match step {
    :take_off(block) => 0 < block.facings <= row.facings
      and block.left_mm + block.facings * row.facing_mm == right_of(row)
      and block.packages_deep == row.packages_deep
    :slide(slide) => 0 < slide.facings
      and slide.facings == row.facings
      and slide.from_mm == row.left_mm
      and is_clear(
        from,
        to,
        done,
        slide.product,
        min(slide.from_mm, slide.to_mm),
        max(slide.from_mm, slide.to_mm) + row.facings * row.facing_mm,
      )
    :put_on(block) => {
      added = new_row(to, block)
      0 < block.facings
        and (row.facings == 0
          or (added.left_mm == right_of(row)
            and added.facing_mm == row.facing_mm
            and added.packages_deep == row.packages_deep))
        and is_clear(from, to, done, block.product, added.left_mm, right_of(added))
    }
  }
}

spec fn can_do_in_turn(from: [Placement], to: [Placement], list: [Step]) -> Bool {
  last = list.last() else return true
  done = list[..list.size - 1]
  can_do_in_turn(from, to, done) and can_do(from, to, done, last)
}

// Each step can be done in its turn, and then every product stands just as it's planned.
pub spec fn ends_at_plan(from: [Placement], to: [Placement], list: [Step]) -> Bool {
  can_do_in_turn(from, to, list)
    and every code: Text { row_after(from, to, list, code) == row_in(to, code) }
}

// The load only falls and then rises, so it's never more than at the start or the end.
pub spec fn unloads_first(list: [Step]) -> Bool {
  every later in 0..list.size {
    every earlier in 0..later {
      if list[later] is :take_off(_) { list[earlier] is not :put_on(_) }
    }
  }
}

// Whatever the step sets down is inside its planned place, and so isn't past the shelf's end.
pub spec fn lands_in_plan(to: [Placement], step: Step) -> Bool {
  match step {
    :take_off(_) => true
    :slide(slide) => any place in to {
      place.product == slide.product
        and place.left_mm == slide.to_mm
        and slide.facings <= place.facings
    }
    :put_on(block) => any place in to {
      place.product == block.product
        and block.facings <= place.facings
        and block.left_mm == place.left_mm + (place.facings - block.facings) * place.facing_mm
    }
  }
}
