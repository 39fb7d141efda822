// Why the steps end at the plan. Each loop of `steps` has a lemma for one turn of it.
part of steps

spec fn is_match(from: [Placement], to: [Placement], slide: Slide) -> Bool {
  (was, now) = (row_in(from, slide.product), row_in(to, slide.product))
  was.facings > 0
    and now.facings > 0
    and was.facing_mm == now.facing_mm
    and was.packages_deep == now.packages_deep
    and slide.facings == min(was.facings, now.facings)
    and slide.from_mm == was.left_mm
    and slide.to_mm == now.left_mm
}

spec fn is_in_old_order(slides: [Slide]) -> Bool {
  every right in 0..slides.size {
    every left in 0..right { slides[left].from_mm < slides[right].from_mm }
  }
}

spec fn is_in_new_order(slides: [Slide]) -> Bool {
  every right in 0..slides.size {
    every left in 0..right { slides[left].to_mm < slides[right].to_mm }
  }
}

spec fn may_precede(candidates: [Slide], previous: Size?, end: Int) -> Bool {
  at = previous else return true
  at < end < candidates.size and candidates[at].to_mm < candidates[end].to_mm
}

spec fn can_stay(from: [Placement], to: [Placement], stayers: [Slide]) -> Bool {
  is_arrangement(from)
    and is_arrangement(to)
    and is_in_old_order(stayers)
    and is_in_new_order(stayers)
    and every stayer in stayers { is_match(from, to, stayer) }
}

// How far each of the four loops has come. The third one counts down.
spec data Progress { lifted: Int, leftward: Int, rightward: Int, filled: Int }

spec fn row_by(
  from: [Placement],
  to: [Placement],
  stayers: [Slide],
  progress: Progress,
  code: Str,
) -> Row {
  if to.find_where(now => now.product == code) is some(at) and at < progress.filled {
    return row_in(to, code)
  }

  if from.find_where(was => was.product == code) is some(at) and at >= progress.lifted {
    return row_in(from, code)
  }

  at = stayers.find_where(stayer => stayer.product == code) else return no_row()
  stayer = stayers[at]
  has_slid = if stayer.to_mm < stayer.from_mm {
    at < progress.leftward
  } else {
    at >= progress.rightward
  }

  Row {
    ..row_in(to, code),
    facings: stayer.facings,
    left_mm: if has_slid { stayer.to_mm } else { stayer.from_mm },
  }
}

spec fn has_reached(
  from: [Placement],
  to: [Placement],
  stayers: [Slide],
  list: [Step],
  progress: Progress,
) -> Bool {
  can_do_in_turn(from, to, list) and every code: Text {
    row_after(from, to, list, code) == row_by(from, to, stayers, progress, code)
  }
}

spec fn lifting(stayers: [Slide], at: Int) -> Progress {
  Progress { lifted: at, leftward: 0, rightward: stayers.size, filled: 0 }
}

spec fn sliding(from: [Placement], leftward: Int, rightward: Int) -> Progress {
  Progress { lifted: from.size, leftward, rightward, filled: 0 }
}

spec fn filling(from: [Placement], stayers: [Slide], at: Int) -> Progress {
  Progress { lifted: from.size, leftward: stayers.size, rightward: 0, filled: at }
}

spec fn is_beyond_kept(placement: Placement, stayers: [Slide], block: Block?) -> Bool {
  kept = if stayers.find_where(stayer => stayer.product == placement.product) is some(at) {
    stayers[at].facings
  } else {
    0
  }

  match block {
    none => kept == placement.facings
    some(rest) => kept != placement.facings
      and rest.product == placement.product
      and rest.facings == placement.facings - kept
      and rest.left_mm == placement.left_mm + kept * placement.facing_mm
      and rest.packages_deep == placement.packages_deep
  }
}

proof fn stayers_are_apart(
  from: [Placement],
  to: [Placement],
  stayers: [Slide],
  left: Int,
  right: Int,
) {
  require can_stay(from, to, stayers) and 0 <= left < right < stayers.size

  spec width = stayers[left].facings * row_in(to, stayers[left].product).facing_mm
  claim stayers[left].product != stayers[right].product
  claim stayers[left].from_mm + width <= stayers[right].from_mm
  claim stayers[left].to_mm + width <= stayers[right].to_mm
}

proof fn one_more_step(
  from: [Placement],
  to: [Placement],
  stayers: [Slide],
  list: [Step],
  step: Step,
  was: Progress,
  now: Progress,
) {
  require has_reached(from, to, stayers, list, was) and can_do(from, to, list, step)
  require every code: Text {
    row = row_by(from, to, stayers, was, code)
    row_by(from, to, stayers, now, code)
      == if product_of(step) == code { stepped(to, row, step) } else { row }
  }

  claim has_reached(from, to, stayers, list + [step], now)
}

proof fn lifts_one(
  from: [Placement],
  to: [Placement],
  stayers: [Slide],
  list: [Step],
  at: Int,
  rest: Block?,
) {
  require 0 <= at < from.size and is_beyond_kept(from[at], stayers, rest)
  require can_stay(from, to, stayers) and has_reached(from, to, stayers, list, lifting(stayers, at))
  claim has_reached(
    from,
    to,
    stayers,
    if rest is some(block) { list + [Step.take_off(block)] } else { list },
    lifting(stayers, at + 1),
  )

  if rest is some(block) {
    one_more_step(
      from,
      to,
      stayers,
      list,
      :take_off(block),
      lifting(stayers, at),
      lifting(stayers, at + 1),
    )
  }
}

// A stayer's way is clear once those on its left have gone left, and if it goes right, once those
// on its right have gone too.
proof fn way_is_clear(
  from: [Placement],
  to: [Placement],
  stayers: [Slide],
  list: [Step],
  at: Int,
  leftward: Int,
  rightward: Int,
) {
  require can_stay(from, to, stayers)
    and has_reached(from, to, stayers, list, sliding(from, leftward, rightward))
  require 0 <= at < stayers.size
  require if stayers[at].to_mm < stayers[at].from_mm {
    leftward == at and rightward == stayers.size
  } else {
    leftward == stayers.size and rightward == at + 1
  }

  claim stayers.find_where(stayer => stayer.product == stayers[at].product) == at
  claim can_do(from, to, list, :slide(stayers[at]))

  slider = stayers[at]
  width = slider.facings * row_in(to, slider.product).facing_mm
  prove every other: Text {
    row = row_by(from, to, stayers, sliding(from, leftward, rightward), other)
    other == slider.product
      or row.facings == 0
      or right_of(row) <= min(slider.from_mm, slider.to_mm)
      or max(slider.from_mm, slider.to_mm) + width <= row.left_mm
  } by {
    if stayers.find_where(stayer => stayer.product == other) is some(theirs) and theirs != at {
      stayers_are_apart(from, to, stayers, min(theirs, at), max(theirs, at))
    }
  }
}

proof fn slides_one_left(
  from: [Placement],
  to: [Placement],
  stayers: [Slide],
  list: [Step],
  at: Int,
) {
  require 0 <= at < stayers.size
  require can_stay(from, to, stayers)
    and has_reached(from, to, stayers, list, sliding(from, at, stayers.size))
  claim has_reached(
    from,
    to,
    stayers,
    if stayers[at].to_mm < stayers[at].from_mm { list + [Step.slide(stayers[at])] } else { list },
    sliding(from, at + 1, stayers.size),
  )

  if stayers[at].to_mm < stayers[at].from_mm {
    way_is_clear(from, to, stayers, list, at, at, stayers.size)
  }
}

proof fn slides_one_right(
  from: [Placement],
  to: [Placement],
  stayers: [Slide],
  list: [Step],
  at: Int,
) {
  require 0 <= at < stayers.size
  require can_stay(from, to, stayers)
    and has_reached(from, to, stayers, list, sliding(from, stayers.size, at + 1))
  claim has_reached(
    from,
    to,
    stayers,
    if stayers[at].to_mm > stayers[at].from_mm { list + [Step.slide(stayers[at])] } else { list },
    sliding(from, stayers.size, at),
  )

  if stayers[at].to_mm > stayers[at].from_mm {
    way_is_clear(from, to, stayers, list, at, stayers.size, at + 1)
  }
}

proof fn fills_one(
  from: [Placement],
  to: [Placement],
  stayers: [Slide],
  list: [Step],
  at: Int,
  rest: Block?,
) {
  require 0 <= at < to.size and is_beyond_kept(to[at], stayers, rest)
  require can_stay(from, to, stayers)
    and has_reached(from, to, stayers, list, filling(from, stayers, at))
  claim has_reached(
    from,
    to,
    stayers,
    if rest is some(block) { list + [Step.put_on(block)] } else { list },
    filling(from, stayers, at + 1),
  )

  prove to.find_where(now => now.product == to[at].product) == at

  if rest is some(block) {
    planned = row_in(to, block.product)
    prove every other: Text {
      row = row_by(from, to, stayers, filling(from, stayers, at), other)
      other == block.product
        or row.facings == 0
        or right_of(row) <= planned.left_mm
        or right_of(planned) <= row.left_mm
    }

    one_more_step(
      from,
      to,
      stayers,
      list,
      :put_on(block),
      filling(from, stayers, at),
      filling(from, stayers, at + 1),
    )
  }
}
