// The steps that turn one arrangement of a real shelf into another. Their route is called /moves,
// but in the code a move is always a volunteer's reordering.
part steps_terms, steps_proof

import json { Json }
import ./catalog { Code }
import ./layout { Placement, is_arrangement }

// Some of a product's facings, whose left edge is `left_mm` from the shelf's left end.
pub data Block { product: Code, facings: Int, left_mm: Int, packages_deep: Int }
pub data Slide { product: Code, facings: Int, from_mm: Int, to_mm: Int }

pub type Step = take_off(Block) | slide(Slide) | put_on(Block)
pub Step is Json { tag = :member("type") }

// Everything comes off before anything goes on, and nothing is slid into anything else, so each
// step can be done in turn. Products that are out of order come off and go back on.
pub fn between(from: [Placement], to: [Placement]) -> List<Step> {
  claim if is_arrangement(from) and is_arrangement(to) { ends_at_plan(from, to, result) }
  claim unloads_first(result)
  claim if is_arrangement(from) and is_arrangement(to) {
    every step in result { lands_in_plan(to, step) }
  }

  stayers = longest_in_order(matches(from, to))
  spec is_sound = is_arrangement(from) and is_arrangement(to)
  prove if is_sound { can_stay(from, to, stayers) }
  var list = List<Step>()
  for at, placement in from {
    // Each loop's invariant says where every product stands after the steps so far.
    invariant if is_sound { has_reached(from, to, stayers, list, lifting(stayers, at)) }

    rest = beyond_kept(placement, stayers)
    proof if is_sound { lifts_one(from, to, stayers, list, at, rest) }
    if rest is some(block) { list.push(:take_off(block)) }
  }

  // Whichever way they go, the one in front goes first.
  for at, stayer in stayers {
    // The stayers before `at` have slid left, if that's their way.
    invariant if is_sound {
      has_reached(from, to, stayers, list, sliding(from, at, stayers.size))
    }

    proof if is_sound { slides_one_left(from, to, stayers, list, at) }
    if stayer.to_mm < stayer.from_mm { list.push(:slide(stayer)) }
  }

  for at, stayer in reverse stayers {
    // The stayers from `at` on have slid to their places.
    invariant if is_sound {
      has_reached(from, to, stayers, list, sliding(from, stayers.size, at))
    }

    proof if is_sound { slides_one_right(from, to, stayers, list, at) }
    if stayer.to_mm > stayer.from_mm { list.push(:slide(stayer)) }
  }

  for at, placement in to {
    invariant if is_sound {
      has_reached(from, to, stayers, list, filling(from, stayers, at))
    }

    rest = beyond_kept(placement, stayers)
    proof if is_sound { fills_one(from, to, stayers, list, at, rest) }
    if rest is some(block) { list.push(:put_on(block)) }
  }

  list
}

// The facings that could stay on the shelf, in their old order. A product whose rows have changed
// size has to be stocked afresh.
fn matches(from: [Placement], to: [Placement]) -> List<Slide> {
  claim if is_arrangement(from) {
    is_in_old_order(result) and every slide in result { is_match(from, to, slide) }
  }

  from.filter_map(was => {
    now = try to.first_where(placement => placement.product == was.product)
    if now.facing_mm != was.facing_mm or now.packages_deep != was.packages_deep { return none }
    Slide {
      product: was.product,
      facings: min(was.facings, now.facings),
      from_mm: was.left_mm,
      to_mm: now.left_mm,
    }
  })
}

// The best run that ends at some candidate: its total of facings, and the candidate before that
// one.
data Run { facings: Int, previous: Size? }

// Products can't slide past each other, so this picks candidates that are already in their new
// order, with as many facings as it can.
fn longest_in_order(candidates: [Slide]) -> List<Slide> {
  claim every slide in result { candidates.has(slide) }
  claim is_in_new_order(result)
  claim if is_in_old_order(candidates) { is_in_old_order(result) }

  var runs = List<Run>()
  for done, candidate in candidates {
    invariant runs.size == done
      and every end in 0..done { may_precede(candidates, runs[end].previous, end) }

    var best = Run { facings: candidate.facings, previous: none }
    for at, run in runs {
      invariant may_precede(candidates, best.previous, done)

      facings = run.facings + candidate.facings
      if candidates[at].to_mm < candidate.to_mm and facings > best.facings {
        best = Run { facings, previous: at }
      }
    }

    runs.push(best)
  }

  var chosen = List<Slide>(), next = runs.find_max_by(run => run.facings)
  while next is some(at) {
    invariant every slide in chosen { candidates.has(slide) }
    invariant is_in_new_order(chosen.reversed())
    invariant if is_in_old_order(candidates) { is_in_old_order(chosen.reversed()) }
    invariant if next is some(end) {
      end < candidates.size and every slide in chosen {
        candidates[end].to_mm < slide.to_mm
          and (not is_in_old_order(candidates) or candidates[end].from_mm < slide.from_mm)
      }
    }

    chosen.push(candidates[at])
    next = runs[at].previous
  }

  chosen.reversed()
}

// The part of a placement that doesn't stay on the shelf, which is at its right.
fn beyond_kept(placement: Placement, stayers: [Slide]) -> Block? {
  claim is_beyond_kept(placement, stayers, result)

  kept = stayers.first_where(stayer => stayer.product == placement.product)?.facings else 0
  if kept == placement.facings { return none }
  Block {
    product: placement.product,
    facings: placement.facings - kept,
    left_mm: placement.left_mm + kept * placement.facing_mm,
    packages_deep: placement.packages_deep,
  }
}
