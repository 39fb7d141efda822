import ./listing { LastMove }
import ./samples { Sketch, sketched_plan }

test "a move on the old shelf doesn't stand in the way of one on the new" {
  var going = copy sketched_plan("p", [Sketch { family: :tins }]).listings
  going[0].moved = LastMove { by: "bo", version: 90 }
  going[0].taken_along = going[0].moved
  joined = after_joining(sketched_plan("d", []), going, Origin { shelf: "a", confirmed: [] }, 6)
  expect joined.listings[0].moved is none and joined.listings[0].taken_along is none
}
