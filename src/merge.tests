import ./plan { Plan }
import ./samples { sample_capacity, sample_product }

// A product's family is its first letter, and those that begin with z aren't in the catalog.
fn look_up(code: Str) -> Product? {
  if code.starts_with("z") { none } else { sample_product(code.first_bytes(1)) }
}

type Draft { listings: List<Listing> = [], version: Int = 0, removed_in: Map<Text, Int> = Map() }

fn Draft.merge(edit self, editor: Editor, changes: [Change]) -> List<Conflict> {
  @version += 1
  merge(
    edit @listings,
    editor,
    changes,
    look_up,
    code => @removed_in.get(code),
    shelf => shelf == "next",
  )
}

// Merges an edit as the next version, and describes its conflicts.
fn Draft.send(edit self, name: Str, base_version: Int, changes: [Change]) -> Text {
  @merge(Editor { name, base_version, version: @version + 1 }, changes)
    .map(conflict => "{conflict.change} {conflict.product} {conflict.reason.name}")
    .join(", ")
}

fn Draft.order(self) -> Text { @listings.map(listing => listing.code).join(" ") }

fn adding(product: Code, facings: Facings = 1) -> Change { :add(Ask { product, facings }) }
fn setting(product: Code, facings: Facings) -> Change { :set_facings(Ask { product, facings }) }
fn moving(product: Code, after: Code?) -> Change { :move(Move { product, after }) }

// Version 1 of a shelf that has these products.
fn draft_of(codes: Str) -> Draft {
  var draft = Draft {}
  expect draft.send("cora", 0, codes.words().map(code => adding(code))) == ""
  draft
}

test "a new product joins its family, or goes at the right" {
  draft = draft_of("a1 b1 a2 c1 b2")
  expect draft.order() == "a1 a2 b1 b2 c1"
  expect draft.listings.map(listing => listing.ticket) == [0, 2, 1, 4, 3]
}

test "offline edits of different products both take effect" {
  var draft = draft_of("a1 b1")
  expect draft.send("ann", 1, [setting("a1", 3), adding("c1", 2)]) == ""
  expect draft.send("bo", 1, [setting("b1", 4)]) == ""
  expect draft.listings.map(listing => Int(listing.requests.facings)) == [3, 4, 2]
}

test "two people who add the same product get one listing, and are told if they disagree" {
  var draft = draft_of("a1")
  expect draft.send("ann", 1, [adding("b1", 5), adding("c1", 2)]) == ""
  expect draft.send("bo", 1, [adding("c1", 2), adding("b1", 3)]) == "1 b1 rival_request"
  expect draft.order() == "a1 b1 c1" and draft.listings[1].requests.facings == 5
}

test "a change that can't apply is reported, and the rest go ahead" {
  var draft = draft_of("a1")
  expect draft.send("ann", 1, [adding("z1"), setting("b1", 2), adding("c1")])
    == "0 z1 unknown_product, 1 b1 not_listed"
  expect draft.order() == "a1 c1"
}

test "asking for a removal only marks the product, and a second is kept beside the first" {
  var draft = draft_of("a1 b1")
  expect draft.send("ann", 1, [:remove(Removal { product: "a1", note: "Nobody buys it" })]) == ""
  expect draft.send("bo", 1, [:remove(Removal { product: "a1" })]) == "0 a1 already_pending"
  expect draft.order() == "a1 b1" and draft.listings[0].removal?.note == "Nobody buys it"
  expect draft.listings[0].removal?.also_asked
    == [AlsoAsked { note: "", asked: Stamp { by: "bo", version: 3 } }]
}

fn order_after(change: Change) -> Text {
  var draft = draft_of("a1 a2 a3 b1 b2 c1")
  expect draft.send("ann", 1, [change]) == ""
  draft.order()
}

test "a product moves alone within its family, and otherwise takes its family along" {
  expect order_after(moving("a1", "a2")) == "a2 a1 a3 b1 b2 c1"
  expect order_after(moving("a3", "a1")) == "a1 a3 a2 b1 b2 c1"
  expect order_after(moving("a2", "b1")) == "b1 b2 a2 a1 a3 c1"
  expect order_after(moving("c1", "a1")) == "a1 a2 a3 c1 b1 b2"
  expect order_after(moving("b2", none)) == "b2 b1 a1 a2 a3 c1"
  expect order_after(moving("b1", "b1")) == "a1 a2 a3 b1 b2 c1"
}

test "a move stands until someone who has seen it moves the product again" {
  var draft = draft_of("a1 a2 a3 b1 c1")
  expect draft.send("ann", 1, [moving("a1", "c1")]) == ""
  expect draft.send("bo", 1, [
    moving("a1", "b1"),
    moving("a2", "b1"),
    moving("a2", "a3"),
    moving("b1", "d1"),
  ]) == "0 a1 already_moved, 1 a2 already_moved, 3 b1 neighbor_not_listed"
  expect draft.order() == "b1 c1 a1 a3 a2"

  expect draft.send("bo", 3, [moving("a1", "b1")]) == ""
  expect draft.order() == "b1 a1 a3 a2 c1"
}

test "someone can move a product again offline, over their own move" {
  var draft = draft_of("a1 b1 c1")
  expect draft.send("ann", 1, [moving("a1", "c1")]) == ""
  expect draft.send("ann", 1, [moving("a1", "b1")]) == ""
  expect draft.order() == "b1 a1 c1"
}

type Item = a1 | a2 | a3 | b1 | b2 | c1 | z1

type Step =
  | add(Item)
  | ask(Item, Facings)
  | move(Item, Item?)
  | remove(Item)
  | transfer(Item, to_a_shelf: Bool)

fn Step.change(self) -> Change {
  match self {
    :add(item) => adding(item.name)
    :remove(item) => :remove(Removal { product: item.name })
    :transfer(item, to_a_shelf) =>
      :transfer(Transfer { product: item.name, to: if to_a_shelf { "next" } else { "zz" } })
    :ask(item, facings) => setting(item.name, facings)
    :move(item, after) => moving(item.name, after.map(neighbor => Code(neighbor.name)))
  }
}

test "no edits lose a product, list one twice or split a family" (
  edits: List<(Bool, u8, List<Step>)>,
) {
  var draft = draft_of("a1 b1 a2")
  for (is_ann, behind, steps) in edits {
    before = draft.listings.map(listing => listing.code)
    _ = draft.send(
      if is_ann { "ann" } else { "bo" },
      max(draft.version - behind, 0),
      steps.map(step => step.change()),
    )

    codes = Set.of(draft.listings.map(listing => listing.code))
    expect codes.size == draft.listings.size and before.all(code => codes.has(code))
    expect families.group(draft.listings) == draft.listings
  }
}

// What a plain model keeps for a listed product. An ask has who made it, and its facings.
data Wishes { asks: List<(Editor, Int)> = [], removal: Stamp? = none }

// Takes a step as NOTES.md puts it, and returns the conflict that it should cause.
fn step_plainly(
  edit model: Map<Text, Wishes>,
  removed_in: Map<Text, Int>,
  editor: Editor,
  step: Step,
) -> Clash? {
  code = step.change().product()
  if step is :add(item) and not model.has(code) {
    if item is :z1 { return :unknown_product }
    if editor.base_version < (removed_in.get(code) else 0) { return :removed }
    model[code] = Wishes {}
  }

  edit wishes = model.get(code) else return :not_listed
  stamp = Stamp { by: editor.name, version: editor.version }
  facings = match step {
    :add(_) => 1
    :ask(_, asked) => Int(asked)
    :move(_, _) => return none
    :transfer(_, false) => return :bad_destination
    :remove(_) | :transfer(_, true) => {
      if wishes.removal is not none { return :already_pending }
      wishes.removal = stamp
      return none
    }
  }

  wishes.asks.retain(((earlier, _)) => if earlier.name == editor.name {
    earlier.base_version > editor.base_version
  } else {
    earlier.version > editor.base_version
  })

  wishes.asks.push((editor, facings))
  if wishes.asks.all(((_, asked)) => asked == facings) { none } else { :rival_request }
}

fn asker(request: Request) -> Editor {
  base_version = request.base_version else panic("each new request has one")
  Editor { name: request.asked.by, base_version, version: request.asked.version }
}

type Person = ann | bo | cy
type Behind = Int where 0 <= it <= 4

test "edits leave the same requests, removals and conflicts as a plain model does" (
  edits: List<(Person, Behind, List<Step>)>,
) {
  var model = Map<Text, Wishes>()
  var draft = Draft { version: 3, removed_in: Map.of_pairs([("a2", 2), ("b1", 3)]) }
  for (person, behind, steps) in edits {
    base_version = max(draft.version - behind, 0)
    editor = Editor { name: person.name, base_version, version: draft.version + 1 }
    var expected = List<Conflict>()
    for change, step in steps {
      if step_plainly(edit model, draft.removed_in, editor, step) is some(reason) {
        expected.push(Conflict { change, product: step.change().product(), reason })
      }
    }

    conflicts = draft.merge(editor, steps.map(step => step.change()))

    // The model has no order, so it can't say whether a listed product may be moved.
    expect conflicts.filter(
      conflict => conflict.reason is not :already_moved | :neighbor_not_listed
    ) == expected
    expect model == Map.of(
      draft.listings,
      listing => (
        Text(listing.code),
        Wishes {
          asks: listing.requests.standing.map(request => (asker(request), Int(request.facings))),
          removal: listing.removal?.asked,
        },
      ),
    )
  }
}

test "every move ends where it was sent, and leaves the other products in their order" {
  codes: List<Code> = ["a1", "a2", "a3", "b1", "b2", "c1"]
  (mover, after) = (codes[each(0..6)], codes.get(each(-1..6)))
  if after == mover { return }
  order = order_after(moving(mover, after)).words().map(code => Code(code))
  is_within_family = after is some(code) and code[0] == mover[0]
  followers = codes.filter(code => not is_within_family and code[0] == mover[0] and code != mover)
  rest = codes.filter(code => code != mover and not followers.has(code))
  gap = match after {
    none => 0
    some(left) => 1
      + (rest.find_last_where(code => code == left or (not is_within_family and code[0] == left[0]))
        else panic("it stays"))
  }

  expect order == rest[..gap] + [mover] + followers + rest[gap..]
}

type Position = Int where 0 <= it <= 3
type Family = a | b | c

// `relist` removes a product, and then adds it again.
type Event =
  | move(Person, Behind, Position, after: Position?)
  | change_family(Position, Family)
  | relist(Position)

// A move that named this product, or else took it along.
data Shift { product: Code, by: Editor, is_named: Bool }

// Sends a move, and judges it by the whole history, which it then joins unless it was skipped.
fn Draft.try_move(
  edit self,
  edit history: List<Shift>,
  by: Editor,
  at: Position,
  after: Position?,
) {
  before = copy @listings
  (code, family) = (before[at].code, before[at].product.family)
  is_within_family = after is some(left) and before[left].product.family == family
  shifts = before
    .filter(other => after != at and other.product.family == family)
    .map(other => Shift { product: other.code, by, is_named: other.code == code })
    .filter(shift => shift.is_named or not is_within_family)
  undoes_another = history.any(
    past => past.by.name != by.name
      and past.by.version > by.base_version
      and (past.is_named or not is_within_family)
      and shifts.any(shift => shift.product == past.product)
  )

  conflicts = @send(by.name, by.base_version, [moving(code, after.map(left => before[left].code))])
  if undoes_another {
    expect conflicts == "0 {code} already_moved" and @listings == before
  } else {
    expect conflicts == ""
    history += shifts
  }
}

test "a move is skipped just if it would undo one that its author hasn't seen" (
  events: List<Event>,
) {
  var draft = draft_of("a1 a2 a3 b1"), history = List<Shift>()
  for event in events {
    match event {
      :move(person, behind, at, after) => {
        base_version = max(draft.version - behind, 0)
        editor = Editor { name: person.name, base_version, version: draft.version + 1 }
        draft.try_move(edit history, editor, at, after)
      }
      :change_family(at, family) => {
        plan = Plan(sample_capacity(300), draft.listings)
        draft.listings =
          plan.with_product(plan.listings[at].code, sample_product(family.name)).listings
      }
      :relist(at) => {
        code = draft.listings.remove(at).code
        history.retain(past => past.product != code)
        expect draft.send("cora", draft.version, [adding(code)]) == ""
      }
    }
  }
}
