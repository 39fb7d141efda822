# Co-op Shelf Plan

An HTTP service where a food co-op's volunteers share a plan of its shelves. It merges their offline
edits, trims optional facings until each shelf fits and its stock would sell while it's fresh, keeps
families together, and tells stockers what to move. NOTES.md has the choices made where SPEC.md is
silent.

## Running it

    stet build
    COORDINATOR_NAME=cora COORDINATOR_PASSWORD='a long password' tmp/main

Those two settings make the first coordinator. It listens on `HOST` and `PORT` (127.0.0.1:8080), and
keeps its data in the folder `DATA` (data). In another shell:

    URL=http://127.0.0.1:8080
    TOKEN=$(curl -s $URL/login --json '{"name":"cora","password":"a long password"}' |
      sed 's/.*"token":"\([^"]*\)".*/\1/')
    api() { curl -s -X "$1" "$URL$2" -H "Authorization: Bearer $TOKEN" ${3:+--json} ${3:+"$3"}; echo; }

    api PUT /shelves/a1 '{"name":"Aisle 1, top",
      "capacity":{"width_mm":600,"height_mm":300,"depth_mm":400,"max_grams":30000}}'
    api PUT /products/beans '{"name":"Black beans","family":"tins","width_mm":75,"height_mm":110,
      "depth_mm":75,"grams":450,"weekly_sales":10,"minimum_facings":2}'
    api PUT /products/rice '{"name":"Brown rice","family":"grains","width_mm":120,"height_mm":200,
      "depth_mm":80,"grams":1000,"weekly_sales":40,"minimum_facings":1}'

    # These need 660 mm, so the reply says that the beans were trimmed from 4 facings to 3.
    api POST /shelves/a1/edits '{"base_version":1,"changes":[
      {"type":"add","product":"beans","facings":4,"note":"For chili season"},
      {"type":"add","product":"rice","facings":3}]}'

    api GET /shelves/a1/moves
    api POST /shelves/a1/confirmations '{"version":2}'

**Every version of every shelf is kept for good,** and there's no quota. One takes up to about 6 KB
of disk on an ordinary shelf of 20 products. It takes about 1 MB on the fullest, where 200 products
wait with 10 long notes each. The store's working files and reserve add from 50 MB to a few hundred.

## Routes
Whoever joins is a `newcomer`, and sees nothing until a coordinator makes them a `stocker`, a
`volunteer` or a `coordinator`. Each of those may do all that the ones before it may.

| Who | Route | What it does |
|-|-|-|
| Anyone | `POST /join`, `POST /login` | Takes `name` and `password`, and returns a bearer `token`, which `POST /logout` ends |
| Stocker | `GET /products`, `GET /products/:code` | The catalog |
| Stocker | `GET /products/:code/shelves` | The shelves where it's `listed`, and the ten best others with `room` for it |
| Stocker | `GET /shelves` | Each shelf, with counts of what's waiting or up for removal, and `needs_reset` |
| Stocker | `GET /shelves/:code` | The plan, with its `version`, requests, trims and waiting list |
| Stocker | `GET /shelves/:code/versions/:version` | That version's report |
| Stocker | `GET /shelves/:code/moves` | `take_off`, `slide` and `put_on` steps, to do in order |
| Stocker | `POST /shelves/:code/confirmations` | Takes the `version` that the real shelf now matches, which is the moves' `to_version` |
| Volunteer | `POST /shelves/:code/edits` | Takes `changes`, and the `base_version` that they last saw |
| Coordinator | `POST /shelves/:code/removals/:product` | Takes `approve` (true or false) and `base_version`, and to approve a transfer, `to_base_version` |
| Coordinator | `POST /shelves/:code/confirmations` | With `"correction": true`, confirms any `version`, even an earlier one than before. It leaves the plan alone |
| Coordinator | `PUT /products/:code`, `PATCH /products/:code` | Sets a product, or just some fields, such as `minimum_facings` or `fresh_days` |
| Coordinator | `PUT /shelves/:code` | Sets a shelf's `name` and `capacity` |
| Coordinator | `GET /members`, `PUT /members/:id/role` | Lists people, and sets someone's `role` |

| A change's `type` | Its fields, besides `product` | What it does |
|-|-|-|
| `add` | `facings`, optional `note` | Lists a product for the shelf, unless it was removed after `base_version`, or asks for facings if it's there |
| `set_facings` | `facings`, optional `note` | Asks for facings, only if it's still listed |
| `move` | `after`, a product. Null or left out means the far left | Reorders it, and takes its family along if it would leave them |
| `remove` | optional `note` | Asks a coordinator to remove it, and shows as its `pending_removal` |
| `transfer` | `to`, a shelf, and optional `note` and `with_family` | Asks a coordinator to send it to that shelf |

A `remove` that meets a pending removal or transfer is reported as `already_pending`, and is kept in
that `pending_removal`. Its `also_asked` has the `note` and `asked` of each, oldest first, and is
left out when empty. It holds ten, and an eleventh gets the whole edit refused with 409. The list
ends with the decision, so to act on a recall there, decline a transfer and ask for a removal.

A decision gets 409 `unseen_request` if the pending removal or transfer, or anything in its
`also_asked`, came after the decision's `base_version`. So does an approval that would drop or
transfer a request for facings that came after it. Both hold even if that coordinator asked.

Take `base_version` from `GET /shelves/:code`. A report doesn't show every request, so a client that
used a report's version could replace requests that nobody had shown to its user.

Each change to a plan makes a new version, and replies with its report: the `conflicts`, the products
`displaced` to the waiting list, and a `layout` of `arrangement`, `trims`, `waiting` and any
`spoiling`. Send an `Idempotency-Key` header with an edit, and a retry within 30 days gets the same
report. If the server was short of memory or disk, it gets 409 `already_done` instead, and the report
is among the shelf's versions.

A change to a product or a shelf that would send anything from a shelf to the waiting list gets 409
`would_displace`, and nothing is saved. The reply's `displaced` has each such shelf, in order of
code, as in `[{"shelf":"a1","products":["beans"]}]`. To go ahead, send it again with
`?displace=true`. Any value but `true` or `false` gets 400. A change that only trims needs no flag.

Lists take `limit`, and `from`, which is the last page's `next`. An error has an `error` code and a
`message`.

## Freshness
To say how long a product keeps, give it `fresh_days`, from 1 to 3,650. Null clears that, as does a
`PUT` without it.

    api PATCH /products/beans '{"fresh_days":7}'

Its days of stock on each shelf are then at most that, even where there's room for more, and other
products get the room that it leaves. Its request stands, and is met if sales pick up. Its entry in
`trims` shows its `fresh_days`.

**A minimum comes first.** A product gets its minimum even if that won't sell in time, and then no
more than that. The `layout` of the shelf and of each new report then has `spoiling`, which is left
out when empty. From left to right, it has each product on the shelf whose days of stock exceed its
`fresh_days`, whether or not it's trimmed:

    [{"product":"cream","facings":3,"days_of_stock":12.0,"fresh_days":2}]

They're compared exactly, but `days_of_stock` is shown rounded down, or as null if nothing sells.
Reports that were stored before `spoiling` was added don't have it.

## Transfers
To send a product to another shelf in one step:

1. **Find room.** Each shelf in the product's `room` has `has_family` (one of its family has facings
   there), `free_mm` and `needs_trims` (its minimum exceeds the unused width or weight). Those with
   its family come first, then those that need no trims, then the most `free_mm`, then by code.
   That's room for the product alone, and not for its family.
2. **Ask,** with a `transfer`. It shows as a `pending_removal` with `to` and `with_family`, and
   leaves the destination alone. It's skipped as `not_listed`, `bad_destination` (no such shelf, or
   this one) or `already_pending`, in that order.
3. **Decide,** by the removal route. To approve, also send `to_base_version`, the destination's
   version that you last saw. Each shelf gets one version, whose `cause` is `transferred_out` or
   `transferred_in`. The reply is the source's report, with the other's as `destination`.
4. **Carry the stock across.** A `take_off` says where with `to_shelf`, if that shelf still lists the
   product, and a `put_on` with `from_shelf`, while that shelf doesn't list it. Each shelf is
   confirmed by itself.

The movers are the product and, with `with_family`, all of its family that the shelf lists. An
approval is refused by the first of these that applies, and then nothing is saved.

| Refusal | Why |
|-|-|
| 409 `unseen_request` | The transfer, something in its `also_asked` or a mover's request came after `base_version` |
| 400, or 409 `unknown_version` | `to_base_version` is missing or malformed, or it's too high |
| 409 `already_pending` | Another mover has a pending removal or transfer |
| 409 `already_listed` | The destination lists a mover |
| 409 `removed` | A mover was removed from the destination after `to_base_version` |
| 409 `no_room` | A mover would wait there |
| 409 | The destination would list more than 200 products |

## How sure it is
**Proved for every plan that's made** (src/plan.stet and src/layout.stet):
- It's within the shelf's width and weight, and nothing on it is too tall or too deep.
- Each product on it has at least its minimum. Beyond that, it has at most the largest request.
- No product has more facings than it sells within its `fresh_days`, unless it has just its minimum.
- `spoiling` is exactly the products that have more packages out than sell within their
  `fresh_days`, from left to right.
- Nothing waits that would fit beside the minimums of the products ahead of it in line. Those that
  were on the shelf are first in line, and then those that were listed earliest.
- Trims fall on the most days of stock. A product is only trimmed if one more facing wouldn't sell
  while it's fresh, or wouldn't fit even after trimming the products that have more days of stock
  than it would then have. In a tie, the one that was listed later is trimmed.
- Each family stands together.
- Planning keeps every listed product and its requests, even one that's held back for freshness.
- The trims are exactly the products on the shelf that got fewer facings than were asked for, each
  with any `fresh_days`. The waiting list is exactly those that got none, with their requests.

Each of those is about one shelf. A product that's on several can have more out in total than sells
while it's fresh.

**Proved for every edit and decision** (src/merge.stet and src/removals.stet):
- Merging keeps each request for facings, a removal or a transfer, or reports it as a conflict. If
  one edit asks for a product's facings more than once, that's only proved of the last.
- A request for facings is never skipped if the product was listed before the edit. Nor is an `add`
  of a product from the catalog, unless it has been removed since the edit's `base_version`. It's
  only tested that other changes aren't skipped without cause.
- A `remove` of a listed product is kept with its note and author, whatever was pending already.
- An edit keeps every pending removal with its `also_asked`, and the requests for each product that
  it doesn't ask about.
- A move is recorded on its product, and on the rest of its family unless it's within that family.
  No edit erases such a record. A move never goes ahead if the records show that, since its
  `base_version`, someone else has named its product or, if its family goes too, moved any of them.
  It's only tested that those are the products that change places.
- A decision on a pending removal is refused as unseen if, and only if, it would end something that
  came after its `base_version`. Otherwise it changes just that listing, before the shelf is planned
  again. This doesn't cover approving a transfer.

**Proved for every transfer that's approved** (src/removal_routes.stet and src/transfers.stet):
- Both shelves are saved in the one change. No mover is listed on the source any more, and each has
  facings on the destination, with the facings, note and author of each of its requests.
- Every other product on both shelves stays listed with its requests. It may be trimmed, but isn't
  sent to the waiting list.

**Proved of the check for room** (src/offers.stet): if a shelf passes it, the product gets facings
when it's listed there. It's only tested that `room` offers just shelves that pass, and leaves out
those that list the product already, or where a quota would refuse the `add`.

**Proved for every route,** including any that's added later, and also checked on each write
(`State.rules` in src/state.stet):
- Only a coordinator changes a product, a minimum or a shelf's limits, or takes a product off a shelf.
- Only a coordinator ends a pending removal or transfer, and only if neither it nor anything in its
  `also_asked` came after their `base_version`.
- A product isn't removed or transferred if a request for its facings came after that
  `base_version`, whoever made it.
- While it stays listed, your change only replaces requests that came by its `base_version`, and
  those of your own that weren't made from a later one.
- A product that's removed or transferred only comes back to that shelf by a change made from the
  version in which it left, or a later one. This doesn't cover removals from before January 2027.
- A product that's sent from the shelf to the waiting list is named in that version's `displaced`.
- Each new plan is recorded as the next version, with its layout and its author's name, and that
  record never changes.
- What's confirmed is a version that was planned, and only a coordinator's correction makes it an
  earlier one than before.

**Proved of whatever the routes can store,** starting from an empty server:
- A plan lists each product once, with the catalog's current sizes, minimum, sales and
  `fresh_days`. Those are also checked on each write.
- A product only goes from a shelf to the waiting list in a coordinator's change that's recorded as
  allowing it. That's also checked on each write.
- A stocker who starts from the last confirmed arrangement can do each move in turn, with nothing in
  the way, and every product then stands as it's planned (src/steps_terms.stet).
- Everything comes off before anything goes on, and a product is only set down in its planned place.

**Where the proofs stop.** They take the store and sign-in on trust, and believe the `base_version`
that a client sends. They also believe what a route records. A new route could put the wrong author
or version on a request, though an edit is proved not to. A coordinator's new route could mark its
change as a correction, or as allowed to displace, without being asked. The proofs cover the calls
that return, so they don't rule out a panic or a refusal.

**Checked on every write,** and not proved: the quotas on products, shelves, listings, rival
requests and `also_asked`. Each write is also checked for half a transfer: even in a new route, a
product with a pending transfer only leaves its shelf if every mover gets facings on the
destination, with its requests.

**Only tested:**
- That each route passes on what it was sent, looks up the right records, saves the result and
  replies with the right JSON. Generated days of edits, decisions, transfers, changes, confirmations
  and restarts are compared with a plain account of them.
- That only `?displace=true` allows displacing, and that a refusal lists just what would be lost.
- Where a product ends up after a `move` or a change of family, and which conflict is reported.
  Generated moves are compared with a model that remembers every earlier one.
- The order in which removals join `also_asked`, and that a skipped `transfer` doesn't.
- That a transfer is only refused for the reasons above, and in that order.
- Where a transfer's movers stand, and that they count as the last to be listed there.
- The order of `room` and what it says of each shelf, and which steps have `to_shelf` or
  `from_shelf`. Two parts are proved: the search for a `to_shelf` only finds a shelf that lists the
  product, and a `from_shelf` never names one that does.
- The order of the waiting list, and the days of stock that a trim or `spoiling` shows.
- That the moves lift few facings.
- That only `"correction": true` makes a correction, and that only a coordinator may send it.
- Who may read, edit, confirm and give out roles.
- Requests that arrive together, crashes and retries, and the built server with its fullest shelves.
