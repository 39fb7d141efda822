# Co-op Shelf Plan

This is an HTTP service where a food co-op's volunteers share a plan of its shelves. The plan says
which products stand on each shelf, in what order, and how many facings each one gets. A **facing**
is one row of packages, which runs from the aisle to the back of the shelf.

Volunteers often edit the plan offline, and between them they may ask for more than fits. The
service merges their edits, and then **trims** facings from the products whose stock would last the
most days. It never trims a product below its minimum, and a product whose minimum doesn't fit goes
on the shelf's waiting list. The products of one **family**, such as all the tins, stay side by
side, and fresh food is held to what will sell in time, unless its minimum is more. Stockers then
get the steps that make the real shelf match the plan.

Coordinators admit people, set up the shelves and products, and decide whether a product may be
removed from a shelf or **transferred** to another.

## Try it
Build the server and start it. The two settings make the first coordinator.

    stet build
    COORDINATOR_NAME=cora COORDINATOR_PASSWORD='a long password' tmp/main

It listens on `HOST` and `PORT` (127.0.0.1:8080), and keeps its data in the folder `DATA` (data).
In another shell, log in as Cora. Ann, Bob and Sam then join, and she gives each of them a role.

    URL=http://127.0.0.1:8080
    enter() { curl -s "$URL/$1" -d "name=$2" -d 'password=a long password'; }
    field() { sed "s/.*\"$1\":\"\([^\"]*\)\".*/\1/"; }
    api() { curl -s -X "$2" "$URL$3" -H "Authorization: Bearer $1" ${4:+--json} ${4:+"$4"}; echo; }
    admit() {
      joined=$(enter join "$1")
      api "$CORA" PUT "/members/$(echo "$joined" | field id)/role" "{\"role\":\"$2\"}" >&2
      echo "$joined" | field token
    }

    CORA=$(enter login cora | field token)
    ANN=$(admit ann volunteer)
    BOB=$(admit bob volunteer)
    SAM=$(admit sam stocker)

Cora sets up a shelf that's 600 mm wide, and two products.

    api "$CORA" PUT /shelves/a1 '{"name":"Aisle 1, top",
      "capacity":{"width_mm":600,"height_mm":300,"depth_mm":400,"max_grams":30000}}'
    api "$CORA" PUT /products/beans '{"name":"Black beans","family":"tins","width_mm":75,
      "height_mm":110,"depth_mm":75,"grams":450,"weekly_sales":10,"minimum_facings":2}'
    api "$CORA" PUT /products/rice '{"name":"Brown rice","family":"grains","width_mm":120,
      "height_mm":200,"depth_mm":80,"grams":1000,"weekly_sales":40,"minimum_facings":1}'

Each change to a shelf's plan makes a new **version**, and an edit's `base_version` is the last one
that its author saw. Ann and Bob both saw the empty shelf at version 1, and then worked offline.

    api "$ANN" POST /shelves/a1/edits '{"base_version":1,
      "changes":[{"type":"add","product":"beans","facings":4,"note":"For chili season"}]}'
    api "$BOB" POST /shelves/a1/edits '{"base_version":1,
      "changes":[{"type":"add","product":"rice","facings":3}]}'

The reply to each edit is a **report** on the version that it made. Together these requests need
660 mm, so Bob's report on version 3 says that the beans, which sell more slowly, lost a facing:

```json
"trims":[{"product":"beans","requested":4,"facings":3,"days_of_stock":10.5}]
```

Ann's request still stands, and will be met if there's room later. Now Sam resets the shelf. He's
told to put on 3 facings of beans at the left end, and 3 of rice at 225 mm. Once he confirms that
the shelf matches version 3, no steps are left.

    api "$SAM" GET /shelves/a1/moves
    api "$SAM" POST /shelves/a1/confirmations '{"version":3}'
    api "$SAM" GET /shelves/a1/moves

If a stocker confirms a version by mistake, a coordinator can take that back with a **correction**.

## Warnings
- **A changed `COORDINATOR_PASSWORD` is ignored after the first start.** The old one still logs in.
- **A repeated confirmation can undo a coordinator's correction,** unless it's sent with the same
  `Idempotency-Key` header both times.
- **A removal doesn't follow a product to another shelf,** which matters in a recall. A `remove`
  that arrives after its product was transferred gets `not_listed`, and has to be sent to the new
  shelf. A coordinator who has seen a `remove` may still approve the transfer, and the
  `remove` then ends.
- **Back up the data before you upgrade.** Earlier builds refuse data that a later one has written.
- **Every version of every shelf is kept for good,** and there's no quota on them. One takes up to
  about 6 KB of disk on an ordinary shelf of 20 products, and about 1 MB on the fullest. The store's
  working files and reserve add from 50 MB to a few hundred.

## What's proved, and what's only tested
`stet prove --thorough` checks the proofs, and `stet test --thorough --scripts` runs the tests.
Below, a shelf **lists** the products that are on it or waiting for it, and someone has **seen**
whatever had happened by their `base_version`.

**These are proved of every plan** (src/plan.stet and src/layout.stet):
- It's within the shelf's width, height, depth and weight, and each family stands together.
- A product on it has at least its minimum. Beyond that, it has no more than the largest request,
  and no more than sells while it's fresh.
- Nothing waits that would fit beside the minimums of the products ahead of it in line. Those that
  were on the shelf are first in line, and then those that were listed earliest.
- A product is only trimmed if one more facing wouldn't sell while it's fresh, or wouldn't fit even
  after trimming those with more days of stock than it would then have. In a tie, the one that was
  listed later is trimmed.
- Planning loses no product or request, and reports exactly what's trimmed, waiting or spoiling.

**These are proved of edits and decisions** (src/merge.stet, src/reordering.stet and
src/decisions.stet):
- Each request for facings, a removal or a transfer is kept, or is reported as a conflict. If one
  edit asks for a product's facings more than once, that's only proved of the last.
- A request for facings or a removal is never skipped if the product was listed before the edit. Nor
  is adding a product from the catalog, unless it was removed and the author hasn't seen that.
- An edit keeps every pending removal, and the requests for each product that it doesn't ask about.
- A volunteer's move is recorded, and no edit erases the record. A move doesn't go ahead if the
  records show an unseen one by someone else that named its product or, if its family goes too,
  moved any of them.
- A decision is refused as unseen exactly when it would end something that the coordinator hasn't
  seen. Otherwise it changes only that product's listing, before the shelf is planned again. This
  doesn't cover approving a transfer.
- An approved transfer saves both shelves at once. Each product that it takes leaves the one, and
  has facings and its requests on the other. The rest keep their requests, and none is sent to wait.

**These are proved of every route,** even one that's added later, and are also checked on each write
(src/rules.stet):
- Only a coordinator changes a product or a shelf's limits, or takes a product off a shelf.
- Only a coordinator who has seen all of a pending removal or transfer ends it.
- Nobody drops a request for facings that they haven't seen. But while its product stays listed,
  they may replace their own, unless they made it from a later version.
- A product that was removed or transferred only comes back by a change whose author saw it leave.
  This doesn't cover removals from before January 2027.
- Each plan is recorded as the next version, with its layout, its author and whatever it sent to the
  waiting list. That record never changes.
- What's confirmed was planned, and only a coordinator's correction goes back to an earlier version.

**These are proved of whatever the routes can store,** starting from an empty server. The catalog's
details and the coordinator's consent are also checked on each write.
- A plan lists each product once, with the catalog's current details.
- A product only goes from a shelf to the waiting list in a coordinator's change that's recorded as
  allowing it.
- From what was last confirmed, a stocker can do each step in turn with nothing in the way, and ends
  up with the plan. Everything comes off before anything goes on, and a product is only set down in
  its planned place.

**The proofs have limits.** They take the store and sign-in on trust, and believe the `base_version`
that a client sends. They also believe what a route records. A new route could put the wrong author
or version on a request, though an edit is proved not to. A coordinator's new route could mark its
change as a correction, or as allowed to displace, without being asked. The proofs cover the calls
that return, so they don't rule out a panic or a refusal. Each plan is for one shelf, so a product
that's on several can have more out in total than sells while it's fresh.

**Two things are checked on each write, and aren't proved.** One is the quotas. The other is that no
route, even a new one, saves half of a transfer.

**The rest is only tested:**
- Tests check who may read, edit, confirm, correct and give out roles, and that a change only
  corrects or displaces if its request says so.
- They check that each route passes on what it was sent, saves the result and replies with the right
  JSON. Generated days of work are compared with a plain account of them.
- They check which conflict or refusal is given and what it lists, and that other changes aren't
  skipped without cause.
- They check which products change places, and where they end up on the shelf and in line, after a
  move, a transfer or a change of family.
- They check the order of the waiting list and of a product's removal requests, the days of stock
  that are shown, and that the steps lift few facings.
- They check which shelves are offered as having room, in what order, and what's said of each. It's
  proved only that a product gets facings on a shelf that passes the check for room.
- They check which steps carry stock between shelves. It's proved only that the search for a
  destination never finds a shelf that doesn't list the product, and that stock is never fetched
  from one that does.
- They try requests that arrive together, crashes, retries, and the built server at its fullest.

## Reference
### Routes
Whoever joins is a `newcomer`, and sees nothing until a coordinator makes them a `stocker`, a
`volunteer` or a `coordinator`. Each of those may do all that the ones before it may.

| Who | Route | What it does |
|-|-|-|
| Anyone | `POST /join`, `POST /login` | Takes `name` and `password`, and returns a bearer `token`, which `POST /logout` ends |
| Stocker | `GET /products`, `GET /products/:code` | The catalog |
| Stocker | `GET /products/:code/shelves` | The shelves where it's `listed`, and the ten best others with `room` for it |
| Stocker | `GET /shelves` | Each shelf, with counts of what's waiting or up for removal, and `needs_reset` |
| Stocker | `GET /shelves/:code` | The plan, with its `version`, requests, trims and waiting list |
| Stocker | `GET /shelves/:code/versions/:version` | That version's report |
| Stocker | `GET /shelves/:code/moves` | `take_off`, `slide` and `put_on` steps, to do in order |
| Stocker | `POST /shelves/:code/confirmations` | Takes the `version` that the real shelf now matches, which is the moves' `to_version` |
| Volunteer | `POST /shelves/:code/edits` | Takes `changes`, and the `base_version` that they last saw |
| Coordinator | `POST /shelves/:code/removals/:product` | Takes `approve` (true or false) and `base_version`, and to approve a transfer, `to_base_version` |
| Coordinator | `POST /shelves/:code/confirmations` | With `"correction": true`, confirms any `version`, even an earlier one than before. It leaves the plan alone |
| Coordinator | `PUT /products/:code`, `PATCH /products/:code` | Sets a product, or just some fields, such as `minimum_facings` or `fresh_days` |
| Coordinator | `PUT /shelves/:code` | Sets a shelf's `name` and `capacity` |
| Coordinator | `GET /members`, `PUT /members/:id/role` | Lists people, and sets someone's `role` |

Lists take `limit`, and `from`, which is the last page's `next`. An error has an `error` code and a
`message`. NOTES.md has the quotas and the finer rules.

### Reports
A report has the `shelf`, the `version` and a `revision`. The revision gives the edit's `conflicts`,
the products `displaced` to the waiting list, and a `layout` of `arrangement`, `trims`, `waiting`
and any `spoiling`.

Send an `Idempotency-Key` header with an edit, and a retry within 30 days gets the same report. If
the server was short of memory or disk, it gets 409 `already_done` instead, and the report is among
the shelf's versions.

### Edits
Take `base_version` from `GET /shelves/:code`. A report doesn't show every request, so a client that
used a report's version could replace requests that nobody had shown to its user.

| A change's `type` | Its fields, besides `product` | What it does |
|-|-|-|
| `add` | `facings`, optional `note` | Lists a product for the shelf, unless it was removed after `base_version`, or asks for facings if it's there |
| `set_facings` | `facings`, optional `note` | Asks for facings, only if it's still listed |
| `move` | `after`, a product. Null or left out means the far left | Reorders it, and takes its family along if it would leave them |
| `remove` | optional `note` | Asks a coordinator to remove it, and shows as its `pending_removal` |
| `transfer` | `to`, a shelf, and optional `note` and `with_family` | Asks a coordinator to send it to that shelf |

### Removals
A `remove` that meets a pending removal or transfer is reported as `already_pending`, and is kept in
that `pending_removal`. Its `also_asked` has the `note` and `asked` of each, oldest first, and is
left out when empty. It holds ten, and an eleventh gets the whole edit refused with 409. The list
ends with the decision, so to act on a recall there, decline a transfer and ask for a removal.

A decision gets 409 `unseen_request` if the pending removal or transfer, or anything in its
`also_asked`, came after the decision's `base_version`. So does an approval that would drop or
transfer a request for facings that came after it. Both hold even if that coordinator asked.

### Transfers
To send a product to another shelf in one step:

1. **Find room.** Each shelf in the product's `room` has `has_family` (one of its family has facings
   there), `free_mm` and `needs_trims` (its minimum exceeds the unused width or weight). Those with
   its family come first, then those that need no trims, then the most `free_mm`, then by code.
   That's room for the product alone, and not for its family.
2. **Ask,** with a `transfer`. It shows as a `pending_removal` with `to` and `with_family`, and
   leaves the destination alone. It's skipped as `not_listed`, `bad_destination` (no such shelf, or
   this one) or `already_pending`, in that order.
3. **Decide,** by the removal route. To approve, also send `to_base_version`, the destination's
   version that you last saw. Each shelf gets one version, whose `cause` is `transferred_out` or
   `transferred_in`. The reply is the source's report, with the other's as `destination`.
4. **Carry the stock across.** A `take_off` says where with `to_shelf`, if that shelf still lists the
   product, and a `put_on` with `from_shelf`, while that shelf doesn't list it. Each shelf is
   confirmed by itself.

The movers are the product and, with `with_family`, all of its family that the shelf lists. An
approval is refused by the first of these that applies, and then nothing is saved.

| Refusal | Why |
|-|-|
| 409 `unseen_request` | The transfer, something in its `also_asked` or a mover's request came after `base_version` |
| 400, or 409 `unknown_version` | `to_base_version` is missing or malformed, or it's too high |
| 409 `already_pending` | Another mover has a pending removal or transfer |
| 409 `already_listed` | The destination lists a mover |
| 409 `removed` | A mover was removed from the destination after `to_base_version` |
| 409 `no_room` | A mover would wait there |
| 409 | The destination would list more than 200 products |

### Displacing
A change to a product or a shelf that would send anything from a shelf to the waiting list gets 409
`would_displace`, and nothing is saved. The reply's `displaced` has each such shelf, in order of
code, as in `[{"shelf":"a1","products":["beans"]}]`. To go ahead, send it again with
`?displace=true`. Any value but `true` or `false` gets 400. A change that only trims needs no flag.

### Freshness
To say how long a product keeps, give it `fresh_days`, from 1 to 3,650. Null clears that, as does a
`PUT` without it.

    api "$CORA" PATCH /products/beans '{"fresh_days":7}'

Its days of stock on each shelf are then at most that, even where there's room for more, and other
products get the room that it leaves. Its request stands, and is met if sales pick up. Its entry in
`trims` shows its `fresh_days`.

**A minimum comes first.** A product gets its minimum even if that won't sell in time, and then no
more than that. The `layout` of the shelf and of each new report then has `spoiling`, which is left
out when empty. From left to right, it has each product on the shelf whose days of stock exceed its
`fresh_days`, whether or not it's trimmed:

```json
[{"product":"cream","facings":3,"days_of_stock":12.0,"fresh_days":2}]
```

They're compared exactly, but `days_of_stock` is shown rounded down, or as null if nothing sells.
Reports that were stored before `spoiling` was added don't have it.
