# Notes

## Open questions
There are none.

## What must always hold
1. What's planned for a shelf is never too wide, too tall or too heavy for it.
2. A product on a shelf never has fewer facings than its minimum.
3. If I get fewer facings than I asked for, that's reported.
4. My request is never silently lost. If it can't fit, it waits, and only someone who has seen it
   can replace it. Nor does a request of mine replace one that I made from a later version.
5. Only a coordinator can set a minimum or take a product off a shelf.
6. A family's products stand side by side.
7. If I follow the moves from the last confirmed arrangement, I end up with the plan.
8. A removal that I ask for stays pending until a coordinator who has seen it decides it, even if
   another removal or a transfer was pending first.
9. If a product is sent from the shelf to the waiting list, that's reported.
10. A product whose removal was approved comes back only by an edit made from that version or a
    later one.
11. No product goes from a shelf to the waiting list unless a coordinator has said that it may.
12. What's confirmed goes back to an earlier version only by a coordinator's correction.
13. A transfer changes both shelves or neither, and every mover ends up with facings on the
    destination.
14. A transfer loses no request, or its note.
15. `room` only offers a shelf where an up-to-date `add` would find space for the product.
16. A product isn't given more facings than it sells while it's fresh, unless its minimum is more.
    Then it gets just its minimum.
17. Holding a product back for freshness never changes what I asked for.
18. A decision never ends a request that came after its `base_version`.
19. Every new plan reports each product whose stock on that shelf outlasts its `fresh_days`.
20. Once I've moved a product, nobody else can move it without having seen that, for as long as it
    stays listed.

## Other rules
**Fitting**
- Each shelf is planned by itself. A minimum is for each shelf that the product is on, and that's
  also where families are kept together.
- A facing is a row of packages, filled to the back of the shelf and not stacked, and all of it
  counts toward the weight. A package that's deeper than the shelf waits.
- A request below the minimum gets the minimum.
- A product's days of stock are how long the packages on this shelf last: its facings, each filled
  to the back, over its sales. Stock in the back room isn't counted.
- Days of stock are compared exactly, and worked out again after each facing. A product that doesn't
  sell is trimmed first, and in a tie the one that was listed later is.
- A trimmed facing is put back if it fits after all, so a narrow product can keep its facings where
  a wide one with fewer days of stock had to lose one anyway.
- A product only gets an optional facing if its days of stock would then be at most its
  `fresh_days`. Each shelf counts all of the product's sales, even if it's on several.
- A trim shows the product's `fresh_days` even if it was width or weight that ran out. They're those
  that it had in that version.
- Requests outlast a trim or a wait, and are met as soon as there's room and the stock would sell
  while it's fresh.
- Optional facings give way to a new product's minimum. Places go first to products that are already
  on the shelf, and then to the longest listed that fits. So a product that's displaced with
  `?displace=true` doesn't get its place back from one that has taken it.

**Merging**
- A volunteer's request replaces any up to their `base_version`, and those of their own that were
  made from the same `base_version` or an earlier one. One of theirs from a later `base_version`
  stands beside it, as someone else's would. One that was stored before January 2027 has no
  `base_version`, so its author always replaces it.
- An older move replaces its own author's newer one.
- If two volunteers ask for facings, and neither saw the other's edit, both requests stand. The
  larger counts, until someone who has seen them asks again.
- A new product goes at the right of its family, or else of the shelf. One whose family is changed
  goes to the right of its new family. If it's the only one of that family, it stays where it is, or
  steps to the right of its old family if it would split it.
- A product that's moved after another family's goes past that whole family, and leads its own.
- A move is skipped if, since its `base_version`, someone else's move has named or taken along its
  product, or one that it would take along. A move within a family is only skipped if theirs named
  its product. A move names its `product`, and not its `after`.
- Later moves, changes of family and other products' removals don't erase a move, but a product
  that's listed again starts afresh. A skipped move doesn't count. Nor does putting a product after
  itself, which does nothing and is never `already_moved`. Of the moves stored before this rule
  (January 2027), a product only remembers the last that named it.
- If two offline moves want the same place, as when each puts a different product at the far left,
  the one that arrives last gets it, and no conflict is reported.
- A conflict doesn't stop the rest of the edit. Its reason is `rival_request` (both stand), or
  `unknown_product`, `removed`, `not_listed`, `neighbor_not_listed`, `already_moved`,
  `bad_destination` or `already_pending` (the change is skipped, though a `remove` that's
  `already_pending` is kept in `also_asked`).
- An `add` of a product that isn't listed is skipped as `removed` if its latest approved removal
  from that shelf came after the edit's `base_version`, whoever sends it. If it has been listed
  again, the `add` is an ordinary request. Removals from before they were recorded (January 2027)
  don't count.
- Taking a product off the waiting list needs approval too.

**Transfers**
- A transfer is a pending removal with a destination, and follows the rules for removals. At the
  source, each mover counts as an approved removal.
- The movers are worked out at approval: the product and, with `with_family`, all of its family that
  the shelf then lists, including those that wait.
- They join the destination as new products do, in their old left-to-right order. So they're last in
  line, and may cause trims but displace nothing.
- A request that goes along counts as made in, and from, the destination's new version. No request
  from an earlier version of that shelf replaces it, even its author's.
- The transfer's own `note` is for the coordinator, and ends with the decision, as a removal's does.
- The limits on listings apply to the result, and are checked after the other refusals.
- `room` leaves out a shelf that already lists 200 products, since an `add` there would be refused.
- `room` is empty for a product that's listed for 20 shelves, though it can still be transferred.

**Resetting**
- A shelf counts as empty until it's first confirmed.
- Positions are millimeters from the shelf's left end, and products are packed from the left.
- A product comes off and goes back on if it's out of order, or if its width or the packages in a
  row have changed.
- A `take_off` has `to_shelf` if the shelf no longer lists the product, it last left by a transfer,
  and that transfer's destination lists it now, even if it only waits there.
- Stock doesn't follow a product through two transfers. After those from a to b to c with no reset
  between, the `take_off` on a has no `to_shelf`, and the `put_on` on c has no `from_shelf`.
- A `put_on` has `from_shelf` if the product's present listing came by a transfer after the shelf's
  confirmed version (or none is confirmed), the source's confirmed arrangement had it at approval,
  and the source doesn't list it now, even to wait. So a correction to a version from before the
  transfer brings `from_shelf` back, as does the product's leaving the source again.

**People and limits**
- A server is one co-op. Coordinators can change anyone's role but their own.
- Joining needs no invitation. Anyone who can reach the server may join, about 600 times an hour
  from one address, and even with a name that looks just like a member's.
- Accounts, products and shelves can't be deleted, and a password can't be changed. To shut someone
  out, make them a newcomer.
- If two coordinators change the same product or shelf, the last `PUT` wins whole, so one from an
  old copy can undo a new minimum.
- There's no quota on versions, since a coordinator admits each volunteer and can shut them out.
  Every edit makes one, even if it changes nothing.
- A code or a family is 1 to 40 of a-z, 0-9, - and _. A note is up to 400 bytes of plain text.
- There can be 100,000 products, 5,000 shelves, 200 products listed for a shelf, 20 shelves for a
  product, 50 facings, 10 rival requests for a product on a shelf, 10 removals in an `also_asked`,
  and 400 changes in an edit. A write that would go past one of those is refused whole, even if it's
  an eleventh request that agrees with the other ten.
