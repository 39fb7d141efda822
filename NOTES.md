# Notes

## What must always hold
1. What's planned for a shelf is never too wide, too tall or too heavy for it.
2. A product on a shelf never has fewer facings than its minimum. Beyond its minimum, it never has
   more than it sells while it's fresh.
3. A family's products stand side by side.
4. Every new plan reports each product that gets fewer facings than were asked for, and each whose
   stock on that shelf outlasts its `fresh_days`.
5. My request and its note are never silently lost or changed, whether its product is trimmed, held
   back for freshness, left waiting or transferred. Only someone who has seen it can replace it, and
   a request of mine doesn't replace one that I made from a later version.
6. Only a coordinator can set a minimum or take a product off a shelf.
7. A removal that I ask for stays pending until a coordinator decides it, even if another removal or
   a transfer was pending first. No decision ends a request that came after its `base_version`.
8. A product goes from a shelf to the waiting list only if a coordinator has said that it may, and
   that's always reported.
9. A product whose removal was approved comes back only by an edit made from that version or a later
   one.
10. Once I've moved a product, nobody else can move it without having seen that, for as long as it
    stays listed.
11. A transfer changes both shelves or neither, and every mover ends up with facings on the
    destination.
12. `room` only offers a shelf where an up-to-date `add` would find space for the product.
13. If I follow the steps from the last confirmed arrangement, I end up with the plan.
14. What's confirmed goes back to an earlier version only by a coordinator's correction.

## Other rules
**Fitting**
- Each shelf that a product is on gives it its whole minimum, and counts all of its sales. A family
  may be on several shelves.
- Packages aren't stacked, and all of those in a facing count toward the weight.
- A request below the minimum gets the minimum.
- A product's days of stock are how long the packages on this shelf last: its facings, each filled
  to the back, over its sales. Stock in the back room isn't counted.
- Days of stock are compared exactly, and worked out again after each facing. A product that doesn't
  sell is trimmed first.
- A trimmed facing is put back if it fits after all, so a narrow product can keep its facings where
  a wide one with fewer days of stock had to lose one anyway.
- A trim shows the product's `fresh_days` even if it was width or weight that ran out. They're those
  that it had in that version.
- A product that's displaced doesn't get its place back from one that has taken it.

**Merging**
- A volunteer's request replaces any up to their `base_version`, and those of their own that were
  made from the same `base_version` or an earlier one. One of theirs from a later `base_version`
  stands beside it, as someone else's would. One that was stored before January 2027 has no
  `base_version`, so its author always replaces it.
- If two volunteers ask for facings, and neither saw the other's edit, both requests stand. The
  larger counts, until someone who has seen them asks again.
- A conflict doesn't stop the rest of the edit. Its reason is `rival_request` (both stand), or
  `unknown_product`, `removed`, `not_listed`, `neighbor_not_listed`, `already_moved`,
  `bad_destination` or `already_pending` (the change is skipped, though a `remove` that's
  `already_pending` is kept in `also_asked`).
- An old `add` is skipped as `removed` even if its author approved the removal. Once the product has
  been listed again, that `add` is an ordinary request.
- Taking a product off the waiting list needs approval too.

**Order**
- A new product goes at the right of its family, or else of the shelf. One whose family is changed
  goes to the right of its new family. If it's the only one of that family, it stays where it is, or
  steps to the right of its old family if it would split it.
- A product that's moved after another family's goes past that whole family, and leads its own.
- A move is skipped if, since its `base_version`, someone else's move has named or taken along its
  product, or one that it would take along. A move within a family is only skipped if theirs named
  its product. A move names its `product`, and not its `after`.
- An older move replaces its own author's newer one.
- Later moves, changes of family and other products' removals don't erase a move, but a product
  that's listed again starts afresh. A skipped move doesn't count. Nor does putting a product after
  itself, which does nothing and is never `already_moved`. Of the moves stored before this rule
  (January 2027), a product only remembers the last that named it.
- If two offline moves of different products disagree, as when each puts its own at the far left,
  the one that arrives last wins, and no conflict is reported.

**Transfers**
- A transfer is a pending removal with a destination, and follows the rules for removals. At the
  source, each mover counts as an approved removal.
- The movers are worked out at approval, and include any of the family that wait.
- They join the destination as new products do, in their old left-to-right order. So they're last in
  line, and may cause trims but displace nothing.
- A request that goes along counts as made in, and from, the destination's new version. No request
  from an earlier version of that shelf replaces it, even its author's.
- The transfer's own `note` is for the coordinator, and ends with the decision, as a removal's does.
- `room` leaves out a shelf that already lists 200 products, since an `add` there would be refused.
- `room` is empty for a product that's listed for 20 shelves, though it can still be transferred.

**Resetting**
- A shelf counts as empty until it's first confirmed.
- Positions are millimeters from the shelf's left end, and products are packed from the left.
- A product comes off and goes back on if it's out of order, or if its width or the packages in a
  row have changed.
- A `take_off` has `to_shelf` if the shelf no longer lists the product, it last left by a transfer,
  and that transfer's destination lists it now, even if it only waits there. So stock doesn't follow
  a product through two transfers.
- A `put_on` has `from_shelf` if the product's present listing came by a transfer after the shelf's
  confirmed version (or none is confirmed), the source's confirmed arrangement had it at approval,
  and the source doesn't list it now, even to wait. So a correction to a version from before the
  transfer brings `from_shelf` back, as does the product's leaving the source again.

**People and limits**
- A server is one co-op. Coordinators can change anyone's role but their own.
- Joining needs no invitation. Anyone who can reach the server may join, about 600 times an hour
  from one address, and even with a name that looks just like a member's.
- Accounts, products and shelves can't be deleted, and a password can't be changed. To shut someone
  out, make them a newcomer.
- If two coordinators change the same product or shelf, the last `PUT` wins whole, so one from an
  old copy can undo a new minimum.
- Every edit makes a version, even if it changes nothing.
- A code or a family is 1 to 40 of a-z, 0-9, - and _. A note is up to 400 bytes of plain text.
- There can be 100,000 products, 5,000 shelves, 200 products listed for a shelf, 20 shelves for a
  product, 50 facings, 10 rival requests for a product on a shelf, 10 removals in an `also_asked`,
  and 400 changes in an edit. A write that would go past one of those is refused whole, even if it's
  an eleventh request that agrees with the other ten.
