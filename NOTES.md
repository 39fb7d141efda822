# Notes

## Open questions
SPEC.md leaves these open. Each has the answer that the program gives today.

- **What are a product's days of stock?** How long the packages on this shelf last: its facings,
  each filled to the back, over its sales. Stock in the back room isn't counted.
- **What if two volunteers ask for different facings, and neither saw the other's edit?** Both
  requests stand, and the larger counts, until someone who has seen them asks again.
- **What if a coordinator's change leaves no room for what's already there,** as when a minimum is
  raised or a shelf is lowered? The change is accepted, and what no longer fits goes to the waiting
  list and is reported. We count that as the coordinator's approval.
- **Is a minimum for the whole shop, or for each shelf?** For each shelf that the product is on.
  Each shelf is planned by itself, and that's also where families are kept together.

## What must always hold
1. What's planned for a shelf is never too wide, too tall or too heavy for it.
2. A product on a shelf never has fewer facings than its minimum.
3. If I get fewer facings than I asked for, that's reported.
4. My request is never silently lost. If it can't fit, it waits, and only someone who has seen it
   can replace it.
5. Only a coordinator can set a minimum or take a product off a shelf.
6. A family's products stand side by side.
7. If I follow the moves from the last confirmed arrangement, I end up with the plan.
8. A removal that I ask for stays pending until a coordinator who has seen it decides it.
9. If a product is sent from the shelf to the waiting list, that's reported.

## Other rules
**Fitting**
- A facing is a row of packages, filled to the back of the shelf and not stacked, and all of it
  counts toward the weight. A package that's deeper than the shelf waits.
- A request below the minimum gets the minimum.
- Days of stock are compared exactly, and worked out again after each facing. A product that doesn't
  sell is trimmed first, and in a tie the one that was listed later is.
- A trimmed facing is put back if it fits after all, so a narrow product can keep its facings where
  a wide one with fewer days of stock had to lose one anyway.
- Requests outlast a trim or a wait, and are met as soon as there's room.
- Optional facings give way to a new product's minimum. Places go first to products that are already
  on the shelf, and then to the longest listed that fits.

**Merging**
- A volunteer's request replaces their own earlier one, and any up to their `base_version`.
- A new product goes at the right of its family, or else of the shelf. One whose family is changed
  goes to the right of its new family. If it's the only one of that family, it stays where it is, or
  steps to the right of its old family if it would split it.
- A product that's moved after another family's goes past that whole family, and leads its own.
- A move is skipped if it would shift a product that someone else has moved since its `base_version`.
- A conflict doesn't stop the rest of the edit. Its reason is `rival_request` (both stand), or
  `unknown_product`, `not_listed`, `neighbor_not_listed`, `already_moved` or `already_pending`
  (the change is skipped).
- Taking a product off the waiting list needs approval too. A removal can't be approved if the
  product has a request that the coordinator hasn't seen.

**Resetting**
- A shelf counts as empty until it's first confirmed.
- Positions are millimeters from the shelf's left end, and products are packed from the left.
- A product comes off and goes back on if it's out of order, or if its width or the packages in a
  row have changed.

**People and limits**
- A server is one co-op. Coordinators can change anyone's role but their own.
- Accounts, products and shelves can't be deleted, and every version is kept. To shut someone out,
  make them a newcomer.
- A code or a family is 1 to 40 of a-z, 0-9, - and _. A note is up to 400 bytes of plain text.
- There can be 100,000 products, 5,000 shelves, 200 products listed for a shelf, 20 shelves for a
  product, 50 facings, 10 rival requests for a product on a shelf, and 400 changes in an edit. A
  write that would go past one of those is refused whole.
