# Notes

## Open questions
SPEC.md leaves these open. Each has the answer that the program gives today.

- **What are a product's days of stock?** How long the packages on this shelf last: its facings,
  each filled to the back, over its sales. Stock in the back room isn't counted.
- **What if two volunteers ask for different facings, and neither saw the other's edit?** Both
  requests stand, and the larger counts, until someone who has seen them asks again.
- **What if a coordinator's change leaves no room for what's already there,** as when a minimum is
  raised or a shelf is lowered? The change is accepted, and what no longer fits goes to the waiting
  list and is reported. We count that as the coordinator's approval.
- **Is a minimum for the whole shop, or for each shelf?** For each shelf that the product is on.
  Each shelf is planned by itself, and that's also where families are kept together.

## What must always hold
1. What's planned for a shelf is never too wide, too tall or too heavy for it.
2. A product on a shelf never has fewer facings than its minimum.
3. If I get fewer facings than I asked for, that's reported.
4. My request is never silently lost. If it can't fit, it waits, and only someone who has seen it
   can replace it.
5. Only a coordinator can set a minimum or take a product off a shelf.
6. A family's products stand side by side.
7. If I follow the moves from the last confirmed arrangement, I end up with the plan.
