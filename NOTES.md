# Notes

## Open questions
- **What are the limits for a pass?** SPEC.md gives none. The bench passes its own, and the defaults are a guess that no real lens has confirmed.
- **Can a lens pass with a corner left out?** SPEC.md doesn't say which regions are required. The bench marks the optional ones, but a pass always takes the center and all four corners, since a knock may show in only one.
- **Which earlier result is the standard?** We take the best from a visit that passed, so that a lens can't decline in small steps. One result that was too good then counts until the bench drops it.

## Rules that must always hold
1. A lens never passes with a required region unmeasured, or without its center and four corners compared.
2. I get exactly one record for each region, in the order that I supplied them.
3. An edge that's clipped, too faint or too close to the pixel axes gives me a reason, and never a number.
4. A contrast curve is the edge's true one, whichever way the edge faces and wherever it lies in its region.
5. A lens that's softer or more lopsided than my limits allow never passes, and one within them isn't failed.
6. Testing a knocked lens again, however often, never makes it pass.
7. No photograph or region crashes my bench program.
