# Notes

## Open questions about the spec
- **Can a purchase that was typed wrongly be corrected?** The spec says that something bought is never erased, so today it can't be, even by the host.
- **May a household change its own batch?** The spec names only the host. So any relative may plan a batch, and only the host cancels, resizes or combines one.
- **What happens to a claim for more than is left?** It's the newest claim, so it's trimmed at once, and the reply says what it got. If nothing is left, it's refused.
- **Does a trimmed claim grow back when the need does?** No. Nobody is signed up for more without asking, so the new need is unclaimed.
- **Which batches "could use" a surplus?** The live ones whose recipes have that ingredient.

## Rules that must always hold
1. A line's need is the sum from its live batches, in whole base units.
2. Something that I've bought is never erased.
3. I'm never left promising to buy something that isn't needed, and my claim is never trimmed by more than it has to be.
4. The newest unbought claims shrink first.
5. Weights, volumes and counts are never combined without a conversion that was supplied for that ingredient.
6. Only the host changes the menu that's been planned, and another family can't see or change our list.
