# Notes

## Open questions about the spec
- **Can a purchase that was typed wrongly be corrected?** The spec says that something bought is never erased, so today it can't be, even by the host.
- **May a household change its own batch?** The spec names only the host. So any relative may plan a batch, and only the host cancels, resizes or combines one.
- **What happens to a claim for more than is left?** It's the newest claim, so it's trimmed at once, and the reply says what it got. If nothing is left, it's refused.
- **Does a trimmed claim grow back when the need does?** No. Nobody is signed up for more without asking, so the new need is unclaimed.
- **Which batches "could use" a surplus?** The live ones whose recipes have that ingredient.
- **May one family learn how busy the others are?** Ids come from counters that all gatherings share, so the gaps between them show how many batches, claims or purchases others have added. They show nothing of what those were, or whose.

## Rules that must always hold
1. A line's need is the sum from its live batches, in whole base units.
2. Something that I've bought is never erased.
3. I'm never left promising to buy something that isn't needed, and my claim is never trimmed by more than it has to be.
4. The newest unbought claims shrink first.
5. Weights, volumes and counts are never combined without a conversion that was supplied for that ingredient.
6. Only the host changes the menu that's been planned, and another family can't see or change our list.

## Other rules
- US units have their kitchen values: a pound is 453.6 g, an ounce 28.35 g, a teaspoon 5 ml and a cup 240 ml.
- Each recipe entry is scaled to its batch's size, rounded up to a whole base unit, and then converted. So half an onion in each of two batches is two onions, and one once they're combined.
- Combining adds like entries exactly, and keeps the fraction, so three thirds of an onion are one onion at any later size. It's kept by writing the recipe for a multiple of the batch. If that would pass 10^8 tamales or the largest amount, as after combining many batches that were resized to odd sizes, the recipe is written for as many as fit, and rounded up to a thousandth of a base unit there.
- A claim or a purchase of part of a piece is rounded up too.
- Ingredient names match whatever their case and the spaces around them. The first spelling is shown. A claim or a purchase has to name an ingredient that some recipe has had.
- A purchase goes toward the buyer's own claims on that line, oldest first. Any more trims others' claims, and beyond the need it's surplus.
- A purchase in a kind of unit that has no conversion is kept on a line of its own, as surplus, until there is one.
- A claim stays in the pieces or the volume that it was made in, so it follows a corrected conversion. If what's left of it isn't a whole number of those base units, it becomes a weight. A later trim puts it back if it can, but never as more than was asked for.
- A claim that's trimmed to nothing is shown in `/bring` until it's released. One that's fully bought is replaced there by its purchase.
- A conversion can be replaced but not removed. Canceling, combining and joining names can't be undone.
- Joined names share their conversions. If those disagree, joining is refused until the host corrects one.
- A recipe can't be edited. Plan the new batch and then cancel the old, and the claims that still fit are kept.
- `extra_tamales` supposes that the one batch gets all of that surplus, and doesn't look at its other ingredients.
- A gathering has one host, and holds up to 500 relatives, 200 batches (counting canceled and combined ones), 5,000 claims and 5,000 purchases. A new recipe has up to 50 entries, a batch makes up to 100,000 tamales, and no single amount can pass 10^12 base units. A change that would pass one of these is refused whole. For a combine, that includes what the two batches take together before any new size.
