# Notes

## Rules that must always hold
1. A line's need is the sum from its live batches, in whole base units. Buying or claiming just that leaves nothing short and nothing spare, however it's split up, once each amount has been rounded up as it's entered.
2. Weights, volumes and counts are never combined without a conversion that was supplied for that ingredient.
3. Something that's been bought is never erased, even when it's voided. It goes only toward its buyer's claims, and no part of it does so twice.
4. Nobody is left promising to buy something that isn't needed, apart from the rest of a pack. So claims run past what's still to be bought by less than one pack, and only in the newest claim that has anything left.
5. The newest unbought claims shrink first. A trim never takes more than it has to, splits a pack, or leaves short what was covered.
6. Changing a pack never changes what anyone has bought or claimed, and removing a relative never changes anyone else's claims or what the batches need.
7. Only the host changes the menu that's been planned, or records a purchase for someone else.
8. Another family can't see or change the list. Nor can a relative who's been removed, and they have no claim left on it.

## Other rules

### Units and rounding
- US units have their kitchen values: a pound is 453.6 g, an ounce 28.35 g, a teaspoon 5 ml and a cup 240 ml.
- A claim, a purchase or a pack is rounded up to a whole base unit as it's entered, so buying an ounce as four quarters of 7,087.5 mg leaves 2 mg spare. That goes for a claim for part of a piece too. A purchase of part of a piece gets 400 instead, and the buyer is told to give its weight, but half a dozen is six pieces.
- A recipe's entry is rounded up by itself if it's in pieces, or if its batch isn't scaled. An ingredient's other weights are added up exactly and rounded up once, and so are its other volumes, before they're converted. That overlooks less than a thousandth of a base unit, even if that's all there is. `/batches` rounds every entry up, so it may show a base unit more than the entry's share in `/list`.
- Pieces, or a volume, come to the same weight however they're split among batches, claims and purchases, because only a line's totals are rounded up to a milligram. A claim may run up to the need that's shown, so claiming or buying just what's shown as unclaimed trims nobody. One that runs past that is trimmed to the exact need, unless it's by the pack.
- A claim can be left with a fraction of a milligram. `/bring` rounds it whichever way would leave the line's totals the same if that much were bought then. `/list` may differ from that by a milligram, and may round it the other way once another claim is released. If the fraction is all that's left, and the totals are the same without it, nothing is left.
- If the conversion that left such a fraction has since been corrected, the fraction counts rounded down to a grain. That's a milligram divided by 720,720, and by each of the ingredient's conversions' quantities in thousandths of a base unit.

### Batches
- A batch is scaled unless it's at the size that its recipe was written for. A combined batch is scaled if either of its batches was, or if it doesn't make as many as they did together. One that was combined before the server recorded this goes by the size that its recipe was saved for.
- Combining adds like entries exactly, and keeps the fraction, so three thirds of an onion are one onion at any later size. It does that by writing the recipe for a multiple of the batch. If that would pass 10^8 tamales or the largest amount, the recipe is written for as many as fit, and rounded up to a thousandth of a base unit there.
- A recipe can't be edited. Plan the new batch and then cancel the old, and the claims that still fit are kept.

### Ingredients
- A claim or a purchase has to name an ingredient that some recipe has had.
- A tab or a line break isn't a space, and a name that has one gets 400.
- If an older build saved an ingredient under a name that has only ignored characters, that one spelling still finds it, so that its line can be bought or joined.
- A conversion or a pack can be replaced but not removed.
- Joined names share their conversions. If those disagree, joining is refused until the host corrects one. They have the pack of `same_as`, or else the other's.

### Claims
- A claim for more than is left is the newest claim, so it's trimmed at once, and the reply says what it got. If nothing is left, it's refused.
- No claim grows back when the need does, whatever the cause, since nobody is signed up for more without asking.
- A claim stays in the pieces or the volume that it was made in, so it follows a corrected conversion. If what's left of it isn't a whole number of those base units, it becomes a weight. A later trim puts it back if it can, but never as more than was asked for.
- A claim that's trimmed to nothing is shown in `/bring` until it's released. One that's fully bought is replaced there by its purchase.

### Purchases
- A purchase goes toward the buyer's own claims on that line, oldest first. Any more trims others' claims, and beyond the need it's surplus.
- A purchase in a kind of unit that has no conversion is kept on a line of its own, as surplus, until there is one.
- When a conversion or a synonym first puts a purchase on one line with claims that its buyer made before buying it, it goes toward those, with the oldest purchase and the oldest claim first. Only then is anything trimmed, and a claim that's met in this way isn't listed as `trimmed`. Correcting a conversion credits nothing, and neither does a purchase from before the server recorded how much of each was unused.
- What's unused of a purchase is kept in the kind that it was bought in. So if a third of it has gone toward a claim, two thirds are left, whatever a corrected conversion says that they weigh.
- A voided purchase keeps its amount in `/bring`, and its place in the quota. It counts nowhere else: not on a line, toward a claim, or against a conversion's limit.
- A purchase's `Idempotency-Key` is remembered for a day. Sending it again after that records a second purchase. The key is its sender's, so if the host and Ana both record what Ana brought, that's two purchases.

### Packs
- Packs stand for their contents when they're claimed or bought, in the kind of unit that the host gave, and the limit on an amount applies to those contents. A purchase is recorded as its contents.
- A claim by the pack keeps the fewest packs that cover what's still needed after the purchases and the older claims, and never more than it had. Nobody is offered a pack, given one or left with one just for a fraction of a milligram that the list doesn't show as unclaimed, unless the pack itself weighs less than a milligram.
- A purchase goes toward the whole of its buyer's packs, even past the need. While that leaves part of a pack, the claim is an ordinary one. It's by the pack again once a purchase or a trim leaves it whole packs, or nothing, in the kind of unit that it was made in.
- A claim that has nothing left, or part of a pack, shows no packs to bring, so it never causes `pack_changed`.

### Surplus
- The batches that could use a surplus are the live ones whose recipes have that ingredient. `extra_tamales` supposes that the one batch gets all of that surplus, and doesn't look at its other ingredients.

### Relatives
- A gathering has one host. Relatives' names have to differ, but only as they're typed, so "Ana" and "ana" can be two people.
- Once a token has been replaced, or its relative removed, a write that was already under way with it gets 401 `token_replaced`, and saves nothing.
- A removed relative's name and place are free again. Someone who's added under that name is a new relative, and gets none of their claims or purchases.
- A removed relative's purchases stay in the quota. `left_behind` lists them, voided or not, without the buyer's name.

### Limits
- A gathering holds up to 500 relatives (not counting removed ones), 200 batches (counting canceled and combined ones), 5,000 claims and 5,000 purchases. A new recipe has up to 50 entries, a batch makes up to 100,000 tamales, and no single amount can pass 10^12 base units. A change that would pass one of these is refused whole. For a combine, that includes what the two batches take together before any new size.
- All of a gathering's relatives share those quotas, and nothing limits how often a relative writes.
- Canceling, combining and removing a relative can't be undone.
- Ids come from counters that all gatherings share, so the gaps between them show how many batches, claims or purchases other families have added. They show nothing of what those were, or whose.
