# Notes

## Open questions about the spec
- Is a combined batch "at the size that its recipe was written for"? Nobody wrote its recipe. For now it is only if both of its batches were, and it makes as many as they did, so that combining can't add a milligram. One that an older build combined goes by the size that its recipe was saved for.
- What if an older build saved an ingredient whose name has nothing but ignored characters? Such a name gets 400, but a name also finds what it found before. For now that one spelling still finds it, so that its line can be bought or joined.

## Rules that must always hold
1. A line's need is the sum from its live batches, in whole base units, and buying just that leaves nothing short or spare.
2. Something that I've bought is never erased, even when it's voided, and no part of it goes toward claims twice.
3. I'm never left promising to buy something that isn't needed, apart from the rest of a pack, and my claim is never trimmed by more than it has to be.
4. The newest unbought claims shrink first.
5. Weights, volumes and counts are never combined without a conversion that was supplied for that ingredient.
6. Only the host changes the menu that's been planned, and another family can't see or change our list.
7. Buying or claiming just what the batches need leaves nothing short and nothing spare, however it's split up, once each amount has been rounded up as it's entered.
8. Claims run past what's still to be bought by less than one pack, and only in the newest claim that has anything left.
9. A trim never splits a pack, or leaves short what was covered.
10. Changing a pack never changes what anyone has bought or claimed.
11. A relative who's been removed can't see or change the list, and has no claim left on it.
12. Removing someone never changes anyone else's claims, or what the batches need.
13. A purchase goes only toward its buyer's claims, and only the host records one for someone else.

## Other rules
- US units have their kitchen values: a pound is 453.6 g, an ounce 28.35 g, a teaspoon 5 ml and a cup 240 ml.
- A weight that isn't whole milligrams is rounded up as it's entered. A quarter of an ounce is 7,087.5 mg, so buying an ounce as four quarters leaves 2 mg spare.
- Pieces are rounded up in each recipe entry, so half an onion in each of two batches is two onions, and one once they're combined. So is every entry of a batch that's at the size its recipe was written for.
- An ingredient's other weights are scaled, added up exactly and rounded up once, and so are its other volumes, before they're converted. Less than a thousandth of a base unit is overlooked, even if that's all there is. Each share is its entry rounded up or down, so that they add up, and may be a base unit less than `/batches` shows.
- Pieces, or a volume, come to the same weight however they're split among batches, claims and purchases. Only a line's totals are rounded up to a whole milligram: its need, what's bought, and what's bought or claimed. Its shares, purchases and claims are shown so that they add up to those, and each is within a milligram of what its whole base units weigh.
- A claim may run up to the need that's shown, so claiming or buying just what's shown as unclaimed trims nobody. One that runs past that is trimmed to the exact need, unless it's by the pack.
- Combining adds like entries exactly, and keeps the fraction, so three thirds of an onion are one onion at any later size. It's kept by writing the recipe for a multiple of the batch. If that would pass 10^8 tamales or the largest amount, as after combining many batches that were resized to odd sizes, the recipe is written for as many as fit, and rounded up to a thousandth of a base unit there.
- Any relative may plan a batch, and only the host cancels, resizes or combines one, even for its own household.
- A claim for more than is left is the newest claim, so it's trimmed at once, and the reply says what it got. If nothing is left, it's refused.
- A trimmed claim doesn't grow back when the need does. Nobody is signed up for more without asking, so the new need is unclaimed.
- A claim for part of a piece is rounded up too. A purchase by count has to be a whole number of pieces, as half a dozen is, or it's refused with 400, and the buyer is told to give its weight.
- A tab or a line break isn't a space, and a name that has one gets 400.
- A claim or a purchase has to name an ingredient that some recipe has had.
- A purchase's `Idempotency-Key` is remembered for a day. Sending it again after that records a second purchase. The key is its sender's, so if the host and Ana both record what Ana brought, that's two purchases.
- A purchase goes toward the buyer's own claims on that line, oldest first. Any more trims others' claims, and beyond the need it's surplus.
- When a conversion or a synonym first puts a purchase on one line with claims that its buyer made before buying it, it goes toward those, with the oldest purchase and the oldest claim first. Only then is anything trimmed, and a claim that's met in this way isn't listed as `trimmed`. Correcting a conversion credits nothing, and neither does a purchase that an older build recorded.
- What's unused of a purchase is kept in the kind that it was bought in. So if a third of it has gone toward a claim, two thirds are left, whatever a corrected conversion says that they weigh.
- A voided purchase stays in `/bring`, with its amount and `voided_by`, and keeps its place in the quota. It counts nowhere else: not on a line, toward a claim, or against a conversion's limit. No claim grows back, so what's needed again is unclaimed.
- A purchase in a kind of unit that has no conversion is kept on a line of its own, as surplus, until there is one.
- A claim stays in the pieces or the volume that it was made in, so it follows a corrected conversion. If what's left of it isn't a whole number of those base units, it becomes a weight, with its fraction of a milligram. A later trim puts it back if it can, but never as more than was asked for.
- When a claim shrinks to such a weight, `/bring` rounds it whichever way would leave the line's totals the same if that much were bought then. So it may differ from `/list` by a milligram. If what's left of a claim is under a milligram, and the line's totals are the same without it, nothing is left.
- A fraction that's left from a conversion that has since been corrected counts rounded down to a grain. That's a milligram divided by 720,720, and by each of the ingredient's conversions' quantities in thousandths of a base unit.
- A claim that's trimmed to nothing is shown in `/bring` until it's released. One that's fully bought is replaced there by its purchase.
- A pack is rounded up to a whole base unit, and a pack by count has to be whole pieces. Joined names have the pack of `same_as`, or else the other's.
- Packs stand for their contents when they're claimed or bought, in the kind of unit that the host gave, and the limit on an amount applies to those contents. A purchase is recorded as its contents, and a claim keeps the pack that it was made with.
- A purchase in `pack` is of the present pack, unless README.md's limit refuses it. A claim that has nothing left, or part of a pack, shows no packs to bring, so it doesn't stand in the way.
- A claim by the pack keeps the fewest packs that cover what's still needed after the purchases and the older claims, and never more than it had.
- Nobody is offered a pack, given one or left with one just for a fraction of a milligram that the list doesn't show as unclaimed, unless the pack itself weighs less than a milligram.
- A purchase goes toward the whole of its buyer's packs, even past the need. While that leaves part of a pack, the claim is an ordinary one. It's by the pack again once a purchase or a trim leaves it whole packs, or nothing, in the kind of unit that it was made in.
- A conversion or a pack can be replaced but not removed. Canceling, combining, joining names, voiding and removing a relative can't be undone.
- Joined names share their conversions. If those disagree, joining is refused until the host corrects one.
- A recipe can't be edited. Plan the new batch and then cancel the old, and the claims that still fit are kept.
- The batches that could use a surplus are the live ones whose recipes have that ingredient. `extra_tamales` supposes that the one batch gets all of that surplus, and doesn't look at its other ingredients. A batch that takes any of the ingredient on another line has `needs_conversion` true, and no `extra_tamales`.
- Once a token has been replaced, or its relative removed, a write that was already under way with it gets 401 `token_replaced`, and saves nothing.
- Removing a relative releases all of their claims, and what that leaves short is unclaimed. Their batches stay on the menu. As after any release, `/list` may round another's converted claim the other way, by a milligram, though the claim and `/bring` are unchanged.
- A removed relative's purchases count until they're voided, and stay in the quota. `/bring` no longer has the relative, so it lists those purchases apart, voided or not, with the buyer's id but not their name.
- A removed relative's name and place are free again. Someone who's added under that name is a new relative, and gets none of their claims or purchases.
- Relatives' names have to differ, but only as they're typed, so "Ana" and "ana" can be two people.
- A gathering has one host, and holds up to 500 relatives (not counting removed ones), 200 batches (counting canceled and combined ones), 5,000 claims and 5,000 purchases. A new recipe has up to 50 entries, a batch makes up to 100,000 tamales, and no single amount can pass 10^12 base units. A change that would pass one of these is refused whole. For a combine, that includes what the two batches take together before any new size.
- Those quotas are shared, so one relative can use them up, and canceling frees no place. Nothing limits how often a relative writes.
- Ids come from counters that all gatherings share, so the gaps between them show how many batches, claims or purchases other families have added. They show nothing of what those were, or whose.
