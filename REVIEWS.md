# Reviews

## 2027-01-09, of e524e68

**No bug was found.** All of this was tried over HTTP, on the running program and Postgres:

- **The rules.** About 600 gatherings each took up to 70 random steps, with packs, conversions, synonyms, voids, removals, and amounts from a thousandth of a base unit to the limit. After each step, the needs, purchases and surpluses were compared with a separate model in exact fractions, and the claims with the rules in NOTES.md. The one difference was a rounding that NOTES.md describes (gap 6).
- **Strangers and odd input.** Another family's token, the admin's, a removed relative's, odd ids and numbers, accents typed both ways, emoji, and SQL in names.
- **Repeats.** A purchase's key again, with another body, from another relative, twice at once, and after a void, a new token or a removal.
- **Callers at once.** Fourteen claimed, bought, voided, read, resized and removed in one gathering for 50 s. None got a 5xx, or saw a line with too much claimed.
- **Restarts.** 800 purchases, retried through 52 kills of the server, were each saved once. 80 gatherings written by a7d3d0b, from before voids and packs, opened and took more changes, and no total moved by more than 12 mg.
- **The largest input.** 200 batches of 50 ingredients were combined into one, and one purchase trimmed 5,000 claims. The slowest request that was timed took 0.9 s.

### Gaps for the owner to decide

Each was seen, and follows NOTES.md or a ticket, but could hurt a family. The likeliest to hurt come first.

1. **A removed relative's purchases still count.** The need is 10 lb of masa. Beto buys 6 lb, and is removed. Ana claims 10 lb and gets 4, so the family is 6 lb short if his never arrives. The removal's reply doesn't mention it, and only `left_behind` in `/bring` does. This is the open question in NOTES.md.
2. **Correcting a conversion can leave the wrong person shopping.** The need is 600 g of onion, and the host types 15 g for a piece, meaning 150. Ana and then Beto each claim 300 g, and Ana buys 2 pieces. After the correction, Ana has bought her 300 g and is told to buy 270 g more, while Beto is trimmed to 30 g.
3. **Voiding a mistyped purchase doesn't bring back the claims.** Ana claims 10 lb, and Beto records 50 lb and voids it. Ana's claim stays at nothing, so any relative can wipe out everyone's claims. If Ana voids a purchase that had met her own claim, that claim is gone from `/bring` altogether.
4. **Joining the wrong names is for good.** Once the host declares lard the same as masa, even a new batch of 1 lb of lard and 4 lb of masa is listed as 5 lb of masa. The only ways out are a new name or a new gathering.
5. **"A pack" can mean two sizes at once.** Ana claims 2 packs of 4.4 lb, and the host changes the pack to 10 lb. She buys her two bags and records 2 packs. That's saved as 20 lb where she has 8.8, and Beto's claim is trimmed to nothing.
6. **A combined batch can need one piece too many.** It was seen once, as 87,501 pieces for an exact 87,500, after two combines in which another entry was near the largest amount. A search of 300,000 chains of 3 to 6 batches of family sizes, in a copy of the arithmetic, found none.
7. **One relative can use up the menu, and removing them doesn't help.** Beto plans 200 batches. The host removes him and cancels them all, and still gets 409 `over_quota` for a new batch.
8. **`extra_tamales` can overlook the same ingredient.** A batch of 12 takes 100 g of onion and 3 onions, with no conversion. With 100 g spare, `/surplus` offers 12 more tamales and `needs_conversion` false, though those would take 3 more onions too.

One more does no harm. If a purchase is saved, and a repeat of it is under way when its token is replaced or its buyer is removed, the repeat gets 409 `already_done`, where NOTES.md would suggest 401. The purchase is saved once.

## 2027-01-09, of 3c108b1

**No bug was found.** This review looked where the one above didn't, again over HTTP and on Postgres:

- **Doing as the list says.** In 800 random gatherings, relatives claimed just what `/unclaimed` showed, and then bought just what `/bring` showed, in a random order. Every claim was granted whole, nothing was left short, and nobody was trimmed on an ingredient that had no claim by the pack. 250 offers of `extra_tamales` were tried by resizing. Each fit, and one more tamal didn't.
- **Other upgrades.** Builds 5c0977e, 1ec8ba0 and 2321d85 each wrote 100 gatherings, and then three copies of this build started at once on each one's data. All opened and took more changes, and a purchase's key from before the upgrade wasn't recorded again. Every view of the last two builds' gatherings was unchanged, and no total of the first one's moved by more than 6 mg. No old build would start afterward.
- **Two copies at once.** For 60 s, ten writers planned, combined, joined names, set conversions and packs, claimed, bought, and added and removed relatives, while four read every view. None got a 5xx, or saw a line with too much claimed.
- **A failing database.** The same again, with its connections cut about 1,500 times in the middle of requests. The only 5xx was 503, and 817 purchases, retried on either copy, were each saved once.
- **Repeats and odd input.** Keys on claims, releases, combines, removals, new relatives and new gatherings, and a key after a refusal or a new pack. Misspelled and doubled fields, exponents, invisible characters, and names that grow when they're normalized. README.md's example works as written.
- **Other large shapes.** 10,000 lines that each have two conversions and a pack, a resize that trims part of each of 5,000 claims, a name with 9,998 synonyms joined to another, 100 relatives buying at once, and a small gathering among 20,000. The slowest single request took 1.6 s, and the 100 took 2.3 s in all.

### More gaps for the owner to decide

Each was seen, and breaks no rule in NOTES.md or a ticket, but could hurt a family. The likeliest to hurt come first.

9. **Recording a purchase for someone else trims the wrong person.** The need is 10 lb of masa, and Ana and then Beto each claim 5 lb. Ana brings hers, and the host records it. It counts as the host's, so Beto is trimmed to nothing and Ana is still told to buy 5 lb. Nobody can record a purchase in another's name.
10. **A mistyped resize wipes out claims, as a mistyped purchase does (gap 3).** Ana claims all 10 lb for a batch of 12. The host resizes it to 1, and straight back to 12. Ana is left with 13.3 oz, and the rest is unclaimed.
11. **A batch that's sent twice is planned twice.** Only a purchase has to have a key, so a retry of `POST /batches` without one made a need of 4 lb into 8 lb. Only the host can cancel the second.
12. **A milligram of rounding can call for a whole pack.** Two batches of 36 each take 1 kg of masa, and are resized to 12 and 24, so together they take just 1 kg. Each is rounded up, and the need is 1,000,001 mg. With a pack of 1 kg, `/unclaimed` offers 2 packs. Once one is bought, it offers another for "0.001 g", and grants it.
13. **Buying just the packs that you claimed can trim an older claim.** The need is 10 lb. Ana claims 5 lb, and Beto 2 packs of 4.4 lb. He buys those, and Ana is trimmed to 1.2 lb. NOTES.md says that buying more than your claims trims others, and doesn't mention this.
14. **Recording a bag by the weight that's shown ends a claim by the pack.** The need is 10 lb, and Ana claims 3 packs, each shown as "1.996 kg (4.4 lb)". She records one as 1.996 kg, which is 160 mg more than the pack. She's then told to buy 5.6 lb, where she had 2 packs left.
15. **Names that look alike are separate lines.** "masa harina" doesn't match itself with two spaces, a no-break space or an invisible character, and a straight apostrophe doesn't match a curly one. The host can join them, once she notices.

**Gap 6 does happen at family sizes,** though rarely: in 2 of 400,000 chains of 3 to 6 batches. Plan these five, and resize each as shown. Then have the first take in the others in order, with `tamales` of 140, 200, 250 and 280. They take exactly 4 onions, and the list needs 5.

| Planned for | Resized to | Masa | Onions |
|-|-|-|-|
| 55 | 90 | 2.5 kg | |
| 72 | 48 | 3.5 kg | |
| 55 | | 3.5 kg | 3 |
| 90 | 50 | 2.5 kg | |
| 65 | 30 | 4.5 kg | 2 |
