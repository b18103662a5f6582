# Reviews

## 2027-01-09, of e524e68

**No bug was found.** All of this was tried over HTTP, on the running program and Postgres:

- **The rules.** About 600 gatherings each took up to 70 random steps, with packs, conversions, synonyms, voids, removals, and amounts from a thousandth of a base unit to the limit. After each step, the needs, purchases and surpluses were compared with a separate model in exact fractions, and the claims with the rules in NOTES.md. The one difference was a rounding that NOTES.md describes (gap 6).
- **Strangers and odd input.** Another family's token, the admin's, a removed relative's, odd ids and numbers, accents typed both ways, emoji, and SQL in names.
- **Repeats.** A purchase's key again, with another body, from another relative, twice at once, and after a void, a new token or a removal.
- **Callers at once.** Fourteen claimed, bought, voided, read, resized and removed in one gathering for 50 s. None got a 5xx, or saw a line with too much claimed.
- **Restarts.** 800 purchases, retried through 52 kills of the server, were each saved once. 80 gatherings written by a7d3d0b, from before voids and packs, opened and took more changes, and no total moved by more than 12 mg.
- **The largest input.** 200 batches of 50 ingredients were combined into one, and one purchase trimmed 5,000 claims. The slowest request that was timed took 0.9 s.

### Gaps for the owner to decide

Each was seen, and follows NOTES.md or a ticket, but could hurt a family. The likeliest to hurt come first.

1. **A removed relative's purchases still count.** The need is 10 lb of masa. Beto buys 6 lb, and is removed. Ana claims 10 lb and gets 4, so the family is 6 lb short if his never arrives. The removal's reply doesn't mention it, and only `left_behind` in `/bring` does. This is the open question in NOTES.md.
2. **Correcting a conversion can leave the wrong person shopping.** The need is 600 g of onion, and the host types 15 g for a piece, meaning 150. Ana and then Beto each claim 300 g, and Ana buys 2 pieces. After the correction, Ana has bought her 300 g and is told to buy 270 g more, while Beto is trimmed to 30 g.
3. **Voiding a mistyped purchase doesn't bring back the claims.** Ana claims 10 lb, and Beto records 50 lb and voids it. Ana's claim stays at nothing, so any relative can wipe out everyone's claims. If Ana voids a purchase that had met her own claim, that claim is gone from `/bring` altogether.
4. **Joining the wrong names is for good.** Once the host declares lard the same as masa, even a new batch of 1 lb of lard and 4 lb of masa is listed as 5 lb of masa. The only ways out are a new name or a new gathering.
5. **"A pack" can mean two sizes at once.** Ana claims 2 packs of 4.4 lb, and the host changes the pack to 10 lb. She buys her two bags and records 2 packs. That's saved as 20 lb where she has 8.8, and Beto's claim is trimmed to nothing.
6. **A combined batch can need one piece too many.** It was seen once, as 87,501 pieces for an exact 87,500, after two combines in which another entry was near the largest amount. A search of 300,000 chains of 3 to 6 batches of family sizes, in a copy of the arithmetic, found none.
7. **One relative can use up the menu, and removing them doesn't help.** Beto plans 200 batches. The host removes him and cancels them all, and still gets 409 `over_quota` for a new batch.
8. **`extra_tamales` can overlook the same ingredient.** A batch of 12 takes 100 g of onion and 3 onions, with no conversion. With 100 g spare, `/surplus` offers 12 more tamales and `needs_conversion` false, though those would take 3 more onions too.

One more does no harm. If a purchase is saved, and a repeat of it is under way when its token is replaced or its buyer is removed, the repeat gets 409 `already_done`, where NOTES.md would suggest 401. The purchase is saved once.
