# The Family Tamale List

An HTTP service on Postgres that keeps one shopping list for a family's batches of tamales. Households plan batches, and relatives claim amounts to buy. When the host changes the menu, the list is recalculated and the newest unbought claims are trimmed. NOTES.md has the detailed rules.

## Running it

Build it with `stet build`, and start it on a database, where it makes its own tables:

    export ADMIN_TOKEN=$(openssl rand -hex 16)
    DATABASE_URL=postgres://localhost/tamales tmp/main

It listens on 127.0.0.1:8080, unless `HOST` and `PORT` say otherwise. `HOSTS` lists the public names that it answers to. Then, with the same `ADMIN_TOKEN`:

    api() { curl -s "127.0.0.1:8080/gatherings$2" -H "Authorization: Bearer $1" "${@:3}"; echo; }
    token() { sed 's/.*"token":"\([^"]*\)".*/\1/'; }

    ABUELA=$(api $ADMIN_TOKEN "" --json '{"name": "Nochebuena", "host": "Abuela"}' | token)
    ANA=$(api $ABUELA /1/relatives --json '{"name": "Ana"}' | token)

    api $ANA /1/batches --json '{"household": "García", "filling": "pork", "tamales": 48, "recipe": [
      {"ingredient": "masa", "quantity": 4, "unit": "lb"},
      {"ingredient": "lard", "quantity": 16, "unit": "oz"},
      {"ingredient": "onion", "quantity": 3, "unit": "piece"}]}'
    api $ANA /1/claims --json '{"ingredient": "masa", "quantity": 4, "unit": "lb"}'
    api $ANA /1/purchases -H "Idempotency-Key: receipt-1" --json '{"ingredient": "lard", "quantity": 1, "unit": "lb"}'

    api $ABUELA /1/batches/1/resize --json '{"tamales": 24}'
    api $ANA /1/bring       # Ana's claim is now 2 lb of masa.
    api $ANA /1/unclaimed   # Nobody has claimed 2 onions.
    api $ANA /1/surplus     # The spare 8 oz of lard would make 24 more pork tamales.

To upgrade from a build that rounds each scaled recipe entry by itself, stop it first. It can't start again afterward. The migrations trim whatever its rounding let relatives claim beyond the need, newest first.

## Routes

The admin calls `POST /gatherings` with `name` and `host`, and gets the gathering's `id` and the host's `token`. The other routes are under `/gatherings/:id`.

| Route | Who | Body | What it does |
|-|-|-|-|
| `GET` (the gathering itself) | relative | | Its name and its relatives |
| `POST /relatives` | host | `name` | Adds a relative, and returns their token |
| `DELETE /relatives/:id` | host | | Removes a relative, releases their claims and ends their token. It answers 204, or 409 for the host |
| `POST /relatives/:id/token` | host | | Replaces a relative's token |
| `POST /host-token` | admin | | Replaces the host's token |
| `POST /batches` | relative | `household`, `filling`, `tamales`, and `recipe`, a list of amounts | Plans a batch |
| `GET /batches` | relative | | The menu |
| `POST /batches/:id/cancel` | host | | Cancels it |
| `POST /batches/:id/resize` | host | `tamales` | Scales its recipe |
| `POST /batches/:id/combine` | host | `batch_id`, and optionally `filling` and `tamales` | Takes the other batch's recipe and tamales into this one |
| `POST /synonyms` | host | `name`, `same_as` | Declares two ingredient names the same, and lists them as `same_as` |
| `POST /conversions` | host | an amount, and `weighs`, with a `quantity` and a `unit` | Says what a count or a volume of that ingredient weighs |
| `POST /packs` | host | an amount | Says what a pack of that ingredient is, in place of any earlier one. A count has to be whole pieces |
| `GET /ingredients` | relative | | Their synonyms and conversions, and the `pack` of each that has one |
| `POST /claims` | relative | an amount | Claims it, or as much of it as is unclaimed. By the pack, that's the fewest packs that cover it |
| `DELETE /claims/:id` | its maker or the host | | Releases a claim |
| `POST /purchases` | relative | an amount, and optionally `relative_id` | Records it. A count has to be whole pieces. It needs an `Idempotency-Key` header |
| `POST /purchases/:id/void` | its buyer or the host | | Voids it for good, or answers 409 if it's void already. It stays in `/bring`, with `voided_by` |
| `GET /list` | relative | | Each line's need, and how much is bought, claimed, unclaimed or surplus |
| `GET /bring` | relative | | What each relative has bought, and still has to buy |
| `GET /unclaimed` | relative | | What nobody has claimed |
| `GET /surplus` | relative | | What's spare, and which batches could use it. One that takes the ingredient on another line has `needs_conversion` true, and no `extra_tamales` |

An amount is an `ingredient`, a `quantity` with up to three decimal places, and a `unit`: `mg`, `g`, `kg`, `oz`, `lb`, `ul`, `ml`, `l`, `tsp`, `tbsp`, `fl_oz`, `cup`, `pint`, `quart`, `gallon`, `piece` or `dozen`. Replies give amounts in whole base units, which are `mg`, `ul` (microliters) and `piece`. A scaled share may be rounded up or down to a base unit, and a converted share, claim or purchase to a milligram, so that they add up. Recording or voiding a purchase, and each of the host's changes to batches or ingredients, replies with the claims that it `trimmed`. An error is JSON, with an `error` and often a `code`.

Ingredient names match whatever their case and the spaces around them. Any run of spaces of any kind matches one space, a curly apostrophe (U+2018, U+2019) matches a straight one, and U+00AD, U+200B, U+2060 and U+FEFF are ignored. A name with nothing else gets 400. Accents matter, and the first spelling is shown. Ingredients that an older build saved apart stay so until the host joins them: a name finds the one that differs from it only in case and the spaces around it, or else the oldest that matches.

A claim or a purchase may also have the unit `pack`, with a whole `quantity`. It gets 422 if the host hasn't said what that ingredient's pack is. A claim by the pack is cut only by whole packs, so it may pass the need by part of one, which counts as claimed and not as surplus. For such a claim, `/bring` and the reply to claiming add `packs`, how many are left, and `pack`, their size, with an `amount`, a `unit` and a `text`. On the line that an ingredient's pack goes on, `/unclaimed` adds that `pack`, and the fewest `packs` that cover what's unclaimed.

A claim keeps the pack that it was made with, so "a pack" could mean two sizes. A purchase in `pack` therefore gets 409 `pack_changed` while `/bring` shows its buyer one or more packs of that ingredient whose amount or unit isn't the present pack's. The buyer has to give the amount itself, such as 8.8 lb.

A purchase with a `relative_id` is that relative's in every way, as if they had recorded it. The host may name anyone, and gets 404 for an id that's unknown, removed or in another gathering. Any other relative gets 403 for any id but their own.

A removed relative's batches and purchases stay, and the host can void any purchase that won't arrive. If there are such purchases, `/bring` adds `left_behind`, which lists each as `bought` would, with its buyer's `relative_id`.

## What's proved, and what isn't

### Proved

These are proved of the calculations, whenever they give an answer. Reading the rows, saving the results and building the replies are only tested. A line is one ingredient's weight, volume or count on the list.

- **Needs.** A line's need is the sum from its live batches. It has a share for each of their entries.
  - Pieces are rounded up in each entry, and so are the entries of a batch that isn't scaled.
  - An ingredient's scaled weights are each taken to the next billionth of a base unit, added, and rounded up once. So are its scaled volumes, before any conversion. That total overlooks less than a thousandth of a base unit, and never has a whole one too many.
  - Each share is its entry, rounded up or down to a whole base unit, and they add up to the need.
- **Kinds.** Pieces or a volume are added to a weight only by that ingredient's conversion, with nothing rounded. Without a conversion, they stay on a line of their own.
- **Rounding.** Converted amounts are added exactly, and then three totals are rounded up: the need, what's bought, and what's bought or claimed. The amounts in `/list` add up to those totals, and each is less than a base unit from exact. But each share, claim and purchase is a whole number of base units before that, so splitting can still matter: half an onion in each of two batches is two onions.
- **Lines.** No line is listed twice, and none is left out that has something needed, bought or claimed. Each purchase and claim stays on its line, with its id, its owner and its place in the order, whatever becomes of the batches. A voided purchase is on no line, and can't make one too large. What's unclaimed or surplus is just what the need, the purchases and the claims leave.
- **Trimming.**
  - No claim grows or changes hands, and purchases are left alone.
  - No claim shrinks while a newer one has anything left.
  - A claim keeps something only if the purchases and the older claims fall short of the need. Together with those, it comes to no more than the need that's shown. If it's by the pack, it may pass the need by less than one pack.
  - A line that's been trimmed shows nothing unclaimed. It isn't short by even a fraction of a milligram, unless a claim by the pack was cut.
- **What a trim saves.** Only the claims that changed are picked to be saved, and all of those are. Each is given exactly its trimmed amount, unless that's to be shown as nothing. It goes back into the pieces or the volume that was claimed if it's a whole number of those, and no more than was asked for. This relies on claims being read in order of age.
- **Claiming.** A new claim that isn't by the pack gets all that it asks for, if something is unclaimed and it fits the need that's shown. Otherwise it gets exactly what's unclaimed.
- **Packs.**
  - A number of packs is read as just their contents, and is refused only if those pass the limit on an amount.
  - A claim is trimmed by the pack only while it has a whole number of the packs that it was made with, in the same kind of unit. Otherwise it's an ordinary claim.
  - When it's made or trimmed, it keeps all of its packs or the fewest that cover the line, whichever is less.
  - A relative is found to have another pack to bring just if one of their claims has one or more whole packs left, of another amount or kind of unit. Refusing their purchase then is only tested.
  - The packs that are offered for what's unclaimed are the fewest that cover it.
  - A fraction of a milligram that the list doesn't show counts as covered, unless the pack itself is under a milligram.
- **Buying.** A purchase by count is read as just the pieces that were stated, and refused if those aren't whole.
- **Putting purchases toward claims.** Whatever comes off a relative's claims comes off the unused part of their own purchases on that line, and never off a voided one. Their oldest claim goes first, and a claim that's newer than all of those purchases is left alone. Afterward, no purchase has an unused part while a claim that its buyer made before it has anything left.
- **Combining.**
  - The new batch has the size that the host gave, or else makes as many tamales as both did.
  - At the size of both, it takes what the two recipes took of each ingredient and kind, added before rounding and then rounded up once. So two half onions, which were listed as two onions, become one.
  - It's exact at other sizes too, if three numbers multiply to 10^8 or less: the size of both, and the size that each recipe was written for. A recipe for that many also has to pass no limit.
  - Past that, as can happen when a third batch is taken in, it's only tested, and it isn't always exact. The batch may then take a piece too many (see NOTES.md).
- **Joining names.** An ingredient has every recipe entry, claim and purchase that's under any of its names, in order, and no others. Joining is refused when the two names' conversions disagree, and only then. The joined ingredient has the conversions of both and no others, and each gives the weight that it did.
- **Limits.** Working out the lines or a combined recipe is refused only for an amount or a size that's past its limit.
- **The host.** A route that asks for the host lets in only a relative whose saved role is host.

### Checked by the compiler

A relative's handler gets a table's rows only from src/access.stet, and only for the caller's gathering. Those functions give batches, recipes, ingredients and conversions to write only to the host, and let other relatives add a new batch or ingredient. No statement can change a claim's id, maker, ingredient or pack.

### Checked at run time

The database refuses any commit, from any route or program, that would:
- leave a line with more claimed than is still to be bought, unless the newest claim that has anything left is for whole packs, and passes the need by less than one. So a route that forgot to trim would fail with 500, and save nothing.
- delete a purchase, or change who bought how much of what
- change a purchase that's void, or give one back any part that has gone toward a claim
- make a claim larger in the same kind of unit
- update a batch that's been canceled or combined
- leave a removed relative with a token, add a claim for one or remove one who still has a claim, bring one back, or remove the host
- make a synonym of a synonym, or leave a conversion or a pack on one

That a line's claims are in order of age is checked on every trim.

### Only tested

The statements that read and write rows, and the handlers that pass those to the calculations and build the replies, are only tested. That includes which claims came before a purchase, that lines are credited when they join and before they're trimmed, and that what's saved is trimmed newest first and no more than it has to be. So are crediting the oldest purchase first, which way a claim is rounded for `/bring` and when it's shown as nothing, the migrations of older claims, whether a combined batch counts as scaled, which pack joined names have, which line a pack is offered on, that changing a pack changes no claim or purchase, the table of units, matching names, the wording of amounts, the suggestions for a surplus, signing in, ending a replaced token, refusing a removed relative's write that's under way, that a removal changes no need, purchase or other relative's claim, who may release a claim, void a purchase or record one for someone else, and keeping families apart.

The tests compare `/list`, `/bring`, `/unclaimed`, `/surplus`, the ingredients' packs and each reply's trims with a plain model, over generated steps that use weights, volumes, counts, fractions, conversions, packs, purchases for others, voids and removals. They split just what's needed among batches, claims and purchases in generated ways, and among resized and combined batches, and check that nothing is trimmed, short or spare. They type a name in generated ways on every route, record the packs that `/bring` shows after generated changes, and take each offer of extra tamales. They race relatives against each other and the host, replace a token or remove its relative in the middle of each kind of write, time one family's request while another's crowd the server, retry a purchase through crashes, and try to break each of the database's rules. They try each route as another family, and check that no reply to that family depends on what's on our list, apart from how many rows it has (see NOTES.md). A script fills a gathering to every quota on the built program, and checks that its requests take no more than several times as long as reading the list.
