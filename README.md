# The Family Tamale List

This is an HTTP service that keeps one shopping list for a family that gathers to make tamales. Each household plans its batches, the service adds up their ingredients, and relatives claim amounts to buy. When the host cancels, resizes or combines batches, the service works the list out again and trims the newest claims that nobody has bought yet. Everyone can see what to bring, what nobody has claimed, and which batches could use what's spare.

It's written in Stet, and keeps its data in Postgres. NOTES.md has the finer rules, and AGENTS.md says how to work on the code.

## Try it

You need Stet, Postgres 14 or later, bash, openssl and curl 7.82 or later. Postgres has to be installed, but needn't be running. From the top of this project, build the server and start it on a new, empty database:

```bash
stet build
export ADMIN_TOKEN=$(openssl rand -hex 16)
DATA=$(mktemp -d) DATABASE_URL= kit/bin/with-database tmp/main 2> tmp/server.log &
curl -s --retry 30 --retry-delay 1 --retry-connrefused 127.0.0.1:8080/healthz; echo
```

In the same shell, start a gathering whose host is Abuela, and add Ana. Ana plans 48 pork tamales, claims the masa and buys the lard. Then Abuela halves the batch.

```bash
api() { curl -s "127.0.0.1:8080/gatherings$2" -H "Authorization: Bearer $1" "${@:3}"; echo; }
token() { sed 's/.*"token":"\([^"]*\)".*/\1/'; }

ABUELA=$(api $ADMIN_TOKEN "" --json '{"name": "Nochebuena", "host": "Abuela"}' | token)
ANA=$(api $ABUELA /1/relatives --json '{"name": "Ana"}' | token)

api $ANA /1/batches --json '{"household": "García", "filling": "pork", "tamales": 48, "recipe": [
  {"ingredient": "masa", "quantity": 4, "unit": "lb"},
  {"ingredient": "lard", "quantity": 16, "unit": "oz"},
  {"ingredient": "onion", "quantity": 3, "unit": "piece"}]}'
api $ANA /1/claims --json '{"ingredient": "masa", "quantity": 4, "unit": "lb"}'
api $ANA /1/purchases -H "Idempotency-Key: receipt-1" --json '{"ingredient": "lard", "quantity": 1, "unit": "lb"}'

api $ABUELA /1/batches/1/resize --json '{"tamales": 24}'
api $ANA /1/bring       # Ana's claim is now 2 lb of masa.
api $ANA /1/unclaimed   # Nobody has claimed 2 onions.
api $ANA /1/surplus     # The spare 8 oz of lard would make 24 more pork tamales.

kill $!                 # This stops the server and its database.
```

## What's proved, in short

Stet's prover has checked the calculations for every input on which they give an answer. A line is one ingredient's weight, volume or count on the list, and these are the main results:

- A line's need is the sum from its live batches, in whole base units.
- Weights, volumes and counts are added together only by that ingredient's conversion.
- A trim shrinks the newest claims first, and leaves purchases alone. Afterward no more is claimed than the list has left to buy, apart from the rest of a pack, and a line that was trimmed shows nothing unclaimed.
- A purchase goes only toward its own buyer's claims, and never for more than is unused of it.

Reading and saving the rows, building the replies, matching names, signing in and keeping families apart are only tested. The database also checks every commit, and refuses one that would erase a purchase or leave too much claimed. [The last section](#whats-proved-checked-and-tested-in-detail) has the detail.

## Running it for a family

Start `tmp/main` with these settings in its environment. It makes its own tables, and any number of copies can share the database.

| Setting | What it is |
|-|-|
| `DATABASE_URL` | A Postgres database that already exists, such as `postgres://localhost/tamales` |
| `ADMIN_TOKEN` | A secret of 16 bytes or more. Whoever has it can start gatherings |
| `HOST`, `PORT` | Where it listens, which is 127.0.0.1:8080 unless you set them |
| `HOSTS` | The public names that it answers to |

To upgrade, stop the old build first, since it may not be able to start again once the new one has changed the tables. If the old build rounded amounts more coarsely, the upgrade trims whatever that let relatives claim beyond the need, newest first.

## Routes

Every request has a token in its `Authorization: Bearer` header. The admin calls `POST /gatherings` with `name` and `host`, and gets the gathering's `id` and the host's `token`. The other routes are under `/gatherings/:id`, and the host counts as a relative too.

| Route | Who | Body | What it does |
|-|-|-|-|
| `GET` (the gathering itself) | relative | | Its name and its relatives |
| `POST /relatives` | host | `name` | Adds a relative, and returns their token |
| `DELETE /relatives/:id` | host | | Removes a relative, releases their claims and ends their token. It answers 204, or 409 for the host |
| `POST /relatives/:id/token` | host | | Replaces a relative's token |
| `POST /host-token` | admin | | Replaces the host's token |
| `POST /batches` | relative | `household`, `filling`, `tamales`, and `recipe`, a list of amounts | Plans a batch |
| `GET /batches` | relative | | The menu |
| `POST /batches/:id/cancel` | host | | Cancels it |
| `POST /batches/:id/resize` | host | `tamales` | Scales its recipe |
| `POST /batches/:id/combine` | host | `batch_id`, and optionally `filling` and `tamales` | Takes the other batch's recipe and tamales into this one |
| `POST /synonyms` | host | `name`, `same_as` | Declares two ingredient names the same, and lists them as `same_as` |
| `POST /conversions` | host | an amount, and `weighs`, with a `quantity` and a `unit` | Says what a count or a volume of that ingredient weighs |
| `POST /packs` | host | an amount | Says what a pack of that ingredient is, in place of any earlier one. A count has to be whole pieces |
| `GET /ingredients` | relative | | Their synonyms and conversions, and the `pack` of each that has one |
| `POST /claims` | relative | an amount | Claims it, or as much of it as is unclaimed. By the pack, that's the fewest packs that cover it |
| `DELETE /claims/:id` | its maker or the host | | Releases a claim |
| `POST /purchases` | relative | an amount, and optionally `relative_id` | Records it. A count has to be whole pieces. It needs an `Idempotency-Key` header |
| `POST /purchases/:id/void` | its buyer or the host | | Voids it for good, or answers 409 if it's void already. It stays in `/bring`, with `voided_by` |
| `GET /list` | relative | | Each line's need, and how much is bought, claimed, unclaimed or surplus |
| `GET /bring` | relative | | What each relative has bought, and still has to buy |
| `GET /unclaimed` | relative | | What nobody has claimed |
| `GET /surplus` | relative | | What's spare, and which batches could use it. One that takes the ingredient on another line has `needs_conversion` true, and no `extra_tamales` |

Recording or voiding a purchase, and each of the host's changes to batches or ingredients, replies with the claims that it `trimmed`. An error is JSON, with an `error` and often a `code`.

### Amounts

An amount is an `ingredient`, a `quantity` with up to three decimal places, and a `unit`: `mg`, `g`, `kg`, `oz`, `lb`, `ul`, `ml`, `l`, `tsp`, `tbsp`, `fl_oz`, `cup`, `pint`, `quart`, `gallon`, `piece` or `dozen`. Replies give amounts in whole base units, which are `mg`, `ul` (microliters) and `piece`. The parts of a line may each be rounded up or down, so that they add up to its totals.

### Ingredient names

Ingredient names match whatever their case and the spaces around them. Any run of spaces of any kind matches one space, a curly apostrophe (U+2018, U+2019) matches a straight one, and U+00AD, U+200B, U+2060 and U+FEFF are ignored. A name with nothing else gets 400. Accents matter, and the first spelling is shown. Ingredients that an older build saved apart stay so until the host joins them: a name finds the one that differs from it only in case and the spaces around it, or else the oldest that matches.

### Packs

A claim or a purchase may also have the unit `pack`, with a whole `quantity`. It gets 422 if the host hasn't said what that ingredient's pack is. A claim by the pack is cut only by whole packs, so it may pass the need by part of one, which counts as claimed and not as surplus. For such a claim, `/bring` and the reply to claiming add `packs`, how many are left, and `pack`, their size, with an `amount`, a `unit` and a `text`. On the line that an ingredient's pack goes on, `/unclaimed` adds that `pack`, and the fewest `packs` that cover what's unclaimed.

A claim keeps the pack that it was made with, so "a pack" could mean two sizes. A purchase in `pack` therefore gets 409 `pack_changed` while `/bring` shows its buyer one or more packs of that ingredient whose amount or unit isn't the present pack's. The buyer has to give the amount itself, such as 8.8 lb.

### Whose purchase it is

A purchase with a `relative_id` is that relative's in every way, as if they had recorded it. The host may name anyone, and gets 404 for an id that's unknown, removed or in another gathering. Any other relative gets 403 for any id but their own.

A removed relative's batches and purchases stay, and the host can void any purchase that won't arrive. If there are such purchases, `/bring` adds `left_behind`, which lists each as `bought` would, with its buyer's `relative_id`.

## What to watch out for

### Mistakes that can't be taken back

- **Voiding a mistyped purchase doesn't bring back the claims that it trimmed.** If Ana has claimed 10 lb, and Beto records 50 lb and voids it, Ana's claim stays at nothing until she claims again. So any relative can wipe out everyone's claims. A claim that its maker's own purchase had met doesn't come back to `/bring` either.
- **Nor does undoing a mistyped resize.** If Ana has claimed all 10 lb for a batch of 12, and the host resizes it to 1 and straight back, Ana is left with 13.3 oz, and the rest is unclaimed.
- **Correcting a conversion can leave the wrong person shopping.** Say that Ana and then Beto each claim 300 g of the 600 g of onion, and Ana buys 2 onions while the host has a piece at 15 g. When that's corrected to 150 g, Ana is still told to buy 270 g, and Beto is trimmed to 30 g.
- **Joining two names is for good.** Once lard is declared the same as masa, even a new batch's lard is listed as masa. The only ways out are another name or a new gathering.
- **A batch that's sent twice is planned twice,** unless both requests have the same `Idempotency-Key`. Only the host can cancel the second.

### Relatives

- **A removed relative's purchases still count.** If they never arrive, the family is short by that much. The reply to a removal doesn't mention them, so the host should look at `left_behind` in `/bring`, and void those that won't come.
- **One relative can use up the menu.** A gathering holds 200 batches, counting canceled and combined ones. So removing that relative and canceling their batches doesn't make room, and a new batch still gets 409 `over_quota`. NOTES.md has the other quotas.

### Packs and pieces

- **Buying just the packs that you claimed can trim an older claim.** If 10 lb is needed, Ana claims 5 lb, and Beto claims and buys 2 packs of 4.4 lb, then Ana is trimmed to 1.2 lb.
- **Recording a pack by the weight that's shown can end a claim by the pack,** because that weight is rounded up. If 10 lb is needed, and Ana claims 3 packs of 4.4 lb and records one as 1.996 kg, she's told to buy 5.6 lb more, and not 2 packs. Record it as 1 `pack` instead.
- **A combined batch can need one piece too many.** It's rare, and takes several batches that were resized to odd sizes, or an amount near the limit. Five batches that take exactly 4 onions between them have been seen to need 5.

## What's proved, checked and tested, in detail

`stet prove --thorough` checks the proofs, and `stet test --thorough --scripts` runs the tests.

### Proved

These are proved of the calculations, whenever they give an answer. That the handlers give them the right rows, and save and show their results, is only tested.

- **Needs.** A line's need is the sum from its live batches. It has a share for each of their entries.
  - Pieces are rounded up in each entry, and so are the entries of a batch that isn't scaled.
  - An ingredient's scaled weights are each taken to the next billionth of a base unit, added, and rounded up once. So are its scaled volumes, before any conversion. That total overlooks less than a thousandth of a base unit, and never has a whole one too many.
  - Each share is its entry, rounded up or down to a whole base unit, and they add up to the need.
- **Kinds.** Pieces or a volume are added to a weight only by that ingredient's conversion, with nothing rounded. Without a conversion, they stay on a line of their own.
- **Rounding.** Converted amounts are added exactly, and then three totals are rounded up: the need, what's bought, and what's bought or claimed. The amounts in `/list` add up to those totals, and each is less than a base unit from exact. But each share, claim and purchase is a whole number of base units before that, so splitting can still matter: half an onion in each of two batches is two onions.
- **Lines.** No line is listed twice, and none is left out that has something needed, bought or claimed. Each purchase and claim stays on its line, with its id, its owner and its place in the order, whatever becomes of the batches. A voided purchase is on no line, and can't make one too large. What's unclaimed or surplus is just what the need, the purchases and the claims leave.
- **Trimming.**
  - No claim grows or changes hands, and purchases are left alone.
  - No claim shrinks while a newer one has anything left.
  - A claim keeps something only if the purchases and the older claims fall short of the need. Together with those, it comes to no more than the need that's shown. If it's by the pack, it may pass the need by less than one pack.
  - A line that's been trimmed shows nothing unclaimed. It isn't short by even a fraction of a milligram, unless a claim by the pack was cut.
- **What a trim saves.** Only the claims that changed are picked to be saved, and all of those are. Each is given exactly its trimmed amount, unless that's to be shown as nothing. It goes back into the pieces or the volume that was claimed if it's a whole number of those, and no more than was asked for. This relies on claims being read in order of age.
- **Claiming.** A new claim that isn't by the pack gets all that it asks for, if something is unclaimed and it fits the need that's shown. Otherwise it gets exactly what's unclaimed.
- **Packs.**
  - A number of packs is read as just their contents, and is refused only if those pass the limit on an amount.
  - A claim is trimmed by the pack only while it has a whole number of the packs that it was made with, in the same kind of unit. Otherwise it's an ordinary claim.
  - When it's made or trimmed, it keeps all of its packs or the fewest that cover the line, whichever is less.
  - A relative is found to have another pack to bring just if one of their claims has one or more whole packs left, of another amount or kind of unit. Refusing their purchase then is only tested.
  - The packs that are offered for what's unclaimed are the fewest that cover it.
  - A fraction of a milligram that the list doesn't show counts as covered, unless the pack itself is under a milligram. That a trim makes this exception is only tested.
- **Buying.** A purchase by count is read as just the pieces that were stated, and refused if those aren't whole.
- **Putting purchases toward claims.** Whatever comes off a relative's claims comes off the unused part of their own purchases on that line, and never off a voided one. Their oldest claim goes first, and a claim that's newer than all of those purchases is left alone. Afterward, no purchase has an unused part while a claim that its buyer made before it has anything left.
- **Combining.**
  - The new batch has the size that the host gave, or else makes as many tamales as both did.
  - At the size of both, it takes what the two recipes took of each ingredient and kind, added before rounding and then rounded up once. So two half onions, which were listed as two onions, become one.
  - It's exact at other sizes too, if three numbers multiply to 10^8 or less: the size of both, and the size that each recipe was written for. A recipe for that many also has to pass no limit. Past that, as can happen when a third batch is taken in, it isn't always exact.
  - The new recipe counts as scaled just if one of the two batches did.
- **Joining names.** An ingredient has every recipe entry, claim and purchase that's under any of its names, in order, and no others. Two names' conversions can be joined unless they disagree. The result has the conversions of both and no others, and each gives the weight that it did.
- **Limits.** Working out the lines or a combined recipe is refused only for an amount or a size that's past its limit.
- **The host.** A route that asks for the host lets in only a relative whose saved role is host.

### Checked by the compiler

A relative's handler gets a table's rows only from src/access.stet, and only for the caller's gathering. Those functions give batches, recipes, ingredients and conversions to write only to the host, and let other relatives add a new batch or ingredient. No handler's statement can change a claim's id, maker, ingredient or pack.

### Checked at run time

The database keeps the rules in src/database.stet and the checks in src/tables.sql. It refuses any commit, from any route or program, that would:
- leave a line with more claimed than is still to be bought, unless the newest claim that has anything left is for whole packs, and passes the need by less than one. So a route that forgot to trim would fail with 500, and save nothing.
- delete a purchase, or change who bought how much of what
- change a purchase that's void, or give one back any part that has gone toward a claim
- make a claim larger in the same kind of unit
- update a batch that's been canceled or combined
- leave a removed relative with a token, add a claim for one or remove one who still has a claim, bring one back, or remove the host
- make a synonym of a synonym, or leave a conversion or a pack on one

That a line's claims are in order of age is checked on every trim.

### Only tested

Every statement that reads or writes rows is only tested, and so is every handler that passes those to the calculations and builds a reply. That includes these jobs:

- **Saving a trim.** What's saved is trimmed newest first, and by no more than it has to be. A claim is rounded the right way for `/bring`, or shown as nothing.
- **Putting purchases toward claims.** The server knows which claims came before a purchase, and uses the oldest purchase first. It does so when lines join, and before it trims them.
- **Packs.** Joined names have the right pack, and a pack is offered on the right line. Changing one changes no claim or purchase.
- **Combining.** A combined batch is saved with its new recipe, and with whether that's scaled. How close it comes at other sizes, when it has no room to be exact, is only tested too.
- **Words and units.** This covers the table of units, the matching of names and the wording of amounts.
- **Surplus.** The right batches are suggested, each with the right number of extra tamales.
- **Access.** Signing in works, a replaced token ends, and families are kept apart. Only the right people release a claim, void a purchase or record one for someone else.
- **Removal.** A removed relative's write that's under way is refused. A removal changes no need, no purchase and nobody else's claim.
- **Upgrades.** What older builds saved still opens, with their claims trimmed to today's need.

The tests check those in several ways:

- They take generated steps of every kind on both the server and a plain model. After each, they compare `/list`, `/bring`, `/unclaimed`, `/surplus`, the ingredients' packs and the reply's trims.
- They split just what's needed among batches, claims and purchases in generated ways, and check that nothing is trimmed, short or spare.
- They type a name in generated ways on every route, record the packs that `/bring` shows after generated changes, and take each offer of extra tamales.
- They race relatives against each other and the host, and replace a token or remove its relative in the middle of each kind of write. They retry a purchase through crashes, and time one family's request while another's crowd the server.
- They try to break each of the database's rules.
- They try each route as another family, and check that no reply to that family depends on what's on our list, apart from how many rows it has (see NOTES.md).
- A script fills a gathering to every quota on the built program, and checks that its requests take no more than several times as long as reading the list.
