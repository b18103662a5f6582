# The Family Tamale List

An HTTP service on Postgres that keeps one shopping list for a family's batches of tamales. Households plan batches, and relatives claim amounts to buy. When the host changes the menu, the list is recalculated and the newest unbought claims are trimmed. NOTES.md has the detailed rules and the open questions.

## Running it

Build it with `stet build`, and start it on a database, where it makes its own tables:

    export ADMIN_TOKEN=$(openssl rand -hex 16)
    DATABASE_URL=postgres://localhost/tamales tmp/main

It listens on 127.0.0.1:8080, unless `HOST` and `PORT` say otherwise. `HOSTS` lists the public names that it answers to. Then, with the same `ADMIN_TOKEN`:

    api() { curl -s "127.0.0.1:8080/gatherings$2" -H "Authorization: Bearer $1" "${@:3}"; echo; }
    token() { sed 's/.*"token":"\([^"]*\)".*/\1/'; }

    ABUELA=$(api $ADMIN_TOKEN "" --json '{"name": "Nochebuena", "host": "Abuela"}' | token)
    ANA=$(api $ABUELA /1/relatives --json '{"name": "Ana"}' | token)

    api $ANA /1/batches --json '{"household": "García", "filling": "pork", "tamales": 48, "recipe": [
      {"ingredient": "masa", "quantity": 4, "unit": "lb"},
      {"ingredient": "lard", "quantity": 16, "unit": "oz"},
      {"ingredient": "onion", "quantity": 3, "unit": "piece"}]}'
    api $ANA /1/claims --json '{"ingredient": "masa", "quantity": 4, "unit": "lb"}'
    api $ANA /1/purchases -H "Idempotency-Key: receipt-1" --json '{"ingredient": "lard", "quantity": 1, "unit": "lb"}'

    api $ABUELA /1/batches/1/resize --json '{"tamales": 24}'
    api $ANA /1/bring       # Ana's claim is now 2 lb of masa.
    api $ANA /1/unclaimed   # Nobody has claimed 2 onions.
    api $ANA /1/surplus     # The spare 8 oz of lard would make 24 more pork tamales.

## Routes

The admin calls `POST /gatherings` with `name` and `host`, and gets the gathering's `id` and the host's `token`. The other routes are under `/gatherings/:id`.

| Route | Who | Body | What it does |
|-|-|-|-|
| `GET` (the gathering itself) | relative | | Its name and its relatives |
| `POST /relatives` | host | `name` | Adds a relative, and returns their token |
| `POST /relatives/:id/token` | host | | Replaces a relative's token |
| `POST /host-token` | admin | | Replaces the host's token |
| `POST /batches` | relative | `household`, `filling`, `tamales`, and `recipe`, a list of amounts | Plans a batch |
| `GET /batches` | relative | | The menu |
| `POST /batches/:id/cancel` | host | | Cancels it |
| `POST /batches/:id/resize` | host | `tamales` | Scales its recipe |
| `POST /batches/:id/combine` | host | `batch_id`, and optionally `filling` and `tamales` | Takes the other batch's recipe and tamales into this one |
| `POST /synonyms` | host | `name`, `same_as` | Declares two ingredient names the same, and lists them as `same_as` |
| `POST /conversions` | host | an amount, and `weighs`, with a `quantity` and a `unit` | Says what a count or a volume of that ingredient weighs |
| `GET /ingredients` | relative | | Their synonyms and conversions |
| `POST /claims` | relative | an amount | Claims it, or as much of it as is unclaimed |
| `DELETE /claims/:id` | its maker or the host | | Releases a claim |
| `POST /purchases` | relative | an amount | Records it for good. It needs an `Idempotency-Key` header |
| `GET /list` | relative | | Each line's need, and how much is bought, claimed, unclaimed or surplus |
| `GET /bring` | relative | | What each relative has bought, and still has to buy |
| `GET /unclaimed` | relative | | What nobody has claimed |
| `GET /surplus` | relative | | What's spare, and which batches could use it |

An amount is an `ingredient`, a `quantity` with up to three decimal places, and a `unit`: `mg`, `g`, `kg`, `oz`, `lb`, `ul`, `ml`, `l`, `tsp`, `tbsp`, `fl_oz`, `cup`, `pint`, `quart`, `gallon`, `piece` or `dozen`. Replies give amounts in whole base units, which are `mg`, `ul` (microliters) and `piece`. A purchase, and each of the host's changes to batches or ingredients, replies with the claims that it `trimmed`. An error is JSON, with an `error` and often a `code`.

## What's proved, and what isn't

These are proved of the calculations, for every input that they accept:
- A line's need is the sum from its live batches. Each recipe entry is scaled and rounded up to a whole base unit, so it's never short.
- A count or a volume adds to a line of weights only by that ingredient's conversion, and otherwise stays on its own line.
- Every purchase counts on its line, whatever has become of the batches, and trimming leaves purchases alone.
- After trimming, a line's claims add up to what they did before or to what's still to be bought, whichever is less. None grows or changes hands, and none shrinks while a newer one has anything left.
- A new claim gets what it asks for, or all that's unclaimed if that's less.
- A purchase takes its own amount off the claims that it goes toward, or all of them if they're less.

The database refuses to update or delete a purchase. That claims are in order of age is checked on every trim.

The rest is only tested: loading and saving rows, that each change ends with a trim, the table of units, joining names, combining batches, the unclaimed and surplus amounts and their suggestions, who may do what, and that only amounts past the limits are refused as too large. The tests compare the server with a plain model over generated steps, race relatives against each other, retry a purchase through crashes, and try each route as another family. A script fills a gathering to every quota on the built program.
