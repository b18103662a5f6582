-- Today's tables, for reading. The server never runs this, since migrations.stet builds them, and a
-- test checks that the two agree. database.stet has the rules that span rows, and units.stet says
-- what the amounts are in. The server library has tables of its own too.

create table gathering (id bigserial primary key, name text not null);

-- A removed relative keeps their row, since their purchases refer to it.
create table relative (
  id bigserial primary key,
  gathering_id bigint not null references gathering,
  name text not null,
  role text not null check (role in ('host', 'relative')),
  token_hash bytea unique,
  is_removed boolean not null default false,
  check (is_removed = (token_hash is null)),
  check (not is_removed or role <> 'host'),
  unique (gathering_id, id));
create unique index relative_gathering_id_name_key on relative (gathering_id, name)
  where not is_removed;

-- One name of an ingredient. `key` is the name without its case or the spaces around it. A synonym
-- has its main name in `same_as`, and the main name has the pack and the conversions.
create table ingredient (
  id bigserial primary key,
  gathering_id bigint not null references gathering,
  key text not null,
  name text not null,
  same_as bigint check (same_as <> id),
  pack_kind text check (pack_kind in ('weight', 'volume', 'count')),
  pack_amount bigint check (pack_amount > 0),
  check ((pack_kind is null) = (pack_amount is null)),
  check (same_as is null or pack_kind is null),
  unique (gathering_id, id),
  unique (gathering_id, key),
  foreign key (gathering_id, same_as) references ingredient (gathering_id, id));
create index ingredient_by_same_as on ingredient (same_as);

-- `measured` thousandths of a piece or a microliter weigh `weight` thousandths of a milligram.
create table conversion (
  gathering_id bigint not null,
  ingredient_id bigint not null,
  kind text not null check (kind in ('volume', 'count')),
  measured bigint not null check (measured > 0),
  weight bigint not null check (weight > 0),
  primary key (gathering_id, ingredient_id, kind),
  foreign key (gathering_id, ingredient_id) references ingredient (gathering_id, id));

-- It makes `tamales`, and its entries are written for `recipe_tamales`.
create table batch (
  id bigserial primary key,
  gathering_id bigint not null references gathering,
  household text not null,
  filling text not null,
  status text not null check (status in ('live', 'canceled', 'combined')),
  tamales bigint not null check (tamales > 0),
  recipe_tamales bigint not null check (recipe_tamales > 0),
  is_recipe_scaled boolean not null default false,
  unique (gathering_id, id));

create table recipe_entry (
  id bigserial primary key,
  gathering_id bigint not null,
  batch_id bigint not null,
  ingredient_id bigint not null,
  kind text not null,
  thousandths bigint not null check (thousandths > 0),
  foreign key (gathering_id, batch_id) references batch (gathering_id, id),
  foreign key (gathering_id, ingredient_id) references ingredient (gathering_id, id));
create index recipe_entry_by_batch on recipe_entry (gathering_id, batch_id);

-- What the API calls a claim. Its maker is told to buy `amount` base units of `kind`, and adding
-- `numerator / denominator` makes that exact. One that was made by the pack has the pack's size.
create table promise (
  id bigserial primary key,
  gathering_id bigint not null,
  relative_id bigint not null,
  ingredient_id bigint not null,
  asked_kind text not null,
  asked_amount bigint not null check (asked_amount > 0),
  pack_amount bigint check (pack_amount > 0 and mod(asked_amount, pack_amount) = 0),
  kind text not null,
  amount bigint not null check (amount >= 0),
  numerator numeric not null default 0,
  denominator numeric not null default 1,
  is_trimmed boolean not null,
  check (abs(numerator) < denominator and (amount > 0 or numerator = 0)),
  foreign key (gathering_id, relative_id) references relative (gathering_id, id),
  foreign key (gathering_id, ingredient_id) references ingredient (gathering_id, id));
create index promise_by_id on promise (gathering_id, id);

-- `unspent_numerator / unspent_denominator` of its base units haven't gone toward a promise. They
-- may go toward its buyer's, up to the id `last_promise_id`.
create table purchase (
  id bigserial primary key,
  gathering_id bigint not null,
  relative_id bigint not null,
  ingredient_id bigint not null,
  kind text not null,
  amount bigint not null check (amount > 0),
  voided_by bigint,
  last_promise_id bigint not null default 0,
  unspent_numerator numeric not null default 0 check (unspent_numerator >= 0),
  unspent_denominator numeric not null default 1 check (unspent_denominator > 0),
  foreign key (gathering_id, relative_id) references relative (gathering_id, id),
  foreign key (gathering_id, ingredient_id) references ingredient (gathering_id, id),
  foreign key (gathering_id, voided_by) references relative (gathering_id, id));
create index purchase_by_id on purchase (gathering_id, id);
