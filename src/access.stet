// Who is calling, and which rows they may reach. A statement takes each table from one of these
// functions, and the library adds the gathering's condition, so a handler can't forget it. Only a
// Host gets rows of the menu to write. Other relatives add to it through the functions here.

import error
import json { Json }
import keys
import sql { Row }
import server/auth
import server/db { Tx }
import server/http { SignedIn, Staff }
import server/owned
import server/row
import server/tables
import server/verbs
import ./recipes { Entry, Tamales }

// ## Callers

// The library's role for whoever runs the service. They start gatherings, and belong to none.
pub const admin_role = 1

// Who signed in, and with which token. The admin has only an account.
pub type Bearer { account: Text, tenant: Text = "", token_hash: [u8; 32]? = none }

data TokenOwner is Row { id: Int, gathering_id: Int }

// The admin's token is a setting. Every other is stored, as its hash.
pub fn sign_in(request: http.SignInRequest, admin_token: keys.Key) -> auth.SignIn<Bearer> {
  proof = auth.verify_key("ADMIN_TOKEN", request.bearer(), admin_token) catch e {
    return auth.key_unavailable(e)
  }

  if proof is not none {
    admin = Bearer { account: "admin" }
    return auth.by_proof_lookup_with_id(proof, _ => :found(admin, admin_role), who => who.account)
  }

  // A gathering's writes hold connections while they wait their turns, so a busy server shares
  // those out by gathering.
  auth
    .by_hash_with_id(request.bearer(), hash => find_bearer(hash), who => who.account)
    .limit_by_tenant(who => who.tenant)
}

fn find_bearer(hash: [u8; 32]) -> auth.LookupResult<Bearer> {
  owner = Relatives.whole().find_by_token<TokenOwner>("token_hash", hash) else return :unknown
  (account, tenant) = ("relative/{owner.id}", "gathering/{owner.gathering_id}")
  :found(Bearer { account, tenant, token_hash: hash }, 0)
}

pub type Role = host | relative
pub Role is Json
pub Role is Row

// Someone who belongs to the gathering in the path, which its host does too.
pub check Relative { gathering: owned.TenantOf<Gathering>, pub readonly id: Int, role: Role }
pub check Host { pub readonly relative: Relative }

pub fn Relative.may_act_for(self, relative_id: Int) -> Bool { @id == relative_id or @role is :host }

data InGathering { gathering: Int }
data Membership is Row { id: Int, role: Role }

// Anyone else gets 404. In a change this locks the gathering, so that its changes take turns.
fn read_membership(
  edit tx: Tx,
  by: SignedIn<Bearer>,
  gathering_id: Int,
) -> (owned.TenantOf<Gathering>, Membership) {
  Relatives.admit_in(edit tx, by.owner(), "{gathering_id}", lock: true)
}

fn let_in(edit tx: Tx, by: SignedIn<Bearer>, gathering_id: Int) -> Relative {
  (gathering, found) = read_membership(edit tx, by, gathering_id)

  // The token may have been replaced since they signed in, or cleared by their removal. Their row
  // is locked now, so neither can happen before the change commits.
  _ = tx.one<Int>("""
    select id from {Relatives.readable(gathering)}
    where id = {found.id} and token_hash = {by.id.token_hash}
    """)
    else fail error.new(401, "That token has been replaced.", code: "token_replaced")

  Relative { gathering, id: found.id, role: found.role }
}

pub Relative is verbs.Caller<Bearer> {
  checks = ["relative"]
  fn admit(take by: SignedIn<Bearer>, given: InGathering, edit tx: Tx) -> Relative {
    let_in(edit tx, by, given.gathering)
  }
}

pub Host is verbs.Caller<Bearer> {
  checks = ["relative", "host"]
  fn admit(take by: SignedIn<Bearer>, given: InGathering, edit tx: Tx) -> Host {
    claim if succeeds { result.relative.role is :host }

    // That role is the one that was read from the database.
    claim if succeeds {
      any read_membership(_, _, _) returned saved { saved.1.role is :host }
    }

    relative = let_in(edit tx, by, given.gathering)
    if relative.role is not :host { fail error.forbidden("Only the host can do that.") }
    Host { relative }
  }
}

// ## Tables

pub type Gathering {}
pub Gathering is auth.TenantKind { name = "gathering" }

pub type Gatherings {}

Gatherings is tables.OfTenant {
  Tenant = Gathering
  name = "gathering"
  tenant_column = "id"
}

pub fn gathering(me: Relative) -> sql.Rows<Gatherings> { Gatherings.readable(me.gathering) }

// Returns the new gathering's relatives, so that the caller can add its host.
pub fn add_gathering(_: Staff<Bearer>, edit tx: Tx, name: Str) -> sql.Writable<Relatives> {
  Relatives.writable(Gatherings.add_tenant(edit tx, "name = {name}"))
}

pub type Relatives {}

Relatives is tables.OfTenant {
  Tenant = Gathering
  name = "relative"
  tenant_column = "gathering_id"
}

Relatives is tables.Admits {
  Row = Membership
  member_column = "id"
  id_prefix = "relative/"
}

// These two leave out those who've been removed. A `shown_if` would hide them from `let_in` too,
// and a write that was under way would then get 404 and not 401.
pub fn relatives(me: Relative) -> sql.Rows<Relatives> {
  Relatives.readable(me.gathering).where("not is_removed")
}

pub fn relatives_for_host(host: Host) -> sql.Writable<Relatives> {
  Relatives.writable(host.relative.gathering).where("not is_removed")
}

pub fn hosts_for_admin(admin: Staff<Bearer>) -> sql.Writable<Relatives, sql.Everyone> {
  Relatives.whole().for_staff(admin).where("role = 'host'")
}

pub type Ingredients {}

Ingredients is tables.OfTenant {
  Tenant = Gathering
  name = "ingredient"
  tenant_column = "gathering_id"
}

pub fn ingredients(me: Relative) -> sql.Rows<Ingredients> { Ingredients.readable(me.gathering) }

pub fn ingredients_for_host(host: Host) -> sql.Writable<Ingredients> {
  Ingredients.writable(host.relative.gathering)
}

// Returns its id. It starts with no synonyms.
pub fn add_ingredient(me: Relative, edit tx: Tx, key: Str, name: Str) -> Int {
  row.required(tx.execute_one<Int>("""
    insert into {Ingredients.writable(me.gathering)} (key, name) values ({key}, {name}) returning id
    """))
}

pub type Batches {}

Batches is tables.OfTenant {
  Tenant = Gathering
  name = "batch"
  tenant_column = "gathering_id"
}

pub fn batches(me: Relative) -> sql.Rows<Batches> { Batches.readable(me.gathering) }

pub fn batches_for_host(host: Host) -> sql.Writable<Batches> {
  Batches.writable(host.relative.gathering)
}

pub data NewEntry is Row { batch_id: Int, entry: Entry }

// Returns its id. The recipe is saved here too, so that a relative can't add to another batch's.
pub fn add_batch(
  me: Relative,
  edit tx: Tx,
  household: Str,
  filling: Str,
  tamales: Tamales,
  recipe: [Entry],
) -> Int {
  batch_id = row.required(tx.execute_one<Int>("""
    insert into {Batches.writable(me.gathering)} (household, filling, status, tamales, recipe_tamales)
    values ({household}, {filling}, 'live', {tamales}, {tamales}) returning id
    """))
  entries = recipe.map(entry => NewEntry { batch_id, entry })
  _ = tx.insert_all(RecipeEntries.writable(me.gathering), entries)
  batch_id
}

pub type RecipeEntries {}

RecipeEntries is tables.OfTenant {
  Tenant = Gathering
  name = "recipe_entry"
  tenant_column = "gathering_id"
}

pub fn recipe_entries(me: Relative) -> sql.Rows<RecipeEntries> {
  RecipeEntries.readable(me.gathering)
}

pub fn recipe_entries_for_host(host: Host) -> sql.Writable<RecipeEntries> {
  RecipeEntries.writable(host.relative.gathering)
}

pub type Promises {}

Promises is tables.OfTenant {
  Tenant = Gathering
  name = "promise"
  tenant_column = "gathering_id"

  // A promise never changes hands, its pack, or its place in the order of age.
  fixed = ["id", "relative_id", "ingredient_id", "asked_kind", "asked_amount", "pack_amount"]
}

pub fn promises(me: Relative) -> sql.Writable<Promises> { Promises.writable(me.gathering) }

pub type Purchases {}

Purchases is tables.OfTenant {
  Tenant = Gathering
  name = "purchase"
  tenant_column = "gathering_id"
}

pub fn purchases(me: Relative) -> sql.Writable<Purchases> { Purchases.writable(me.gathering) }

pub type Conversions {}

Conversions is tables.OfTenant {
  Tenant = Gathering
  name = "conversion"
  tenant_column = "gathering_id"
}

pub fn conversions(me: Relative) -> sql.Rows<Conversions> { Conversions.readable(me.gathering) }

pub fn conversions_for_host(host: Host) -> sql.Writable<Conversions> {
  Conversions.writable(host.relative.gathering)
}
