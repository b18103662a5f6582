// Who is calling, and which rows they may reach. A statement takes each table from one of these
// functions, and the library adds the gathering's condition, so a handler can't forget it.

import keys
import server/auth
import server/db { Tx }
import server/http { Staff }
import server/owned
import server/tables

// ## Callers

// The library's role for whoever runs the service. They start gatherings, and belong to none.
pub const admin_role = 1

pub fn sign_in(request: http.SignInRequest, admin_token: keys.Key) -> auth.SignIn<Text> {
  proof = auth.verify_key("ADMIN_TOKEN", request.bearer(), admin_token) catch e {
    return auth.key_unavailable(e)
  }

  auth.by_proof_lookup(proof, _ => :found("admin", admin_role))
}

// ## Tables

pub type Gathering {}
pub Gathering is auth.TenantKind { name = "gathering" }

pub type Gatherings {}

Gatherings is tables.OfTenant {
  Tenant = Gathering
  name = "gathering"
  tenant_column = "id"
}

pub fn add_gathering(_: Staff<Text>, edit tx: Tx, name: Str) -> owned.TenantOf<Gathering> {
  Gatherings.add_tenant(edit tx, "name = {name}")
}
