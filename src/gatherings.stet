// The admin starts a gathering for its host, who adds and removes the other relatives. Each gets a
// token.
import error
import json { Json }
import sql { Row }
import server/auth
import server/db { Tx }
import server/http { Staff }
import server/row
import server/verbs { Verbs }
import ./access { Bearer, Host, Relative, Role }
import ./names { Name }
import ./quotas { Quota }

pub fn add_routes(edit router: http.Router<Bearer>) {
  router.change("POST /gatherings", start)
  router.query("GET /gatherings/:gathering", show)
  router.change("POST /gatherings/:gathering/relatives", add_relative)
  router.change("DELETE /gatherings/:gathering/relatives/:id", remove_relative)

  // A token is never stored, so a retry can't be sent the same one. It gets a new one.
  router.change("POST /gatherings/:gathering/host-token", replace_host_token, key: :ignored)
  router.change("POST /gatherings/:gathering/relatives/:id/token", replace_token, key: :ignored)
}

data NewGathering is Json { name: Name, host: Name }
data Started is Json, Row { id: Int, host_id: Int }

fn start(admin: Staff<Bearer>, edit tx: Tx, new: NewGathering) -> http.Response {
  relatives = access.add_gathering(admin, edit tx, new.name)
  token = auth.new_token()
  started = row.required(tx.execute_one<Started>("""
    insert into {relatives} (name, role, token_hash) values ({new.host}, 'host', {token.hash})
    returning gathering_id as id, id as host_id
    """))

  http.json(201, json.encode(started)).with_token("token", token)
}

data Person is Json, Row { id: Int, name: Text, role: Role }
data Overview is Json { name: Text, your_id: Int, relatives: List<Person> }

fn show(me: Relative, edit tx: Tx) -> Overview {
  Overview {
    name: row.required(tx.one<Text>("select name from {access.gathering(me)}")),
    your_id: me.id,
    relatives: tx.all<Person>("select id, name, role from {access.relatives(me)} order by id"),
  }
}

data NewRelative is Json { name: Name }

fn add_relative(host: Host, edit tx: Tx, new: NewRelative) -> http.Response {
  relatives = access.relatives_for_host(host)
  Quota.relatives.check_room(row.required(tx.one<Int>("select count(*) from {relatives}")))

  token = auth.new_token()
  id = tx.execute_one<Int>("""
    insert into {relatives} (name, role, token_hash) values ({new.name}, 'relative', {token.hash})
    on conflict (gathering_id, name) where not is_removed do nothing returning id
    """)
    else fail error.conflict("A relative already has that name.", code: "name_taken")

  http.json(201, json.object().put("id", id).finish()).with_token("token", token)
}

// Their purchases and batches stay. Releasing claims can't leave too much claimed, so there's
// nothing to repair.
fn remove_relative(host: Host, edit tx: Tx, id: Int) {
  if id == host.relative.id {
    fail error.conflict("The host can't be removed.", code: "is_host")
  }

  tx.must_change("""
    update {access.relatives_for_host(host)} set is_removed = true, token_hash = null
    where id = {id}
    """)
  tx.execute("delete from {access.promises(host.relative)} where relative_id = {id}")
}

// The relative's last token stops working.
fn replace_token(host: Host, edit tx: Tx, id: Int) -> http.Response {
  token = auth.new_token()
  tx.must_change(
    "update {access.relatives_for_host(host)} set token_hash = {token.hash} where id = {id}"
  )
  http.json_with_token(201, "token", token)
}

// This is for a host who has lost their token.
fn replace_host_token(admin: Staff<Bearer>, edit tx: Tx, gathering: Int) -> http.Response {
  token = auth.new_token()
  tx.must_change("""
    update {access.hosts_for_admin(admin)} set token_hash = {token.hash}
    where gathering_id = {gathering}
    """)
  http.json_with_token(201, "token", token)
}
