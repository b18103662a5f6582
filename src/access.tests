// Each route keeps families apart, and keeps the host's changes to the host.
import keys
import server/access_test { Customer }
import server/request_search
import server/scenarios { Reply, anonymous }
import server/test_db
import server/two_worlds
import ./scenes { Person, start_gathering, with_server }

with scenarios, Keys, keys.KeyChecks = scenes.fake_keys()

fn set_up_family(name: Str) -> Customer {
  host = start_gathering(name)
  cousin = host.invite("{name}'s cousin")
  _ = host.post("/relatives/{host.invite("{name}'s uncle").id}/token")
  aunt = host.invite("{name}'s aunt")

  (onion, cebolla) = ("{name}'s onion", "{name}'s cebolla")
  recipe = ["4 piece {onion}", "900 g {cebolla}", "1 kg {name}'s masa"]
  batches = List.filled_by(5, _ => cousin.plan("{name}'s pork", 12, recipe.map(text => text[..])))
  _ = host.convert("1 piece {onion}", 150)

  // The test of access leaves this route out if its quantity is also a relative's id.
  _ = host.set_pack("13 piece {cebolla}")
  _ = host.declare_same(cebolla, onion)
  _ = host.combine(batches[0], batches[1])
  _ = host.resize(batches[0], 12)
  _ = host.cancel(batches[2])
  _ = host.convert("1 cup {onion}", 160)
  _ = host.promise("1 tsp {onion}")
  _ = cousin.promise("1 piece {onion}")
  _ = cousin.promise("1 pack {onion}")
  _ = cousin.buy("1 pack {onion}")
  _ = cousin.buy("9 kg {name}'s masa")
  _ = host.buy_for(cousin.id, "1 kg {name}'s masa")
  _ = cousin.void(cousin.buy("90 kg {name}'s masa").int_at("id"))
  _ = aunt.promise("1 piece {onion}")
  _ = aunt.buy("1 kg {name}'s masa")
  _ = host.remove(aunt.id)

  Customer {
    people: [host.client, cousin.client],
    refused: [
      (cousin.client, "POST /gatherings/:gathering/batches/:id/*"),
      (cousin.client, "POST /gatherings/:gathering/conversions"),
      (cousin.client, "POST /gatherings/:gathering/packs"),
      (cousin.client, "POST /gatherings/:gathering/synonyms"),
      (cousin.client, "POST /gatherings/:gathering/relatives"),
      (cousin.client, "DELETE /gatherings/:gathering/relatives/:id"),
    ],
    never_changes: [
      ([cousin.client], "select id, name, role, token_hash::text, is_removed from relative"),
      ([cousin.client], "select id from purchase where relative_id <> {cousin.id}"),
      ([cousin.client], "select * from conversion"),
      ([cousin.client], "select * from batch where id = any({batches})"),
      ([cousin.client], "select * from recipe_entry where batch_id = any({batches})"),
      ([cousin.client], "select * from ingredient where same_as is not null"),
      ([cousin.client], "select * from ingredient where pack_kind is not null"),
    ],
  }
}

// This finds each route by itself, and fails if one family can see or change another's data.
test "each route keeps families apart" {
  set_time_limit(10m)
  access_test.run(
    with_server,
    set_up_family,
    // Only the admin can call these, which gatherings.tests tries.
    [:untested("POST /gatherings"), :untested("POST /gatherings/:gathering/host-token")],
    read_rows: test_db.rows,
  )
}

// Both worlds add as many rows, since ids come from counters that all gatherings share (NOTES.md).
test "no reply to another family depends on what's on our list" {
  set_time_limit(5m)
  two_worlds.run(with_server, worlds => {
    (ours, theirs) = (start_gathering(), start_gathering("Neighbor"))
    for host in [ours, theirs] { _ = host.plan("pork", 12, ["4 piece onion", "1 kg masa"]) }

    _ = worlds.secretly_either(
      owner: ours.client,
      outsiders: [theirs.client, anonymous()],
      () => shop(ours, "saffron", "Ana", 2),
      () => shop(ours, "achiote", "Beto", 3),
    )

    for spice in ["saffron", "achiote"] {
      _ = theirs.promise("1 g {spice}")
      _ = theirs.buy("1 g {spice}")
      _ = theirs.declare_same(spice, "onion")
    }

    _ = theirs.invite("Ana")
    _ = theirs.promise("1 pack onion")
    _ = theirs.buy("1 pack onion")
    _ = theirs.promise("9 piece onion")
    _ = theirs.buy("1 piece onion")
    for id in 1..=2 { _ = theirs.void(id) }
    _ = theirs.resize(1, 6)
    _ = theirs.resize(2, 6)
    _ = theirs.try_plan("rajas", 12, ["1 g saffron", "1 g achiote"])
    _ = theirs.declare_same("saffron", "achiote")
  })
}

fn shop(host: Person, spice: Str, cousin: Str, count: Int) -> Reply {
  _ = host.plan(spice, count, ["{count} g {spice}", "{count} piece onion"])
  _ = host.convert("1 piece onion", count)
  _ = host.set_pack("{count} piece onion")
  _ = host.invite(cousin).promise("{count} piece onion")
  host.buy("{count} kg masa")
}

// Each seed takes seconds, so this keeps to one. The model test draws new steps.
test "no run of requests breaks one of the database's rules" {
  set_time_limit(10m)
  request_search.run(with_server, 1, set_up_family)
}
