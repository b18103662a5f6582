import keys
import tasks
import server/scenarios { anonymous, wait }
import ./scenes { admin, start_gathering, with_server, with_token }

with scenarios, Keys, keys.KeyChecks = scenes.fake_keys()

test "only the admin starts a gathering" {
  with_server(() => {
    body = `{"name":"Nochebuena","host":"Abuela"}`
    expect anonymous().post("/gatherings", body).status() == 401
    expect start_gathering().client.post("/gatherings", body).status() == 403
    expect admin().post("/gatherings", `{"name":" ","host":"Abuela"}`).status() == 400
    expect admin().post("/gatherings", body).status() == 201
  })
}

test "only the host adds relatives, and outsiders can't see them" {
  with_server(() => {
    host = start_gathering()
    ana = host.invite("Ana")
    expect ana.get("").text_at("relatives.1.name") == "Ana"
    expect ana.get("").int_at("your_id") == ana.id
    expect ana.post("/relatives", `{"name":"Beto"}`).status() == 403
    expect host.post("/relatives", `{"name":"Ana"}`).text_at("code") == "name_taken"
    expect start_gathering("Neighbor").client.get(host.gathering).status() == 404
    expect admin().get(host.gathering).status() == 404
  })
}

test "a new token ends the last one" {
  with_server(() => {
    host = start_gathering()
    ana = host.invite("Ana")
    expect ana.post("/relatives/{host.id}/token").status() == 403
    ana_again = with_token("Ana", host.post("/relatives/{ana.id}/token").text_at("token"))
    expect ana.get("").status() == 401

    expect host.post("/host-token").status() == 403
    host_again =
      with_token("Abuela", admin().post("{host.gathering}/host-token", "").text_at("token"))
    expect host.get("").status() == 401
    expect host_again.get(host.gathering).int_at("your_id") == host.id
    expect ana_again.get(host.gathering).int_at("your_id") == ana.id
  })
}

test "a stolen token can't undo its own replacement" {
  with_server(() => {
    host = start_gathering()

    // The thief signs in, and holds the request open until the admin has replaced the token.
    thief = host.slowly(1s)
    (stolen, replaced) = tasks.all(
      () => thief.post("/relatives/{host.id}/token", "\{    }"),
      () => {
        wait(500ms)
        admin().post("{host.gathering}/host-token", "")
      },
    )

    expect stolen.status() == 401
    expect with_token("Abuela", replaced.text_at("token")).get(host.gathering).status() == 200
  })
}
