// A claim and a purchase state an amount in the same way, but don't always get the same refusal.
import keys
import server/scenarios { Reply }
import ./scenes { Family, run_sql, start_family, with_server }

with scenarios, Keys, keys.KeyChecks = scenes.fake_keys()

fn refusal(reply: Reply) -> Text { "{reply.status()} {reply.text_at("code")}" }

test "a claim's name is judged before its amount, and a purchase's after, unless it's in packs" {
  with_server(() => {
    Family { host, ana, .. } = start_family()
    _ = host.plan("pork", 12, ["4 piece onion"])
    before = host.every_view()

    for (amount, as_claim, as_purchase) in [
      ("0.5 piece saffron", "422 unknown_ingredient", "400 part_of_a_piece"),
      ("2000000 kg saffron", "422 unknown_ingredient", "422 too_large"),
      ("1 pack saffron", "422 unknown_ingredient", "422 unknown_ingredient"),
      ("1 pack onion", "422 no_pack", "422 no_pack"),
    ] {
      expect refusal(ana.promise(amount)) == as_claim
      expect refusal(ana.buy(amount)) == as_purchase
      expect host.every_view() == before
    }

    half = ana.promise("0.5 piece onion")
    expect half.status() == 201 and half.int_at("asked") == 1 and half.int_at("amount") == 1
  })
}

test "a full quota refuses every claim, but a purchase is first told what's wrong with its amount" {
  set_time_limit(2m)
  with_server(() => {
    Family { host, ana, .. } = start_family()
    _ = host.plan("pork", 12, ["1 g salt", "4 piece onion", "9 lb masa"])
    _ = host.set_pack("1 lb masa")
    _ = ana.promise("1 pack masa")
    _ = host.set_pack("2 lb masa")
    run_sql("""
      insert into purchase (gathering_id, relative_id, ingredient_id, kind, amount)
      select 1, 1, 1, 'weight', 1 from generate_series(1, 5000)
      """)
    run_sql("""
      insert into promise (gathering_id, relative_id, ingredient_id,
        asked_kind, asked_amount, kind, amount, is_trimmed)
      select 1, 1, 1, 'weight', 1, 'weight', 0, true from generate_series(2, 5000)
      """)

    for (amount, as_purchase) in [
      ("0.5 piece onion", "400 part_of_a_piece"),
      ("2000000 kg onion", "422 too_large"),
      ("1 g saffron", "409 over_quota"),
      ("1 pack saffron", "422 unknown_ingredient"),
      ("1 pack onion", "422 no_pack"),
      ("2000000 pack masa", "422 too_large"),
      ("1 pack masa", "409 over_quota"),
    ] {
      expect refusal(ana.promise(amount)) == "409 over_quota"
      expect refusal(ana.buy(amount)) == as_purchase
    }
  })
}
