#!/usr/bin/env python3
"""Fills a gathering to every quota on two copies of the built server, and calls each route.

It does so twice: with every row on one line, and with every recipe entry on a line of its own.
In a third gathering, one conversion puts every purchase toward a claim. In a fourth, every claim
is by the pack. In a fifth, every batch is scaled.
Postgres plans its statements as if every gathering were small, as it would on a real server.
"""
import http.client
import json
import math
import os
import statistics
import subprocess
import time
import uuid
from concurrent.futures import ThreadPoolExecutor
from fractions import Fraction

ADMIN_TOKEN = "the-admin-token-for-this-test"
PORTS = [int(os.environ["PORT"]), int(os.environ["PORT"]) + 1]
RELATIVES, BATCHES, ENTRIES, CLAIMS, PURCHASES = 500, 200, 50, 5000, 5000


def call(token, method, path, body=None, status=200, copy=0):
    connection = http.client.HTTPConnection("127.0.0.1", PORTS[copy % 2], timeout=60)
    headers = {
        "authorization": f"Bearer {token}",
        "content-type": "application/json",
        "idempotency-key": str(uuid.uuid4()),
    }
    connection.request(method, path, body and json.dumps(body), headers)
    response = connection.getresponse()
    text = response.read()
    connection.close()
    assert response.status == status, (method, path, response.status, text[:300])
    return json.loads(text) if text else None


def wait_until_up(copy):
    for _ in range(600):
        try:
            connection = http.client.HTTPConnection("127.0.0.1", PORTS[copy], timeout=5)
            connection.request("GET", "/healthz")
            if connection.getresponse().status == 200:
                return
        except OSError:
            pass
        time.sleep(0.1)
    raise SystemExit("the server didn't start")


def run_sql(statement):
    subprocess.run(["psql", os.environ["DATABASE_URL"], "-qc", statement], check=True)


def pieces(name, quantity):
    return {"ingredient": name, "quantity": quantity, "unit": "piece"}


def learn_small_gatherings():
    def add(_):
        started = call(ADMIN_TOKEN, "POST", "/gatherings", {"name": "Small", "host": "Tía"}, 201)
        recipe = [pieces(name, 2) for name in ["onion", "husk", "chile"]]
        for path, body in [
            ("/batches", {"household": "h", "filling": "f", "tamales": 12, "recipe": recipe}),
            ("/claims", recipe[0]),
            ("/purchases", recipe[1]),
        ]:
            call(started["token"], "POST", f"/gatherings/{started['id']}{path}", body, 201)

    tables = ["gathering", "relative", "ingredient", "batch", "recipe_entry", "promise", "purchase"]
    for table in tables:
        run_sql(f"alter table {table} set (autovacuum_enabled = false)")
    with ThreadPoolExecutor(4) as pool:
        list(pool.map(add, range(600)))
    run_sql(f"analyze {', '.join(tables)}")


class Timer:
    """Times a host's requests to their gathering."""

    def __init__(self, label, started):
        self.label, self.started, self.times = label, started, []

    # A read is sent three times, and its best counts.
    def call(self, method, path, body=None, status=200):
        token, root = self.started["token"], f"/gatherings/{self.started['id']}"
        tries = []
        for _ in range(3 if method == "GET" else 1):
            began = time.monotonic()
            reply = call(token, method, root + path, body, status)
            tries.append(time.monotonic() - began)
        print(f"{self.label}: {method} {path} {min(tries):.2f} s")
        self.times.append((method, path, min(tries)))
        return reply

    # /list reads every row once, so it's the measure of this machine. Work that grows with the
    # square of the rows takes far longer.
    def too_slow(self):
        once = statistics.median(took for _, path, took in self.times if path == "/list")
        limits = {"GET": 0.25 + 5 * once, "POST": 1 + 10 * once, "DELETE": 1 + 10 * once}
        return [(self.label, *each) for each in self.times if each[2] > limits[each[0]]]


def fill_and_call(ingredient_count):
    started = call(ADMIN_TOKEN, "POST", "/gatherings", {"name": "Big", "host": "Abuela"}, 201)
    root = f"/gatherings/{started['id']}"

    def name(index):
        return f"{index % ingredient_count:05}'s".ljust(100, "x")

    def fill(path, count, body):
        def post(index, status=201):
            return call(started["token"], "POST", root + path, body(index), status, copy=index)

        with ThreadPoolExecutor(4) as pool:
            replies = list(pool.map(post, range(count)))
        return replies, lambda: post(count, 409)["code"] == "over_quota"

    timer = Timer(f"{ingredient_count} ingredients", started)
    timed = timer.call

    def total(field):
        return sum(line[field] for line in timed("GET", "/list")["lines"])

    def batch(index):
        recipe = [pieces(name(index * ENTRIES + entry), 10) for entry in range(ENTRIES)]
        return {"household": "h" * 100, "filling": "f" * 100, "tamales": 10, "recipe": recipe}

    cousins, is_full = fill("/relatives", RELATIVES - 1, lambda index: {"name": f"Cousin {index}"})
    assert is_full()

    # Sending every batch, claim and purchase would be slow, so all but the last few are added
    # directly.
    gathering, seeded = started["id"], BATCHES - 8
    run_sql(f"""
        insert into ingredient (gathering_id, key, name)
          select {gathering}, name, name
          from generate_series(0, {min(ingredient_count, seeded * ENTRIES) - 1}) n,
            rpad(lpad(n::text, 5, '0') || '''s', 100, 'x') name;
        insert into batch (gathering_id, household, filling, status, tamales, recipe_tamales)
          select {gathering}, repeat('h', 100), repeat('f', 100), 'live', 10, 10
          from generate_series(1, {seeded});
        insert into recipe_entry (gathering_id, batch_id, ingredient_id, kind, thousandths)
          select {gathering}, batches[1 + n / {ENTRIES}], names[1 + n % cardinality(names)], 'count', 10000
          from generate_series(0, {seeded * ENTRIES - 1}) n,
            (select array_agg(id order by id) as batches from batch where gathering_id = {gathering}) b,
            (select array_agg(id order by key) as names from ingredient where gathering_id = {gathering}) i""")
    timed("POST", "/batches", batch(seeded), 201)
    _, is_full = fill("/batches", BATCHES - seeded - 1, lambda index: batch(seeded + 1 + index))
    assert is_full()
    ids = [planned["id"] for planned in call(started["token"], "GET", root + "/batches")["batches"]]
    assert len(call(started["token"], "GET", root + "/ingredients")["ingredients"]) == ingredient_count

    def seed(table, columns, values, count):
        statement = f"""
            insert into {table} (gathering_id, relative_id, ingredient_id, {columns})
            select {started['id']}, {started['host_id']}, ids[1 + n % cardinality(ids)], {values}
            from generate_series(1, {count}) n, (select array_agg(id order by key) as ids
              from ingredient where gathering_id = {started['id']}) names"""
        run_sql(statement)

    columns = "asked_kind, asked_amount, kind, amount, is_trimmed"
    seed("promise", columns, "'count', 5, 'count', 5, false", CLAIMS - 9)

    # These are all unspent, and older than every claim, so none has one to go toward.
    seed("purchase", "kind, amount, unspent_numerator", "'count', 3, 3", PURCHASES - 9)
    fill("/claims", 8, lambda _: pieces(name(0), 1))

    # This spelling isn't saved, so it's compared with every name.
    timed("POST", "/claims", pieces(name(1).replace("'", "’"), 1), 201)
    assert timed("POST", "/claims", pieces(name(1), 1), 409)["code"] == "over_quota"
    fill("/purchases", 8, lambda _: pieces(name(0), 1))
    last = timed("POST", "/purchases", {**pieces(name(1), 1), "relative_id": started["host_id"]}, 201)

    # A voided purchase keeps its place in the quota.
    timed("POST", f"/purchases/{last['id']}/void")
    assert timed("POST", "/purchases", pieces(name(1), 1), 409)["code"] == "over_quota"

    bought = (PURCHASES - 9) * 3 + 8
    assert total("need") == BATCHES * ENTRIES * 10 and total("bought") == bought
    timed("POST", "/packs", pieces(name(1), 4))
    for path in ["", "/batches", "/ingredients", "/bring", "/unclaimed"]:
        timed("GET", path)
    timed("POST", "/synonyms", {"name": name(1), "same_as": name(0)})
    timed("POST", f"/batches/{ids[0]}/cancel")

    # One batch comes to hold every entry, and shrinking it then trims every claim at once.
    rest = ",".join(map(str, ids[3:]))
    run_sql(f"update recipe_entry set batch_id = {ids[1]} where batch_id in ({rest})")
    timed("POST", f"/batches/{ids[1]}/combine", {"batch_id": ids[2]})
    assert len(timed("POST", f"/batches/{ids[1]}/resize", {"tamales": 1})["trimmed"]) > CLAIMS * 0.9
    assert total("claimed") == 0 and total("bought") == bought
    assert timed("GET", "/surplus")["lines"]
    timed("POST", "/conversions", {**pieces(name(0), 1), "weighs": {"quantity": 1, "unit": "g"}})

    # Every claim and purchase is Abuela's, so a cousin is made the host, to remove her.
    run_sql(f"""
        update relative set role = case id when {cousins[0]['id']} then 'host' else 'relative' end
        where gathering_id = {started['id']}""")
    timer.started = {**started, "token": cousins[0]["token"]}
    timed("DELETE", f"/relatives/{started['host_id']}", status=204)
    assert len(timed("GET", "/bring")["left_behind"]) == PURCHASES

    return timer.too_slow()


def start_with_onion(label):
    """Every entry of every batch is a liter of onion. Returns a timer, and SQL for so many rows."""
    started = call(ADMIN_TOKEN, "POST", "/gatherings", {"name": "Fine", "host": "Abuela"}, 201)
    timer = Timer(label, started)
    timed, gathering = timer.call, started["id"]

    recipe = [{"ingredient": "onion", "quantity": 1, "unit": "l"}] * ENTRIES
    batch = {"household": "h", "filling": "f", "tamales": 10, "recipe": recipe}
    first = timed("POST", "/batches", batch, 201)["id"]
    rows = f"from ingredient, generate_series(1, {{}}) where gathering_id = {gathering}"
    run_sql(f"""
        insert into batch (gathering_id, household, filling, status, tamales, recipe_tamales)
          select {gathering}, 'h', 'f', 'live', 10, 10 {rows.format(BATCHES - 1)};
        insert into recipe_entry (gathering_id, batch_id, ingredient_id, kind, thousandths)
          select {gathering}, batch.id, ingredient_id, kind, thousandths
          from batch, recipe_entry
          where batch.gathering_id = {gathering} and batch.id <> {first} and batch_id = {first}""")
    return timer, rows


def weigh_onion(timed):
    """These conversions give a line the longest exact amounts."""
    for quantity, unit, milligrams in [(999999999959, "ul", 999999999937), (999983, "piece", 10**12)]:
        weighs = {"quantity": milligrams, "unit": "mg"}
        conversion = {"ingredient": "onion", "quantity": quantity, "unit": unit, "weighs": weighs}
        assert timed("POST", "/conversions", conversion)["trimmed"] == []


def credit_every_purchase():
    """One conversion puts every purchase toward a claim."""
    timer, rows = start_with_onion("crediting")
    timed, started, gathering = timer.call, timer.started, timer.started["id"]
    run_sql(f"""
        insert into promise (gathering_id, relative_id, ingredient_id,
            asked_kind, asked_amount, kind, amount, is_trimmed)
          select {gathering}, {started['host_id']}, id, 'volume', 1000000, 'volume', 1000000, false
          {rows.format(CLAIMS)};
        insert into purchase (gathering_id, relative_id, ingredient_id, kind, amount,
            last_promise_id, unspent_numerator)
          select {gathering}, {started['host_id']}, id, 'count', 1, (select max(id) from promise), 1
          {rows.format(PURCHASES)}""")

    weigh_onion(timed)
    assert timed("GET", "/list")["lines"][0]["claimed"] == 0

    run_sql(f"update batch set tamales = 1 where gathering_id = {gathering}")
    assert len(timed("GET", "/surplus")["lines"][0]["could_use"]) == BATCHES
    return timer.too_slow()


def trim_every_pack():
    """Every claim is by the pack, and one purchase trims nearly all of them."""
    timer, rows = start_with_onion("packs")
    timed, started, gathering = timer.call, timer.started, timer.started["id"]
    run_sql(f"""
        insert into promise (gathering_id, relative_id, ingredient_id,
            asked_kind, asked_amount, pack_amount, kind, amount, is_trimmed)
          select {gathering}, {started['host_id']}, id, 'volume', 900000, 300000, 'volume', 900000, false
          {rows.format(CLAIMS - 1)};
        insert into purchase (gathering_id, relative_id, ingredient_id, kind, amount)
          select {gathering}, {started['host_id']}, id, 'volume', 1000000 {rows.format(PURCHASES - 2)}""")
    weigh_onion(timed)

    def packs(quantity):
        return {"ingredient": "onion", "quantity": quantity, "unit": "pack"}

    # 502.9 liters are unclaimed.
    timed("POST", "/packs", {"ingredient": "onion", "quantity": 3, "unit": "l"})
    assert timed("GET", "/unclaimed")["lines"][0]["packs"] == 168
    assert timed("POST", "/claims", packs(200), 201)["packs"] == 168
    assert timed("POST", "/purchases", packs(1), 409)["code"] == "pack_changed"
    one_pack = {"ingredient": "onion", "quantity": 3, "unit": "l"}
    assert timed("POST", "/purchases", one_pack, 201)["trimmed"] == []

    cousin = timed("POST", "/relatives", {"name": "Ana"}, 201)
    buyer = Timer("packs", {**started, "token": cousin["token"]})
    buyer.times = timer.times
    assert len(buyer.call("POST", "/purchases", packs(1666), 201)["trimmed"]) == CLAIMS - 4
    left = [claim.get("packs") for claim in timed("GET", "/bring")["relatives"][0]["to_buy"]]
    assert left[:3] == [2, 2, 0], left[:3]
    assert timed("GET", "/list")["lines"][0]["unclaimed"] == 0
    return timer.too_slow()


def scale_every_batch():
    """Each batch is scaled by a fraction of its own, and one claim is for all that they take."""
    timer, _ = start_with_onion("scaling")
    timed, gathering = timer.call, timer.started["id"]
    ids = [planned["id"] for planned in timed("GET", "/batches")["batches"]]
    run_sql(f"""
        update batch set tamales = 7, recipe_tamales = 100000 - (id - {ids[0]})
        where gathering_id = {gathering}""")

    def need(batch_ids):
        return math.ceil(sum(Fraction(ENTRIES * 7_000_000, 100_000 - (id - ids[0])) for id in batch_ids))

    assert timed("GET", "/list")["lines"][0]["need"] == need(ids)
    liters = {"ingredient": "onion", "quantity": 1000, "unit": "l"}
    assert timed("POST", "/claims", liters, 201)["amount"] == need(ids)
    assert timed("POST", f"/batches/{ids[0]}/cancel")["trimmed"][0]["amount"] == need(ids[1:])
    timed("POST", "/purchases", liters, 201)
    weigh_onion(timed)
    assert all(each["extra_tamales"] for each in timed("GET", "/surplus")["lines"][0]["could_use"])
    return timer.too_slow()


servers = []
try:
    for copy, port in enumerate(PORTS):
        settings = {**os.environ, "PORT": str(port), "ADMIN_TOKEN": ADMIN_TOKEN}
        with open(f"log{copy}", "w") as log:
            servers.append(subprocess.Popen([os.environ["PROGRAM"]], env=settings, stderr=log))
        wait_until_up(copy)
    learn_small_gatherings()
    too_slow = fill_and_call(1) + fill_and_call(BATCHES * ENTRIES) + credit_every_purchase()
    too_slow += trim_every_pack() + scale_every_batch()
    assert not too_slow, too_slow
finally:
    for server in servers:
        server.terminate()
        server.wait()
