import keys
import unicode
import server/scenarios
import ./scenes { Family, start_family, start_gathering, trims, with_server }

with scenarios, Keys, keys.KeyChecks = scenes.fake_keys()

test "names that look alike are one line, under the first spelling" {
  with_server(() => {
    Family { host, ana, .. } = start_family()
    for name in ["masa harina", "masa  harina", "masa\u{a0}harina", "masa harina\u{200b}"] {
      _ = host.plan("pork", 12, ["1 lb {name}"])
    }

    expect host.column("need") == ["masa harina 1814400 mg"]

    _ = host.plan("pork", 12, ["1 lb pig's lard"])
    expect ana.promise("1 lb Pig’s lard").int_at("amount") == 453_600
    expect host.to_buy() == ["Ana: 453600 mg pig's lard"]
  })
}

test "accents still matter, and so does a space where there was none" {
  with_server(() => {
    host = start_gathering()
    _ = host.plan("rajas", 12, ["1 g jalapeño", "2 g jalapeno", "4 g jala peno"])
    expect host.column("need") == ["jala peno 4000 mg", "jalapeno 2000 mg", "jalapeño 1000 mg"]
  })
}

test "a name that has nothing to see is refused" {
  name = each("\u{200b}", "\u{ad} \u{2060}\u{a0}\u{feff}")
  with_server(() => {
    host = start_gathering()
    _ = host.plan("pork", 12, ["1 lb masa"])
    replies = [
      host.try_plan("pork", 12, ["1 lb lard", "1 lb {name}"]),
      host.promise("1 lb {name}"),
      host.buy("1 lb {name}"),
      host.buy("1 pack {name}"),
      host.set_pack("1 lb {name}"),
      host.convert("1 cup {name}", 100),
      host.declare_same(name, "masa"),
      host.declare_same("masa", name),
    ]

    expect replies.all(reply => reply.status() == 400)
    expect host.column("need") == ["masa 453600 mg"]
  })
}

// Unicode's spaces, which are its category Zs.
const spaces: Str = " \u{a0}\u{1680}\u{2000}\u{2001}\u{2002}\u{2003}\u{2004}\u{2005}\u{2006}\u{2007}\u{2008}\u{2009}\u{200a}\u{202f}\u{205f}\u{3000}"

// Each is a part of "pig's jalapeño", and has the ways to type it.
fn ways_to_type() -> List<List<Text>> {
  space = spaces.char_list().map(char => "{char}")
  padding = space + ["", "  "]
  [
    padding,
    ["pig", "PIG"],
    ["'", "\u{2018}", "\u{2019}"],
    ["s", "S"],
    space,
    padding,
    ["jalapen", "JalapeN"],
    ["\u{303}"],
    ["o"],
    padding,
  ]
}

table Unseen  | text: Str {
  nothing     | ""
  soft_hyphen | "\u{ad}"
  zero_width  | "\u{200b}"
  joiner      | "\u{2060}"
  byte_order  | "\u{feff}"
}

// For each part, how it's typed and what comes after it.
data Spelling { before: Unseen, parts: [(u8, Unseen); 10] }

fn Spelling.text(self) -> Text {
  var text: Text = @before.text
  for at, ways in ways_to_type() {
    (pick, unseen) = @parts[at]
    text.add("{ways[Int(pick) % ways.size]}{unseen.text}")
  }

  text
}

test "every route finds an ingredient, however it's typed" (spellings: [Spelling; 8]) {
  set_time_limit(5m)
  typed = spellings.map(spelling => spelling.text())
  with_server(() => {
    host = start_gathering()
    _ = host.plan("pork", 12, ["1 g {typed[0]}", "2 piece {typed[1]}", "4 g chile"])
    _ = host.plan("rajas", 12, ["8 g {typed[2]}", "16 g pig's jalapeño"])
    expect host.convert("1 piece {typed[3]}", 100).status() == 200
    expect host.set_pack("10 g {typed[4]}").status() == 200
    expect host.promise("3 pack {typed[5]}").status() == 201
    expect host.buy("1 pack {typed[6]}").status() == 201
    expect host.declare_same("chile", typed[7]).status() == 200

    first = unicode.trim(typed[0])
    expect ["need", "bought", "claimed"].flat_map(field => host.column(field))
      == ["{first} 229000 mg", "{first} 10000 mg", "{first} 20000 mg"]
  })
}

test "a synonym that's typed another way finds the main name's pack" {
  with_server(() => {
    Family { host, ana, .. } = start_family()
    _ = host.plan("pork", 12, ["1 lb pig's lard", "3 lb manteca"])
    _ = host.set_pack("2 lb manteca")
    _ = host.declare_same("pig's lard", "manteca")

    claimed = ana.promise("1 pack PIG’S  LARD")
    expect claimed.int_at("packs") == 1 and claimed.int_at("amount") == 907_200
    expect trims(host.buy_for(ana.id, "1 pack PIG’S\u{a0}LARD")) == [] and host.to_buy() == []
    for field in ["bought", "unclaimed"] { expect host.column(field) == ["manteca 907200 mg"] }
    expect ana.promise("1 pack PIG’S\tLARD").status() == 400
  })
}
