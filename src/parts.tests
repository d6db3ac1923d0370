fn name(text: Str) -> Name {
  Name.parse(text) else panic("the test's names are well formed")
}

fn declare(text: Str, short_names: [Str] = []) -> Declaration {
  Declaration { id: text, name: name(text), short_names: short_names.map(short => name(short)) }
}

fn fits(text: Str, declaration: Declaration) -> Bool {
  inventory = Inventory.new([declaration], Map.of_pairs([("shelf", "shelves")]))
  name(text).fits(inventory.parts[0])
}

test "a name fits a part that has its noun and all of its words" {
  part = declare("port forward chainplate")
  expect fits(each("chainplate", "Port Chainplate", "forward port chainplate"), part)
  expect not fits(each("aft chainplate", "port", "chainplate bolt"), part)
  expect not fits("rudder", declare("rudder stock"))
}

test "a name fits by a part's short names, its location or its plural" {
  expect fits("stern gland", declare("stern tube seal", ["gland"]))
  expect fits("galley seacock", Declaration { ..declare("seacock"), location: "in the galley" })
  expect fits("winches", declare("port winch")) and fits("shelves", declare("port shelf"))
}

test "a name could mean a part that has its noun anywhere in a name, but not in its location" {
  declaration = Declaration { ..declare("bilge pump electric"), location: "by the engine" }
  part = Inventory.new([declaration], Map()).parts[0]
  expect name(each("pump", "pumps", "bilge pump", "electric pump")).could_mean(part)
  expect not name(each("manual pump", "engine", "handle")).could_mean(part)
}

test "a name has to end with its noun" {
  expect Name.parse(each("seacock under sink", "winch 2", "winch, port", "cleat (aft)", "-", ""))
    is none
  expect Name.parse(each("cleat aft", "cleat Forward", "winch stbd")) is none
  expect Name.parse(each("aft cleat", "opening port", "spare outboard")) is not none
  expect Name.parse("No. 2  genoa") == Name {
    text: "No. 2 genoa",
    strict: NounPhrase { noun: "genoa", modifiers: ["no", "2"] },
    loose: NounPhrase { noun: "genoa", modifiers: ["no", "2"] },
  }
}

test "a full description that fits another part is refused" {
  expect Inventory.new([declare("kedge anchor"), declare("anchor")], Map()) fails Clash {
    part: 1,
    other: 0,
  }

  expect Inventory.new([declare("gland"), declare("shaft seal", ["gland"])], Map()) fails Clash {
    part: 0,
    other: 1,
  }

  expect Inventory.new([declare("kedge anchor"), declare("main anchor")], Map()) succeeds
}

test "short names are tried shortest first, and the name without its location is one" {
  declaration = Declaration {
    ..declare("bronze inlet seacock", ["inlet seacock", "seacock"]),
    location: "aft",
  }

  expect Inventory.new([declaration], Map()).parts[0].short_names.map(short => short.text)
    == ["seacock", "inlet seacock", "bronze inlet seacock"]
}
