// The checks that go across rules, and so have to wait until every file has been read.
import ./covering { Covering }
import ./ledger { Ledger, Place, RuleError }
import ./misspellings
import ./parts { Declaration, Inventory }
import ./rules { Remedy, Rules }

// Refuses a name that's undeclared, unknown or misspelled. `phrasing_places` says, for each defect,
// where each of its phrasings starts.
pub fn check_names(rules: Rules, ledger: Ledger, phrasing_places: [List<Place>]) {
  claim if succeeds and not rules.declared_details.is_empty() {
    every name: Text {
      if ledger.has_detail(name) { rules.declared_details.has(name) }
    }
  }

  has_detail_rule = not rules.declared_details.is_empty()
  if has_detail_rule { check_details_are_declared(rules, ledger) }
  check_names_are_known(rules, ledger)
  if not has_detail_rule { check_spelling(rules, phrasing_places) }
}

fn check_details_are_declared(rules: Rules, ledger: Ledger) {
  claim succeeds == every name: Text {
    if ledger.has_detail(name) { rules.declared_details.has(name) }
  }

  for use in ledger.uses {
    if use is :detail(name, start, _) and not rules.declared_details.has(name) {
      fail RuleError { place: start, message: "no detail rule declares {name}" }
    }
  }
}

// The details that some phrasing or remedy can express.
fn expressible_details(rules: Rules) -> Set<Text> {
  var details = Set<Text>()
  for defect in rules.defects {
    for phrasing in defect.phrasings {
      details.extend(phrasing.template.slots())
      details.extend(phrasing.condition.conveyed_details())
    }
  }

  for remedy in rules.remedies { details.extend(remedy.template.slots()) }
  details
}

fn check_names_are_known(rules: Rules, ledger: Ledger) {
  details = expressible_details(rules)
  for use in ledger.uses {
    match use {
      :rule(kind, name, place) => if not ledger.given.has(:named(kind, name)) {
        fail RuleError { place, message: "unknown {kind.name} {name}" }
      }
      :detail(name, _, end) => if not details.has(name) {
        fail RuleError { place: end, message: "no defect or remedy uses a detail named {name}" }
      }
    }
  }
}

fn check_spelling(rules: Rules, phrasing_places: [List<Place>]) {
  for at, defect in rules.defects {
    slip = misspellings.find(defect, rules.remedies) else continue
    fail RuleError {
      place: phrasing_places[at][slip.phrasing],
      message: "{slip.written} and {slip.meant} are spelled almost alike; "
        + "correct one, or declare your details with a detail rule",
    }
  }
}

// Refuses a remedy that ends up covering itself. `check_names` has to come first, so that each
// covered name is a remedy's.
pub fn covering_of(
  remedies: [Remedy],
  covered_names: Map<Text, List<Text>>,
  ledger: Ledger,
) -> Covering {
  var positions = Map<Text, Size>()
  for at, remedy in remedies { positions[remedy.name] = at }

  named = remedies.map(remedy => covered_names[remedy.name].map(name => positions[name]))
  Covering.new(named) catch circle {
    names = circle.remedies.map(at => remedies[at].name)
    fail RuleError {
      place: ledger.given[:named(:remedy, names[0])],
      message: "a remedy can't cover itself, but {names.join(" covers ")} covers {names[0]}",
    }
  }
}

// Refuses a part whose full description fits another.
pub fn inventory_of(
  declarations: [Declaration],
  plurals: Map<Text, Text>,
  ledger: Ledger,
) -> Inventory {
  Inventory.new(declarations, plurals) catch clash {
    id = declarations[clash.part].id
    fail RuleError {
      place: ledger.given[:named(:part, id)],
      message: "the description of {id} also fits {declarations[clash.other].id}; add a word that tells them apart",
    }
  }
}
