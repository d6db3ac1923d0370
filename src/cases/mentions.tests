// How parts are mentioned.
import server/scenarios { CommandResult }
import ../main { run_survey }
import ./house_style { report_of, short_house }

test "a part is named again after a detail that could be taken for it" with scenarios {
  findings = """
    1 hose chafed A replace on="a fuel pipe"
    2 hose perished A replace
    3 rudder damp A dry reading=38
    4 rudder leaking A dry rate=slow
    5 main chafed A move on="a bracket"
    6 lift perished A move
    """
  rules = """
    combine by part
    combine by remedy
    defect perished say "\{is|are} perished"
    defect chafed say "\{chafes|chafe} against \{on}"
    defect damp say "\{shows|show} a moisture reading of \{reading}"
    defect leaking say "\{weeps|weep}" when rate is slow
    remedy replace "replaced"
    remedy dry "dried out"
    remedy move "rerouted"
    part hose "wet exhaust hose" short "hose"
    part rudder "spade rudder" short "rudder"
    part main "main halyard" short "halyard"
    part lift "topping lift" short "lift"
    """
  expect run_survey(findings, [short_house, rules], "--width 0") == report_of([
    "The wet exhaust hose is perished and chafes against a fuel pipe. "
      + "The hose must be replaced before she sails. "
      + "The spade rudder shows a moisture reading of 38, and weeps. "
      + "It must be dried out before she sails. "
      + "The main halyard chafes against a bracket, and the topping lift is perished. "
      + "Both must be rerouted before she sails.",
  ])
}

test "a short name gives way to a compound, a longer name or the surveyor's words" with scenarios {
  findings = """
    1 baby bent A replace
    2 pump bent A replace
    3 baby worn A replace
    4 fore bent A replace
    5 handle bent A replace
    6 baby chafed A replace on="a fuel hose"
    7 pump worn A replace
    8 hose bent A replace
    9 handle worn A replace
    10 hose worn A replace
    """
  rules = """
    severity A advise "must be \{remedy}"
    topic all "All"
    remedy replace "replaced"
    defect bent say "is bent"
    defect worn say "is worn"
    defect chafed say "chafes on \{on}"
    part baby "baby stay" short "stay"
    part fore "forestay"
    part pump "manual pump" short "pump"
    part handle "pump handle" short "handle"
    part hose "inlet hose" short "hose"
    """
  stdout = """
    All
    ---

    The baby stay is bent, and must be replaced. The manual pump is bent, and must be replaced. The stay is worn, and must be replaced. The forestay is bent, and must be replaced. The pump handle is bent, and must be replaced. The baby stay chafes on a fuel hose, and must be replaced. The manual pump is worn, and must be replaced. The inlet hose is bent, and must be replaced. The handle is worn, and must be replaced. The inlet hose is worn, and must be replaced.

    """
  expect run_survey(findings, [rules], "--width 0") == CommandResult { stdout }
}
