// How parts are mentioned.
import server/scenarios
import ../main { run_survey }
import ./house_style { report_of, short_house }

test "a part is named again after a detail that could be taken for it" with scenarios {
  findings = """
    1 hose chafed A replace on="a fuel pipe"
    2 hose perished A replace
    3 rudder damp A dry reading=38
    4 rudder leaking A dry rate=slow
    5 main chafed A move on="a bracket"
    6 lift perished A move
    """
  rules = """
    combine by part
    combine by remedy
    defect perished say "\{is|are} perished"
    defect chafed say "\{chafes|chafe} against \{on}"
    defect damp say "\{shows|show} a moisture reading of \{reading}"
    defect leaking say "\{weeps|weep}" when rate is slow
    remedy replace "replaced"
    remedy dry "dried out"
    remedy move "rerouted"
    part hose "wet exhaust hose" short "hose"
    part rudder "spade rudder" short "rudder"
    part main "main halyard" short "halyard"
    part lift "topping lift" short "lift"
    """
  expect run_survey(findings, [short_house, rules], "--width 0") == report_of([
    "The wet exhaust hose is perished and chafes against a fuel pipe. "
      + "The hose must be replaced before she sails. "
      + "The spade rudder shows a moisture reading of 38, and weeps. "
      + "It must be dried out before she sails. "
      + "The main halyard chafes against a bracket, and the topping lift is perished. "
      + "Both must be rerouted before she sails.",
  ])
}
