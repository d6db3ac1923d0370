// Which findings are told together.
import server/scenarios
import ../main { run_survey }
import ./house_style { report_of, short_house }

const remedy_rules = """
  combine by part
  combine by defect
  defect perished say "\{is|are} perished"
  defect chafed say "\{is|are} chafed"
  defect stained say "\{is|are} stained"
  defect torn say "\{is|are} torn"
  remedy replace "replaced [with \{with}]"
  remedy repair "repaired [by \{by}]"
  remedy clean "cleaned"
  part hose "fuel hose" short "hose"
  part main "mainsail"
  part jib "storm jib" short "jib"
  """

test "a remedy with a detail isn't repeated without it" with scenarios {
  findings = """
    1 hose chafed A replace with="steel pipe"
    2 hose perished A replace
    3 hose stained A clean
    """
  expect run_survey(findings, [short_house, remedy_rules], "--width 0") == report_of([
    "The fuel hose is chafed, and must be replaced with steel pipe before she sails. "
      + "The hose is also perished and stained, and must be replaced and cleaned before she sails.",
  ])
}

test "a remedy's detail doesn't spread to another remedy" with scenarios {
  findings = """
    1 main stained A clean
    2 main torn A repair by="a sailmaker"
    3 jib torn A repair by="a sailmaker"
    """
  expect run_survey(findings, [short_house, remedy_rules], "--width 0") == report_of([
    "The mainsail is stained, and must be cleaned before she sails. "
      + "The mainsail and the storm jib are torn, "
      + "and must be repaired by a sailmaker before she sails.",
  ])
}
