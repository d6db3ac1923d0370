// Where paragraphs break.
import server/scenarios
import ../main { run_survey }
import ./house_style { report_of, short_house }

const deck_rules = """
  combine by part
  defect cracked say "\{is|are} cracked"
  defect stained say "\{is|are} stained"
  defect faded say "\{is|are} faded"
  remedy repair "repaired"
  remedy clean "cleaned"
  part rudder "spade rudder" short "rudder"
  part hood "sprayhood"
  part hatch "forward hatch" short "hatch"
  part keel "keel"
  """

test "a mild verdict doesn't follow a serious finding in its paragraph" with scenarios {
  findings = """
    1 rudder cracked A repair
    2 rudder stained C
    3 rudder faded C
    4 hood faded C
    5 hatch cracked A repair
    """
  expect run_survey(findings, [short_house, deck_rules], "--width 0") == report_of([
    "The spade rudder is cracked, and must be repaired before she sails.",
    "The rudder is stained and faded. These are only cosmetic. "
      + "The sprayhood is faded. This is only cosmetic. "
      + "The forward hatch is cracked, and must be repaired before she sails.",
  ])
}

test "a break before a verdict doesn't move those of the paragraphs rule" with scenarios {
  findings = """
    1 rudder cracked A repair
    2 hood stained C clean
    3 hatch faded C
    4 keel stained C
    5 hatch cracked A repair
    """
  expect run_survey(findings, [short_house, deck_rules, "paragraphs up to 4"], "--width 0")
    == report_of([
      "The spade rudder is cracked, and must be repaired before she sails. "
        + "The sprayhood is stained, and could be cleaned when convenient.",
      "The forward hatch is faded. This is only cosmetic.",
      "The keel is stained. This is only cosmetic. "
        + "The hatch is cracked, and must be repaired before she sails.",
    ])
}
