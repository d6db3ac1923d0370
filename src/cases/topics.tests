// How topics are ordered.
import server/scenarios { CommandResult }
import ../main { run_survey }

test "topics go by severity between those that are fixed at either end" with scenarios {
  findings = """
    1 ps loose A secure
    2 ss loose A secure
    3 door loose A secure
    4 cleat worn C
    5 bolts loose A secure
    6 reg worn C
    """
  rules = """
    title "Survey of Tern"
    severity A advise "must be \{remedy}"
    severity C judge "\{this is|these are} cosmetic"
    topic cabin "Cabin" when area is cabin
    topic deck "Deck" when area is deck
    topic hull "Hull" when area is hull
    topic gas "Gas" when area is gas
    order topics first gas by severity last cabin
    combine by defect up to 2
    defect loose say "\{is|are} loose"
    defect worn say "\{is|are} worn"
    remedy secure "secured"
    noun shelf plural shelves
    part ps "port shelf" in cabin located "in the saloon"
    part ss "starboard shelf" in cabin located "in the saloon"
    part door "heads door" in cabin
    part cleat "bow cleat" in deck
    part bolts "keel bolts" in hull plural
    part reg "gas regulator" in gas
    """
  stdout = """
    Survey of Tern
    ==============

    Gas
    ---

    The gas regulator is worn. This is cosmetic.

    Hull
    ----

    The keel bolts are loose, and must be secured.

    Deck
    ----

    The bow cleat is worn. This is cosmetic.

    Cabin
    -----

    The port and starboard shelves in the saloon are loose, and must be secured. The
    heads door is loose, and must be secured.

    """
  expect run_survey(findings, [rules]) == CommandResult { stdout }
}
