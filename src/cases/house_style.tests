// A short house style with one topic, for cases that are only about the body's paragraphs.
import server/scenarios { CommandResult }

pub const short_house = """
  severity A advise "must be \{remedy} before she sails"
  severity C advise "could be \{remedy} when convenient" judge "\{this is|these are} only cosmetic"
  topic all "Findings"
  """

pub fn report_of(paragraphs: [Str]) -> CommandResult {
  CommandResult { stdout: "Findings\n--------\n\n{paragraphs.join("\n\n")}\n" }
}
