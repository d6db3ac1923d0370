// Tracks what a section has mentioned, and decides how briefly a part can be mentioned next.
import ./parts { Name, Part }

pub type Form =
  | first  // in full, since the section hasn't described the part yet
  | full   // in full again, since no short name is clear
  | short(Name)
  | pronoun

// `others` are the parts that a sentence names outside its subjects, or may be taken to.
pub data Sentence { subjects: List<Size> = [], others: List<Size> = [] }

pub type Context {
  pub readonly described: Set<Size> = Set(),
  pub readonly present: Set<Size> = Set(),  // Every part of every sentence, including this one.
  pub readonly previous: Sentence = Sentence {},
  pub readonly current: Sentence = Sentence {},
}

pub fn Context.new() -> Context { Context {} }

// A pronoun doesn't reach back into another paragraph.
pub fn Context.begin_paragraph(edit self) { @current = Sentence {} }

// A reader takes in a whole sentence, so all of its parts compete for a name from its start.
pub fn Context.begin_sentence(edit self, take sentence: Sentence) {
  @present.extend(sentence.subjects)
  @present.extend(sentence.others)
  @previous = replace(edit @current, sentence)
}

// Returns whether the sentence before had these parts as its subjects, and mentioned no other.
pub fn Context.allows_pronoun(self, subject: [Size]) -> Bool {
  subject.all(part => @previous.subjects.has(part))
    and @previous.subjects.all(part => subject.has(part))
    and @previous.others.all(part => subject.has(part))
}

fn Context.picks_out(self, parts: [Part], name: Name, part: Size) -> Bool {
  name.fits(parts[part]) and @present.all(other => other == part or not name.fits(parts[other]))
}

// Chooses the shortest name that's clear.
pub fn Context.mention(edit self, parts: [Part], part: Size) -> Form {
  if @described.add(part) { return :first }
  for name in parts[part].short_names {
    if @picks_out(parts, name, part) { return :short(name) }
  }

  :full
}
