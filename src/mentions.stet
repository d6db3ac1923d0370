// Tracks what a section has mentioned, and decides how briefly a part can be mentioned next.
import ./parts { Name, Part }

pub type Form =
  | first  // in full, since the section hasn't described the part yet
  | full   // in full again, since no short name is clear
  | short(Name)
  | pronoun

// The last three come from the surveyor's own words, which may speak of things that aren't
// declared.
pub data Sentence {
  subjects: List<Size> = [],
  objects: List<Size> = [],  // The parts that its predicates name.
  alluded: List<Size> = [],  // The parts whose nouns it uses, for them or for others of their kind.
  words: List<Text> = [],
  has_worded_detail: Bool = false,  // Whether it shows a detail with a letter in its value.
}

pub type Context {
  pub readonly described: Set<Size> = Set(),
  pub readonly present: Set<Size> = Set(),  // Every part of every sentence, including this one.
  pub readonly said: Set<Text> = Set(),     // Their words, likewise.
  pub readonly previous: Sentence = Sentence {},
  pub readonly current: Sentence = Sentence {},
}

pub spec fn Sentence.mentions(self, part: Size) -> Bool {
  @subjects.has(part) or @objects.has(part) or @alluded.has(part)
}

pub fn Context.new() -> Context { Context {} }

// A pronoun doesn't reach back into another paragraph.
pub fn Context.begin_paragraph(edit self) { @current = Sentence {} }

// A reader takes in a whole sentence, so all of its parts compete for a name from its start.
pub fn Context.begin_sentence(edit self, take sentence: Sentence) {
  claim every part: Size {
    @present.has(part) == ((old @present).has(part) or (old sentence).mentions(part))
  }

  claim every word: Text {
    @said.has(word) == ((old @said).has(word) or (old sentence).words.has(word))
  }

  claim @previous == old @current and @current == old sentence and @described == old @described

  @present.extend(sentence.subjects)
  @present.extend(sentence.objects)
  @present.extend(sentence.alluded)
  @said.extend(sentence.words)
  @previous = replace(edit @current, sentence)
}

// Returns whether the sentence before had these parts as its subjects, and mentioned nothing else.
// A detail's words may name anything, and "it" or "they" could be taken to mean that.
pub fn Context.allows_pronoun(self, subject: [Size]) -> Bool {
  claim if result {
    every part: Size { subject.has(part) == @previous.mentions(part) }
  }

  claim if result {
    every part in subject { @previous.subjects.has(part) }
  }

  claim if result { @previous.alluded.is_empty() }
  claim if result and @previous.has_worded_detail { subject.size > 1 }
  claim if subject == @previous.subjects
      and (subject.size > 1 or not @previous.has_worded_detail)
      and @previous.objects.is_empty()
      and @previous.alluded.is_empty() {
    result
  }

  subject.all(part => @previous.subjects.has(part))
    and @previous.subjects.all(part => subject.has(part))
    and @previous.objects.all(part => subject.has(part))
    and @previous.alluded.is_empty()
    and (subject.size > 1 or not @previous.has_worded_detail)
}

// Returns whether the name could be that of something in the surveyor's own words, as "the hose"
// could after "chafes on the fuel hose".
fn Context.is_taken(self, name: Name) -> Bool {
  @said.has(name.loose.noun) and name.loose.modifiers.all(word => @said.has(word))
}

fn Context.picks_out(self, parts: [Part], name: Name, part: Size) -> Bool {
  name.fits(parts[part])
    and not @is_taken(name)
    and @present.all(other => other == part or not name.could_mean(parts[other]))
}

// Chooses the shortest name that's clear.
pub fn Context.mention(edit self, parts: [Part], part: Size) -> Form {
  require every other in @present { other < parts.size }

  // A part is described in full the first time, and only then counts as described.
  claim (result is :first) == not (old @described).has(part)
  claim every other: Size {
    @described.has(other) == (other == part or (old @described).has(other))
  }

  claim result is not :pronoun and identical(@present, old @present) and @current == old @current
  claim identical(@said, old @said)

  claim result is :first or part < parts.size

  // A short name fits this part, and could mean no other in context.
  claim if result is :short(name) {
    parts[part].short_names.has(name)
      and name.fits(parts[part])
      and not @is_taken(name)
      and every other in @present {
        if name.could_mean(parts[other]) { other == part }
      }
  }

  // The full description is only repeated if no short name would do.
  claim if result is :full {
    every name in parts[part].short_names {
      not name.fits(parts[part])
        or @is_taken(name)
        or any other in @present { other != part and name.could_mean(parts[other]) }
    }
  }

  if @described.add(part) { return :first }
  for name in parts[part].short_names {
    if @picks_out(parts, name, part) { return :short(name) }
  }

  :full
}
