// Records where the rules give each thing, and where they use a name. The names are looked up once
// all the files have been read, so that rules can come in any order.
import ./tokens { Mistake }

pub data Place { file: Text, line: Int }
pub data RuleError { place: Place, message: Text }

// The kinds of rule that have a name.
pub type Kind = severity | topic | defect | remedy | part

// Something that the rules can only give once.
pub type Subject =
  | named(Kind, Text)
  | plural_of(noun: Text)
  | position_of(topic: Text)
  | title
  | topic_order
  | finding_order
  | paragraphs

pub fn Subject.description(self) -> Text {
  match self {
    :named(kind, name) => "{kind.name} {name}"
    // The noun is a word key, which is empty if the word is all punctuation.
    :plural_of(noun) => if noun.is_empty() { "noun" } else { "noun {noun}" }
    :position_of(topic) => "a position for {topic}"
    :title => "title"
    :topic_order => "order topics"
    :finding_order => "order findings"
    :paragraphs => "paragraphs"
  }
}

// One use of a name. A detail's has two places, since a test or a list can run over several lines.
// If no `detail` rule declares it, the name itself is wrong, and the error is at `start`. If no
// finding could have it, the test or the list is of no use, and the error is at its `end`.
pub type Use =
  | rule(kind: Kind, name: Text, place: Place)
  | detail(name: Text, start: Place, end: Place)

pub type Ledger {
  pub file: Text = "",  // The one that's being read.
  pub readonly given: Map<Subject, Place> = Map(),
  pub readonly uses: List<Use> = [],  // In the order that they were read.
}

pub fn Ledger.new() -> Ledger { Ledger {} }

pub fn Ledger.place(self, line: Int) -> Place { Place { file: @file, line } }

pub fn Ledger.give(edit self, take subject: Subject, line: Int) {
  if @given.get(subject) is some(earlier) {
    message = "{subject.description()} was already given at {earlier.file}:{earlier.line}"
    fail Mistake { line, message }
  }

  @given[subject] = @place(line)
}

pub spec fn Ledger.has_detail(self, name: Text) -> Bool {
  any use in @uses { use is :detail(used, _, _) and used == name }
}

pub fn Ledger.use_rule(edit self, kind: Kind, name: Str, line: Int) {
  claim every other: Text { @has_detail(other) == (old self).has_detail(other) }

  @uses.push(:rule(kind, name, @place(line)))
}

pub fn Ledger.use_detail(edit self, name: Text, start_line: Int, end_line: Int) {
  claim every other: Text {
    @has_detail(other) == (other == name or (old self).has_detail(other))
  }

  @uses.push(:detail(name, @place(start_line), @place(end_line)))
}
