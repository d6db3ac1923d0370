// Reads a report's paragraphs as a person would, from the words alone. It knows the boat, and calls
// none of the code that chooses names or merges sentences.
import ./boats { Location, Modifier, Noun, Thing }

pub type Level = a | b | c

// What one clause says. A fault is written as "p1 chafe on p2", and a cure as "p1 replaced".
pub data Reading {
  level: Level?,
  faults: Set<Text> = Set(),
  cures: Set<Text> = Set(),
  mentions: List<Text> = [],  // How it mentions each part, in the trace's words.
}

// One part as a sentence names it. "The port and starboard winches" holds two of these.
data Name { modifiers: List<Modifier>, noun: Noun, may_be_plural: Bool, location: Location? }

type Token = word(Text) | names(List<Name>) | pronoun(count: Int?) | pause

const pronouns: List<(Text, Int?)> = [
  ("it", 1),
  ("they", 1),
  ("both", 2),
  ("all three", 3),
  ("all four", 4),
  ("all of them", none),
]

const judgments: List<(Text, Level)> = [
  ("must be", :a),
  ("should be", :b),
  ("could be", :c),
  ("this can wait", :b),
  ("these can wait", :b),
  ("this cosmetic", :c),
  ("these cosmetic", :c),
]

// Each of these is a detail's value, or comes before one that has letters.
const detail_signs: List<Text> = ["badly", "slightly", "at", "with"]

fn eat(edit words: Deque<Text>, phrase: Str) -> Bool {
  wanted = phrase.words().list()
  for at, word in wanted {
    if words.get(at) != word { return false }
  }

  for _ in wanted { _ = words.pop_front() }
  true
}

fn noun_in(word: Str) -> Noun? {
  Noun.all.first_where(noun => noun.name == word or noun.plural == word)
}

// Reads what follows "the".
fn read_names(edit words: Deque<Text>) -> List<Name> {
  var firsts = List<Modifier>(), rest = List<Modifier>(), takes_first = true
  loop {
    word = words.pop_front() else panic("a name ends with a noun")
    if Modifier.from_name(word) is some(modifier) {
      if takes_first { firsts.push(modifier) } else { rest.push(modifier) }
      takes_first = eat(edit words, ",") or eat(edit words, "and")
      continue
    }

    noun = noun_in(word) else panic("\"{word}\" isn't in any name")
    var location: Location? = none
    for place in Location.all {
      if eat(edit words, place.words) { location = place }
    }

    name = Name { modifiers: [], noun, may_be_plural: word == noun.plural, location }
    expect firsts.size <= 1 or name.may_be_plural
    if firsts.is_empty() { return [name] }
    return firsts.map(first => Name { ..name, modifiers: [first] + rest })
  }
}

fn tokens_in(sentence: Str) -> List<Token> {
  var words = Deque<Text>(), tokens = List<Token>()
  spaced = sentence.lower_ascii().replace(",", " ,")
  for word in spaced.words() { words.push_back(word) }
  for (phrase, count) in pronouns {
    if eat(edit words, phrase) { tokens.push(:pronoun(count)) }
  }

  while words.pop_front() is some(word) {
    tokens.push(match word[..] {
      "the" => :names(read_names(edit words))
      "," | "and" => :pause
      else => :word(word)
    })
  }

  tokens + [Token.pause]
}

pub type Reader {
  boat: List<Thing>,
  pub readonly readings: List<Reading> = [],
  described: Set<Int> = Set(),
  in_section: Set<Int> = Set(),
  in_sentence: Set<Int> = Set(),
  in_last_sentence: Set<Int> = Set(),
  strangers: Set<Noun> = Set(),     // Things that the section speaks of, and the boat may not list.
  has_stranger: Bool = false,       // Whether the latest sentence has one.
  has_worded_detail: Bool = false,  // Whether it shows a detail that isn't a number or a part.
  unjudged: List<(Int, Text)> = [],
  levels: Set<Level> = Set(),  // Those of the paragraph's judgments so far.
  mentions: List<Text> = [],   // Those of the clause that's being read.
}

pub fn Reader.new(boat: [Thing]) -> Reader { Reader { boat } }

pub fn Reader.begin_section(edit self) {
  @described = Set()
  @in_section = Set()
  @strangers = Set()
}

pub fn Reader.read_paragraph(edit self, text: Str) {
  expect text.ends_with(".")
  @in_sentence = Set()
  @levels = Set()
  for sentence in text.trim_suffix(".").split_text(". ") { @read_sentence(sentence) }
  expect @unjudged == []
}

fn Reader.things_where(self, test: fn(Thing) -> Bool) -> List<Int> {
  var found = List<Int>()
  for at, thing in @boat {
    if test(thing) { found.push(at) }
  }

  found
}

fn Name.fits(self, thing: Thing) -> Bool {
  thing.noun == @noun
    and (@may_be_plural or not thing.is_plural)
    and thing.answers_to(@modifiers, @location)
}

// Returns the part that this name is the full description of.
fn Reader.described_by(self, name: Name) -> Int? {
  fitting = @things_where(thing => name.fits(thing))
  [only] = fitting else return none
  if @boat[only].modifiers != name.modifiers or @boat[only].location != name.location {
    return none
  }

  only
}

fn Reader.resolve(edit self, name: Name) -> Int {
  if @described_by(name) is some(thing) {
    why = if @described.add(thing) { "it's new to the section" } else { "no shorter name is clear" }
    @mentions.push("p{thing} in full, as {why}")
    return thing
  }

  candidates = @things_where(thing => name.fits(thing)).filter(thing => @in_section.has(thing))
  expect candidates.size == 1 and @described.has(candidates[0])
  expect not (name.modifiers.is_empty() and @strangers.has(name.noun))
  thing = candidates[0]
  @mentions.push("p{thing} by the short name \"{@boat[thing].name_with(name.modifiers)}\"")
  thing
}

// "A winch" could be any of the boat's winches, or one that it doesn't list.
fn Reader.hear_of(edit self, noun: Noun) {
  known = @things_where(thing => thing.noun == noun)
  @in_sentence.extend(known)
  @strangers.add(noun)
  if not known.is_empty() { @has_stranger = true }
}

// A person takes in the whole sentence first.
fn Reader.take_in(edit self, tokens: [Token]) {
  expect not (@has_stranger and tokens[0] is :pronoun(_))
  expect not (@has_worded_detail and tokens[0] == :pronoun(1))
  @has_stranger = false
  @has_worded_detail = tokens.any(token => token is :word(word) and detail_signs.has(word))
  @in_last_sentence = replace(edit @in_sentence, Set())
  for token in tokens {
    if token is :word(word) {
      for piece in word.trim_suffix("'s").split('/') {
        if noun_in(piece) is some(noun) { @hear_of(noun) }
      }
    }

    if token is not :names(names) { continue }
    for name in names {
      if @described_by(name) is some(thing) { @in_sentence.add(thing) }
      if name.location is :winch { @hear_of(:winch) }
    }
  }

  @in_section.add_all(@in_sentence)
}

fn Reader.read_sentence(edit self, sentence: Str) {
  tokens = tokens_in(sentence)
  @take_in(tokens)

  var subject = List<Int>(), words = List<Text>(), has_verb = false, is_judging = false
  for token in tokens {
    match token {
      :pronoun(count) => {
        subject = @in_last_sentence.keys()
        expect subject.size > 0 and subject.size == (count else subject.size)
        @in_sentence.extend(subject)
        @mentions.extend(subject.map(thing => "p{thing} by a pronoun"))
      }
      :names(names) => {
        things = names.map(name => @resolve(name))
        @in_sentence.extend(things)
        if not words.is_empty() {
          words.extend(things.map(thing => "p{thing}"))
        } else {
          subject = if has_verb { things } else { subject + things }
          has_verb = false
        }
      }
      :word(word) => if @agreed(subject, word) is some(plain) { words.push(plain) }
      :pause => if not words.is_empty() {
        @read_predicate(subject, words.join(" "), edit is_judging)
        @readings[@readings.size - 1].mentions.append(replace(edit @mentions, []))
        words.clear()
        has_verb = true
      }
    }
  }
}

// Checks that a verb agrees with its subject. Returns a word's plain form, if it has any meaning.
fn Reader.agreed(self, subject: [Int], word: Str) -> Text? {
  is_plural = subject.size > 1 or subject.any(thing => @boat[thing].is_plural)
  if word == "is" or word == "are" {
    expect subject.is_empty() or is_plural == (word == "are")
    return none
  }

  verb = word.trim_suffix("s")
  if ["leak", "weep", "chafe"].has(verb) {
    expect is_plural == (word == verb)
    return verb
  }

  if word == "also" or word == "soon" { none } else { word }
}

// Once a sentence has begun to judge, the rest of it is remedies.
fn Reader.read_predicate(edit self, subject: [Int], predicate: Str, edit is_judging: Bool) {
  var rest = copy predicate
  for (opening, level) in judgments {
    after = predicate.strip_prefix(opening) else continue
    rest = after.trim()
    is_judging = true
    @judge(subject, level)
  }

  said = subject.map(thing => (thing, "p{thing} {rest}"))
  if is_judging {
    edit cures = @readings[@readings.size - 1].cures
    cures.extend(said.map(each => each.1))

    // In a list of remedies, a detail would seem to be about the others too.
    expect cures.size == said.size
      or not cures.any(cure => cure.contains(" with ") or cure.contains(" to "))
  } else {
    expect not subject.is_empty()
    @unjudged.extend(said)
    @readings.push(Reading { level: none, faults: Set.of(said.map(each => each.1)) })
  }
}

// A judgment with a subject covers what was said of that subject, and a verdict covers everything.
// It may seem to cover what the paragraph has judged already, too.
fn Reader.judge(edit self, subject: [Int], level: Level) {
  @levels.add(level)
  expect not subject.is_empty() or @levels.size == 1

  covered = @unjudged.filter(((thing, _)) => subject.is_empty() or subject.has(thing))
  expect not covered.is_empty()
  @unjudged.retain(each => not covered.has(each))
  @readings.push(Reading { level, faults: Set.of(covered.map(each => each.1)) })
}
