// Templates, such as "{is|are} [{degree}] corroded [at {where}]", and the phrases that they become.
import scan
import ./punctuation

// A phrase has its details filled in. It still has to agree with a subject, and how it mentions a
// part depends on where in the report it lands.
pub type Phrase = List<Piece>

// The first two are a template's fixed words, and the next two are the values of a finding's
// details.
pub type Piece =
  | words(Text)
  | agreeing(singular: Text, plural: Text)
  | detail(Text)
  | part(Size)
  | gap  // where brackets were left out, since the mark after a remedy's is in another template

type Item = words(Text) | agreeing(singular: Text, plural: Text) | slot(Text)
type Segment { is_optional: Bool, items: List<Item> }
pub type Template { segments: List<Segment> }
pub data BadTemplate { message: Text }

const marks = ascii_set("\{}[]")

fn parse_braces(edit input: scan.Scanner) -> Item {
  inside = input.eat_until_one_of(marks)
  if not input.eat("}") { fail BadTemplate { message: "a \{ isn't closed" } }

  (first, second) = inside.cut('|')
  if second is some(plural) {
    if plural.has('|') { fail BadTemplate { message: "expected \{singular|plural}" } }
    return :agreeing(first, plural)
  }

  if inside.is_empty() or inside.has(' ') {
    fail BadTemplate { message: "expected one word, or singular|plural, between \{ and }" }
  }

  :slot(inside)
}

// Reads as far as a square bracket or the end.
fn parse_items(edit input: scan.Scanner) -> List<Item> {
  var items = List<Item>()
  loop {
    words = input.eat_until_one_of(marks)
    if not words.is_empty() { items.push(:words(words)) }
    if input.eat("}") { fail BadTemplate { message: "a } has no \{" } }
    if not input.eat("\{") { return items }
    items.push(parse_braces(edit input))
  }
}

pub fn parse(text: Str) -> Template {
  var input = scan.new(text), segments = List<Segment>()
  loop {
    segments.push(Segment { is_optional: false, items: parse_items(edit input) })
    if input.is_at_end() { break }
    if not input.eat("[") { fail BadTemplate { message: "a ] has no [" } }

    optional = Segment { is_optional: true, items: parse_items(edit input) }
    if not input.eat("]") { fail BadTemplate { message: "a [ isn't closed" } }
    if optional.slots().is_empty() {
      fail BadTemplate { message: "the words between [ and ] need a \{detail}" }
    }

    segments.push(optional)
  }

  if not segments.any(segment => segment.always_speaks()) {
    fail BadTemplate { message: "this could come out as no words at all" }
  }

  Template { segments }
}

fn Segment.slots(self) -> List<Text> {
  claim every name: Text { result.has(name) == @items.has(:slot(name)) }

  @items.filter_map(item => if item is :slot(name) { copy name } else { none })
}

fn Segment.always_speaks(self) -> Bool {
  not @is_optional and @items.any(item => match item {
    :words(words) => not words.is_blank()
    :agreeing(singular, plural) => not singular.is_blank() and not plural.is_blank()
    :slot(_) => true
  })
}

// The item's words without the spaces around them, or none if it's a slot.
fn Item.fixed_words(self, is_plural: Bool) -> Str? {
  match self {
    :words(words) => words.trim()
    :agreeing(singular, plural) => if is_plural { plural.trim() } else { singular.trim() }
    :slot(_) => none
  }
}

// Whether its fixed words can end it with a closing mark, whichever brackets are left out.
pub fn Template.can_close_sentence(self) -> Bool {
  [false, true].any(is_plural => {
    for segment in reverse @segments {
      last = segment.items.last_where(item => item.fixed_words(is_plural) != "") else continue
      if last.fixed_words(is_plural) is some(words) and punctuation.has_closing_mark(words) {
        return true
      }

      if not segment.is_optional { break }
    }

    false
  })
}

pub spec fn Template.has_slot(self, name: Text) -> Bool {
  any segment in @segments { segment.items.has(:slot(name)) }
}

pub fn Template.slots(self) -> List<Text> {
  claim every name: Text { result.has(name) == @has_slot(name) }

  @segments.flat_map(segment => segment.slots())
}

spec fn Segment.is_complete<V>(self, values: Map<Text, V>) -> Bool {
  every item in @items {
    if item is :slot(name) { values.has(name) }
  }
}

spec fn Segment.shows<V>(self, values: Map<Text, V>, name: Text) -> Bool {
  @is_complete(values) and @items.has(:slot(name))
}

spec fn Item.spelled(self, values: Map<Text, Phrase>) -> [Piece] {
  match self {
    :words(words) => [:words(words)]
    :agreeing(singular, plural) => [:agreeing(singular, plural)]
    :slot(name) => if values.has(name) { values[name] } else { [] }
  }
}

spec fn Segment.spelled(self, values: Map<Text, Phrase>) -> [Piece] {
  if @is_complete(values) { @items.flat_map(item => item.spelled(values)) } else { [:gap] }
}

// The template's words with the values in its slots, and a gap for any brackets that lack one.
pub spec fn Template.spelled(self, values: Map<Text, Phrase>) -> [Piece] {
  @segments.flat_map(segment => segment.spelled(values))
}

// Whether each slot outside square brackets has a value.
pub spec fn Template.can_take<V>(self, values: Map<Text, V>) -> Bool {
  every segment in @segments { segment.is_optional or segment.is_complete(values) }
}

// Whether this name has a slot that isn't in brackets that are left out.
pub spec fn Template.shows<V>(self, values: Map<Text, V>, name: Text) -> Bool {
  any segment in @segments { segment.shows(values, name) }
}

// A template's phrase, and the names of the values that it shows.
pub data Filled { phrase: Phrase, used: List<Text> }

// Returns none if a slot outside square brackets has no value.
pub fn Template.fill(self, values: Map<Text, Phrase>) -> Filled? {
  claim (result is not none) == @can_take(values)
  claim if result is some(filled) { filled.phrase == @spelled(values) }
  claim if result is some(filled) {
    every name: Text { filled.used.has(name) == @shows(values, name) }
  }

  // A value that counts as used is really in the phrase.
  claim if result is some(filled) {
    every name in filled.used {
      values.has(name) and every piece in values[name] { filled.phrase.has(piece) }
    }
  }

  var phrase = List<Piece>(), used = List<Text>()
  for at, segment in @segments {
    invariant phrase == @segments[..at].flat_map(done => done.spelled(values))
    invariant every name: Text {
      used.has(name) == any done in @segments[..at] { done.shows(values, name) }
    }

    slots = segment.slots()
    if slots.all(name => values.has(name)) {
      phrase.append(segment.fill(values))
      used.append(slots)
    } else if segment.is_optional {
      phrase.push(:gap)
    } else {
      return none
    }
  }

  Filled { phrase, used }
}

fn Segment.fill(self, values: Map<Text, Phrase>) -> Phrase {
  proved require @is_complete(values)
  claim result == @spelled(values)
  claim every item in @items {
    if item is :slot(name) {
      every piece in values[name] { result.has(piece) }
    }
  }

  var phrase = List<Piece>()
  for item in @items {
    match item {
      :words(words) => phrase.push(:words(words))
      :agreeing(singular, plural) => phrase.push(:agreeing(singular, plural))
      :slot(name) => phrase.extend(values[name])
    }
  }

  phrase
}

pub fn parts_in(phrase: [Piece]) -> List<Size> {
  phrase.filter_map(piece => if piece is :part(part) { part } else { none })
}

// What's written for a part when a phrase is examined before its mentions have been chosen.
pub table StandIn | text: Str {
  // It marks the part's place, so that phrases with a part in different places differ. A detail
  // whose value is "@" reads the same, so swapping that with a mention goes unnoticed.
  to_compare      | "@"
  // It keeps the words on either side apart, and adds none that could be taken for the surveyor's.
  to_search       | " "
  // It's about as long as a name, and can't be taken for the one word of "is bent".
  to_count        | "the part"
}

pub fn sketch(phrase: [Piece], is_plural: Bool, stand_in: StandIn) -> Text {
  punctuation.render(phrase, is_plural, _ => stand_in.text)
}

// What a reader gets from a phrase, however its template was cut into pieces.
pub data Saying { singular: Text, plural: Text, parts: List<Size> }

pub fn saying(phrase: [Piece]) -> Saying {
  Saying {
    singular: sketch(phrase, false, :to_compare),
    plural: sketch(phrase, true, :to_compare),
    parts: parts_in(phrase),
  }
}
