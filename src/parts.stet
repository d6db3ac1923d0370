// The boat's parts, their names, and which parts a reader could take a name to mean.
import unicode
import ./english

// A noun with the words before it, such as "port chainplate". `noun` and `modifiers` are word keys.
pub data Name { text: Text, noun: Text, modifiers: List<Text>, plain: PlainName }

// A name's words with their hyphens taken for spaces, so that the noun of "bilge-pump" is "pump".
pub data PlainName { noun: Text, modifiers: List<Text> }

// These start a phrase that comes after a noun.
const linking_words: List<Text> = [
  "the", "of", "in", "on", "at", "to", "for", "from", "with", "under", "above", "below", "behind",
  "beside", "between", "near",
]

// These say where a part is, and are never its noun. "Port" and "outboard" can be.
const position_words: List<Text> = [
  "aft", "forward", "fwd", "starboard", "stbd", "portside", "amidships", "midships", "aloft",
  "astern", "left", "right",
]

// Returns none unless the text looks as if it ends with its noun. If "seacock under the sink" were
// taken for a kind of sink, "the seacock" would seem not to fit it.
pub fn Name.parse(text: Str) -> Name? {
  words = unicode.words(text)
  keys = english.word_keys(text)
  last = try words.last()
  is_plain =
    unicode.is_letter(try last.char_list().first()) and not last.bytes.any(b => b.is_digit())
  if not is_plain or text.has(',') or keys.any(key => linking_words.has(key)) { return none }

  noun = try keys.last()
  if position_words.has(noun) { return none }

  var plain_words = english.plain_words(text)
  plain_noun = try plain_words.pop()
  Name {
    text: words.join(" "),
    noun,
    modifiers: keys[..keys.size - 1],
    plain: PlainName { noun: plain_noun, modifiers: plain_words },
  }
}

// A part as the rules declare it.
pub data Declaration {
  id: Text,
  name: Name,
  location: Text? = none,
  short_names: List<Name> = [],
  area: Text? = none,
  is_plural: Bool = false,
}

pub data Part {
  id: Text,
  name: Name,
  location: Text?,
  short_names: List<Name>,  // The shortest is first.
  area: Text?,
  is_plural: Bool,
  nouns: List<Text>,  // Each noun that the part goes by, and the plurals that could include it.
  words: List<Text>,  // Each word of its description and its short names.
  possible_nouns: Set<Text>,  // Each word that a reader might find in its names, and the plurals.
  possible_words: Set<Text>,  // The same, with those in its location.
}

// Returns whether the name describes this part.
pub fn Name.fits(self, part: Part) -> Bool {
  claim result
    == ((any noun in part.nouns { noun == @noun }) and every word in @modifiers {
      any known in part.words { known == word }
    })

  part.nouns.has(@noun) and @modifiers.all(word => part.words.has(word))
}

// Returns whether a reader could take the name to mean this part. Without a dictionary, "pump
// electric" can't be told from "pump handle", so "the pump" could mean either.
pub fn Name.could_mean(self, part: Part) -> Bool {
  claim result
    == (@fits(part)
      or (part.possible_nouns.has(@plain.noun)
        and every word in @plain.modifiers { part.possible_words.has(word) }))

  @fits(part)
    or (part.possible_nouns.has(@plain.noun)
      and @plain.modifiers.all(word => part.possible_words.has(word)))
}

pub fn Part.full_name(self) -> Name {
  location = @location else return @name
  Name {
    text: "{@name.text} {location}",
    noun: @name.noun,
    modifiers: @name.modifiers + english.word_keys(location),
    plain: PlainName {
      ..@name.plain,
      modifiers: @name.plain.modifiers + english.plain_words(location),
    },
  }
}

// A part is known everywhere else by its position in `parts`.
pub type Inventory {
  pub readonly parts: List<Part> = [],
  by_id: Map<Text, Size> = Map(),
  by_noun: Map<Text, List<Size>> = Map(),
  plural_parts: List<Size> = [],
  irregular_plurals: Map<Text, Text>,  // From a word key to its plural as it was written.
}
  claim every id, at in @by_id { at < @parts.size and @parts[at].id == id }
  claim every part in @parts { @by_id.has(part.id) }

// The full description of `part` fits `other` too, so nothing could tell a reader which is meant.
pub data Clash { part: Size, other: Size }

pub fn Inventory.new(declarations: [Declaration], irregular_plurals: Map<Text, Text>) -> Inventory {
  var inventory = Inventory { irregular_plurals }
  for declaration in declarations { inventory.add(declaration) }

  for at, part in inventory.parts {
    full_name = part.full_name()
    for other in inventory.by_noun[full_name.noun] {
      if other != at and full_name.fits(inventory.parts[other]) { fail Clash { part: at, other } }
    }
  }

  inventory
}

fn Inventory.add(edit self, declaration: Declaration) {
  Declaration { id, name, location, area, is_plural, .. } = declaration
  var short_names = declaration.short_names
  if location is not none { short_names.push(name) }
  short_names.sort_by(short => short.modifiers.size)

  names = short_names + [name]
  name_words = names.flat_map(each => each.modifiers + [each.noun])
  nouns = @with_plurals(names.map(each => each.noun), is_plural)
  nouns_in_prose = @with_plurals(names.flat_map(each => [each.noun, each.plain.noun]), is_plural)
  words = english.word_keys(location else "") + name_words
  in_names = names.flat_map(each => english.possible_words(each.text))
  possible_nouns = Set.of(@with_plurals(in_names, is_plural))
  possible_words = Set.of(@with_plurals(in_names + english.possible_words(location else ""), false))

  at = @parts.size
  @by_id[id] = at
  if is_plural { @plural_parts.push(at) }
  for noun in nouns_in_prose { @by_noun.get_or_insert(noun, []).push(at) }
  @parts.push(Part {
    id,
    name,
    location,
    short_names,
    area,
    is_plural,
    nouns,
    words,
    possible_nouns,
    possible_words,
  })
}

fn Inventory.with_plurals(self, nouns: [Text], are_plural: Bool) -> List<Text> {
  var forms = List<Text>()
  for noun in nouns {
    forms.push_unique(noun)
    if not are_plural { forms.push_unique(@plural_of(noun)) }
  }

  forms
}

pub fn Inventory.find(self, id: Str) -> Size? {
  claim if result is some(at) { at < @parts.size and @parts[at].id == id }
  claim if result is none {
    every part in @parts { part.id != id }
  }

  @by_id.get(id)
}

// The plural of a noun, as the report prints it.
pub fn Inventory.written_plural(self, noun: Str) -> Text {
  @irregular_plurals.get(english.word_key(noun)) else english.regular_plural(noun)
}

// The plural of a word key, as another key.
fn Inventory.plural_of(self, key: Str) -> Text {
  written = @irregular_plurals.get(key) else return english.regular_plural(key)
  english.word_key(written)
}

// Returns whether a singular name, if it were made plural, could mean one part such as "keel
// bolts".
pub fn Inventory.has_plural_namesake(self, name: Name) -> Bool {
  plural = Name {
    ..name,
    noun: @plural_of(name.noun),
    plain: PlainName { ..name.plain, noun: @plural_of(name.plain.noun) },
  }

  @plural_parts.any(at => plural.could_mean(@parts[at]))
}

// Each word that a reader might find in this text, and its plural.
pub fn Inventory.possible_words(self, text: Str) -> List<Text> {
  english.possible_words(text).flat_map(word => [word, @plural_of(word)])
}

// The parts whose noun, in the singular or the plural, is a word of this text.
pub fn Inventory.alluded_to(self, text: Str) -> List<Size> {
  var found = List<Size>()
  for word in english.inner_word_keys(text) {
    // The plural finds both the singular parts and the plural ones.
    for noun in [word, @plural_of(word)] {
      if @by_noun.get(noun) is some(parts) { found.extend(parts) }
    }
  }

  found
}
