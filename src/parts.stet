// The boat's parts, their names, and which parts a reader could take a name to mean.
import unicode
import ./english { NounPhrase, Plurals }
import ./loose_names
import ./strict_names

// A name such as "port chainplate". The two ways of matching split it differently, so the noun of
// "bilge-pump" is "bilge-pump" to one and "pump" to the other. It's split when it's read, since
// it's matched at every mention.
pub data Name { text: Text, strict: NounPhrase, loose: NounPhrase }

// These start a phrase that comes after a noun.
const linking_words: List<Text> = [
  "the", "of", "in", "on", "at", "to", "for", "from", "with", "under", "above", "below", "behind",
  "beside", "between", "near",
]

// These say where a part is, and are never its noun. "Port" and "outboard" can be.
const position_words: List<Text> = [
  "aft", "forward", "fwd", "starboard", "stbd", "portside", "amidships", "midships", "aloft",
  "astern", "left", "right",
]

// Returns none unless the text looks as if it ends with its noun. If "seacock under the sink" were
// taken for a kind of sink, "the seacock" would seem not to fit it.
pub fn Name.parse(text: Str) -> Name? {
  words = unicode.words(text)
  keys = strict_names.words_in(text)
  last = try words.last()
  is_plain =
    unicode.is_letter(try last.char_list().first()) and not last.bytes.any(b => b.is_digit())
  if not is_plain or text.has(',') or keys.any(key => linking_words.has(key)) { return none }

  strict = try NounPhrase.of(keys)
  if position_words.has(strict.noun) { return none }
  Name { text: words.join(" "), strict, loose: try NounPhrase.of(loose_names.words_in(text)) }
}

// A part as the rules declare it.
pub data Declaration {
  id: Text,
  name: Name,
  location: Text? = none,
  short_names: List<Name> = [],
  area: Text? = none,
  is_plural: Bool = false,
}

pub data Part {
  id: Text,
  name: Name,
  location: Text?,
  short_names: List<Name>,  // The shortest is first.
  area: Text?,
  is_plural: Bool,
  strict: strict_names.Vocabulary,
  loose: loose_names.Vocabulary,
}

fn Part.new(declaration: Declaration, plurals: Plurals) -> Part {
  Declaration { id, name, location, area, is_plural, .. } = declaration
  var short_names = declaration.short_names
  if location is not none { short_names.push(name) }
  short_names.sort_by(short => short.strict.modifiers.size)

  (names, place) = (short_names + [name], location else "")
  strict = strict_names.Vocabulary(names.map(each => each.strict), place, is_plural, plurals)
  loose = loose_names.Vocabulary(names.map(each => each.text), place, is_plural, plurals)
  Part { id, name, location, short_names, area, is_plural, strict, loose }
}

// Returns whether the name describes this part.
pub fn Name.fits(self, part: Part) -> Bool {
  claim result
    == ((any noun in part.strict.nouns { noun == @strict.noun })
      and every word in @strict.modifiers {
        any known in part.strict.words { known == word }
      })

  part.strict.matches(@strict)
}

// Returns whether a reader could take the name to mean this part.
pub fn Name.could_mean(self, part: Part) -> Bool {
  claim result
    == (@fits(part)
      or (part.loose.nouns.has(@loose.noun)
        and every word in @loose.modifiers { part.loose.words.has(word) }))

  @fits(part) or part.loose.matches(@loose)
}

pub fn Part.full_name(self) -> Name {
  location = @location else return @name
  Name { text, strict, loose } = @name
  Name {
    text: "{text} {location}",
    strict: NounPhrase { ..strict, modifiers: strict.modifiers + strict_names.words_in(location) },
    loose: NounPhrase { ..loose, modifiers: loose.modifiers + loose_names.words_in(location) },
  }
}

// The nouns that count as mentioning the part in the surveyor's own words.
fn Part.alluding_nouns(self, plurals: Plurals) -> List<Text> {
  names = @short_names + [@name]
  plurals.forms_of(names.flat_map(name => [name.strict.noun, name.loose.noun]), @is_plural)
}

// A part is known everywhere else by its position in `parts`.
pub type Inventory {
  pub readonly parts: List<Part> = [],
  by_id: Map<Text, Size> = Map(),
  by_noun: Map<Text, List<Size>> = Map(),
  plural_parts: List<Size> = [],
  pub readonly plurals: Plurals,
}
  claim every id, at in @by_id { at < @parts.size and @parts[at].id == id }
  claim every part in @parts { @by_id.has(part.id) }

// The full description of `part` fits `other` too, so nothing could tell a reader which is meant.
pub data Clash { part: Size, other: Size }

pub fn Inventory.new(declarations: [Declaration], irregular_plurals: Map<Text, Text>) -> Inventory {
  var inventory = Inventory { plurals: Plurals { irregular: irregular_plurals } }
  for declaration in declarations { inventory.add(Part(declaration, inventory.plurals)) }

  for at, part in inventory.parts {
    full_name = part.full_name()
    for other in inventory.by_noun[full_name.strict.noun] {
      if other != at and full_name.fits(inventory.parts[other]) { fail Clash { part: at, other } }
    }
  }

  inventory
}

fn Inventory.add(edit self, take part: Part) {
  at = @parts.size
  @by_id[part.id] = at
  if part.is_plural { @plural_parts.push(at) }
  for noun in part.alluding_nouns(@plurals) { @by_noun.get_or_insert(noun, []).push(at) }
  @parts.push(part)
}

pub fn Inventory.find(self, id: Str) -> Size? {
  claim if result is some(at) { at < @parts.size and @parts[at].id == id }
  claim if result is none {
    every part in @parts { part.id != id }
  }

  @by_id.get(id)
}

// Returns whether a singular name, if it were made plural, could mean one part such as "keel
// bolts".
pub fn Inventory.has_plural_namesake(self, name: Name) -> Bool {
  plural = Name {
    text: name.text,
    strict: NounPhrase { ..name.strict, noun: @plurals.of_key(name.strict.noun) },
    loose: NounPhrase { ..name.loose, noun: @plurals.of_key(name.loose.noun) },
  }

  @plural_parts.any(at => plural.could_mean(@parts[at]))
}

// Each word that a reader might find in this text, and its plural. Once the surveyor's own words
// have taken all of a short name's, it isn't used.
pub fn Inventory.taken_words(self, text: Str) -> List<Text> {
  loose_names.findable_in(text).flat_map(word => [word, @plurals.of_key(word)])
}

// The parts whose noun, in the singular or the plural, is a word of this text.
pub fn Inventory.alluded_to(self, text: Str) -> List<Size> {
  var found = List<Size>()
  for word in alluding_words(text) {
    // The plural finds both the singular parts and the plural ones.
    for noun in [word, @plurals.of_key(word)] {
      if @by_noun.get(noun) is some(parts) { found.extend(parts) }
    }
  }

  found
}

// The words of a text that could be a part's noun. Those that punctuation joins count both together
// and apart.
fn alluding_words(text: Str) -> List<Text> {
  var keys = List<Text>()
  for key in strict_names.words_in(text) {
    keys.push(key)
    keys.append(inner_words(key, c => c != '-' and unicode.is_punctuation_or_symbol(c)))
  }

  keys + keys.flat_map(key => inner_words(key, c => c == '-'))
}

// Returns nothing for a word that has no joint.
fn inner_words(word: Str, is_joint: fn(Char) -> Bool) -> List<Text> {
  pieces = unicode.split_where(word, is_joint)
  if pieces.size == 1 { return [] }
  pieces.filter(piece => not piece.is_empty()).map(piece => copy piece)
}

expect alluding_words("at Mast/boom") == ["at", "mast/boom", "mast", "boom"]
expect alluding_words("hose/through-hull").has(each("hose", "through-hull", "hull"))
