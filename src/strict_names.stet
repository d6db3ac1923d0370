// The strict way to match a name with a part, which is word for word. It says whether the name is
// true of the part. A short name has to be, and a full description mustn't be true of another part.
import unicode
import ./english { NounPhrase, Plurals }

// The keys of a text's words. A compound such as "through-hull" is one word.
pub fn words_in(text: Str) -> List<Text> {
  unicode.words(text).map(word => english.word_key(word)).filter(key => not key.is_empty())
}

expect words_in("The Engine's (aft) through-hull - left.")
  == ["the", "engine", "aft", "through-hull", "left"]

// The words that are true of one part.
pub data Vocabulary {
  nouns: List<Text>,  // Each noun that it goes by, and the plurals that could include it.
  words: List<Text>,  // Each word of its names and its location.
}

pub fn Vocabulary.new(
  names: [NounPhrase],
  location: Str,
  is_plural: Bool,
  plurals: Plurals,
) -> Vocabulary {
  Vocabulary {
    nouns: plurals.forms_of(names.map(name => name.noun), is_plural),
    words: words_in(location) + names.flat_map(name => name.modifiers + [name.noun]),
  }
}

pub fn Vocabulary.matches(self, name: NounPhrase) -> Bool {
  @nouns.has(name.noun) and name.modifiers.all(word => @words.has(word))
}
