// The loose way to match a name with a part, which is as a reader might. It says whether the name
// could be taken for the part, and only serves to rule names out, so it errs toward a match.
import unicode
import ./english { NounPhrase, Plurals }
import ./strict_names

// The keys of a text's words, split wherever punctuation joins them.
pub fn words_in(text: Str) -> List<Text> {
  strict_names.words_in(text).flat_map(key => {
    unicode
      .split_where(key, c => unicode.is_punctuation_or_symbol(c))
      .filter(piece => not piece.is_empty())
      .map(piece => copy piece)
  })
}

expect words_in("Skipper's raw-water pump") == ["skipper", "raw", "water", "pump"]

// The sizes of a word within a compound. Without the second, a pasted run of letters would take
// memory by the square of its length.
const shortest_stem = 3
const longest_stem = 64

// Every word that a reader might find in the text. Without a dictionary, any word might be a
// compound, as "forestay" is, and any two might be one, as "fresh water" is.
pub fn findable_in(text: Str) -> List<Text> {
  words = words_in(text)
  var found = List<Text>()
  for at, word in words {
    found.push(word)
    if at > 0 { found.push(words[at - 1] + word) }
    for (cut, _) in unicode.char_indices(word) {
      if shortest_stem <= cut <= longest_stem { found.push(word[..cut]) }
      if cut > 0 and shortest_stem <= word.size - cut <= longest_stem { found.push(word[cut..]) }
    }
  }

  found
}

expect findable_in("a topmast") == [
  "a", "topmast", "atopmast", "opmast", "pmast", "top", "mast", "topm", "ast", "topma", "topmas",
]

expect findable_in("x".repeat(5000)).sum(word => word.size) < 10_000

// The words that a reader might take for one part's, and their plurals.
pub data Vocabulary {
  nouns: Set<Text>,  // Those anywhere in its names.
  words: Set<Text>,  // The same, with those in its location.
}

// Without a dictionary, "pump electric" can't be told from "pump handle", so any word of a name
// might be its noun.
pub fn Vocabulary.new(
  names: [Text],
  location: Str,
  is_plural: Bool,
  plurals: Plurals,
) -> Vocabulary {
  in_names = names.flat_map(name => findable_in(name))
  Vocabulary {
    nouns: Set.of(plurals.forms_of(in_names, is_plural)),
    words: Set.of(plurals.forms_of(in_names + findable_in(location), false)),
  }
}

pub fn Vocabulary.matches(self, name: NounPhrase) -> Bool {
  @nouns.has(name.noun) and name.modifiers.all(word => @words.has(word))
}
