// The little English grammar that the interpreter knows for itself.
import unicode

// A word as it's compared with others: without its case, a possessive 's or punctuation around it.
pub fn word_key(word: Str) -> Text {
  bare = unicode.trim_where(word, c => unicode.is_punctuation_or_symbol(c))
  unicode.name_key(bare).trim_suffix("'s").trim_suffix("’s")
}

pub fn word_keys(text: Str) -> List<Text> {
  unicode.words(text).map(word => word_key(word)).filter(key => not key.is_empty())
}

// The keys of a text's words, and of the words that punctuation joins within them.
pub fn inner_word_keys(text: Str) -> List<Text> {
  var keys = List<Text>()
  for key in word_keys(text) {
    keys.push(key)
    keys.append(inner_words(key, c => c != '-' and unicode.is_punctuation_or_symbol(c)))
  }

  keys + keys.flat_map(key => inner_words(key, c => c == '-'))
}

// Returns nothing for a word that has no joint.
fn inner_words(word: Str, is_joint: fn(Char) -> Bool) -> List<Text> {
  pieces = unicode.split_where(word, is_joint)
  if pieces.size == 1 { return [] }
  pieces.filter(piece => not piece.is_empty()).map(piece => copy piece)
}

expect inner_word_keys("at Mast/boom") == ["at", "mast/boom", "mast", "boom"]
expect inner_word_keys("hose/through-hull").has(each("hose", "through-hull", "hull"))

// The keys of a text's words, split wherever punctuation joins them.
pub fn plain_words(text: Str) -> List<Text> {
  word_keys(text).flat_map(key => {
    unicode
      .split_where(key, c => unicode.is_punctuation_or_symbol(c))
      .filter(piece => not piece.is_empty())
      .map(piece => copy piece)
  })
}

expect plain_words("Skipper's raw-water pump") == ["skipper", "raw", "water", "pump"]

// The sizes of a word within a compound. Without the second, a pasted run of letters would take
// memory by the square of its length.
const shortest_stem = 3
const longest_stem = 64

// Every word that a reader might find in the text. Without a dictionary, any word might be a
// compound, as "forestay" is, and any two might be one, as "fresh water" is.
pub fn possible_words(text: Str) -> List<Text> {
  words = plain_words(text)
  var found = List<Text>()
  for at, word in words {
    found.push(word)
    if at > 0 { found.push(words[at - 1] + word) }
    for (cut, _) in unicode.char_indices(word) {
      if shortest_stem <= cut <= longest_stem { found.push(word[..cut]) }
      if cut > 0 and shortest_stem <= word.size - cut <= longest_stem { found.push(word[cut..]) }
    }
  }

  found
}

expect possible_words("a topmast") == [
  "a", "topmast", "atopmast", "opmast", "pmast", "top", "mast", "topm", "ast", "topma", "topmas",
]

expect possible_words("x".repeat(5000)).sum(word => word.size) < 10_000

pub fn regular_plural(noun: Str) -> Text {
  if ["s", "x", "z", "ch", "sh"].any(ending => noun.ends_with(ending)) { return "{noun}es" }
  if noun.strip_suffix("y") is some(stem) {
    if not ["a", "e", "o", "u"].any(vowel => stem.ends_with(vowel)) { return "{stem}ies" }
  }

  "{noun}s"
}

test regular_plural {
  "seacock" => "seacocks"
  "winch"   => "winches"
  "battery" => "batteries"
  "stay"    => "stays"
}

expect word_keys("The Engine's (aft) through-hull - left.")
  == ["the", "engine", "aft", "through-hull", "left"]

pub fn has_letter(text: Str) -> Bool { text.char_list().any(c => unicode.is_letter(c)) }

expect has_letter(each("a pipe", "2m", "Ø", "管"))
expect not has_letter(each("38", "-2.5", "40%", "1/2\"", "½", "٣"))

pub fn capitalize(text: Str) -> Text {
  (first, size) = text.decode_char(0) else return ""
  "{unicode.title_char(first)}{text[size..]}"
}

expect capitalize("écope") == "Écope"

pub fn list(items: [Text]) -> Text {
  if items.size <= 1 { return items.join("") }
  "{items[..items.size - 1].join(", ")} and {items[items.size - 1]}"
}

expect list(["a", "b", "c"]) == "a, b and c"
expect list(["a and b", "c"]) == "a and b and c"

pub fn with_also(predicate: Str) -> Text {
  (verb, rest) = predicate.cut(' ')
  if (verb == "is" or verb == "are") and rest is some(complement) {
    return "{verb} also {complement}"
  }

  "also {predicate}"
}

test with_also {
  "is bent"    => "is also bent"
  "has a dent" => "also has a dent"
  "leak"       => "also leak"
}
