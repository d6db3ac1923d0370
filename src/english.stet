// The little English grammar that the interpreter knows for itself.
import unicode

// A word as it's compared with others: without its case, a possessive 's or punctuation around it.
pub fn word_key(word: Str) -> Text {
  bare = unicode.trim_where(word, c => unicode.is_punctuation_or_symbol(c))
  unicode.name_key(bare.trim_suffix("'s").trim_suffix("’s"))
}

pub fn word_keys(text: Str) -> List<Text> {
  unicode.words(text).map(word => word_key(word)).filter(key => not key.is_empty())
}

pub fn regular_plural(noun: Str) -> Text {
  if ["s", "x", "z", "ch", "sh"].any(ending => noun.ends_with(ending)) { return "{noun}es" }
  if noun.strip_suffix("y") is some(stem) {
    if not ["a", "e", "o", "u"].any(vowel => stem.ends_with(vowel)) { return "{stem}ies" }
  }

  "{noun}s"
}

test regular_plural {
  "seacock" => "seacocks"
  "winch"   => "winches"
  "battery" => "batteries"
  "stay"    => "stays"
}

expect word_keys("The Engine's (aft) through-hull - left.")
  == ["the", "engine", "aft", "through-hull", "left"]

pub fn capitalize(text: Str) -> Text {
  (first, size) = text.decode_char(0) else return ""
  "{unicode.title_char(first)}{text[size..]}"
}

expect capitalize("écope") == "Écope"

pub fn list(items: [Text]) -> Text {
  if items.size <= 1 { return items.join("") }
  "{items[..items.size - 1].join(", ")} and {items[items.size - 1]}"
}

expect list(["a", "b", "c"]) == "a, b and c"
expect list(["a and b", "c"]) == "a and b and c"

pub fn with_also(predicate: Str) -> Text {
  (verb, rest) = predicate.cut(' ')
  if (verb == "is" or verb == "are") and rest is some(complement) {
    return "{verb} also {complement}"
  }

  "also {predicate}"
}

test with_also {
  "is bent"    => "is also bent"
  "has a dent" => "also has a dent"
  "leak"       => "also leak"
}
