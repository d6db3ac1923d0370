// The little English grammar that the interpreter knows for itself.
import unicode

// A word as it's compared with others: without its case, a possessive 's or punctuation around it.
pub fn word_key(word: Str) -> Text {
  bare = unicode.trim_where(word, c => unicode.is_punctuation_or_symbol(c))
  unicode.name_key(bare).trim_suffix("'s").trim_suffix("’s")
}

// A noun with the words before it, each as a word key.
pub data NounPhrase { noun: Text, modifiers: List<Text> }

// The last word is the noun.
pub fn NounPhrase.of(take keys: List<Text>) -> NounPhrase? {
  noun = try keys.pop()
  NounPhrase { noun, modifiers: keys }
}

fn regular_plural(noun: Str) -> Text {
  if ["s", "x", "z", "ch", "sh"].any(ending => noun.ends_with(ending)) { return "{noun}es" }
  if noun.strip_suffix("y") is some(stem) {
    if not ["a", "e", "o", "u"].any(vowel => stem.ends_with(vowel)) { return "{stem}ies" }
  }

  "{noun}s"
}

test regular_plural {
  "seacock" => "seacocks"
  "winch"   => "winches"
  "battery" => "batteries"
  "stay"    => "stays"
}

// `irregular` goes from a word key to its plural as it was written.
pub data Plurals { irregular: Map<Text, Text> }

// The plural of a noun, as the report prints it.
pub fn Plurals.written(self, noun: Str) -> Text {
  @irregular.get(word_key(noun)) else regular_plural(noun)
}

// The plural of a word key, as another key.
pub fn Plurals.of_key(self, key: Str) -> Text {
  written = @irregular.get(key) else return regular_plural(key)
  word_key(written)
}

// Each of the keys once, with its plural unless they're plural already.
pub fn Plurals.forms_of(self, keys: [Text], are_plural: Bool) -> List<Text> {
  var forms = List<Text>()
  for key in keys {
    forms.push_unique(key)
    if not are_plural { forms.push_unique(@of_key(key)) }
  }

  forms
}

pub fn has_letter(text: Str) -> Bool { text.char_list().any(c => unicode.is_letter(c)) }

expect has_letter(each("a pipe", "2m", "Ø", "管"))
expect not has_letter(each("38", "-2.5", "40%", "1/2\"", "½", "٣"))

pub fn capitalize(text: Str) -> Text {
  (first, size) = text.decode_char(0) else return ""
  "{unicode.title_char(first)}{text[size..]}"
}

expect capitalize("écope") == "Écope"

pub fn list(items: [Text]) -> Text {
  if items.size <= 1 { return items.join("") }
  "{items[..items.size - 1].join(", ")} and {items[items.size - 1]}"
}

expect list(["a", "b", "c"]) == "a, b and c"
expect list(["a and b", "c"]) == "a and b and c"

pub fn with_also(predicate: Str) -> Text {
  (verb, rest) = predicate.cut(' ')
  if (verb == "is" or verb == "are") and rest is some(complement) {
    return "{verb} also {complement}"
  }

  "also {predicate}"
}

test with_also {
  "is bent"    => "is also bent"
  "has a dent" => "also has a dent"
  "leak"       => "also leak"
}
