// Decides the spaces and the marks, first within a phrase and then around a clause.
import ./english
import ./templates { Piece }

// How a clause is attached to the one before it, which ends with `mark`.
pub table Joiner | mark: Str | word: Str {
  new_sentence   | "."       | ""
  comma          | ","       | ""
  plain_and      | ""        | "and "
  comma_and      | ","       | "and "
}

pub fn has_closing_mark(text: Str) -> Bool { text.bytes.last() is some('.' | '!' | '?') }

const tight_marks = ascii_set(".,;:!?)")

// The point in ".5 m" isn't such a mark, as "worn.5 m" would change the number.
fn starts_with_tight_mark(text: Str) -> Bool {
  match text.bytes {
    ['.', '0'..='9', ..] => false
    [first, ..] => tight_marks.has(first)
    [] => false
  }
}

// Takes out the spaces around a gap, if it's beside a mark that takes none.
fn close_gap(edit text: Text, at: Size) {
  (before, after) = (text[..at].trim_end(), text[at..].trim_start())
  if not before.ends_with("(") and not starts_with_tight_mark(after) { return }
  (end, rest) = (before.size, copy after)
  text.truncate(end)
  text.add(rest)
}

// Leaves one space between words, and none before a comma. A comma needs that even with no gap
// beside it, since "worn [, for {length}]" has a space before it when the brackets are kept.
fn evenly_spaced(text: Str) -> Text { text.words().list().join(" ").replace(" ,", ",") }

// Writes a phrase out, with no space at either end.
pub fn render(phrase: [Piece], is_plural: Bool, mention: fn(Size) -> Text) -> Text {
  var text = "", last_gap: Size? = none  // It's closed once the words after it are known.
  for piece in phrase {
    match piece {
      :words(words) | :detail(words) => text.add(words)
      :agreeing(singular, plural) => text.add(if is_plural { plural } else { singular })
      :part(part) => text.add(mention(part))
      :gap => {
        if last_gap is some(at) { close_gap(edit text, at) }
        last_gap = text.size
      }
    }
  }

  if last_gap is some(at) { close_gap(edit text, at) }
  evenly_spaced(text)
}

// Adds a phrase's words after a clause's opening. A gap at the phrase's start lies between the two,
// where `render` couldn't close it, as in "the mast" and "[({side})], too, is worn".
pub fn add_phrase(edit opening: Text, phrase: [Piece], words: Str) {
  start = opening.size
  opening.add(words)
  if phrase.first() is some(:gap) { close_gap(edit opening, start) }
}

// Gives a clause the mark that comes before the next, unless it has one, and a capital if it opens
// its sentence.
pub fn punctuate(text: Str, joiner: Joiner, next: Joiner) -> Text {
  is_marked = if next is :new_sentence { has_closing_mark(text) } else { text.ends_with(next.mark) }
  marked = if is_marked { copy text } else { "{text}{next.mark}" }
  if joiner is :new_sentence { english.capitalize(marked) } else { marked }
}
