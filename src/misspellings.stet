// Finds a field that a defect's phrasing has misspelled. Unless details are declared, it would
// pass for a new detail that no finding has, and the next phrasing would be chosen without a word.
import ./conditions { Field }
import ./rules { Defect, Remedy }

// `phrasing` is a position in the defect's list.
pub data Misspelling { phrasing: Size, written: Text, meant: Text }

// A misspelling only does harm if findings have the field that was meant, and can be expressed with
// it. So that field is built in, or else this defect or a remedy uses it.
pub fn find(defect: Defect, remedies: [Remedy]) -> Misspelling? {
  wordings = defect.phrasings.map(phrasing => phrasing.template.slots())
  in_defect = wordings.flat_map(slots => slots)
    + defect.phrasings.flat_map(phrasing => phrasing.condition.tested_details())
  in_remedies = remedies.flat_map(remedy => remedy.template.slots())
  known = in_defect + in_remedies + conditions.built_in_names

  for at, phrasing in defect.phrasings {
    for written in phrasing.condition.tested_details() {
      if in_remedies.has(written) or wordings.any(slots => slots.has(written)) { continue }
      meant = known.first_where(name => looks_like(written, name)) else continue
      return Misspelling { phrasing: at, written, meant }
    }

    // Two details that one wording shows, such as {size} and {side}, are meant to differ.
    for written in wordings[at] {
      meant = in_defect.first_where(name => {
        looks_like(written, name) and not wordings.any(both => both.has(written) and both.has(name))
      }) else continue

      return Misspelling { phrasing: at, written, meant }
    }
  }

  none
}

// Short names such as "on" and "in" are close by chance, and numbered ones by design.
fn looks_like(written: Str, meant: Str) -> Bool {
  if written.trim_chars(digits) == meant.trim_chars(digits) { return false }

  (a, b) = (written.lower_ascii().char_list(), meant.lower_ascii().char_list())
  size = max(a.size, b.size)
  is_within(a, b, if size >= 7 { 2 } else if size >= 4 { 1 } else { 0 })
}

const digits = ascii_set("0123456789")

// A slip adds, drops or changes a letter, or swaps two that are side by side.
fn is_within(a: [Char], b: [Char], slips: Int) -> Bool {
  var same = 0
  while same < a.size and same < b.size and a[same] == b[same] { same += 1 }
  (left, right) = (a[same..], b[same..])
  if left.is_empty() or right.is_empty() { return left.size + right.size <= slips }
  if slips == 0 { return false }

  is_swap = left.size > 1 and right.size > 1 and left[0] == right[1] and left[1] == right[0]
  is_within(left[1..], right, slips - 1)
    or is_within(left, right[1..], slips - 1)
    or is_within(left[1..], right[1..], slips - 1)
    or (is_swap and is_within(left[2..], right[2..], slips - 1))
}

test looks_like {
  "raeding", "reading"  => true
  "redding", "reading"  => true
  "readng", "reading"   => true
  "readings", "reading" => true
  "raedign", "reading"  => true
  "rdng", "reading"     => false
  "At", "at"            => true
  "aera", "area"        => true
  "rat", "rate"         => true
  "reading", "reading"  => false
  "reading2", "reading" => false
  "on", "in"            => false
  "rate", "at"          => false
  "length", "height"    => false
}
