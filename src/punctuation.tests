// Draws wordings that are full of marks, spaces and brackets, and checks how they're punctuated.
import ./samples { Survey }

table Scrap   | text: Str {
  nothing     | ""
  space       | " "
  word        | "worn"
  digit       | "5"
  stop        | "."
  spaced_stop | ". "
  bang        | "!"
  query       | "?"
  comma       | ","
  semicolon   | ";"
  colon       | ":"
  open        | "("
  close       | ")"
}

type Bit = fixed(Scrap) | agreeing(Scrap, Scrap) | detail | brackets(before: Scrap, after: Scrap)
type Wording = List<Bit> where it.size <= 6

// Each slot is named by its position.
fn as_written(wording: [Bit]) -> Text {
  var text = "is"
  for at, bit in wording {
    text.add(match bit {
      :fixed(scrap) => scrap.text
      :agreeing(singular, plural) => "\{{singular.text}|{plural.text}}"
      :detail => "\{d{at}}"
      :brackets(before, after) => "[{before.text}\{d{at}}{after.text}]"
    })
  }

  text
}

// Each detail has this value. Brackets are kept if their position's bit is set in `kept`, and
// otherwise leave a gap, which is written _.
fn as_read(wording: [Bit], is_plural: Bool, kept: Int, value: Str) -> Text {
  var text = "is"
  for at, bit in wording {
    text.add(match bit {
      :fixed(scrap) => scrap.text
      :agreeing(singular, plural) => if is_plural { plural.text } else { singular.text }
      :detail => value
      :brackets(before, after) => if is_kept(kept, at) {
        "{before.text}{value}{after.text}"
      } else {
        "_"
      }
    })
  }

  text
}

fn is_kept(kept: Int, at: Size) -> Bool { ((kept >> at) & 1) == 1 }

fn is_closed(text: Str) -> Bool { text.trim().bytes.last() is some('.' | '!' | '?') }

fn line_refused(text: Str) -> Int? {
  _ = samples.rules_alone(text) catch e { return e.place.line }
  none
}

test "a defect or a remedy is refused just if it can end its sentence" (wording: Wording) {
  var can_close = false
  for kept in 0..1 << wording.size {
    for is_plural in [false, true] {
      if is_closed(as_read(wording, is_plural, kept, "x").replace("_", "")) { can_close = true }
    }
  }

  for opening in ["defect d say", "defect d say \"is bent\" say", "remedy r"] {
    expect line_refused("{opening}\n \"{as_written(wording)}\"") == if can_close { 2 } else { none }
  }
}

// The clauses of a report on one mast.
fn mast_clauses(more_rules: Str, finding: Str) -> List<Text> {
  found = samples.rules_alone("topic all \"All\"\npart mast \"mast\"\n{more_rules}")
  Survey(found, ["mast {finding}"]).paragraphs()[0].map(written => written.text)
}

test "a sentence gets a full stop just if it has no closing mark" (last: Scrap, other: Scrap) {
  ending = "x{other.text.trim()}{last.text}"
  closed = if is_closed(ending) { ending.trim() } else { "{ending.trim()}." }
  more = """
    severity A advise "must be \{remedy} {ending}" judge "see {ending}"
    severity B advise "should be \{remedy}"
    defect bent say "is bent [at \{at}]"
    remedy move "moved [to \{to}]"
    """
  expect mast_clauses(more, "bent A at=\"{ending}\"")
    == ["The mast is bent at {closed}", "See {closed}"]
  expect mast_clauses(more, "bent A move")[1] == "and must be moved {closed}"
  expect mast_clauses(more, "bent B move to=\"{ending}\"")[1] == "and should be moved to {closed}"
}

// Goes through each run of spaces and gaps, and decides by the characters on either side of it.
fn spaced(text: Str) -> Text {
  var done = "", has_space = false, has_gap = false
  for at, byte in text.bytes {
    if byte == ' ' {
      has_space = true
      continue
    }

    if byte == '_' {
      has_gap = true
      continue
    }

    is_decimal_point = byte == '.' and text.get(at + 1) == '5'
    is_tight = done.ends_with("(") or (".,;:!?)".bytes.has(byte) and not is_decimal_point)
    if has_space and byte != ',' and not (has_gap and is_tight) { done.add(" ") }
    done.add(text[at..at + 1])
    (has_space, has_gap) = (false, false)
  }

  done
}

table Value | text: Str {
  word      | "x"
  decimal   | ".5 m"
  spaced    | "x ; ( x ."
}

test "spaces go only where brackets are left out beside a mark" (
  wording: Wording,
  kept: u8,
  value: Value,
  after: Scrap,
) {
  var details = ""
  for at, bit in wording {
    if bit is :detail or (bit is :brackets(_, _) and is_kept(kept, at)) {
      details.add(" d{at}=\"{value.text}\"")
    }
  }

  // The remedy ends in brackets, so what follows them is in another wording.
  more = """
    severity A advise "must be \{remedy}{after.text} now"
    defect bent say "{as_written(wording)} x"
    remedy move "{as_written(wording)} x [to \{to}]"
    """
  words = as_read(wording, false, kept, value.text)
  [statement, advice] =
    mast_clauses(more, "bent A move{details}") else panic("there are two clauses")
  expect statement[..statement.size - 1] == spaced("The mast {words} x")
  expect advice.ends_with(spaced("must be {words} x _{after.text} now."))
}

fn stated(wording: Str, details: Str) -> Text {
  mast_clauses("severity A judge \"x\"\ndefect bent say \"{wording}\"", "bent A {details}")[0]
}

test stated {
  `is worn [{degree}] {depth} deep`, `depth=".5 mm"` => "The mast is worn .5 mm deep."
  `is worn [at {at}] ; see ( it )`, ""               => "The mast is worn; see ( it )."
  `is worn [at {at}] ; see ( it )`, "at=3"           => "The mast is worn at 3 ; see ( it )."
  `is worn ( [{degree}] [{side}] scored)`, ""        => "The mast is worn (scored)."
  `[({side})], too, is worn`, ""                     => "The mast, too, is worn."
}
