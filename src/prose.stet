// Puts a paragraph's clauses into words.
import ./clauses { Clause, Joiner }
import ./english
import ./grouping
import ./mentions { Context, Form, Sentence }
import ./parts { Inventory }
import ./templates

pub data Mention { part: Size, form: Form }

// `text` has the clause's conjunction and punctuation, so a paragraph is its clauses with a space
// between each two.
pub data Written { clause: Clause, text: Text, mentions: List<Mention> }

pub fn write_paragraph(
  inventory: Inventory,
  paragraph: [Clause],
  edit context: Context,
) -> List<Written> {
  claim identical(result.map(written => written.clause), paragraph)

  context.begin_paragraph()
  var written = List<Written>()
  for at, clause in paragraph {
    if at == 0 or clause.joiner is :new_sentence {
      context.begin_sentence(
        parts_in_sentence(inventory, paragraph[at..sentence_end(paragraph, at)])
      )
    }

    made = choose_mentions(inventory, clause, edit context)
    written.push(Written { clause, text: text_of(inventory, paragraph, at, made), mentions: made })
  }

  written
}

// Where the sentence that this clause is in ends.
fn sentence_end(paragraph: [Clause], at: Size) -> Size {
  var end = at + 1
  while end < paragraph.size and paragraph[end].joiner is not :new_sentence { end += 1 }
  end
}

fn parts_in_sentence(inventory: Inventory, clauses: [Clause]) -> Sentence {
  var sentence = Sentence {}
  for clause in clauses {
    sentence.subjects.extend(clause.subject)
    sentence.others.append(other_parts(inventory, clause))
  }

  sentence
}

// The surveyor's own words, as in "is split beside the engine", count as mentioning every part that
// has one of them for its noun. So do those of a part's location.
fn other_parts(inventory: Inventory, clause: Clause) -> List<Size> {
  objects = templates.parts_in(clause.predicate)
  var others = objects + inventory.alluded_to(own_words(clause))
  for part in clause.subject + objects {
    if inventory.parts[part].location is some(location) {
      others.append(inventory.alluded_to(location))
    }
  }

  others
}

pub fn own_words(clause: Clause) -> Text {
  templates.render(clause.predicate, clause.is_plural, _ => " ")
}

// Chooses a form for each part of the subject, and then for each in the predicate.
fn choose_mentions(inventory: Inventory, clause: Clause, edit context: Context) -> List<Mention> {
  var made = List<Mention>()
  if clause.joiner is :new_sentence and context.allows_pronoun(clause.subject) {
    made = clause.subject.map(part => Mention { part, form: :pronoun })
  }

  named = clause.subject + templates.parts_in(clause.predicate)
  for at in made.size..named.size {
    made.push(Mention { part: named[at], form: context.mention(inventory.parts, named[at]) })
  }

  made
}

// This has no context to consult, so it can only mention parts as `made` says.
pub fn text_of(inventory: Inventory, paragraph: [Clause], at: Size, made: [Mention]) -> Text {
  clause = paragraph[at]
  var text = copy clause.joiner.word, used = clause.subject.size
  if not clause.subject.is_empty() {
    if made[0].form is :pronoun {
      text.add("{pronoun(inventory, clause.subject)} ")
    } else {
      text.add("{name_all(inventory, made[..used])} ")
    }
  }

  predicate = templates.render(clause.predicate, clause.is_plural, _ => {
    used += 1
    name_all(inventory, made[used - 1..used])
  })

  text.add(
    if adds_to_last_statement(paragraph, at) { english.with_also(predicate) } else { predicate }
  )

  next = paragraph.get(at + 1)?.joiner else Joiner.new_sentence
  punctuate(text, clause.joiner, next)
}

// Returns whether this clause states more about the subject of the statement before it.
fn adds_to_last_statement(paragraph: [Clause], at: Size) -> Bool {
  opens_statement(paragraph[at])
    and paragraph[..at].last_where(clause => opens_statement(clause)) is some(last)
    and last.subject.sorted() == paragraph[at].subject.sorted()
}

fn opens_statement(clause: Clause) -> Bool {
  clause.role is :states and not clause.subject.is_empty()
}

// "Both" or "all three" would miscount a subject that includes "the keel bolts".
fn pronoun(inventory: Inventory, subject: [Size]) -> Str {
  has_plural = subject.any(part => inventory.parts[part].is_plural)
  match (subject.size, has_plural) {
    (1, false) => "it"
    (1, true) => "they"
    (2, false) => "both"
    (3, false) => "all three"
    (4, false) => "all four"
    else => "all of them"
  }
}

// A name that's split after its first word, so that two names can share the rest.
data Wording { first: Text, ending: Ending, can_share: Bool }
data Ending { words: List<Text>, location: Text?, is_plural: Bool }

fn wording_of(inventory: Inventory, mention: Mention) -> Wording {
  part = inventory.parts[mention.part]
  name = if mention.form is :short(short) { short } else { part.name }
  location: Text? = if mention.form is :short(_) { none } else { part.location }
  words = name.text.words().map(word => copy word)
  Wording {
    first: words[0],
    ending: Ending { words: copy words[1..], location, is_plural: part.is_plural },

    // "The main and spare winches" would be unclear if one part were "the main winches".
    can_share: words.size > 1 and (part.is_plural or not inventory.has_plural_namesake(name)),
  }
}

// "the port and starboard chainplates and the boom"
fn name_all(inventory: Inventory, made: [Mention]) -> Text {
  wordings = made.map(mention => wording_of(inventory, mention))
  groups = grouping.by_key(wordings, wording => {
    (wording.ending, if wording.can_share { "" } else { wording.first })
  })

  english.list(groups.map(group => {
    var words = group[0].ending.words
    if group.size > 1 and not group[0].ending.is_plural and words.pop() is some(noun) {
      words.push(inventory.plural_of(noun))
    }

    if group[0].ending.location is some(location) { words.push(location) }
    (["the", english.list(group.map(wording => wording.first))] + words).join(" ")
  }))
}

fn punctuate(text: Str, joiner: Joiner, next: Joiner) -> Text {
  marked = if text.ends_with(next.mark) { copy text } else { "{text}{next.mark}" }
  if joiner is :new_sentence { english.capitalize(marked) } else { marked }
}
