// Puts a paragraph's clauses into words.
import ./clauses { Clause, Joiner }
import ./english
import ./grouping
import ./mentions { Context, Form, Sentence }
import ./parts { Inventory }
import ./templates

pub data Mention { part: Size, form: Form }

// `text` has the clause's conjunction and punctuation, so a paragraph is its clauses with a space
// between each two.
pub data Written { clause: Clause, text: Text, mentions: List<Mention> }

pub fn write_paragraph(
  inventory: Inventory,
  paragraph: [Clause],
  edit context: Context,
) -> List<Written> {
  claim identical(result.map(written => written.clause), paragraph)

  context.begin_paragraph()
  var written = List<Written>()
  for at, clause in paragraph {
    if clause.joiner is :new_sentence {
      context.begin_sentence(parts_in_sentence(inventory, paragraph[at..]))
    }

    written.push(write_clause(inventory, paragraph, at, edit context))
  }

  written
}

// Gathers the parts in the sentence that these clauses start with. The surveyor's own words, as in
// "is split beside the engine", count as mentioning every part that has one of them for its noun.
fn parts_in_sentence(inventory: Inventory, rest: [Clause]) -> Sentence {
  var sentence = Sentence {}, named = List<Size>()
  for at, clause in rest {
    if at > 0 and clause.joiner is :new_sentence { break }
    sentence.subjects.extend(clause.subject)
    own_words = templates.render(clause.predicate, clause.is_plural, part => {
      named.push(part)
      " "
    })

    sentence.others.extend(inventory.alluded_to(own_words))
  }

  for part in sentence.subjects + named {
    if inventory.parts[part].location is some(location) {
      sentence.others.extend(inventory.alluded_to(location))
    }
  }

  sentence.others.extend(named)
  sentence
}

fn write_clause(
  inventory: Inventory,
  paragraph: [Clause],
  at: Size,
  edit context: Context,
) -> Written {
  claim identical(result.clause, paragraph[at])

  clause = paragraph[at]
  var text = copy clause.joiner.word, made = List<Mention>()
  if not clause.subject.is_empty() {
    if clause.joiner is :new_sentence and context.allows_pronoun(clause.subject) {
      made = clause.subject.map(part => Mention { part, form: :pronoun })
      text.add("{pronoun(inventory, clause.subject)} ")
    } else {
      made =
        clause.subject.map(part => Mention { part, form: context.mention(inventory.parts, part) })
      text.add("{name_all(inventory, made)} ")
    }
  }

  predicate = templates.render(clause.predicate, clause.is_plural, part => {
    mention = Mention { part, form: context.mention(inventory.parts, part) }
    made.push(mention)
    name_all(inventory, [mention])
  })

  text.add(
    if adds_to_last_statement(paragraph, at) { english.with_also(predicate) } else { predicate }
  )

  next = paragraph.get(at + 1)?.joiner else Joiner.new_sentence
  Written { clause, text: punctuate(text, clause.joiner, next), mentions: made }
}

// Returns whether this clause states more about the subject of the statement before it.
fn adds_to_last_statement(paragraph: [Clause], at: Size) -> Bool {
  opens_statement(paragraph[at])
    and paragraph[..at].last_where(clause => opens_statement(clause)) is some(last)
    and last.subject.sorted() == paragraph[at].subject.sorted()
}

fn opens_statement(clause: Clause) -> Bool {
  clause.role is :states and not clause.subject.is_empty()
}

// "Both" or "all three" would miscount a subject that includes "the keel bolts".
fn pronoun(inventory: Inventory, subject: [Size]) -> Str {
  has_plural = subject.any(part => inventory.parts[part].is_plural)
  match (subject.size, has_plural) {
    (1, false) => "it"
    (1, true) => "they"
    (2, false) => "both"
    (3, false) => "all three"
    (4, false) => "all four"
    else => "all of them"
  }
}

// A name that's split after its first word, so that two names can share the rest.
data Wording { first: Text, ending: Ending, can_share: Bool }
data Ending { words: List<Text>, location: Text?, is_plural: Bool }

fn wording_of(inventory: Inventory, mention: Mention) -> Wording {
  part = inventory.parts[mention.part]
  name = if mention.form is :short(short) { short } else { part.name }
  location: Text? = if mention.form is :short(_) { none } else { part.location }
  words = name.text.words().map(word => copy word)
  Wording {
    first: words[0],
    ending: Ending { words: copy words[1..], location, is_plural: part.is_plural },

    // "The main and spare winches" would be unclear if one part were "the main winches".
    can_share: words.size > 1 and (part.is_plural or not inventory.has_plural_namesake(name)),
  }
}

// "the port and starboard chainplates and the boom"
fn name_all(inventory: Inventory, made: [Mention]) -> Text {
  wordings = made.map(mention => wording_of(inventory, mention))
  groups = grouping.by_key(wordings, wording => {
    (wording.ending, if wording.can_share { "" } else { wording.first })
  })

  english.list(groups.map(group => {
    var words = group[0].ending.words
    if group.size > 1 and not group[0].ending.is_plural and words.pop() is some(noun) {
      words.push(inventory.plural_of(noun))
    }

    if group[0].ending.location is some(location) { words.push(location) }
    (["the", english.list(group.map(wording => wording.first))] + words).join(" ")
  }))
}

fn punctuate(text: Str, joiner: Joiner, next: Joiner) -> Text {
  marked = if text.ends_with(next.mark) { copy text } else { "{text}{next.mark}" }
  if joiner is :new_sentence { english.capitalize(marked) } else { marked }
}
