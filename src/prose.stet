// Puts a paragraph's clauses into words.
import ./clarity { View, clauses_in, mentions_in }
import ./clauses { Clause }
import ./english
import ./grouping
import ./mentions { Context, Form, Sentence }
import ./parts { Inventory }
import ./punctuation { Joiner }
import ./templates { Piece }

pub data Mention { part: Size, form: Form }

// `text` has the clause's conjunction and punctuation, so a paragraph is its clauses with a space
// between each two.
pub data Written { clause: Clause, text: Text, mentions: List<Mention> }

// `earlier` holds the clauses of the section's earlier paragraphs.
pub fn write_paragraph(
  inventory: Inventory,
  paragraph: [Clause],
  edit context: Context,
  earlier: ProofOnly<List<Written>>,
) -> List<Written> {
  proved require tracks(context, inventory, mentions_in(earlier), clauses_in(earlier))
  claim identical(result.map(written => written.clause), paragraph)
  claim clarity.is_clear_paragraph(inventory, earlier, result)
  claim tracks(context, inventory, mentions_in(earlier + result), clauses_in(earlier + result))

  context.begin_paragraph()
  var written = List<Written>(), end = 0
  spec var start = 0
  for at, clause in paragraph {
    invariant identical(clauses_in(written), paragraph[..at])
    invariant 0 <= start <= at <= end <= paragraph.size
    invariant if at == 0 {
      end == 0
    } else {
      start == clarity.sentence_start(paragraph, at - 1)
        and end == clarity.sentence_end(paragraph, at - 1)
    }

    invariant is_about(context.current, inventory, paragraph[start..end])
    invariant tracks(
      context,
      inventory,
      mentions_in(earlier + written),
      clauses_in(earlier) + paragraph[..end],
    )
    invariant every done in 0..at {
      clarity.are_clear(
        inventory,
        clarity.view_of(earlier + written[..done], clauses_in(earlier), paragraph, done),
        paragraph[done],
        written[done].mentions,
      ) and clarity.follows_mentions(inventory, paragraph, done, written[done])
    }

    if at == end {
      end = sentence_end(paragraph, at)
      context.begin_sentence(take_in(inventory, paragraph[at..end]))
      spec start = at
    }

    made = choose_mentions(
      inventory,
      clause,
      edit context,
      proof_only(clarity.view_of(earlier + written, clauses_in(earlier), paragraph, at)),
    )
    written.push(Written { clause, text: text_of(inventory, paragraph, at, made), mentions: made })
  }

  written
}

// Where the sentence that this clause is in ends.
fn sentence_end(paragraph: [Clause], at: Size) -> Size {
  require at < paragraph.size
  claim result == clarity.sentence_end(paragraph, at)

  var end = at + 1
  while end < paragraph.size and paragraph[end].joiner is not :new_sentence { end += 1 }
  end
}

fn take_in(inventory: Inventory, clauses: [Clause]) -> Sentence {
  claim is_about(result, inventory, clauses)
  claim every word: Text {
    result.words.has(word) == clarity.any_says(inventory, clauses, word)
  }

  var sentence = Sentence {}
  for at, clause in clauses {
    invariant is_about(sentence, inventory, clauses[..at])
    invariant every word: Text {
      sentence.words.has(word) == clarity.any_says(inventory, clauses[..at], word)
    }

    (alluded, words) = in_own_words(inventory, clause)
    sentence.subjects.extend(clause.subject)
    sentence.objects.append(templates.parts_in(clause.predicate))
    sentence.alluded.append(alluded)
    sentence.words.append(words)
    if shows_worded_detail(clause) { sentence.has_worded_detail = true }
  }

  sentence
}

// This goes by the findings, since the predicate is just one of the phrases that say the same, and
// may have fixed words where another has a detail.
fn shows_worded_detail(clause: Clause) -> Bool {
  claim result == clarity.shows_worded_detail(clause)

  clause.findings.any(finding => match clause.role {
    :states => has_worded_detail(finding.observation)
    :judges(_) => finding.treatment is some(given) and has_worded_detail(given.phrase)
  })
}

fn has_worded_detail(phrase: [Piece]) -> Bool {
  phrase.any(piece => piece is :detail(value) and english.has_letter(value))
}

// The surveyor's own words, as in "is split beside the engine", count as mentioning every part that
// has one of them for its noun. So do those of a part's location. Returns those parts and the
// words.
fn in_own_words(inventory: Inventory, clause: Clause) -> (List<Size>, List<Text>) {
  claim every part: Size {
    result.0.has(part) == clarity.hints_at(inventory, clause, part)
  }

  claim every word: Text { result.1.has(word) == clarity.says(inventory, clause, word) }

  text = own_words(clause)
  var alluded = inventory.alluded_to(text), words = inventory.taken_words(text)
  named = clause.subject + templates.parts_in(clause.predicate)
  prove named == clarity.named_in(clause)
  spec alluded_in_text = alluded
  spec words_in_text = words
  for at, part in named {
    invariant every other: Size {
      alluded.has(other)
        == (alluded_in_text.has(other)
          or any done in named[..at] { clarity.location_alludes_to(inventory, done, other) })
    }

    invariant every word: Text {
      words.has(word)
        == (words_in_text.has(word)
          or any done in named[..at] { clarity.location_has(inventory, done, word) })
    }

    if inventory.parts[part].location is some(location) {
      alluded.append(inventory.alluded_to(location))
      words.append(inventory.taken_words(location))
    }
  }

  (alluded, words)
}

pub fn own_words(clause: Clause) -> Text {
  templates.sketch(clause.predicate, clause.is_plural, :to_search)
}

spec fn is_about(sentence: Sentence, inventory: Inventory, clauses: [Clause]) -> Bool {
  (every part: Size {
    sentence.mentions(part) == clarity.any_brings_in(inventory, clauses, part)
  })
    and (every part: Size {
      sentence.alluded.has(part) == clarity.any_hints_at(inventory, clauses, part)
    })
    and sentence.has_worded_detail == clarity.any_shows_worded_detail(clauses)
    and every part in sentence.subjects {
      any clause in clauses { clause.subject.has(part) }
    }
}

// Whether the context has just the parts that these mentions describe, and the parts and words that
// these clauses bring in.
pub spec fn tracks(
  context: Context,
  inventory: Inventory,
  made: [Mention],
  clauses: [Clause],
) -> Bool {
  (every part: Size {
    context.described.has(part) == clarity.any_describes(made, part)
  })
    and (every word: Text {
      context.said.has(word) == clarity.any_says(inventory, clauses, word)
    })
    and every part: Size {
      context.present.has(part) == clarity.any_brings_in(inventory, clauses, part)
    }
}

// Chooses a form for each part of the subject, and then for each in the predicate.
fn choose_mentions(
  inventory: Inventory,
  clause: Clause,
  edit context: Context,
  view: ProofOnly<View>,
) -> List<Mention> {
  proved require tracks(context, inventory, view.mentions, view.clauses)
  proved require if clause.joiner is :new_sentence {
    is_about(context.previous, inventory, view.last_sentence)
  }

  claim clarity.are_clear(inventory, view, clause, result)
  claim tracks(context, inventory, view.mentions + result, view.clauses)
  claim context.current == old context.current

  takes_pronoun = clause.joiner is :new_sentence and context.allows_pronoun(clause.subject)
  named = clause.subject + templates.parts_in(clause.predicate)
  prove named == clarity.named_in(clause)
  var made = List<Mention>()
  for at, part in named {
    invariant made.map(mention => mention.part) == named[..at]
    invariant identical(context.present, old context.present)
      and identical(context.said, old context.said)
      and context.current == old context.current
    invariant every other: Size {
      context.described.has(other)
        == (clarity.any_describes(view.mentions, other) or clarity.any_describes(made, other))
    }

    invariant every done in 0..made.size {
      clarity.is_clear(inventory, view, clause, made[..done], made[done])
    }

    form: Form = if takes_pronoun and at < clause.subject.size {
      :pronoun
    } else {
      context.mention(inventory.parts, part)
    }

    prove clarity.is_clear(inventory, view, clause, made, Mention { part, form })
    made.push(Mention { part, form })
  }

  made
}

// This has no context to consult, so it can only mention parts as `made` says.
pub fn text_of(inventory: Inventory, paragraph: [Clause], at: Size, made: [Mention]) -> Text {
  clause = paragraph[at]
  var text = copy clause.joiner.word, used = clause.subject.size
  if not clause.subject.is_empty() {
    if made[0].form is :pronoun {
      text.add("{pronoun(inventory, clause.subject)} ")
    } else {
      text.add("{name_all(inventory, made[..used])} ")
    }
  }

  predicate = punctuation.render(clause.predicate, clause.is_plural, _ => {
    used += 1
    name_all(inventory, made[used - 1..used])
  })

  words = if adds_to_last_statement(paragraph, at) {
    english.with_also(predicate)
  } else {
    predicate
  }

  punctuation.add_phrase(edit text, clause.predicate, words)

  next = paragraph.get(at + 1)?.joiner else Joiner.new_sentence
  punctuation.punctuate(text, clause.joiner, next)
}

// Returns whether this clause states more about the subject of the statement before it.
fn adds_to_last_statement(paragraph: [Clause], at: Size) -> Bool {
  opens_statement(paragraph[at])
    and paragraph[..at].last_where(clause => opens_statement(clause)) is some(last)
    and last.subject.sorted() == paragraph[at].subject.sorted()
}

fn opens_statement(clause: Clause) -> Bool {
  clause.role is :states and not clause.subject.is_empty()
}

// "Both" or "all three" would miscount a subject that includes "the keel bolts".
fn pronoun(inventory: Inventory, subject: [Size]) -> Str {
  has_plural = subject.any(part => inventory.parts[part].is_plural)
  match (subject.size, has_plural) {
    (1, false) => "it"
    (1, true) => "they"
    (2, false) => "both"
    (3, false) => "all three"
    (4, false) => "all four"
    else => "all of them"
  }
}

// A name that's split after its first word, so that two names can share the rest.
data Wording { first: Text, ending: Ending, can_share: Bool }
data Ending { words: List<Text>, location: Text?, is_plural: Bool }

fn wording_of(inventory: Inventory, mention: Mention) -> Wording {
  part = inventory.parts[mention.part]
  name = if mention.form is :short(short) { short } else { part.name }
  location: Text? = if mention.form is :short(_) { none } else { part.location }
  words = name.text.words().map(word => copy word)
  Wording {
    first: words[0],
    ending: Ending { words: copy words[1..], location, is_plural: part.is_plural },

    // "The main and spare winches" would be unclear if one part were "the main winches".
    can_share: words.size > 1 and (part.is_plural or not inventory.has_plural_namesake(name)),
  }
}

// "the port and starboard chainplates and the boom"
fn name_all(inventory: Inventory, made: [Mention]) -> Text {
  wordings = made.map(mention => wording_of(inventory, mention))
  groups = grouping.by_key(wordings, wording => {
    (wording.ending, if wording.can_share { "" } else { wording.first })
  })

  english.list(groups.map(group => {
    var words = group[0].ending.words
    if group.size > 1 and not group[0].ending.is_plural and words.pop() is some(noun) {
      words.push(inventory.plurals.written(noun))
    }

    if group[0].ending.location is some(location) { words.push(location) }
    (["the", english.list(group.map(wording => wording.first))] + words).join(" ")
  }))
}
