// Says when a section's mentions are clear, from nothing but the clauses that a reader has before
// him. Only claims use this, and it knows nothing of the Context that it checks.
import ./clauses { Clause }
import ./english
import ./parts { Inventory, Name }
import ./prose { Mention, Written }
import ./templates { Piece }

// The parts of a clause's subject, and then those in its predicate.
pub spec fn named_in(clause: Clause) -> [Size] {
  clause.subject
    + clause.predicate.filter_map(piece => if piece is :part(part) { part } else { none })
}

pub spec fn alludes_to(inventory: Inventory, words: Str, part: Size) -> Bool {
  if inventory.alluded_to(words) returns found { found.has(part) }
}

pub spec fn location_alludes_to(inventory: Inventory, named: Size, part: Size) -> Bool {
  inventory.parts.get(named) is some(each)
    and each.location is some(location)
    and alludes_to(inventory, location, part)
}

// Whether the clause has the part's noun in the surveyor's words or in a location. That may mean
// the part, or another of its kind that the rules don't declare.
pub spec fn hints_at(inventory: Inventory, clause: Clause, part: Size) -> Bool {
  opaque
  (if prose.own_words(clause) returns words { alludes_to(inventory, words, part) })
    or any named in named_in(clause) { location_alludes_to(inventory, named, part) }
}

pub spec fn any_hints_at(inventory: Inventory, clauses: [Clause], part: Size) -> Bool {
  any clause in clauses { hints_at(inventory, clause, part) }
}

pub spec fn brings_in(inventory: Inventory, clause: Clause, part: Size) -> Bool {
  opaque
  named_in(clause).has(part) or hints_at(inventory, clause, part)
}

pub spec fn any_brings_in(inventory: Inventory, clauses: [Clause], part: Size) -> Bool {
  any clause in clauses { brings_in(inventory, clause, part) }
}

pub spec fn text_has(inventory: Inventory, text: Str, word: Text) -> Bool {
  if inventory.taken_words(text) returns found { found.has(word) }
}

pub spec fn location_has(inventory: Inventory, named: Size, word: Text) -> Bool {
  inventory.parts.get(named) is some(each)
    and each.location is some(location)
    and text_has(inventory, location, word)
}

// Whether a reader might find the word in the surveyor's words or in a location.
pub spec fn says(inventory: Inventory, clause: Clause, word: Text) -> Bool {
  opaque
  (if prose.own_words(clause) returns words { text_has(inventory, words, word) })
    or any named in named_in(clause) { location_has(inventory, named, word) }
}

pub spec fn any_says(inventory: Inventory, clauses: [Clause], word: Text) -> Bool {
  any clause in clauses { says(inventory, clause, word) }
}

// Whether the name could be that of something in the surveyor's words, declared or not.
pub spec fn is_taken(inventory: Inventory, clauses: [Clause], name: Name) -> Bool {
  any_says(inventory, clauses, name.loose.noun)
    and every word in name.loose.modifiers { any_says(inventory, clauses, word) }
}

pub spec fn has_worded_detail(phrase: [Piece]) -> Bool {
  any piece in phrase { piece is :detail(value) and english.has_letter(value) }
}

// Whether the clause shows a detail with a letter in its value, which may name anything at all. A
// statement shows the details of its findings' defects, and advice those of their remedies.
pub spec fn shows_worded_detail(clause: Clause) -> Bool {
  opaque
  any finding in clause.findings {
    if clause.role is :states {
      has_worded_detail(finding.observation)
    } else {
      finding.treatment is some(given) and has_worded_detail(given.phrase)
    }
  }
}

pub spec fn any_shows_worded_detail(clauses: [Clause]) -> Bool {
  any clause in clauses { shows_worded_detail(clause) }
}

pub spec fn any_describes(mentions: [Mention], part: Size) -> Bool {
  any mention in mentions { mention.part == part and mention.form is :first }
}

// What a reader has when he comes to a clause.
pub spec data View {
  mentions: List<Mention>,      // Those that the section has made so far.
  clauses: List<Clause>,        // The section's, up to the end of this sentence.
  last_sentence: List<Clause>,  // It's empty unless this clause opens the next in its paragraph.
}

pub spec fn picks_out(inventory: Inventory, view: View, name: Name, part: Size) -> Bool {
  part < inventory.parts.size
    and name.fits(inventory.parts[part])
    and not is_taken(inventory, view.clauses, name)
    and every other in 0..inventory.parts.size {
      if any_brings_in(inventory, view.clauses, other) and name.could_mean(inventory.parts[other]) {
        other == part
      }
    }
}

// Whether the last sentence had just these parts for its subjects, and brought in nothing else.
pub spec fn was_just_about(inventory: Inventory, view: View, subject: [Size]) -> Bool {
  (every part in subject {
    any clause in view.last_sentence { clause.subject.has(part) }
  })
    and (every part: Size { not any_hints_at(inventory, view.last_sentence, part) })
    and every part: Size {
      if any_brings_in(inventory, view.last_sentence, part) { subject.has(part) }
    }
}

// Whether the mention has a form that the reader can follow, and isn't longer than it has to be.
// `before` holds the clause's earlier mentions.
pub spec fn is_clear(
  inventory: Inventory,
  view: View,
  clause: Clause,
  before: [Mention],
  mention: Mention,
) -> Bool {
  opaque
  Mention { part, form } = mention
  is_described = any_describes(view.mentions, part) or any_describes(before, part)
  match form {
    :first => not is_described
    :short(name) => is_described and picks_out(inventory, view, name, part)
    :full => is_described
      and part < inventory.parts.size
      and every name in inventory.parts[part].short_names {
        not picks_out(inventory, view, name, part)
      }
    :pronoun => before.size < clause.subject.size
      and was_just_about(inventory, view, clause.subject)
      and (clause.subject.size > 1 or not any_shows_worded_detail(view.last_sentence))
  }
}

// Whether there's a clear mention of each part that the clause names.
pub spec fn are_clear(inventory: Inventory, view: View, clause: Clause, made: [Mention]) -> Bool {
  opaque
  made.map(mention => mention.part) == named_in(clause)
    and every at in 0..made.size { is_clear(inventory, view, clause, made[..at], made[at]) }
}

pub spec fn clauses_in(written: [Written]) -> [Clause] { written.map(each => each.clause) }
pub spec fn mentions_in(written: [Written]) -> [Mention] { written.flat_map(each => each.mentions) }

pub spec fn opens_sentence(paragraph: [Clause], at: Int) -> Bool {
  at <= 0 or at >= paragraph.size or paragraph[at].joiner is :new_sentence
}

// Where the sentence that this clause is in starts.
pub spec fn sentence_start(paragraph: [Clause], at: Int) -> Int {
  claim if at >= 0 { 0 <= result <= at }

  if opens_sentence(paragraph, at) { at } else { sentence_start(paragraph, at - 1) }
}

pub spec fn sentence_end(paragraph: [Clause], at: Int) -> Int {
  decreases paragraph.size - at
  claim at < result and if at < paragraph.size { result <= paragraph.size }

  if opens_sentence(paragraph, at + 1) { at + 1 } else { sentence_end(paragraph, at + 1) }
}

pub spec fn view_of(done: [Written], earlier: [Clause], paragraph: [Clause], at: Int) -> View {
  if not (0 <= at < paragraph.size) { return View { mentions: [], clauses: [], last_sentence: [] } }
  View {
    mentions: mentions_in(done),
    clauses: earlier + paragraph[..sentence_end(paragraph, at)],
    last_sentence: if at > 0 and opens_sentence(paragraph, at) {
      paragraph[sentence_start(paragraph, at - 1)..at]
    } else {
      []
    },
  }
}

// Whether the clause's text was made from the mentions that are kept beside it.
pub spec fn follows_mentions(
  inventory: Inventory,
  paragraph: [Clause],
  at: Int,
  written: Written,
) -> Bool {
  0 <= at < paragraph.size
    and Size.of(at) is some(position)
    and if prose.text_of(inventory, paragraph, position, written.mentions) returns text {
      written.text == text
    }
}

// Whether each mention in the paragraph is clear to one who has read the section's earlier clauses.
pub spec fn is_clear_paragraph(
  inventory: Inventory,
  earlier: [Written],
  paragraph: [Written],
) -> Bool {
  opaque
  every at, written in paragraph {
    are_clear(
      inventory,
      view_of(earlier + paragraph[..at], clauses_in(earlier), clauses_in(paragraph), at),
      written.clause,
      written.mentions,
    ) and follows_mentions(inventory, clauses_in(paragraph), at, written)
  }
}

pub spec fn is_clear_section(inventory: Inventory, paragraphs: [List<Written>]) -> Bool {
  every at, paragraph in paragraphs {
    is_clear_paragraph(inventory, paragraphs[..at].flat_map(earlier => earlier), paragraph)
  }
}
