// Puts a paragraph's clauses into words.
import ./clauses { Clause, Joiner }
import ./english
import ./parts { Inventory }
import ./templates

// `text` has the clause's conjunction and punctuation, so a paragraph is its clauses with a space
// between each two.
pub data Written { clause: Clause, text: Text }

fn describe(inventory: Inventory, part: Size) -> Text {
  "the {inventory.parts[part].full_name().text}"
}

pub fn write_paragraph(inventory: Inventory, paragraph: [Clause]) -> List<Written> {
  var written = List<Written>()
  for at, clause in paragraph {
    var text = copy clause.joiner.word
    if not clause.subject.is_empty() {
      text.add("{english.list(clause.subject.map(part => describe(inventory, part)))} ")
    }

    text.add(
      templates.render(clause.predicate, clause.is_plural, part => describe(inventory, part))
    )
    next = paragraph.get(at + 1)?.joiner else Joiner.new_sentence
    written.push(Written { clause, text: punctuate(text, clause.joiner, next) })
  }

  written
}

fn punctuate(text: Str, joiner: Joiner, next: Joiner) -> Text {
  marked = if text.ends_with(next.mark) { copy text } else { "{text}{next.mark}" }
  if joiner is :new_sentence { english.capitalize(marked) } else { marked }
}
