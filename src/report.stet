// The whole interpreter, from rules and findings to a report that's ready to lay out.
import ./clauses { Turns }
import ./findings { Unhandled }
import ./jottings { Jotting }
import ./mentions { Context }
import ./outline
import ./prose { Written }
import ./rules { Rules }

pub data Section { heading: Text, paragraphs: List<List<Written>> }
pub data Report { title: Text?, sections: List<Section>, unhandled: List<Unhandled> }

pub fn compose(rules: Rules, jottings: [Jotting]) -> Report {
  triage = findings.triage(rules, jottings)
  var turns = Turns.new(), sections = List<Section>()
  for section in outline.arrange(rules, triage.findings) {
    sections.push(write_section(rules, section, edit turns))
  }

  Report { title: rules.title, sections, unhandled: triage.unhandled }
}

fn write_section(rules: Rules, section: outline.Section, edit turns: Turns) -> Section {
  var paragraphs = List<List<Written>>(), context = Context.new()
  for passages in section.paragraphs {
    var paragraph = List<clauses.Clause>()
    for passage in passages {
      paragraph.append(clauses.of_passage(rules, passage, edit turns))
    }

    paragraphs.push(prose.write_paragraph(rules.inventory, paragraph, edit context))
  }

  Section { heading: rules.topics[section.topic].heading, paragraphs }
}
