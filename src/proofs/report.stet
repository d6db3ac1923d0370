// Lemmas that turn counts over the report's nested lists into a count over one flat list.
part of report

proof fn count_flattened<T: Exact>(items: [T], contents: fn(T) -> [Finding], finding: Finding) {
  claim items.flat_map(contents).count_of(finding)
    == items.sum(item => contents(item).count_of(finding))
}

proof fn count_in_paragraph(paragraph: [Written], act: Act, finding: Finding) {
  claim covered_in(paragraph, act).count_of(finding)
    == times(paragraph.map(written => written.clause), act, finding)
}

proof fn count_in_section(section: Section, act: Act, finding: Finding) {
  claim section.covered(act).count_of(finding) == section.times(act, finding)

  count_flattened(section.paragraphs, paragraph => covered_in(paragraph, act), finding)
  prove every paragraph in section.paragraphs {
    covered_in(paragraph, act).count_of(finding)
      == times(paragraph.map(written => written.clause), act, finding)
  } by {
    count_in_paragraph(paragraph, act, finding)
  }
}

proof fn count_covered(sections: [Section], act: Act, finding: Finding) {
  claim covered(sections, act).count_of(finding)
    == sections.sum(section => section.times(act, finding))

  count_flattened(sections, section => section.covered(act), finding)
  prove every section in sections {
    section.covered(act).count_of(finding) == section.times(act, finding)
  } by {
    count_in_section(section, act, finding)
  }
}
