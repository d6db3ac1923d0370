# Notes

## Open questions about the spec
- **What is "context" for a short name?** It's taken to be the current section, up to the end of the
  sentence being written. People jump to a heading, so each section describes its parts afresh.
- **Does a finding count as expressed if one of its details is left out?** It's taken not to. Such a
  finding is listed as unhandled.
- **Is advice a second expression of a finding?** It's taken not to be. One clause states a finding,
  and one clause judges it.

## Rules that must always hold
1. Every finding that I noted is stated exactly once in the body, or else listed once as unhandled.
2. Findings of different severity never share a judgment, and each gets its own severity's words.
3. A short name is used only for a part that the section has described, and only when it fits no
   other part in context.
4. A pronoun is used only when the sentence before was about those parts and no others.
5. No detail of a finding is silently dropped, and merging never pins a defect or a remedy on a part
   that I didn't note it for.
6. The trace shows the report's own clauses, each with the findings that it expresses.
