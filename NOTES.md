# Notes

## Rules that must always hold
1. Every finding that I noted is stated exactly once in the body, or else listed once as unhandled.
   One that the rules can express is in the body.
2. Findings of different severity never share a judgment, and each gets its own severity's words. No
   `judge` sentence follows a finding of another severity in its paragraph.
3. A short name is used only for a part that the section has described, and only when it could mean
   no other part in context, and nothing in the surveyor's own words. The context is the section, up
   to the end of the sentence being written. Each job in the list is a section by itself.
4. A pronoun is used only when the sentence before was about those parts and no others, and its own
   words had no part's noun. "It" and "they" never follow a sentence that shows a detail with a
   letter in its value.
5. No detail of a finding is silently dropped, and merging never pins a defect or a remedy on a part
   that I didn't note it for. A remedy that shows a detail is never listed with another remedy in one
   piece of advice.
6. A finding is never put in the words of a phrasing that comes after the first `when` that it meets,
   and that has another `when`, or none.
7. The trace shows the report's own clauses, each with the findings that it expresses.
8. Once I declare my details, no rule that uses another is accepted.
9. Every finding in the body that has a remedy is in exactly one job, which has that finding's part
   and severity. The job has the finding's remedy too, or else one that covers it, if the finding's
   shows no detail. No other finding is in any job.
10. No two jobs have the same number, and each piece of advice in the body cites just the jobs of its
    own findings.
11. Apart from the list and the references, neither `--recommendations` nor `covers` changes a word of
    the report.
12. Swapping a plain space for another of Unicode's spaces, in the rules or the findings, changes nothing
    in the report.
13. The program never adds a full stop after a closing mark, and brackets that are left out leave no
    space before one.

## Other rules that a user would notice

### Files and findings
- Files have to be UTF-8. Control characters are printed as U+FFFD, and tabs as spaces.
- Any of Unicode's line breaks ends a line, and counts in line numbers. That includes a vertical tab,
  a form feed and U+2028.
- A finding is unhandled if it reuses a label, if a rule compares one of its values with a number and
  it isn't one, or if its severity lacks the `advise` or `judge` that it needs.
- A detail counts as expressed if the wording shows it, or if the phrasing's `when` tests it with `is`
  or a comparison. `is not` doesn't count.
- Two `when`s are the same if they have the same tests and values in the same order. Quotes, a mention's
  `@` and how a number is written make no difference, but `>= 30` isn't `> 29`.
- If a finding meets a `when` and is unhandled, the reason is about the phrasings with that `when`, and
  not about an earlier one that was passed over.

### Errors in the rules
- A full description that fits another part word for word, as "anchor" fits "kedge anchor", is an error.
  So "water pump" is refused beside "raw water pump", but not beside "raw-water pump".
- A list of words decides whether a name ends with its noun. So "cleat aft" is refused, and "pump
  electric" isn't.
- A severity with neither an `advise` nor a `judge` is an error.
- A topic or a `combine` rule that goes by a detail that no defect or remedy can express is an error,
  even if the detail is declared. So is a phrasing that only tests such a detail with `is not`.
- An unknown name is an error, unless it's a part, a noun or an area. But with no `detail` rule, an
  unknown field in a phrasing or a remedy is taken for a new detail.
- With no `detail` rule, two fields of one defect that are spelled almost alike are an error, unless
  one wording shows both. So is a tested detail that nothing shows, if it's almost a built-in field or
  a remedy's detail. "Almost" is a difference of case, one slip in four letters or more, or two in
  seven or more.
- In looking for a closing mark at the end of a `say` or a remedy, the singular and the plural both
  count, and so does leaving out any of its brackets, even if another slot has the same detail.

### Mentions
- A word in a phrasing, a detail or a location that is some part's noun counts as mentioning every
  part with that noun, even inside "mast/boom" or "mast-mounted". That can rule out a pronoun or a
  short name. The noun is a name's last word, so "a pump" doesn't mention the "pump electric".
- A letter in a detail's value can be of any alphabet, and a unit counts, as in "2 mm". A detail counts
  as shown when its clause is shared with a finding that has the same words as fixed ones.
- For ruling out a short name, a word also counts as its plural, as any three letters or more that it
  starts or ends with, and as one word with its neighbor. So "the ring" isn't used after "the bearing".

### Combining and wording
- A topic with no findings is left out.
- Findings with a remedy never combine with findings without one, and findings that both lack a field,
  such as a remedy, don't combine by it.
- Any detail that a remedy shows, even a bare number or an `@` mention, keeps it from other remedies,
  and keeps its job from being folded. So it doesn't combine with a remedy that has the same words as
  fixed ones. A detail that only the defect shows does neither.
- `up to N` splits evenly, so five passages with a limit of four make paragraphs of three and two.
- Two findings in one passage that say the same of the same part share a clause, which the trace links
  to both.
- Parts share a subject only if exactly the same is said of each, and names that differ only in their
  first word share the rest, as in "the port and starboard chainplates". They don't if "the port
  chainplates" could mean a plural part.
- Only one-word states share a verb, as in "is bent and cracked", and they come before the part's other
  defects.
- Only a sentence's last character counts as its closing mark, so "(do not sail!)" gets a full stop. A
  mark in an `advise` wording is always printed, even after a detail that ends in one.
- A `say` that opens with a mark, once its brackets are left out, is spaced from an "also" or from the
  comma of another defect before it.

### Jobs
- Jobs go by a remedy's name and by its details' names and exact values, and not by how they read. So
  `with=Steel` and `with=steel` make two jobs, as do two remedies with the same words.
- Of the jobs that could take in another, the first goes by where the body advises on its own remedy,
  and not on the findings that it takes in.
- Covering carries on through a remedy that no finding has, and `covers` may repeat a name.
