# fluent

After inspecting a boat, a marine surveyor has a list of terse findings and a report to write. This
program writes the report's paragraphs for him. He gives it the findings, and rules that say how to
order the topics, phrase the defects and combine related findings. It merges similar sentences,
chooses between a full description, a short name and a pronoun, and can trace each clause back to its
findings.

## Writing a report

Build the program from the project's top folder:

    stet release -o out/fluent

The rules in examples/small.rules describe a boat with three parts:

```
severity A advise "must be {remedy} before she sails"
severity C judge "{this is|these are} only cosmetic"
topic rig "Rig" when area is rig
combine by defect, remedy

defect corroded say "{is|are} [{degree}] corroded"
defect kinked say "{is|are} kinked [at {at}]"
defect stained say "{is|are} stained"
remedy replace "replaced"

part port "port chainplate" in rig short "chainplate"
part stbd "starboard chainplate" in rig short "chainplate"
part stay "inner forestay" in rig short "forestay"
```

Each line of examples/small.findings is one finding:

```
1 port corroded A replace degree=badly
2 stay kinked A replace at="the lower terminal"
3 stbd corroded A replace degree=badly
4 stay stained C
5 port stained C length=2m
```

This command writes the report, and then the trace:

    out/fluent examples/small.findings examples/small.rules --trace

```
Rig
---

The port and starboard chainplates are badly corroded, and must be replaced
before she sails. The inner forestay is kinked at the lower terminal, and must
be replaced before she sails.

The forestay is stained. This is only cosmetic.

Unhandled findings
------------------

- Line 5: 5 port stained C length=2m
  (phrasing it as stained would leave out the detail length)

Trace
-----

Rig, paragraph 1
  states 1, 3: The port and starboard chainplates are badly corroded,
      port in full, as it's new to the section
      stbd in full, as it's new to the section
  judges 1, 3 as A: and must be replaced before she sails.
  states 2: The inner forestay is kinked at the lower terminal,
      stay in full, as it's new to the section
  judges 2 as A: and must be replaced before she sails.

Rig, paragraph 2
  states 4: The forestay is stained.
      stay by the short name "forestay"
  judges 4 as C: This is only cosmetic.
```

No wording has a place for the last finding's `length`, so the report lists that finding as unhandled
rather than lose the detail. A full survey of eighty findings gives
[this report](examples/kittiwake.txt):

    out/fluent examples/kittiwake.findings examples/house.rules examples/kittiwake.rules

The command is `fluent FINDINGS RULES... [--recommendations] [--trace] [--width N]`. FINDINGS may be
`-` for standard input, and `--width 0` leaves each paragraph on one line. It exits with 0 if every
finding is in the body, 1 if the report lists some as unhandled, 2 if a rule, a file or an argument
is wrong, and 3 if output was lost.

## Findings

Each line is `LABEL PART DEFECT SEVERITY [REMEDY] [NAME=VALUE ...]`. Put a value in quotes if it has
a space or one of `,=<>`, and write `\"` for inches. A value such as `on=@elbow` mentions another
part. In both kinds of file, a `#` with a space after it starts a comment, and each of Unicode's
spaces, such as a no-break space, is read and printed as a plain one, even in quotes. So a line may wrap
there.

A line that the rules can't express in full is listed under "Unhandled findings", with the reason.

## Rules

A rule starts in the first column, and indented lines continue it. Rules can be spread over several
files, such as one for the house style and one for the boat's parts.

| Rule | Meaning |
|-|-|
| `title "TEXT"` | The report's title. |
| `severity NAME heading "…" advise "…" judge "…"` | Declare the worst first. `advise` judges findings that have a remedy, which goes in `{remedy}`, and `judge` is a whole sentence for those that don't. Give either several times, and the wordings take turns. `heading` is optional, and goes above the severity's jobs in the list. Give it once, anywhere after the name. |
| `topic NAME "HEADING" when …` | A section. The first topic that matches takes a finding. |
| `defect NAME say "…" when …` | What's said of the part. With several `say`s, the first is used that applies and leaves no detail out. But once a finding meets a `when`, a later `say` is only tried if it has the same `when`, test for test. If none of those fits, the finding is unhandled. So put the gravest first. |
| `remedy NAME "…" covers NAME, …` | The words for `{remedy}`, which can show details too. `covers` is optional, and names the remedies that this one makes needless in the list. They may be declared later, or in another file. An unknown one is an error, and so is a remedy that ends up covering itself. |
| `detail NAME, …` | Declares details. It's optional, but once there's one, any rule that shows, tests or combines by an undeclared detail is an error. These rules add up, in any of the files, and a name may be repeated or go unused. It can't be a built-in field, such as `area`. |
| `part ID "NAME" in AREA located "…" short "…", "…" plural` | A part. All after its name is optional. Each name has to end with its noun, and what follows the noun goes in `located`. `plural` is for a part such as "keel bolts". |
| `noun shelf plural shelves` | An irregular plural. |
| `order topics first A, B by severity, count last C` | Each of the three is optional. `severity` goes by a topic's worst finding, and `count` puts the fullest first. Ties stay as they were declared. |
| `order findings by severity, part, defect, remedy` | Any of these, each in the order of its declarations. Ties stay as they were noted. |
| `combine by FIELD, … up to N when …` | Findings in one topic that share these fields become one passage, with one judgment. Each rule takes the findings that earlier ones left alone. `up to` is optional. |
| `paragraphs by KEY, … up to N` | Starts a paragraph when one of the keys of `order findings` changes, and keeps each to N passages. Give either or both. |

A finding whose remedy shows a detail, as "repaired by a sailmaker" does, combines only with findings
whose remedies also show one, in just the same words and naming the same parts.

A passage that ends in a `judge` sentence also starts a new paragraph if its paragraph so far has a
finding of another severity. That doesn't move the breaks that the `paragraphs` rule makes.

**Conditions** are always optional. They look like `when area is rig or deck and reading >= 30`, and
also have `is not`, `<`, `<=` and `>`. A field is `part`, `noun` (in lower case), `area`, `defect`,
`severity`, `remedy` or the name of a detail. Declare your details, so that a misnamed one is
always refused. With no `detail` rule, a field in a phrasing is only refused if it looks like a
misspelling of another. An unquoted `@elbow` means just what `elbow` does, so `when on is @elbow`
matches `on=@elbow`. In quotes it's plain text.

**In wording,** `{is|are}` agrees with the subject, `{at}` is a detail, and words in square brackets
appear only if the finding has their details. Brackets that are left out leave no space just before
one of `. , ; : ! ? )`, or just after `(`. A decimal point, as in ".5 m", keeps its space.

**Closing marks.** A sentence gets a full stop unless it already ends in `.`, `!` or `?`, as
`judge "Do not sail!"` does. A `say` or a remedy may be followed by more of its sentence, so it's an
error if its fixed words can end in one of those, with or without its brackets. That refuses a closing
abbreviation too. Spell it out, as in `say "is worn by {depth} inches"`, or put it in the detail, as in
`depth="2 in."`, which keeps its mark.

## How parts are mentioned

- A part is described **in full** the first time in each section.
- A **pronoun** opens a sentence if the one before, in the same paragraph, had the same parts as its
  subjects and mentioned no others, and the surveyor's own words in it had no part's noun.
- "It" and "they" also aren't used after a sentence that shows a detail with a letter in its value,
  such as `on="a fuel pipe"`, in a defect or a remedy. A bare number, an `@` mention and a detail
  that's only tested by `when` don't count. "Both", "all three" and the like can still follow.
- Otherwise the shortest **short name** is used that could mean no other part in the section so far,
  including the rest of the sentence. A name could mean any part that has all of its words, and has
  its noun anywhere in a name, whether or not the part lists that name. So "the pump" isn't used
  after "the pump handle". Words count inside compounds too, so "the stay" isn't used after "the
  forestay", nor "the water pump" after "the raw-water pump".
- The surveyor's own words may name a thing that the rules don't declare. So a short name isn't used
  once the section's phrasings, details and locations have had all of its words, as "the hose" isn't
  after `on="the fuel hose"`. For a declared part, write `on=@ID` instead.
- If no short name is clear, the full description is repeated.

## The list of recommendations

`--recommendations`, or `-r`, adds a numbered list of jobs, and has each sentence of advice cite its
own:

    out/fluent examples/small.findings examples/small.rules -r

```
Rig
---

The port and starboard chainplates are badly corroded, and must be replaced
before she sails. [A.1, A.2] The inner forestay is kinked at the lower terminal,
and must be replaced before she sails. [A.3]

The forestay is stained. This is only cosmetic.

Recommendations
---------------

This list may be incomplete, as some findings are unhandled.

Severity A
A.1 The port chainplate is badly corroded, and must be replaced before she
    sails.
A.2 The starboard chainplate is badly corroded, and must be replaced before she
    sails.
A.3 The inner forestay is kinked at the lower terminal, and must be replaced
    before she sails.

Unhandled findings
------------------

- Line 5: 5 port stained C length=2m
  (phrasing it as stained would leave out the detail length)
```

**A finding with no remedy isn't in the list, however serious it is.** Nor does the list warn of it,
so it can say "None." below a grave verdict. Give a remedy to each finding that the yard or the
insurer has to act on. An unhandled finding isn't in the list either, but the list then says that it
may be incomplete.

- **Findings share a job** if they have the same part, severity and remedy, and the same values for
  the details that the remedy shows. Topics and `combine` rules make no difference to that. A job can
  also take in others that its remedy covers, as below.
- **Each severity counts its jobs** in the order that the body first advises on any of their
  findings, and within a sentence as `order findings` says. So changing the findings or the rules can
  renumber them.
- **A job can be quoted alone.** It reads as its findings would if they were a report's only passage,
  so it describes each part in full at first, and has its severity's first `advise` wording.
- **A severity's `heading`** replaces a line such as "Severity A".
- **The trace** has the body's references, and then each job, under a line such as
  "Recommendation A.1".

### When one remedy covers another

So that the yard doesn't quote for cleaning a part that it's going to replace, end a remedy's rule
with the remedies that it makes needless:

```
remedy replace "replaced [with {with}]" covers repair, clean
```

With `1 cock corroded B clean` and `2 cock cracked B replace`, the body still gives each finding the
remedy that was noted, but both cite one job:

```
The galley seacock is corroded, and should be cleaned. [B.1] It is also cracked,
and should be replaced. [B.1]
…
B.1 The galley seacock is corroded and cracked, and should be replaced.
```

- **A job is folded into another on the same part, and of the same severity,** whose remedy covers its
  own. A part that's to be cleaned at C and replaced at A keeps both jobs, since findings of different
  severity never share a judgment. Give them one severity if you want one job.
- **Covering carries on.** If replace covers service, and service covers clean, then replace covers
  clean.
- **If several jobs could take it,** it goes to the one that the body advises on first, among those
  that aren't folded themselves.
- **A job whose remedy shows a detail,** as "repaired by a sailmaker" does, is never folded, though it
  can take in others. An unhandled finding covers nothing.
- **The job that remains** states the defects of all its findings, ordered as `order findings` puts
  them as they were noted. It advises just its own remedy, which the trace links to all of them.

Without `--recommendations`, a valid `covers` changes nothing.

## Limits, and what you can do about each

These can make the report read wrongly:

- **"It" can follow a thing in a phrasing's fixed words.** With `say "chafes against a pipe"`, the
  report can go on "It must be replaced". Make the thing a detail, as in `say "chafes against {on}"`,
  or declare a part with that noun. Declaring one also works for a thing in a part's `located`.
- **A location can seem to reach back along a list,** as in "the shelf and the sink in the galley".
  Put the place before the noun, as in "galley sink", or give the other part a location too.
- **So can a remedy's fixed words,** as in "cleaned and drawn for inspection". Make those words a
  detail, as in `"drawn for {purpose}"`, or keep that remedy out of a list with
  `combine by part when remedy is not draw`, and likewise in any other `combine` rule.
- **Words can seem to cover a neighboring defect,** as in "do not work and leak" and "leaks and flexes
  at the tip". Reword the defect, or keep it out of each `combine` rule with `when defect is not …`.
  A job still states its defects together.
- **Remedies are listed in their findings' order,** as in "replaced and drawn for inspection". Declare
  them in the order of the work, and use `order findings by remedy`.
- **A shared count reads as a total,** as in "the port and starboard guardwires have 3 broken strands".
  Write `{has|each have}`.
- **A shared noun is always made plural,** as in "the steering and stern gears", and one in capitals
  gets a plural such as "WINCHs". Add `noun gear plural gear` or `noun WINCH plural WINCHES`.
- **In `judge`, `{this|these}` goes by statements, and not by parts.** So speak of the faults there, as
  in `{this is|these faults are}`, and avoid `{it|they}`.
- **There are no synonyms,** so "the starboard winch" can follow "the stbd halyard winch". Spell each
  word one way, or give the second part a short name with the other spelling, such as
  `short "starboard halyard winch"`.
- **A part can have two jobs to replace it,** one with a detail and one without. Give both findings
  the same detail.

These can catch you out as you write the rules and the findings:

- **A name whose last word has a digit is refused.** Write "No. 2 winch" for "winch 2".
- **A misspelled part or area in a condition is accepted,** and matches nothing, so check those
  yourself. Nor does `noun is seacock` match "seacocks", so write `noun is seacock or seacocks`.
- **`at=frame # 3` is cut at the comment.** Put the value in quotes.
- **Commenting out a rule's first line gives its other lines to the rule above.** Comment out all of
  them.

## What's proved, and what's tested

These are proved for any rules and findings, in any run that doesn't panic. They're about which
findings each clause is linked to, and how it mentions each part, and they stop short of the printed
words.

- Each finding is either stated once and judged once in the body, or else listed once as unhandled. It's
  in the body if its line is well formed, its label is new and the rules can express it.
- A finding keeps the part, defect, severity and remedy that were noted, and gets the first `say` that
  the rules allow it. Each of its details is in its wording, or is tested by that `say`'s `when`.
- Findings under one judgment have one severity, and get that severity's words. A `judge` sentence never
  follows a finding of another severity in its paragraph.
- A short name is used only for a part that has been described in full, and only if it could mean no
  other part in context. A pronoun only follows a sentence about just the same parts. Finding the words
  in a name, or in the surveyor's own wording, is only tested.
- Each finding in the body that has a remedy is in exactly one job. That job has its part, its severity,
  and its remedy or one that covers it. No two jobs share a number, and each piece of advice cites just
  the jobs of its own findings.
- Once any details are declared, no rule that uses another is accepted.

The rest is only tested. **That includes that a clause names its findings' own parts, and gives their
own defects or remedies.** It also includes reading the files, choosing topics, ordering, combining,
punctuating and printing, and that the list changes no other word of the report. The main test prints
generated surveys, and a separate reader has to recover the findings from the words alone. The trace
has to agree with that reader, and the list with a plain model.

Nothing checks that the surveyor's own wording is good English, or that the wordings of one severity
mean the same.
