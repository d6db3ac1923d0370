# Reviews

## 2027-01-09, at c1b05dc

I read the code and ran the built program. I found two bugs, and neither is in `covers`.

### Bugs, worst first

**1. A condition never matches an `@` mention written as the finding writes it, and nothing warns.**

Rules:

```
severity A advise "must be {remedy}"
topic fire "Fire risks" when on is @elbow
topic other "Other"
defect touching
  say "is being scorched by {on}" when on is @elbow
  say "rests against {on}"
remedy reroute "rerouted"
part hose "fuel hose"
part elbow "exhaust elbow"
```

Findings: `1 hose touching A reroute on=@elbow`

- Right: "The fuel hose is being scorched by the exhaust elbow, and must be rerouted.", under "Fire
  risks". README.md says that the first topic that matches takes a finding, and that the first `say`
  that applies is used. The conditions have the finding's own value, letter for letter. Refusing the
  rules would also be fair.
- Got: "The fuel hose rests against the exhaust elbow, and must be rerouted.", under "Other", with
  exit code 0. So the report understates a danger.
- The reverse happens too: `when on is not @elbow` matches that finding. Only `when on is elbow`
  works, which neither README.md nor NOTES.md said.

**2. Leaving out words in square brackets leaves a space before a full stop or a semicolon.** It only
spoils the look of the report.

Rules:

```
severity A advise "must be {remedy}; do not sail until then"
severity B advise "should be {remedy}."
topic all "All"
defect bent say "is bent"
remedy replace "replaced [with {with}]"
part mast "mast"
part boom "boom"
```

Findings: `1 mast bent A replace` and `2 boom bent B replace`

- Right: "must be replaced; do not sail until then." and "should be replaced." The surveyor wrote no
  space there, and the remedy is README.md's own. It comes out right with `with=alloy`.
- Got: "must be replaced ; do not sail until then." and "should be replaced .", in both the body and
  the list. A defect's `say "is stained [at {at}]."` does the same.

### For the owner to decide

README.md or NOTES.md allows each of these. I saw each happen, and each could hurt a user.

1. **`covers` doesn't cross severities.** With the example's rules, `1 intake corroded C clean` and
   `2 intake cracked A replace` give two jobs, so the yard still quotes for cleaning a seacock that
   it will replace. The ticket only asks for the same part, and cleaning will often be graded below
   replacing. This is NOTES.md's open question.
2. **One part can be replaced twice.** `intake cracked A replace` and
   `intake worn A replace with=bronze` are two jobs, and no `covers` can join them.
3. **The list can say "None." after a grave finding.** `1 keel bent A`, with no remedy, gives "The
   keel is bent. This is dangerous.", and then a list with no job and no warning.
4. **A misspelled part or area in a condition is accepted.** `when part is forstay` silently gives the
   next, milder phrasing, and `when area is saftey` moves the liferaft out of its topic. With no
   `detail` rule, so does a wrong field: `when moisture >= 30` leaves `reading=40` "slightly damp".
5. **A `#` can cut a value short.** `at=frame # 3` prints "is bent at frame", with exit code 0.
6. **A pronoun can point at the wrong thing.** Fixed words give "The fuel hose is worn and chafes
   against a pipe. It must be replaced." A detail gives "The port and starboard hoses are worn and
   chafe on two pipes. Both must be replaced."
7. **A name can fit two parts.** "The starboard winch" follows "the stbd halyard winch", and "the water
   pump" follows "the raw-water pump".
8. **Words can reach back along a list,** as in "the shelf and the sink in the galley" and "cleaned
   and drawn for inspection". So can a defect's detail, which README.md doesn't mention: "leaks and
   flexes at the tip", when only the flexing was noted there.

### What else I tried, and found right

- 3,000 random surveys with random `covers`, against a model of my own that folds within a severity.
  The jobs, takers, numbers, references and order of findings all matched, and the body's clauses
  were the same with and without `covers` and `-r`.
- Circles of one, two and three remedies, an unknown remedy, and a trailing comma after `covers`.
- A byte order mark, readings such as `nan`, `1e2` and `0x40`, `--width 1`, a full disk, and the
  report piped back in as findings. `at=2\"` is unhandled, as inches need quotes: `at="2\""`.
- 80,000 findings with the list and the trace (2 s), 5,000 different findings on one part, and a
  chain of 100,000 remedies that no finding has (each under 1 s).

## 2027-01-09, second review, at 783fc33

I looked where the review above didn't: at how clauses are joined and punctuated, at verdicts, and at
ordering, combining and paragraphs. I found two small bugs. Both of the bugs above are still there.

### Bugs, worst first

**1. A no-break space makes two words pass for one, so "not" spreads to another finding.** It's rare,
but the space can't be seen, and can come with wording pasted from a word processor.

Rules, where `~` stands for U+00A0:

```
severity A advise "must be {remedy}"
topic all "All"
combine by part
defect unsecured say "{is|are} not~secured"
defect corroded say "{is|are} corroded"
remedy replace "replaced"
part tank "fuel tank"
```

Findings: `1 tank unsecured A replace` and `2 tank corroded A replace`

- Right: "The fuel tank is corroded and is not secured. It must be replaced.", as with a plain space.
  NOTES.md says that only one-word states share a verb.
- Got: "The fuel tank is not secured and corroded, and must be replaced.", in both the body and the
  list, with exit code 0. That can be read as "not corroded".

**2. A wording's own closing mark is doubled, or left in the middle of a sentence.** It only spoils
the look of the report, but ordinary rules meet it.

Rules:

```
severity A advise "must be {remedy} now!" judge "Do not sail!"
severity B advise "should be {remedy}." judge "Was the insurer told?"
topic all "All"
combine by part
defect bent say "is bent"
defect worn say "is worn."
defect loose say "is loose."
remedy replace "replaced"
part mast "mast"
part boom "boom"
part vang "vang"
part pole "pole"
```

Findings: `1 mast bent A`, `2 boom bent A replace`, `3 vang bent B`, `4 pole worn B replace` and
`5 pole loose B replace`

- Right: "Do not sail!", "must be replaced now!" and "Was the insurer told?", with nothing added.
  README.md says that `judge` is a whole sentence, and a closing full stop isn't doubled. The pole's
  sentence should have no full stop inside it, or else such a `say` should be refused.
- Got: "Do not sail!.", "must be replaced now!.", "Was the insurer told?." and "The pole is worn. and
  is loose." The list does the same. A `say "is bent."` by itself gives "is bent., and must be
  replaced."

### For the owner to decide

I saw each of these happen, with exit code 0, and each could hurt a user.

1. **One more detail can soften a finding.** Take `say "is saturated" when reading >= 30`, and then
   `say "is slightly damp [at {at}]" when reading >= 15`. With `reading=45 at="the tip"`, the rudder
   "is slightly damp at the tip", since the grave phrasing has no place for `at`. README.md gives that
   rule, but nothing warns, even with a `detail` rule. The finding could be unhandled instead.
2. **"Do not" can seem to cover the next defect of a plural subject.** With the example's rules,
   `1 flares dead A replace` and `2 flares leaking A replace` give "The distress flares do not work
   and leak." Other rules gave "The cockpit seacocks do not close and drain into the bilge", when
   they were noted as draining into it.
3. **In a `judge` sentence, `{it|they}` counts clauses, and not parts.** So
   `judge "{it needs|they need} watching"` gives "The mast and the boom are corroded. It needs
   watching.", which seems to leave out the mast, and "The boom is bent and cracked. They need
   watching." That suits the example's `{this is|these faults are}`, and looks deliberate. But
   README.md only says that such words agree with the subject.
4. **A shared count reads as a total.** With the example's rules, `count=3` on each of two guardwires
   gives "The port and starboard guardwires have 3 broken strands". There are six. The list is right.
5. **`when noun is seacock` misses "cockpit seacocks",** and `when noun is pump` misses "bilge-pump".
   Their findings silently go to a later topic.
6. **A list of remedies can change the work.** "Cleaned" and "repaired or replaced" become "cleaned
   and repaired or replaced". The example's rules list one part's remedies as they were noted, as in
   "must be replaced and drawn for inspection".
7. **Commenting out a rule's first line gives its other lines to the rule above.** After
   `# severity C`, its indented `advise "can be {remedy} next year"` takes turns with severity A's
   wording, so every second piece of A's advice is put off for a year.
8. **A shared noun is always made plural,** as in "the steering and stern gears" and "the forward and
   aft headses". `noun gear plural gear` is the way round it, but README.md's limits don't warn.

### What else I tried, and found right

- 4,000 random surveys with random `order`, `combine` and `paragraphs` rules, against a model of my
  own. The topics, paragraphs, passages and their order all matched.
- 20,000 runs on damaged copies of the example's rules and findings. None panicked. In the 9,665 that
  gave a report, the stated and the unhandled findings added up to the lines that were noted.
- Pipes in place of files, a folder, closed standard input and output, empty files, a rule file given
  twice, a repeated label, two parts that mention each other, and a part that mentions itself.
- 40,000 findings in one paragraph, 5,000 parts in one subject, 2,000 defects and remedies, a value of
  200,000 words, and 200,000 lines that are nearly all unhandled. Each took under 5 s.
