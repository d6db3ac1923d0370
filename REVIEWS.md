# Reviews

## 2027-01-09, at c1b05dc

I read the code and ran the built program. I found two bugs, and neither is in `covers`.

### Bugs, worst first

**1. A condition never matches an `@` mention written as the finding writes it, and nothing warns.**

Rules:

```
severity A advise "must be {remedy}"
topic fire "Fire risks" when on is @elbow
topic other "Other"
defect touching
  say "is being scorched by {on}" when on is @elbow
  say "rests against {on}"
remedy reroute "rerouted"
part hose "fuel hose"
part elbow "exhaust elbow"
```

Findings: `1 hose touching A reroute on=@elbow`

- Right: "The fuel hose is being scorched by the exhaust elbow, and must be rerouted.", under "Fire
  risks". README.md says that the first topic that matches takes a finding, and that the first `say`
  that applies is used. The conditions have the finding's own value, letter for letter. Refusing the
  rules would also be fair.
- Got: "The fuel hose rests against the exhaust elbow, and must be rerouted.", under "Other", with
  exit code 0. So the report understates a danger.
- The reverse happens too: `when on is not @elbow` matches that finding. Only `when on is elbow`
  works, which neither README.md nor NOTES.md said.

**2. Leaving out words in square brackets leaves a space before a full stop or a semicolon.** It only
spoils the look of the report.

Rules:

```
severity A advise "must be {remedy}; do not sail until then"
severity B advise "should be {remedy}."
topic all "All"
defect bent say "is bent"
remedy replace "replaced [with {with}]"
part mast "mast"
part boom "boom"
```

Findings: `1 mast bent A replace` and `2 boom bent B replace`

- Right: "must be replaced; do not sail until then." and "should be replaced." The surveyor wrote no
  space there, and the remedy is README.md's own. It comes out right with `with=alloy`.
- Got: "must be replaced ; do not sail until then." and "should be replaced .", in both the body and
  the list. A defect's `say "is stained [at {at}]."` does the same.

### For the owner to decide

README.md or NOTES.md allows each of these. I saw each happen, and each could hurt a user.

1. **`covers` doesn't cross severities.** With the example's rules, `1 intake corroded C clean` and
   `2 intake cracked A replace` give two jobs, so the yard still quotes for cleaning a seacock that
   it will replace. The ticket only asks for the same part, and cleaning will often be graded below
   replacing. This is NOTES.md's open question.
2. **One part can be replaced twice.** `intake cracked A replace` and
   `intake worn A replace with=bronze` are two jobs, and no `covers` can join them.
3. **The list can say "None." after a grave finding.** `1 keel bent A`, with no remedy, gives "The
   keel is bent. This is dangerous.", and then a list with no job and no warning.
4. **A misspelled part or area in a condition is accepted.** `when part is forstay` silently gives the
   next, milder phrasing, and `when area is saftey` moves the liferaft out of its topic. With no
   `detail` rule, so does a wrong field: `when moisture >= 30` leaves `reading=40` "slightly damp".
5. **A `#` can cut a value short.** `at=frame # 3` prints "is bent at frame", with exit code 0.
6. **A pronoun can point at the wrong thing.** Fixed words give "The fuel hose is worn and chafes
   against a pipe. It must be replaced." A detail gives "The port and starboard hoses are worn and
   chafe on two pipes. Both must be replaced."
7. **A name can fit two parts.** "The starboard winch" follows "the stbd halyard winch", and "the water
   pump" follows "the raw-water pump".
8. **Words can reach back along a list,** as in "the shelf and the sink in the galley" and "cleaned
   and drawn for inspection". So can a defect's detail, which README.md doesn't mention: "leaks and
   flexes at the tip", when only the flexing was noted there.

### What else I tried, and found right

- 3,000 random surveys with random `covers`, against a model of my own that folds within a severity.
  The jobs, takers, numbers, references and order of findings all matched, and the body's clauses
  were the same with and without `covers` and `-r`.
- Circles of one, two and three remedies, an unknown remedy, and a trailing comma after `covers`.
- A byte order mark, readings such as `nan`, `1e2` and `0x40`, `--width 1`, a full disk, and the
  report piped back in as findings. `at=2\"` is unhandled, as inches need quotes: `at="2\""`.
- 80,000 findings with the list and the trace (2 s), 5,000 different findings on one part, and a
  chain of 100,000 remedies that no finding has (each under 1 s).
