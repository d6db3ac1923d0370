#!/bin/sh
# Runs a survey hundreds of times the usual size, and counts its findings in the trace.
set -eu

cat > rules <<'END'
severity A advise "must be {remedy}"
severity B advise "should be {remedy}"
topic all "Everything"
combine by part
combine by defect up to 4
paragraphs up to 4
defect bent say "{is|are} bent"
defect worn say "{is|are} worn at frame {frame}"
remedy replace "replaced"
END

awk 'BEGIN { for (i = 0; i < 2000; i++) print "part p" i " \"n" i " frame bolt\" short \"bolt\"" }' >> rules
awk 'BEGIN {
  for (i = 0; i < 20000; i++) {
    severity = (i % 7 < 2) ? "A" : "B"
    if (i % 3) print i, "p" (i * 31 % 2000), "worn", severity, "replace", "frame=" (i % 11)
    else print i, "p" (i * 17 % 2000), "bent", severity, "replace"
  }
}' > findings

"$PROGRAM" findings rules --trace > out
cut -d ' ' -f 1 findings | sort > expected
sed -n 's/^  states \([^:]*\):.*/\1/p' out | tr -d ' ' | tr ',' '\n' | sort | cmp - expected
sed -n 's/^  judges \([^:]*\) as [AB]:.*/\1/p' out | tr -d ' ' | tr ',' '\n' | sort | cmp - expected

# With the list, each job is printed once, and the trace has each finding in just one of them.
"$PROGRAM" findings rules --recommendations --trace > out
awk '{ print $2, $4 }' findings | sort -u | wc -l > job_count
sed -n '/^Recommendations$/,/^Trace$/s/^\([AB]\.[0-9]*\) .*/\1/p' out | sort > numbers
uniq numbers | wc -l | cmp - job_count
sed -n 's/^Recommendation //p' out | sort | cmp - numbers
sed '/^Recommendations$/q' out | grep -o '[AB]\.[0-9][0-9]*' | sort -u | cmp - numbers
sed -n '/^Recommendation A\.1$/,$s/^  judges \([^:]*\) as [AB]:.*/\1/p' out |
  tr -d ' ' | tr ',' '\n' | sort | cmp - expected

# A long chain of remedies covers clean, and another thousand jobs on one part could each take it in.
awk 'BEGIN {
  print "remedy clean \"cleaned\""
  print "remedy renew \"renewed with {with}\" covers r0"
  for (i = 0; i < 500; i++) print "remedy r" i " \"treated\" covers", (i < 499) ? "r" (i + 1) : "clean"
}' > covers
awk '{ $5 = (NR <= 10000) ? "clean" : "r" (NR % 499); print }' findings > covered
awk 'BEGIN { for (i = 0; i < 1000; i++) print "x" i, "p0 bent A renew with=" i }' >> covered
"$PROGRAM" covered rules covers --recommendations --trace > out

# Each part and severity is left with one job, but for the one that has the thousand.
awk '{ print $2, $4 }' covered | sort -u | awk 'END { print NR + 999 }' > job_count
grep -c '^Recommendation ' out | cmp - job_count
cut -d ' ' -f 1 covered | sort > expected
sed -n '/^Recommendation A\.1$/,$s/^  judges \([^:]*\) as [AB]:.*/\1/p' out |
  tr -d ' ' | tr ',' '\n' | sort | cmp - expected
