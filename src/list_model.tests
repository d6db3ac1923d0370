// A plain model of the list of recommendations. It works from the trace of a report that has no
// list, and calls none of the code that gathers, folds or numbers jobs.
import ./boats { Thing }
import ./human_reader { Level }
import ./jottings
import ./report
import ./rules { Rules }
import ./samples { Survey }
import ./surveys { Arrangement, Covers, Expected, Setting, Wording }
import ./trace_reader { Link, Trace, read_trace }

fn Covers.has(self, remedy: Str, other: Str) -> Bool {
  @pairs.any(pair => pair.0 == remedy and (pair.1 == other or @has(pair.1, other)))
}

// Where `order findings` puts a finding among those of its severity, before ties are broken.
fn Arrangement.rank(self, note: Expected) -> Int? {
  match self {
    :as_noted => 0
    :by_part => note.part.trim_prefix("p").to_int()
    :by_severity => ["bent", "rusty", "leaking", "damp", "chafing"].find(note.defect.name)
  }
}

data Work { part: Text, level: Level, remedy: Wording }

fn Work.can_take(self, other: Work, covers: Covers) -> Bool {
  @part == other.part
    and @level == other.level
    and covers.has(@remedy.name, other.remedy.name)
    and other.remedy.details.is_empty()
}

// A job as a plain model has it.
data Job { work: Work, count: Int, labels: List<Int> = [] }

fn Job.number(self) -> Text { "{@work.level.name.upper_ascii()}.{@count}" }

// Goes through the advice of a report that was printed without the list.
fn advised_work(body: Trace, notes: [Expected], arrangement: Arrangement) -> List<(Int, Work)> {
  var advised = List<(Int, Work)>()
  for link in body.links {
    level = link.level else continue
    for label in link.labels.sorted_by(
      each => (arrangement.rank(notes[each - 1]) else panic("it's declared"), each)
    ) {
      remedy = notes[label - 1].remedy else continue
      advised.push((label, Work { part: notes[label - 1].part, level, remedy }))
    }
  }

  advised
}

fn expected_jobs(body: Trace, notes: [Expected], setting: Setting) -> List<Job> {
  advised = advised_work(body, notes, setting.arrangement)
  works = advised.map(each => each.1)
  remaining = works.filter(work => not works.any(other => other.can_take(work, setting.covers)))

  var jobs = List<Job>()
  for (label, noted) in advised {
    work = remaining.first_where(other => other.can_take(noted, setting.covers)) else noted
    at = jobs.find_where(job => job.work == work) else jobs.size
    if at == jobs.size {
      jobs.push(Job { work, count: jobs.count(job => job.work.level == work.level) + 1 })
    }

    jobs[at].labels.push(label)
  }

  jobs.sorted_by(job => (Int(job.work.level), job.count))
}

fn with_reference(link: Link, jobs: [Job]) -> Link {
  cited = jobs.filter(job => job.labels.any(label => link.labels.has(label)))
  if link.level is none or cited.is_empty() { return link }
  Link { ..link, text: "{link.text} [{cited.map(job => job.number()).join(", ")}]" }
}

// The trace of a report of just this job's findings, each with its remedy, under rules that make
// them one passage.
fn told_alone(job: Job, notes: [Expected], merging: Rules) -> Trace {
  lines = job.labels.sorted().map(label => {
    note = Expected { ..notes[label - 1], remedy: job.work.remedy }
    "{label} {note.line()}"
  })

  alone = Survey { rules: merging, report: report.compose(merging, jottings.in_lines(lines)) }
  read_trace(alone.traced())
}

// What asking for the list should give.
pub data ExpectedList {
  numbers: List<Text>,
  text: Text,          // The words below the list's heading, on one line.
  links: List<Link>,   // The whole trace's clauses, with the body's first.
  places: List<Text>,  // Where the trace says that its paragraphs are.
}

pub fn expected_list(
  body: Trace,
  boat: [Thing],
  notes: [Expected],
  setting: Setting,
) -> ExpectedList {
  jobs = expected_jobs(body, notes, setting)
  var links = body.links.map(link => with_reference(link, jobs))
  var places = body.paragraphs.map(paragraph => paragraph.place), text = ""
  if notes.any(note => not note.is_handled) {
    text = "This list may be incomplete, as some findings are unhandled."
  } else if jobs.is_empty() {
    text = "None."
  }

  merging = surveys.rules_for(boat, setting, "topic all \"All\"\ncombine by severity")
  for job in jobs {
    alone = told_alone(job, notes, merging)
    [paragraph] = alone.paragraphs else panic("a passage is one paragraph")
    if job.count == 1 { text.add(" Severity {job.work.level.name.upper_ascii()}") }
    text.add(" {job.number()} {paragraph.text}")
    places.push("Recommendation {job.number()}")
    links.extend(alone.links)
  }

  ExpectedList { numbers: jobs.map(job => job.number()), text, links, places }
}
