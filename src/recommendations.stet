// Gathers the advice in a finished report into numbered jobs. It only reads the report, so asking
// for the list can't change the body.
import ./clauses { Clause, Turns }
import ./findings { Finding, Treatment }
import ./grouping
import ./mentions { Context }
import ./outline { Passage }
import ./prose { Written }
import ./report { Report }
import ./rules { Rules }

// What findings have in common if they share a job.
pub data Work { part: Size, severity: Size, treatment: Treatment? }

// `count` starts from 1 in each severity.
pub data Number { severity: Size, count: Int }

pub data Job { number: Number, findings: List<Finding>, paragraph: List<Written> }

// The jobs are in the order of their numbers.
pub type Recommendations { pub readonly jobs: List<Job>, positions: Map<Work, Size> }

fn work_of(finding: Finding) -> Work {
  Work { part: finding.part, severity: finding.severity, treatment: finding.treatment }
}

pub fn recommend(rules: Rules, body: Report) -> Recommendations {
  // The sort is stable, so each severity's jobs are counted as the body comes to them.
  var advised = advised_in(body)
  advised.sort_by(finding => finding.severity)

  var jobs = List<Job>(), positions = Map<Work, Size>(), counts = Map<Size, Int>()
  for members in grouping.by_key(advised, finding => work_of(finding)) {
    severity = members[0].severity
    counts.increment(severity)
    positions[work_of(members[0])] = jobs.size
    jobs.push(write_job(rules, Number { severity, count: counts[severity] }, members))
  }

  Recommendations { jobs, positions }
}

// The numbers of the jobs that one of the body's clauses advises on, once each and lowest first.
pub fn Recommendations.cited_by(self, clause: Clause) -> List<Number> {
  cited = Set.of(clause.advised().map(finding => @positions[work_of(finding)]))
  cited.keys().sorted().map(position => @jobs[position].number)
}

// A job gets quoted alone, so it starts afresh, with nothing mentioned and no turns taken.
fn write_job(rules: Rules, number: Number, members: [Finding]) -> Job {
  var turns = Turns.new(), context = Context.new()
  passage = outline.combine_all(rules, members)
  told = clauses.of_passage(rules, passage, edit turns)
  paragraph = prose.write_paragraph(rules.inventory, told, edit context, proof_only([]))
  Job { number, findings: passage.findings, paragraph }
}

// A sentence has one piece of advice at most, whose findings are as `order findings` puts them.
fn advised_in(body: Report) -> List<Finding> {
  body.sections.flat_map(section => {
    section.paragraphs.flat_map(paragraph => paragraph.flat_map(each => each.clause.advised()))
  })
}
