// Gathers the advice in a finished report into numbered jobs. It only reads the report, so asking
// for the list can't change the body.
import ./clarity { clauses_in }
import ./clauses { Act, Clause, Turns, times, with_remedies }
import ./covering { Covering }
import ./findings { Finding }
import ./folding { Work, job_work, work_of }
import ./grouping { count_in }
import ./mentions { Context }
import ./outline
import ./prose { Written }
import ./report { Report, covered }
import ./rules { Rules }

// `count` starts from 1 in each severity.
pub data Number { severity: Size, count: Int }

// `findings` are as they were noted, but those in the paragraph's clauses all have the job's
// remedy.
pub type Job {
  pub readonly number: Number,
  pub readonly work: Work,
  pub readonly findings: List<Finding>,
  pub readonly paragraph: List<Written>,
}
  // Its findings have one part, and the severity that its number gives.
  claim @work.severity == @number.severity
  claim every finding in @findings {
    finding.part == @work.part and finding.severity == @number.severity
  }

  // Its remedy was noted for one of them.
  claim any finding in @findings { finding.treatment == @work.treatment }

  // Its words state and judge just those findings, once each, and with no other remedy.
  claim every act: Act, finding: Finding {
    times(clauses_in(@paragraph), act, finding)
      == outline.treated(@findings, @work.treatment).count_of(finding)
  }

// Whether the job is in its own severity's words, and clear to one who has read nothing else.
pub spec fn Job.stands_alone(self, rules: Rules) -> Bool {
  (every written in @paragraph { written.clause.judges_fairly(rules) })
    and clarity.is_clear_paragraph(rules.inventory, [], @paragraph)
}

// The jobs are in the order of their numbers.
pub type Recommendations {
  pub readonly jobs: List<Job>,
  folds: Map<Work, Work>,
  positions: Map<Work, Size>,
}
  // No two jobs have the same number.
  claim every at in 0..@jobs.size, earlier in 0..at { @jobs[earlier].number != @jobs[at].number }

  // Findings with the same work are never in two jobs.
  claim every at in 0..@jobs.size, earlier in 0..at {
    every finding in @jobs[at].findings, other in @jobs[earlier].findings {
      not could_share_job(other, finding)
    }
  }

  claim every at, job in @jobs { @positions.get(job.work) == at }
  claim every job in @jobs {
    every finding in job.findings { job_work(@folds, finding) == job.work }
  }

spec fn could_share_job(finding: Finding, other: Finding) -> Bool {
  finding.part == other.part
    and finding.severity == other.severity
    and finding.treatment == other.treatment
}

pub fn recommend(rules: Rules, body: Report) -> Recommendations {
  // The jobs hold each of the body's findings that has a remedy, once, and no other finding.
  claim every finding: Finding {
    result.jobs.sum(job => job.findings.count_of(finding))
      == if finding.treatment is none {
        0
      } else {
        covered(body.sections, :judging).count_of(finding)
      }
  }

  // So what `cited_by` claims is true of every clause in the body.
  claim every section in body.sections {
    every paragraph in section.paragraphs {
      every written in paragraph { result.has_jobs_for(written.clause) }
    }
  }

  claim every job in result.jobs { job.stands_alone(rules) }

  // A finding is only in a job with another remedy if that covers its own, which shows no detail.
  claim every job in result.jobs {
    every finding in job.findings {
      finding.treatment == job.work.treatment
        or (job.work.treatment is some(advised)
          and finding.treatment is some(noted)
          and rules.covering.covers(advised.remedy, noted.remedy)
          and not noted.shows_detail())
    }
  }

  // The yard is never given a job that another could have taken in.
  claim every job in result.jobs, other in result.jobs {
    not other.work.can_take(job.work, rules.covering)
  }

  // The sort is stable, so each severity's jobs are counted as the body comes to them.
  var advised = advised_in(body)
  advised.sort_by(finding => finding.severity)

  var jobs = List<Job>(), positions = Map<Work, Size>(), counts = Map<Size, Int>()
  (groups, folds) = gather(rules.covering, advised)
  for at, members in groups {
    // The jobs so far have just the findings of the groups so far.
    invariant every finding: Finding {
      jobs.sum(job => job.findings.count_of(finding)) == count_in(groups[..at], finding)
    }

    invariant jobs.size == at
    invariant every done, job in jobs {
      job.findings == groups[done] and job.work == job_work(folds, groups[done][0])
    }

    // So the next count makes a number that no job has yet.
    invariant every job in jobs { job.number.count <= (counts.get(job.number.severity) else 0) }

    work = job_work(folds, members[0])
    severity = work.severity
    counts.increment(severity)
    positions[work] = jobs.size
    jobs.push(write_job(rules, Number { severity, count: counts[severity] }, work, members))
  }

  // Each clause's findings are among the body's, so each that has a remedy is in a job.
  prove every section in body.sections {
    every paragraph in section.paragraphs {
      every written in paragraph {
        every finding in written.clause.covered(:judging) {
          covered(body.sections, :judging).has(finding)
        }
      }
    }
  }

  Recommendations { jobs, folds, positions }
}

// Returns each job's findings, in the order that the first of them come, and the folds that it
// took.
fn gather(covering: Covering, advised: [Finding]) -> (List<List<Finding>>, Map<Work, Work>) {
  claim every finding: Finding { count_in(result.0, finding) == advised.count_of(finding) }
  claim every group in result.0 {
    group.size > 0 and is_one_job(covering, result.1, job_work(result.1, group[0]), group)
  }

  claim every at in 0..result.0.size, earlier in 0..at {
    job_work(result.1, result.0[earlier][0]) != job_work(result.1, result.0[at][0])
  }

  claim every group in result.0, other in result.0 {
    not job_work(result.1, other[0]).can_take(job_work(result.1, group[0]), covering)
  }

  works = Set.of(advised.map(finding => work_of(finding))).keys()
  folds = folding.fold(covering, works)
  groups = grouping.by_key(advised, finding => job_work(folds, finding))

  // The works and the groups both hold just the advised findings.
  prove every group in groups {
    every finding in group { advised.has(finding) }
  }

  prove every finding in advised { works.has(work_of(finding)) }
  prove every finding in advised, group in groups {
    if job_work(folds, finding) == job_work(folds, group[0]) { group.has(finding) }
  }

  // A job's work was noted for some finding and isn't folded, so that finding is in the job.
  prove every group in groups {
    any finding in group { work_of(finding) == job_work(folds, group[0]) }
  } by {
    spec work = job_work(folds, group[0])
    prove works.has(work) and not folds.has(work)
    prove any finding in advised { work_of(finding) == work }
  }

  (groups, folds)
}

// Whether some of the findings have this work, and it has taken in the rest.
spec fn is_one_job(
  covering: Covering,
  folds: Map<Work, Work>,
  work: Work,
  group: [Finding],
) -> Bool {
  (any finding in group { work_of(finding) == work }) and every finding in group {
    job_work(folds, finding) == work
      and (work_of(finding) == work or work.can_take(work_of(finding), covering))
  }
}

pub spec fn Job.is_advised_by(self, clause: Clause) -> Bool {
  opaque
  any finding in clause.covered(:judging) {
    finding.treatment is not none and @findings.has(finding)
  }
}

spec fn Recommendations.has_jobs_for(self, clause: Clause) -> Bool {
  every finding in clause.covered(:judging) {
    finding.treatment is none or any job in @jobs { job.findings.has(finding) }
  }
}

// The numbers of the jobs that one of the body's clauses advises on, once each and lowest first.
pub fn Recommendations.cited_by(self, clause: Clause) -> List<Number> {
  claim every job in @jobs {
    if job.is_advised_by(clause) { result.has(job.number) }
  }

  claim if @has_jobs_for(clause) {
    every number in result {
      any job in @jobs { job.number == number and job.is_advised_by(clause) }
    }
  }

  @positions_for(clause).map(position => @jobs[position].number)
}

fn Recommendations.positions_for(self, clause: Clause) -> List<Size> {
  claim every at, job in @jobs {
    if job.is_advised_by(clause) { result.has(at) }
  }

  claim if @has_jobs_for(clause) {
    every at in result { at < @jobs.size and @jobs[at].is_advised_by(clause) }
  }

  advised = clause.advised()
  positions = advised.map(finding => @positions[job_work(@folds, finding)])

  prove every at, job in @jobs {
    if job.is_advised_by(clause) { positions.has(at) }
  }

  Set.of(positions).keys().sorted()
}

// A job gets quoted alone, so it starts afresh, with nothing mentioned and no turns taken.
fn write_job(rules: Rules, number: Number, work: Work, members: [Finding]) -> Job {
  proved require any finding in members { finding.treatment == work.treatment }
  proved require every finding in members {
    finding.part == work.part and finding.severity == work.severity
  }

  proved require number.severity == work.severity
  claim result.number == number and result.work == work and result.findings == members
  claim result.stands_alone(rules)

  var turns = Turns.new(), context = Context.new()
  passage = outline.combine_all(rules, members, work.treatment)
  told = clauses.of_passage(rules, passage, edit turns)
  paragraph = prose.write_paragraph(rules.inventory, told, edit context, proof_only([]))
  Job { number, work, findings: members, paragraph }
}

// A sentence has one piece of advice at most, whose findings are as `order findings` puts them.
fn advised_in(body: Report) -> List<Finding> {
  claim result == with_remedies(covered(body.sections, :judging))

  body.sections.flat_map(section => advised_in_section(section))
}

fn advised_in_section(section: report.Section) -> List<Finding> {
  claim result == with_remedies(section.covered(:judging))

  section.paragraphs.flat_map(paragraph => advised_in_paragraph(paragraph))
}

fn advised_in_paragraph(paragraph: [Written]) -> List<Finding> {
  claim result == with_remedies(report.covered_in(paragraph, :judging))

  paragraph.flat_map(written => written.clause.advised())
}
