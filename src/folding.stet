// Decides which jobs are folded into which.
import ./covering { Covering }
import ./findings { Finding, Treatment }

// What a finding asks of the yard. Findings with the same work always share a job.
pub data Work { part: Size, severity: Size, treatment: Treatment? }

pub fn work_of(finding: Finding) -> Work {
  Work { part: finding.part, severity: finding.severity, treatment: finding.treatment }
}

// Work whose remedy shows no detail, which is the only kind that can be folded. It has a severity
// since a job has one judgment, which findings of different severity never share.
data Chore { part: Size, severity: Size, remedy: Size }

fn Work.chore(self) -> Chore? {
  given = try @treatment
  if given.detailed is not none { return none }
  Chore { part: @part, severity: @severity, remedy: given.remedy }
}

// Returns each work that's folded, with the one that takes it in. The works have to be in the order
// that the body first advises on them.
pub fn fold(covering: Covering, works: [Work]) -> Map<Work, Work> {
  chores = Set.of(works.filter_map(work => work.chore()))
  needless = first_takers(covering, works, chores)
  remaining = works.filter(work => not (work.chore() is some(chore) and needless.has(chore)))
  takers = first_takers(covering, remaining, chores)

  var folds = Map<Work, Work>()
  for work in works {
    chore = work.chore() else continue
    if not needless.has(chore) { continue }
    folds[work] = takers.get(chore) else panic("covering has no circles, so some taker remains")
  }

  folds
}

// The work of the job that the finding ends up in.
pub fn job_work(folds: Map<Work, Work>, finding: Finding) -> Work {
  noted = work_of(finding)
  folds.get(noted) else noted
}

// Returns each of the chores that some of the works cover, with the first that does.
fn first_takers(covering: Covering, works: [Work], chores: Set<Chore>) -> Map<Chore, Work> {
  var takers = Map<Chore, Work>()
  for work in works {
    given = work.treatment else continue
    for remedy in covering.covered_by(given.remedy) {
      chore = Chore { part: work.part, severity: work.severity, remedy }
      if chores.has(chore) and not takers.has(chore) { takers[chore] = work }
    }
  }

  takers
}
