// Decides which jobs are folded into which.
import ./covering { Covering }
import ./findings { Finding, Treatment }

// What a finding asks of the yard. Findings with the same work always share a job.
pub data Work { part: Size, severity: Size, treatment: Treatment? }

pub fn work_of(finding: Finding) -> Work {
  Work { part: finding.part, severity: finding.severity, treatment: finding.treatment }
}

// Whether this work may take in the other.
pub spec fn Work.can_take(self, other: Work, covering: Covering) -> Bool {
  @part == other.part
    and @severity == other.severity
    and @treatment is some(ours)
    and other.treatment is some(theirs)
    and covering.covers(ours.remedy, theirs.remedy)
    and not theirs.shows_detail()
}

// Work whose remedy shows no detail, which is the only kind that can be folded. It has a severity
// since a job has one judgment, which findings of different severity never share.
data Chore { part: Size, severity: Size, remedy: Size }

fn Work.chore(self) -> Chore? {
  given = try @treatment
  if given.detailed is not none { return none }
  Chore { part: @part, severity: @severity, remedy: given.remedy }
}

// Returns each work that's folded, with the one that takes it in. The works have to be in the order
// that the body first advises on them.
pub fn fold(covering: Covering, works: [Work]) -> Map<Work, Work> {
  claim every work, taker in result {
    works.has(taker) and taker.can_take(work, covering) and not result.has(taker)
  }

  claim every work in works, other in works {
    if other.can_take(work, covering) { result.has(work) }
  }

  chores = Set.of(works.filter_map(work => work.chore()))
  needless = first_takers(covering, works, chores)
  remaining = works.filter(work => not (work.chore() is some(chore) and needless.has(chore)))
  takers = first_takers(covering, remaining, chores)

  var folds = Map<Work, Work>()
  for at, work in works {
    invariant every folded, taker in folds {
      folded.chore() is some(chore) and needless.has(chore) and takers.get(chore) == taker
    }

    invariant every done in works[..at] {
      if done.chore() is some(chore) and needless.has(chore) { folds.has(done) }
    }

    chore = work.chore() else continue
    if not needless.has(chore) { continue }
    folds[work] = takers.get(chore) else panic("covering has no circles, so some taker remains")
  }

  folds
}

// The work of the job that the finding ends up in.
pub fn job_work(folds: Map<Work, Work>, finding: Finding) -> Work {
  noted = work_of(finding)
  folds.get(noted) else noted
}

spec fn Work.covers(self, chore: Chore, covering: Covering) -> Bool {
  @part == chore.part
    and @severity == chore.severity
    and @treatment is some(given)
    and covering.covers(given.remedy, chore.remedy)
}

// Returns each of the chores that some of the works cover, with the first that does.
fn first_takers(covering: Covering, works: [Work], chores: Set<Chore>) -> Map<Chore, Work> {
  claim every chore, taker in result { works.has(taker) and taker.covers(chore, covering) }
  claim every chore in chores, work in works {
    if work.covers(chore, covering) { result.has(chore) }
  }

  var takers = Map<Chore, Work>()
  for at, work in works {
    given = work.treatment else continue
    covered = covering.covered_by(given.remedy)
    for position, remedy in covered {
      invariant every chore in chores, done in works[..at] {
        if done.covers(chore, covering) { takers.has(chore) }
      }

      invariant every chore in chores {
        if work.covers(chore, covering) and covered[..position].has(chore.remedy) {
          takers.has(chore)
        }
      }

      chore = Chore { part: work.part, severity: work.severity, remedy }
      if chores.has(chore) and not takers.has(chore) { takers[chore] = work }
    }
  }

  takers
}
