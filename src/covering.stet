// Which remedies make which others needless. Each Size is a position in the rules' remedies.
part proofs/covering

import graph

// `named` has the remedies that each one's own rule lists after `covers`.
pub type Covering { pub readonly named: List<List<Size>> }

// Each of these remedies names the next, and the last names the first.
pub data Circle { remedies: List<Size> }

pub fn Covering.new(named: [List<Size>]) -> Covering {
  edges = graph.Graph.of(named, (targets, others) => {
    for other in others { targets.add(other) }
  })

  _ = edges.reverse_toposort() catch cycle {
    fail Circle { remedies: cycle.nodes.map(node => Size(node)) }
  }

  Covering { named }
}

spec fn Covering.names(self, remedy: Size, other: Size) -> Bool {
  remedy < @named.size and @named[remedy].has(other)
}

// Whether a chain of this many `covers` or fewer leads from the remedy to the other.
spec fn Covering.leads_to(self, remedy: Size, other: Size, links: Int) -> Bool {
  decreases links

  links > 0
    and (@names(remedy, other) or any between: Size {
      @names(between, other) and @leads_to(remedy, between, links - 1)
    })
}

spec data Chain { links: Int }

pub spec fn Covering.covers(self, remedy: Size, other: Size) -> Bool {
  opaque
  any chain: Chain { @leads_to(remedy, other, chain.links) }
}

// The remedies that this one names, those that they name, and so on.
pub fn Covering.covered_by(self, remedy: Size) -> List<Size> {
  claim every other: Size { result.has(other) == @covers(remedy, other) }

  var found = Set<Size>(), waiting: List<Size> = [remedy]
  while not waiting.is_empty() {
    invariant every other in waiting { other == remedy or found.has(other) }

    // All that's found is covered, and is either waiting or has had its own names followed.
    invariant every other in found { @covers(remedy, other) }
    invariant every done: Size {
      if done == remedy or found.has(done) { waiting.has(done) or @names_only(done, found) }
    }

    next = waiting.remove(waiting.size - 1)
    for at, other in @named[next] {
      invariant every each in found { @covers(remedy, each) }
      invariant every each in @named[next][..at] { found.has(each) }
      invariant every done: Size {
        if done == remedy or found.has(done) {
          done == next or waiting.has(done) or @names_only(done, found)
        }
      }

      proof carries_on(self, remedy, next, other)
      if found.add(other) { waiting.push(other) }
    }
  }

  // Nothing that was found names a remedy that wasn't, so no chain leads to one.
  prove every chain: Chain, other: Size {
    if @leads_to(remedy, other, chain.links) { found.has(other) }
  } by {
    finds_all_covered(self, remedy, found, chain.links)
  }

  found.keys()
}

spec fn Covering.names_only(self, remedy: Size, found: Set<Size>) -> Bool {
  every other: Size {
    if @names(remedy, other) { found.has(other) }
  }
}
