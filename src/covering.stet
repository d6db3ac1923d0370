// Which remedies make which others needless. Each Size is a position in the rules' remedies.
import graph

// `named` has the remedies that each one's own rule lists after `covers`.
pub type Covering { pub readonly named: List<List<Size>> }

// Each of these remedies names the next, and the last names the first.
pub data Circle { remedies: List<Size> }

pub fn Covering.new(named: [List<Size>]) -> Covering {
  edges = graph.Graph.of(named, (targets, others) => {
    for other in others { targets.add(other) }
  })

  _ = edges.reverse_toposort() catch cycle {
    fail Circle { remedies: cycle.nodes.map(node => Size(node)) }
  }

  Covering { named }
}

// The remedies that this one names, those that they name, and so on.
pub fn Covering.covered_by(self, remedy: Size) -> Set<Size> {
  graph.reachable(@named[remedy], next => @named[next])
}
