// Lemmas that a search finds just the remedies that a chain of `covers` leads to.
part of covering

proof fn chain_covers(covering: Covering, remedy: Size, other: Size, chain: Chain) {
  require covering.leads_to(remedy, other, chain.links)
  claim covering.covers(remedy, other)
}

proof fn carries_on(covering: Covering, remedy: Size, between: Size, other: Size) {
  require covering.covers(remedy, between) and covering.names(between, other)
  claim covering.covers(remedy, other)

  prove every chain: Chain {
    if covering.leads_to(remedy, between, chain.links) { covering.covers(remedy, other) }
  } by {
    chain_covers(covering, remedy, other, Chain { links: chain.links + 1 })
  }
}

proof fn finds_only_covered(covering: Covering, remedy: Size, found: [Size], at: Int) {
  require every position, other in found {
    covering.names(remedy, other) or any earlier in 0..position {
      if found[earlier] < covering.named.size { covering.names(found[earlier], other) }
    }
  }

  require 0 <= at < found.size
  decreases at
  claim covering.covers(remedy, found[at]) and found[at] < covering.named.size

  if covering.names(remedy, found[at]) {
    chain_covers(covering, remedy, found[at], Chain { links: 1 })
  }

  prove every earlier in 0..at {
    found[earlier] < covering.named.size
      and if covering.names(found[earlier], found[at]) { covering.covers(remedy, found[at]) }
  } by {
    finds_only_covered(covering, remedy, found, earlier)
    if covering.names(found[earlier], found[at]) {
      carries_on(covering, remedy, found[earlier], found[at])
    }
  }
}

proof fn finds_all_covered(covering: Covering, remedy: Size, found: [Size], links: Int) {
  require every other: Size {
    if covering.names(remedy, other) { found.has(other) }
  }

  require every between in found, other: Size {
    if covering.names(between, other) { found.has(other) }
  }

  decreases links
  claim every other: Size {
    if covering.leads_to(remedy, other, links) { found.has(other) }
  }

  if links > 0 { finds_all_covered(covering, remedy, found, links - 1) }
}
