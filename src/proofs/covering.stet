// Lemmas that a search finds just the remedies that a chain of `covers` leads to.
part of covering

proof fn chain_covers(covering: Covering, remedy: Size, other: Size, chain: Chain) {
  require covering.leads_to(remedy, other, chain.links)
  claim covering.covers(remedy, other)
}

proof fn carries_on(covering: Covering, remedy: Size, between: Size, other: Size) {
  require between == remedy or covering.covers(remedy, between)
  require covering.names(between, other)
  claim covering.covers(remedy, other)

  if between == remedy { chain_covers(covering, remedy, other, Chain { links: 1 }) }
  prove every chain: Chain {
    if covering.leads_to(remedy, between, chain.links) { covering.covers(remedy, other) }
  } by {
    chain_covers(covering, remedy, other, Chain { links: chain.links + 1 })
  }
}

proof fn finds_all_covered(covering: Covering, remedy: Size, found: Set<Size>, links: Int) {
  require covering.names_only(remedy, found)
  require every between in found { covering.names_only(between, found) }
  decreases links
  claim every other: Size {
    if covering.leads_to(remedy, other, links) { found.has(other) }
  }

  if links > 0 { finds_all_covered(covering, remedy, found, links - 1) }
}
