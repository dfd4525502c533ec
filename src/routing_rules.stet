// The rules of NOTES.md, written out for claims. Nothing here runs, and none of it calls the code
// that it judges.

import ./addresses { Family, Position, Prefix }
import ./network { Link, Network, Route, TowerId }

pub spec fn holds(prefix: Prefix, position: Position) -> Bool {
  prefix.first <= position <= prefix.last
}

spec fn joins(link: Link, a: TowerId, b: TowerId) -> Bool {
  (link.one_end == a and link.other_end == b) or (link.one_end == b and link.other_end == a)
}

// There's a radio link between the towers, and it isn't the one that's down.
pub spec fn is_up(network: Network, down: Link?, a: TowerId, b: TowerId) -> Bool {
  (any link in network.links { joins(link, a, b) })
    and not (down is some(link) and joins(link, a, b))
}

// The tower could send traffic of this family by this route.
pub spec fn is_usable(
  network: Network,
  down: Link?,
  tower: TowerId,
  family: Family,
  route: Route,
) -> Bool {
  route.prefix.family == family and match route.target {
    :neighbor(next) => is_up(network, down, tower, next)
    :local(_) => true
  }
}

// The longer prefix wins. Between equals, a local route wins, and then the one written first.
pub spec fn beats(a: Route, a_index: Int, b: Route, b_index: Int) -> Bool {
  if a.prefix.length != b.prefix.length { return a.prefix.length > b.prefix.length }
  if (a.target is :local(_)) != (b.target is :local(_)) { return a.target is :local(_) }
  a_index <= b_index
}
