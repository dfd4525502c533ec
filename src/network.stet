// The provider's towers, radio links and routes.

import ./addresses { Address, Family, Prefix }

pub type TowerId = Size     // A position in a Network's `towers`.
pub type CustomerId = Size  // A position in a Network's `customers`.

// Whoever can be handed traffic at a tower.
pub type Host = customer(CustomerId) | gateway

pub type Target = neighbor(TowerId) | local(Host)

pub data Route { prefix: Prefix, target: Target }

// `routes` is in the order written. As in a router, it has a local route for each customer block
// and gateway address at this tower, which competes with the rest.
pub data Tower { name: Text, routes: List<Route> = [] }

// A radio link works in both directions, so the order of its ends means nothing.
pub data Link { one_end: TowerId, other_end: TowerId }

pub data Customer { name: Text, block: Prefix, tower: TowerId }

// Where outward traffic starts, and the address that replies are sent to.
pub data Gateway { tower: TowerId, address: Address }

pub data Network {
  towers: List<Tower> = [],
  links: Set<Link> = Set(),
  customers: List<Customer> = [],
  gateways: Map<Family, Gateway> = Map(),
}

pub fn Network.has_link(self, a: TowerId, b: TowerId) -> Bool {
  @links.has(Link { one_end: a, other_end: b }) or @links.has(Link { one_end: b, other_end: a })
}
