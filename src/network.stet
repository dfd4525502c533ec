// The provider's towers, radio links and routes.

import ./addresses { Address, Family, Prefix }

pub type TowerId = Size     // A position in a Network's `towers`.
pub type CustomerId = Size  // A position in a Network's `customers`.
pub type RouteId = Size     // A position in a Tower's `routes`.

// Whoever can be handed traffic at a tower.
pub type Host = customer(CustomerId) | gateway

pub type Target = neighbor(TowerId) | local(Host)

pub data Route { prefix: Prefix, target: Target }

// `routes` is in the order written. As in a router, it has a local route for each customer block
// and gateway address at this tower, which competes with the rest.
pub data Tower { name: Text, routes: List<Route> = [] }

// A radio link as someone wrote it. The order of its ends matters only when it's printed, so links
// are compared by `pair`.
pub data Link { one_end: TowerId, other_end: TowerId }

// Two towers, which are the same pair whichever is named first.
pub type TowerPair { low: TowerId, high: TowerId }

pub fn TowerPair.new(a: TowerId, b: TowerId) -> TowerPair {
  TowerPair { low: min(a, b), high: max(a, b) }
}

pub fn Link.pair(self) -> TowerPair { TowerPair(@one_end, @other_end) }

pub fn TowerPair.is_among(self, links: [Link]) -> Bool { links.any(link => link.pair() == self) }

pub data Customer { name: Text, block: Prefix, tower: TowerId }

// A gateway's own address, and then the outside ones that it reaches, in the order written.
pub type GatewayAddresses = List<Address> where it.size > 0

// Where outward traffic starts, and the addresses that replies are sent to.
pub data Gateway { tower: TowerId, addresses: GatewayAddresses }

// `links` has each link once, as it was first written, and `linked` is for looking one up.
pub type Network {
  pub towers: List<Tower>,
  pub customers: List<Customer> = [],
  pub gateways: Map<Family, Gateway> = Map(),
  pub readonly links: List<Link> = [],
  linked: Set<TowerPair> = Set(),
}
  claim @links.all_distinct(link => link.pair())
  claim every pair: TowerPair {
    @linked.has(pair) == any link in @links { link.pair() == pair }
  }

pub fn Network.new(take towers: List<Tower>) -> Network { Network { towers } }

pub fn Network.add_link(edit self, link: Link) {
  if @linked.has(link.pair()) { return }
  @linked.add(link.pair())
  @links.push(link)
}

pub fn Network.has_link(self, pair: TowerPair) -> Bool { @linked.has(pair) }

// The gateway that serves the family of this customer's block.
pub fn Network.gateway_of(self, id: CustomerId) -> read Gateway {
  @gateways[@customers[id].block.family]
}

// Every id stands for something, and traffic is only handed to a host at the host's own tower.
pub spec fn Network.has_true_ids(self) -> Bool {
  (every link in @links {
    link.one_end < @towers.size and link.other_end < @towers.size
  })
    and (every customer in @customers { customer.tower < @towers.size })
    and (every family, gateway in @gateways {
      gateway.tower < @towers.size
        and every address in gateway.addresses { address.family == family }
    })
    and every id, tower in @towers {
      every route in tower.routes { @has_true_target(id, route) }
    }
}

spec fn Network.has_true_target(self, tower: Int, route: Route) -> Bool {
  match route.target {
    :neighbor(next) => next < @towers.size
    :local(:customer(id)) => id < @customers.size and @customers[id].tower == tower
    :local(:gateway) =>
      @gateways.get(route.prefix.family) is some(gateway) and gateway.tower == tower
  }
}

// What tracing needs of a network.
pub spec fn Network.is_traceable(self) -> Bool {
  @has_true_ids() and every customer in @customers { @gateways.has(customer.block.family) }
}
