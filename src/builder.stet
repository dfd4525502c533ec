// Puts a file's statements together into a network, once they're known to have no bad line.

import ./addresses { Prefix }
import ./directory { Directory }
import ./file_rules as rules
import ./network { Customer, Gateway, GatewayAddresses, Link, Network, Route, TowerId }
import ./statements { Statement }

pub fn build(lines: [Statement], directory: Directory) -> Network {
  proved require rules.has_no_bad_line(lines), directory.is_of(lines, lines.size)
  claim rules.is_network_of(result, lines, lines.size), result.is_traceable()
  claim directory.has_towers_of(result)

  var network = Network(directory.towers)
  for at in 0..lines.size {
    invariant has_built(network, lines, directory, at)

    add_line(edit network, lines, directory, at)
  }

  network
}

spec fn has_built(network: Network, lines: [Statement], directory: Directory, count: Int) -> Bool {
  directory.has_towers_of(network)
    and rules.is_network_of(network, lines, count)
    and network.has_true_ids()
    and every customer in network.customers {
      any at in 0..count {
        lines[at] is :customer(_, written, _) and written.prefix == customer.block
      }
    }
}

fn add_line(edit network: Network, lines: [Statement], directory: Directory, at: Size) {
  proved require at < lines.size, not rules.is_bad(lines, at), directory.is_of(lines, lines.size)
  proved require has_built(network, lines, directory, at)
  claim has_built(network, lines, directory, at + 1)

  match lines[at] {
    :blank | :tower(_) => {}
    :link(a, b) => network.add_link(Link { one_end: directory.ids[a], other_end: directory.ids[b] })
    :route(_, written, via) =>
      add_route(edit network, directory.owner_of(at), written.prefix, directory.ids[via])
    :customer(_, written, name) =>
      add_customer(edit network, directory.owner_of(at), written.prefix, name)
    :gateway(listed) => add_gateway(edit network, directory.owner_of(at), listed)
    :unreadable(_) => panic("the file was already refused")
  }
}

fn add_route(edit network: Network, tower: TowerId, prefix: Prefix, neighbor: TowerId) {
  network.towers[tower].routes.push(Route { prefix, target: :neighbor(neighbor) })
}

fn add_customer(edit network: Network, tower: TowerId, block: Prefix, name: Str) {
  id = network.customers.size
  network.customers.push(Customer { name, block, tower })
  network.towers[tower].routes.push(Route { prefix: block, target: :local(:customer(id)) })
}

fn add_gateway(edit network: Network, tower: TowerId, listed: GatewayAddresses) {
  network.gateways[listed[0].family] = Gateway { tower, addresses: listed }
  routes = listed.map(address => Route { prefix: address.alone(), target: :local(:gateway) })
  network.towers[tower].routes.append(routes)
}
