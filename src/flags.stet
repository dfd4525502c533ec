// Finds the slips in a file that's accepted.

import ./addresses { Address, Prefix, Written }
import ./directory { Directory }
import ./file_rules as rules
import ./network { Network, TowerId, TowerPair }
import ./statements { Statement }

// Something that's probably a mistake, but doesn't stop the network from being traced.
pub type Slip =
  | host_bits(text: Text, read_as: Prefix)
  | no_link(tower: TowerId, neighbor: TowerId)
  | leads_back(prefix: Prefix, outside: Address)

pub data Flag { line: Int, slip: Slip }

// Returns the flags in the order of their lines.
pub fn find(network: Network, lines: [Statement], directory: Directory) -> List<Flag> {
  proved require rules.has_no_bad_line(lines), directory.is_of(lines, lines.size)
  proved require directory.has_towers_of(network)
  claim rules.are_flags_of(network, lines, lines.size, result)

  var flags = List<Flag>()
  for at, line in lines {
    invariant rules.are_flags_of(network, lines, at, flags)

    match line {
      :customer(text, written, _) => add(edit flags, at, host_bits(text, written))
      :route(text, written, via) => {
        tower = directory.owner_of(at)
        add(edit flags, at, host_bits(text, written))
        add(edit flags, at, no_link(network, tower, directory.ids[via]))
        add(edit flags, at, leads_back(network, tower, written.prefix))
      }
      else => {}
    }
  }

  flags
}

fn add(edit flags: List<Flag>, at: Size, take found: Slip?) {
  if found is some(slip) { flags.push(Flag { line: at + 1, slip }) }
}

fn host_bits(text: Str, written: Written) -> Slip? {
  if written.has_host_bits { :host_bits(text, written.prefix) } else { none }
}

fn no_link(network: Network, tower: TowerId, neighbor: TowerId) -> Slip? {
  if network.has_link(TowerPair(tower, neighbor)) { none } else { :no_link(tower, neighbor) }
}

// Names the first address in the prefix that a gateway at this tower lists after its own.
fn leads_back(network: Network, tower: TowerId, prefix: Prefix) -> Slip? {
  gateway = try network.gateways.get(prefix.family)
  if gateway.tower != tower { return none }
  :leads_back(prefix, try gateway.addresses[1..].first_where(address => prefix.has(address)))
}
