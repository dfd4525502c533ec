// What --each-link has to find, written out for claims. Nothing here runs, and none of it calls the
// code that it judges. `down` has the links that are down at the start.

import ./addresses { Family, Position }
import ./audit { Finding, Range }
import ./audit_rules
import ./network { CustomerId, Link, Network, Target, TowerId }
import ./outages { Hurt, Trial }
import ./routing_rules { follows, holds, is_healthy, is_up, joins, sends }
import ./tracer { Trail }

// It's an address of the customer's block that's healthy at the start, and isn't without the link.
pub spec fn hurts(
  network: Network,
  down: [Link],
  link: Link,
  id: CustomerId,
  position: Position,
) -> Bool {
  id < network.customers.size
    and holds(network.customers[id].block, position)
    and is_healthy(network, down, id, position)
    and not is_healthy(network, down + [link], id, position)
}

pub spec fn hurts_block(network: Network, down: [Link], link: Link, id: CustomerId) -> Bool {
  any position: Position { hurts(network, down, link, id, position) }
}

// Each address that's hurt is in exactly one range, and no other is in any. The paths and verdicts
// are the true ones with the link down, so no path crosses it, or any link in `down`.
pub spec fn are_true_faults(
  network: Network,
  down: [Link],
  link: Link,
  id: CustomerId,
  faults: Finding,
) -> Bool {
  (every position: Position {
    routing_rules.times_covered(faults.ranges, position)
      == if hurts(network, down, link, id, position) { 1 } else { 0 }
  })
    and routing_rules.are_widest_with_gaps(faults.ranges)
    and audit_rules.is_truly_judged(network, down + [link], id, faults)
}

// The ranges cover just the addresses that `start` calls healthy and that the rules no longer do.
// Here `down` has the link that's tried too.
pub spec fn are_new_faults(
  network: Network,
  down: [Link],
  id: CustomerId,
  start: Finding,
  faults: Finding,
) -> Bool {
  audit_rules.is_truly_judged(network, down, id, faults)
    and routing_rules.are_widest_with_gaps(faults.ranges)
    and every position: Position {
      routing_rules.times_covered(faults.ranges, position)
        == if is_healthy(network, down, id, position) {
          0
        } else {
          routing_rules.times_called_healthy(start.ranges, position)
        }
    }
}

pub spec fn is_true_hurt(network: Network, down: [Link], link: Link, hurt: Hurt) -> Bool {
  hurts_block(network, down, link, hurt.customer)
    and if hurt.harm is :faults(faults) {
      are_true_faults(network, down, link, hurt.customer, faults)
    }
}

// Of the first `count` blocks, the list has just those that the link hurts, once each and in order.
pub spec fn lists_hurt(
  network: Network,
  down: [Link],
  link: Link,
  count: Int,
  listed: [Hurt],
) -> Bool {
  (every hurt in listed {
    hurt.customer < count and is_true_hurt(network, down, link, hurt)
  })
    and (every i in 1..listed.size { listed[i - 1].customer < listed[i].customer })
    and every id, _ in network.customers {
      if id < count and hurts_block(network, down, link, id) {
        any hurt in listed { hurt.customer == id }
      }
    }
}

// These are the links that are up, each once, whichever way round it's written.
pub spec fn are_working_links(network: Network, down: [Link], links: [Link]) -> Bool {
  (every link in links { is_up(network, down, link.one_end, link.other_end) })
    and (every link in network.links {
      if is_up(network, down, link.one_end, link.other_end) {
        any listed in links { joins(listed, link.one_end, link.other_end) }
      }
    })
    and links.all_distinct(
      link => (min(link.one_end, link.other_end), max(link.one_end, link.other_end))
    )
}

// Every link that's up has one trial, which lists all that it hurts. The worst come first.
pub spec fn are_true_trials(network: Network, down: [Link], trials: [Trial]) -> Bool {
  are_working_links(network, down, trials.map(trial => trial.link))
    and (every trial in trials {
      lists_hurt(network, down, trial.link, network.customers.size, trial.hurt)
    })
    and every i in 1..trials.size { trials[i - 1].hurt.size >= trials[i].hurt.size }
}

// The routes under a link are those that are chosen with it down.
pub spec fn has_true_routes(
  network: Network,
  down: [Link],
  notes_routes: Bool,
  trial: Trial,
) -> Bool {
  every hurt in trial.hurt {
    if hurt.harm is :faults(faults) {
      routing_rules.has_true_routes(
        network,
        down + [trial.link],
        hurt.customer,
        notes_routes,
        faults,
      )
    }
  }
}

// Every address of every block is healthy, and stays so whichever one link is lost.
pub spec fn survives_any_loss(network: Network, down: [Link]) -> Bool {
  every id, customer in network.customers {
    every position: Position {
      if holds(customer.block, position) { survives(network, down, id, position) }
    }
  }
}

spec fn survives(network: Network, down: [Link], id: CustomerId, position: Position) -> Bool {
  is_healthy(network, down, id, position)
    and every link in network.links { is_healthy(network, down + [link], id, position) }
}

// The worst harm would be a false all-clear before the rains.
pub proof fn harmless_means_safe(
  network: Network,
  down: [Link],
  start: [Finding],
  trials: [Trial],
) {
  require start.size == network.customers.size
  require every id, finding in start { audit_rules.is_sound(network, down, id, finding) }
  require every finding in start {
    every range in finding.ranges { range.verdict == :healthy }
  }

  require are_true_trials(network, down, trials), every trial in trials { trial.hurt.size == 0 }
  claim survives_any_loss(network, down)

  prove every id, customer in network.customers {
    every position: Position {
      if holds(customer.block, position) { survives(network, down, id, position) }
    }
  } by {
    // The address is in one range, which is healthy, and no verdict is wrong.
    audit_rules.verdicts_are_exact(network, down, id, start[id])
    prove routing_rules.times_covered(start[id].ranges, position) == 1
    prove every link in network.links { is_healthy(network, down + [link], id, position) } by {
      survives_loss(network, down, trials, id, position, link)
    }
  }
}

// If one set of trials finds no link harmful, nor does any other. So --routes can't change what
// --each-link does to the exit code.
pub proof fn harmless_trials_agree(network: Network, down: [Link], a: [Trial], b: [Trial]) {
  require are_true_trials(network, down, a), are_true_trials(network, down, b)
  require every trial in a { trial.hurt.size == 0 }
  claim every trial in b { trial.hurt.size == 0 } by {
    if trial.hurt.first() is some(hurt) {
      prove every position: Position {
        not hurts(network, down, trial.link, hurt.customer, position)
      } by {
        if hurts(network, down, trial.link, hurt.customer, position) {
          survives_loss(network, down, a, hurt.customer, position, trial.link)
        }
      }
    }
  }
}

// The link was either tried, or down already.
proof fn survives_loss(
  network: Network,
  down: [Link],
  trials: [Trial],
  id: CustomerId,
  position: Position,
  link: Link,
) {
  require are_true_trials(network, down, trials), every trial in trials { trial.hurt.size == 0 }
  require is_healthy(network, down, id, position), holds(network.customers[id].block, position)
  require is_up(network, [], link.one_end, link.other_end)
  claim is_healthy(network, down + [link], id, position)

  if trials.first_where(trial => joins(trial.link, link.one_end, link.other_end)) is some(trial) {
    prove not hurts(network, down, trial.link, id, position)

    // It makes no difference which way round the link is written.
    same_links_same_health(network, down + [trial.link], down + [link], id, position)
  } else {
    same_links_same_health(network, down, down + [link], id, position)
  }
}

proof fn same_links_same_health(
  network: Network,
  down: [Link],
  other: [Link],
  id: CustomerId,
  position: Position,
) {
  require has_same_links(network, down, other)
  require is_healthy(network, down, id, position)
  claim is_healthy(network, other, id, position)

  customer = network.customers[id]
  family = customer.block.family
  gateway = network.gateways[family]
  same_links_same_trails(network, down, other, gateway.tower, family, position)
  prove every address in gateway.addresses {
    routing_rules.reply_arrives(network, other, customer.tower, address)
  } by {
    same_links_same_trails(network, down, other, customer.tower, address.family, address.position)
  }
}

proof fn same_links_same_trails(
  network: Network,
  down: [Link],
  other: [Link],
  from: TowerId,
  family: Family,
  position: Position,
) {
  require has_same_links(network, down, other)
  claim every trail: Trail {
    if follows(network, down, from, family, position, trail) {
      follows(network, other, from, family, position, trail)
    }
  }

  prove every tower: TowerId {
    every target: Target? {
      if sends(network, down, tower, family, position, target) {
        sends(network, other, tower, family, position, target)
      }
    }
  }
}

spec fn has_same_links(network: Network, down: [Link], other: [Link]) -> Bool {
  every a: TowerId {
    every b: TowerId { is_up(network, down, a, b) == is_up(network, other, a, b) }
  }
}

// Traffic that's delivered without crossing a link takes the same trail once that link is lost.
pub proof fn still_follows(
  network: Network,
  down: [Link],
  link: Link,
  from: TowerId,
  family: Family,
  position: Position,
  trail: Trail,
) {
  require follows(network, down, from, family, position, trail), trail.ending is :delivered(_)
  require every i in 1..trail.towers.size { not joins(link, trail.towers[i - 1], trail.towers[i]) }
  claim follows(network, down + [link], from, family, position, trail)
}

spec fn faulty(ranges: [Range]) -> [Range] { ranges.filter(range => range.verdict != :healthy) }

// Leaving out the healthy ranges leaves out just the healthy addresses.
pub proof fn faults_cover_the_unhealthy(
  network: Network,
  down: [Link],
  id: CustomerId,
  finding: Finding,
) {
  require audit_rules.is_truly_judged(network, down, id, finding)
  claim every position: Position {
    routing_rules.times_covered(faulty(finding.ranges), position)
      == if is_healthy(network, down, id, position) {
        0
      } else {
        routing_rules.times_covered(finding.ranges, position)
      }
  } by {
    audit_rules.verdicts_are_exact(network, down, id, finding)
  }
}

// A healthy range that's left out leaves a gap, so no two faulty ones come to touch.
pub proof fn faults_are_widest(ranges: [Range]) {
  require routing_rules.are_widest_with_gaps(ranges)
  claim routing_rules.are_widest_with_gaps(faulty(ranges))
  claim if faulty(ranges).last() is some(fault) and ranges.last() is some(range) {
    fault == range or fault.last < range.first
  }

  if ranges.size > 0 { faults_are_widest(ranges[..ranges.size - 1]) }
}
