// Numbers a file's towers. This comes before the rest, since a line may name one that's further
// down.

import ./file_rules as rules
import ./network { Network, Tower, TowerId }
import ./statements { Statement }

pub data Directory {
  towers: List<Tower> = [],  // They have no routes yet.
  ids: Map<Text, TowerId> = Map(),
  owners: List<Int> = [],  // For each line, the nearest tower above it, or -1.
}

pub fn Directory.new(lines: [Statement]) -> Directory {
  claim result.is_of(lines, lines.size)

  var directory = Directory {}
  for at, line in lines {
    invariant directory.is_of(lines, at)

    directory.owners.push(directory.towers.size - 1)
    :tower(name) = line else continue
    directory.ids[name] = directory.towers.size
    directory.towers.push(Tower { name })
  }

  directory
}

// The tower that the line with this index belongs to.
pub fn Directory.owner_of(self, at: Size) -> TowerId { @owners[at] }

// It has the first `count` lines, and each name that has a tower line stands for a tower with that
// name.
pub spec fn Directory.is_of(self, lines: [Statement], count: Int) -> Bool {
  count <= lines.size
    and @towers.size == rules.towers_before(lines, count)
    and (every tower in @towers { tower.routes.size == 0 })
    and @owners.size == count
    and (every at, owner in @owners { owner == rules.tower_of(lines, at) })
    and (every name, id in @ids {
      rules.is_named(@towers, id, name) and rules.has_tower_line(lines, count, name)
    })
    and every at in 0..count {
      if lines[at] is :tower(name) {
        rules.is_named(@towers, rules.towers_before(lines, at), name) and @ids.has(name)
      }
    }
}

// The network has these very towers, whatever their routes.
pub spec fn Directory.has_towers_of(self, network: Network) -> Bool {
  network.towers.size == @towers.size
    and every id, tower in network.towers { tower.name == @towers[id].name }
}
