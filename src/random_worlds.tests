// Draws random networks for the model, and writes each as a file and a command line.
import random
import ./model { Block, Kind, Line, Spot, World }

// Most of a world's prefixes begin with one stem and differ in the next four bits, so that they
// often overlap. The region says where that is.
pub type Region =
  | top          // the last 16 addresses
  | bottom       // the first 16, where the two families have the same numbers
  | middle       // the 16 on each side of the middle, where an IPv6 position changes its sign
  | whole_space  // prefixes from /0 to /4
  | halfway      // around /16 and /64, where an IPv6 address is cut into two words
  | anywhere

fn random_bits(edit rng: random.Rng, count: Int) -> Text {
  var bits = ""
  for _ in 0..count { bits.add("{rng.below(2)}") }
  bits
}

// Where a world puts one family's addresses. An untidy one has stray host bits.
data Area { is_ipv6: Bool, width: Int, stems: List<Text>, is_tidy: Bool, has_any_length: Bool }

fn random_area(edit rng: random.Rng, region: Region, is_ipv6: Bool, is_tidy: Bool) -> Area {
  width = if is_ipv6 { 128 } else { 32 }
  any_length = rng.between(0, width - 4)
  stems: List<Text> = match region {
    :top => ["1".repeat(width - 4)]
    :bottom => ["0".repeat(width - 4)]
    :middle => ["0" + "1".repeat(width - 5), "1" + "0".repeat(width - 5)]
    :whole_space => [""]
    :halfway => [random_bits(edit rng, width / 2 - 2)]
    :anywhere => [random_bits(edit rng, any_length)]
  }

  Area { is_ipv6, width, stems, is_tidy, has_any_length: rng.chance(0.7) }
}

fn Area.random_block(self, edit rng: random.Rng) -> Block {
  stem = rng.choice(@stems) else panic("there's a stem")
  var length = stem.size + rng.below(5)
  if @has_any_length and rng.chance(0.25) {
    length = if rng.chance(0.6) { 0 } else { rng.between(0, @width) }
  }

  rest = if rng.chance(0.5) { 4 } else { @width - stem.size }
  bits = (stem + random_bits(edit rng, rest)).pad_end(@width, '0')
  block = Block { spot: Spot { is_ipv6: @is_ipv6, bits }, length }
  if @is_tidy { Block { spot: block.first(), length } } else { block }
}

pub fn random_world(seed: u64, region: Region) -> World {
  var rng = random.new(seed), links = List<(Int, Int)>(), lines = List<Line>()
  towers = rng.between(1, 5)
  for a in 0..towers {
    for b in 0..a {
      if rng.chance(0.8) { links.push((a, b)) }
    }
  }

  // A tidy world has no stray host bits or missing links, so that its ranges often decide the exit
  // code.
  is_tidy = rng.chance(0.3)
  ipv4 = random_area(edit rng, region, false, is_tidy)
  ipv6 = random_area(edit rng, region, true, is_tidy)
  for area in [ipv4, ipv6] {
    tower = rng.below(towers)
    for _ in 0..rng.between(1, 3) {
      block = Block { spot: area.random_block(edit rng).spot, length: area.width }
      lines.push_unique(Line { tower, block, kind: :gateway })
    }
  }

  for _ in 0..rng.below(16 * towers) {
    area = if rng.chance(0.4) { ipv6 } else { ipv4 }
    (tower, via) = (rng.below(towers), rng.below(towers))
    kind: Kind = if rng.chance(0.15) { :customer } else { :route(via) }
    is_linked = links.has((tower, via)) or links.has((via, tower))
    if is_tidy and kind != :customer and not is_linked { continue }
    lines.push(Line { tower, block: area.random_block(edit rng), kind })
  }

  rng.shuffle(edit lines)
  lines.sort_by(line => line.tower)
  down = if rng.chance(0.5) { rng.choice(links) } else { none }
  World { towers, links, down, lines, only_faults: rng.chance(0.3) }
}

// Leaves out stray host bits, routes with no link and faulty blocks, so that the links that are
// tried often decide the exit code.
pub fn without_faults(world: World) -> World {
  var lines = List<Line>()
  for index, line in world.lines {
    if line.kind is :route(via) and not world.is_linked(line.tower, via) { continue }
    if line.kind == :customer and world.fates(index).any(fate => fate.verdict != "healthy") {
      continue
    }

    lines.push(Line { ..line, block: Block { ..line.block, spot: line.block.first() } })
  }

  World { ..world, lines }
}

// Few random routes arrive, and only what's healthy can be hurt. So this gives most towers a good
// route to each customer and gateway address, and some backups, which may be bad. It also writes
// the links in any order and direction, and some of them twice.
pub fn wired_world(seed: u64, region: Region) -> World {
  var rng = random.new(~seed), world = random_world(seed, region)
  noise = rng.float()
  world.lines.retain(line => line.kind == :gateway or rng.chance(noise))
  for goal in world.lines.filter(line => line.kind is not :route(_)) {
    distances = world.distances(goal.tower)
    for tower, distance in distances {
      var neighbors = distances.keys().filter(via => world.is_linked(tower, via))
      rng.shuffle(edit neighbors)
      for rank, via in neighbors.sorted_by(via => distances[via]) {
        if distance > 0 and rng.chance(if rank == 0 { 0.95 } else { 0.7 }) {
          world.lines.push(Line { tower, block: goal.block, kind: :route(via) })
        }
      }
    }
  }

  world.lines.sort_by(line => line.tower)
  if rng.chance(0.4) { world = without_faults(world) }
  world.links = (world.links + world.links.filter(_ => rng.chance(0.2))).map(
    ((a, b)) => if rng.chance(0.5) { (a, b) } else { (b, a) }
  )
  rng.shuffle(edit world.links)
  world
}

pub fn file_of(world: World) -> Text {
  var file = List<Text>()
  for tower in 0..world.towers {
    file.push("tower t{tower}")
    for index, line in world.lines {
      if line.tower != tower or world.written_at(index) != index { continue }
      file.push(match line.kind {
        :route(via) => "route {line.block.written()} via t{via}"
        :customer => "customer {line.block.written()} c{index}"
        :gateway => {
          listed = world.gateway_lines(line.block.spot.is_ipv6)
          "gateway {listed.map(other => world.lines[other].block.spot.text()).join(" ")}"
        }
      })
    }
  }

  for (a, b) in world.links { file.push("link t{a} t{b}") }
  file.join("\n")
}

pub fn arguments_of(world: World) -> Text {
  var arguments = if world.only_faults { "- --faults" } else { "-" }
  if world.down is some((a, b)) { arguments.add(" --down t{a},t{b}") }
  if world.shows_routes { arguments.add(" --routes") }
  if world.tries_each_link { arguments.add(" --each-link") }
  arguments
}
