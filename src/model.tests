// Compares the whole report with a slow, plain model's, on random networks. The model spells an
// address as a text of 0s and 1s, and a prefix as the start of one, so it shares no arithmetic with
// the program. It calls nothing of the program's.
import addr
import random
import server/scenarios { CommandResult, run_command }
import ./helpers { with_tool }

data Spot { is_ipv6: Bool, bits: Text }

// A prefix is written as `spot`, which may have stray bits after the first `length`.
data Block { spot: Spot, length: Int }

// A gateway has a Line for each of its addresses, though the file lists them together.
type Kind = route(Int) | customer | gateway
data Line { tower: Int, block: Block, kind: Kind }

data World {
  towers: Int,
  links: List<(Int, Int)>,
  down: (Int, Int)?,
  lines: List<Line>,
  only_faults: Bool,
  shows_routes: Bool = false,
  lost: (Int, Int)? = none,  // The link that --each-link is trying.
}

// Most of a world's prefixes begin with one stem and differ in the next four bits, so that they
// often overlap. The region says where that is.
type Region =
  | top          // the last 16 addresses
  | bottom       // the first 16, where the two families have the same numbers
  | middle       // the 16 on each side of the middle, where an IPv6 position changes its sign
  | whole_space  // prefixes from /0 to /4
  | halfway      // around /16 and /64, where an IPv6 address is cut into two words
  | anywhere

fn random_bits(edit rng: random.Rng, count: Int) -> Text {
  var bits = ""
  for _ in 0..count { bits.add("{rng.below(2)}") }
  bits
}

// Where a world puts one family's addresses. An untidy one has stray host bits.
data Area { is_ipv6: Bool, width: Int, stems: List<Text>, is_tidy: Bool, has_any_length: Bool }

fn random_area(edit rng: random.Rng, region: Region, is_ipv6: Bool, is_tidy: Bool) -> Area {
  width = if is_ipv6 { 128 } else { 32 }
  any_length = rng.between(0, width - 4)
  stems: List<Text> = match region {
    :top => ["1".repeat(width - 4)]
    :bottom => ["0".repeat(width - 4)]
    :middle => ["0" + "1".repeat(width - 5), "1" + "0".repeat(width - 5)]
    :whole_space => [""]
    :halfway => [random_bits(edit rng, width / 2 - 2)]
    :anywhere => [random_bits(edit rng, any_length)]
  }

  Area { is_ipv6, width, stems, is_tidy, has_any_length: rng.chance(0.7) }
}

fn Area.random_block(self, edit rng: random.Rng) -> Block {
  stem = rng.choice(@stems) else panic("there's a stem")
  var length = stem.size + rng.below(5)
  if @has_any_length and rng.chance(0.25) {
    length = if rng.chance(0.6) { 0 } else { rng.between(0, @width) }
  }

  rest = if rng.chance(0.5) { 4 } else { @width - stem.size }
  bits = (stem + random_bits(edit rng, rest)).pad_end(@width, '0')
  block = Block { spot: Spot { is_ipv6: @is_ipv6, bits }, length }
  if @is_tidy { Block { spot: block.first(), length } } else { block }
}

fn random_world(seed: u64, region: Region) -> World {
  var rng = random.new(seed), links = List<(Int, Int)>(), lines = List<Line>()
  towers = rng.between(1, 5)
  for a in 0..towers {
    for b in 0..a {
      if rng.chance(0.8) { links.push((a, b)) }
    }
  }

  // A tidy world has no stray host bits or missing links, so that its ranges often decide the exit
  // code.
  is_tidy = rng.chance(0.3)
  ipv4 = random_area(edit rng, region, false, is_tidy)
  ipv6 = random_area(edit rng, region, true, is_tidy)
  for area in [ipv4, ipv6] {
    tower = rng.below(towers)
    for _ in 0..rng.between(1, 3) {
      block = Block { spot: area.random_block(edit rng).spot, length: area.width }
      lines.push_unique(Line { tower, block, kind: :gateway })
    }
  }

  for _ in 0..rng.below(16 * towers) {
    area = if rng.chance(0.4) { ipv6 } else { ipv4 }
    (tower, via) = (rng.below(towers), rng.below(towers))
    kind: Kind = if rng.chance(0.15) { :customer } else { :route(via) }
    is_linked = links.has((tower, via)) or links.has((via, tower))
    if is_tidy and kind != :customer and not is_linked { continue }
    lines.push(Line { tower, block: area.random_block(edit rng), kind })
  }

  rng.shuffle(edit lines)
  lines.sort_by(line => line.tower)
  down = if rng.chance(0.5) { rng.choice(links) } else { none }
  World { towers, links, down, lines, only_faults: rng.chance(0.3) }
}

fn Spot.text(self) -> Text {
  bytes = List.filled_by(@bits.size / 8, i => {
    u8(@bits[8 * i..8 * i + 8].parse_digits(2) else panic("they're bits"))
  })

  "{addr.from_bytes(bytes) else panic("there are 4 or 16")}"
}

fn Block.stem(self) -> Str { @spot.bits[..@length] }

fn Block.filled(self, bit: u8) -> Spot {
  Spot { ..@spot, bits: @stem().pad_end(@spot.bits.size, bit) }
}

fn Block.first(self) -> Spot { @filled('0') }
fn Block.last(self) -> Spot { @filled('1') }
fn Block.written(self) -> Text { "{@spot.text()}/{@length}" }
fn Block.masked(self) -> Text { "{@first().text()}/{@length}" }

fn Block.has(self, spot: Spot) -> Bool {
  spot.is_ipv6 == @spot.is_ipv6 and spot.bits.starts_with(@stem())
}

// Halves a block until no line names a smaller one inside it, so that one address can stand for
// each piece. A block of up to 16 addresses is cut into single ones anyway.
fn World.pieces(self, block: Block) -> List<Block> {
  host_bits = block.spot.bits.size - block.length
  has_smaller = @lines.any(line => line.block.length > block.length and block.has(line.block.spot))
  if host_bits == 0 or (host_bits > 4 and not has_smaller) { return [block] }
  length = block.length + 1
  @pieces(Block { spot: block.first(), length }) + @pieces(Block { spot: block.last(), length })
}

fn World.is_linked(self, a: Int, b: Int) -> Bool { @links.has((a, b)) or @links.has((b, a)) }

fn is_between(link: (Int, Int)?, a: Int, b: Int) -> Bool { link == (a, b) or link == (b, a) }

fn World.works(self, a: Int, b: Int) -> Bool {
  @is_linked(a, b) and not is_between(@down, a, b) and not is_between(@lost, a, b)
}

// The lines that stand for one family's gateway.
fn World.gateway_lines(self, is_ipv6: Bool) -> List<Int> {
  List
    .filled_by(@lines.size, index => index)
    .filter(index => @lines[index].kind == :gateway and @lines[index].block.spot.is_ipv6 == is_ipv6)
}

// What the gateways at this tower list after their own addresses.
fn World.outside_spots(self, tower: Int) -> List<Spot> {
  (@gateway_lines(false)[1..] + @gateway_lines(true)[1..])
    .filter(index => @lines[index].tower == tower)
    .map(index => @lines[index].block.spot)
}

// Returns the file, and the flags that it should get.
fn World.file(self) -> (Text, List<Text>) {
  var file = List<Text>(), flags = List<Text>()
  for tower in 0..@towers {
    file.push("tower t{tower}")
    for index, line in @lines {
      if line.tower != tower { continue }
      block = line.block
      file.push(match line.kind {
        :route(via) => "route {block.written()} via t{via}"
        :customer => "customer {block.written()} c{index}"
        :gateway => {
          listed = @gateway_lines(block.spot.is_ipv6)
          if index != listed[0] { continue }
          "gateway {listed.map(other => @lines[other].block.spot.text()).join(" ")}"
        }
      })

      at = "line {file.size}:"
      if block.spot != block.first() {
        flags.push("{at} {block.written()} has stray host bits, and is read as {block.masked()}")
      }

      if line.kind is :route(via) and not @is_linked(tower, via) {
        flags.push("{at} t{tower} has no link to t{via}, so this route is never used")
      }

      if line.kind is :route(_)
          and @outside_spots(tower).first_where(spot => block.has(spot)) is some(spot) {
        slip = "leads back into the network, but holds the outside address {spot.text()}"
        flags.push("{at} {block.masked()} {slip}")
      }
    }
  }

  for (a, b) in @links { file.push("link t{a} t{b}") }
  (file.join("\n"), flags)
}

// All of a gateway's addresses are written where its first one is.
fn World.written_at(self, index: Int) -> Int {
  if @lines[index].kind != :gateway { return index }
  @gateway_lines(@lines[index].block.spot.is_ipv6)[0]
}

// Tries the longest prefixes first.
fn World.deciding_line(self, tower: Int, spot: Spot) -> Int? {
  matching = List
    .filled_by(@lines.size, index => index)
    .filter(index => @lines[index].tower == tower and @lines[index].block.has(spot))
    .sorted_by(
      index => (-@lines[index].block.length, @lines[index].kind is :route(_), @written_at(index))
    )
  for index in matching {
    :route(via) = @lines[index].kind else return index
    if @works(tower, via) { return index }
  }

  none
}

// `goal` is the line of the customer or the gateway that the traffic is for.
fn World.walk(self, from: Int, spot: Spot, goal: Int) -> Text {
  var tower = from, seen = Set<Int>(), path = "t{from}"
  while not seen.has(tower) {
    seen.add(tower)
    index = @deciding_line(tower, spot) else return "{path} (no usable route)"
    if index == goal { return "{path} (arrives)" }
    match @lines[index].kind {
      :gateway => return "{path} (taken by the gateway)"
      :customer => return "{path} (taken by c{index}, {@lines[index].block.masked()})"
      :route(via) => tower = via
    }

    if @shows_routes { path.add(" [{@lines[index].block.masked()}]") }
    path.add(" > t{tower}")
  }

  "{path} (loop)"
}

fn verdict_of(out: Str, backs: [Text]) -> Text {
  if out.ends_with("(loop)") { return "loops" }
  if not out.ends_with("(arrives)") { return "vanishes" }
  if backs.all(back => back.ends_with("(arrives)")) { "healthy" } else { "no way back" }
}

fn without_brackets(path: Str) -> Text {
  path.words().filter(word => not word.starts_with("[")).join(" ")
}

data Fate { piece: Block, verdict: Text, out: Text, back: Text }

// What happens to each piece of one customer's block.
fn World.fates(self, index: Int) -> List<Fate> {
  customer = @lines[index]
  first = customer.block.first()
  goals = @gateway_lines(first.is_ipv6)
  backs = goals.map(goal => @walk(customer.tower, @lines[goal].block.spot, goal))
  chosen = backs.find_where(path => not path.ends_with("(arrives)")) else 0
  gateway = @lines[goals[chosen]]
  back = backs[chosen] + if goals.size > 1 { " for {gateway.block.spot.text()}" } else { "" }
  @pieces(customer.block).map(piece => {
    out = @walk(gateway.tower, piece.first(), index)
    verdict = verdict_of(out, backs)

    // Pieces are joined where `out` is the same, and a healthy one shows no brackets to differ in.
    Fate {
      piece,
      verdict,
      out: if verdict == "healthy" { without_brackets(out) } else { out },
      back,
    }
  })
}

fn range_text(first: Fate, last: Fate) -> Text {
  title = "  {first.piece.first().text()} - {last.piece.last().text()}: {last.verdict}\n"
  if last.verdict == "healthy" { return title }
  "{title}    out:  {last.out}\n    back: {last.back}\n"
}

fn World.heading(self, index: Int) -> Text {
  "c{index}: {@lines[index].block.masked()} at t{@lines[index].tower}"
}

// Adds one customer's part of the report, and the verdict of each of its ranges.
fn World.report_customer(self, index: Int, edit report: Text, edit verdicts: List<Text>) {
  fates = @fates(index)
  var shown = "", start = 0
  for i, fate in fates {
    if i + 1 < fates.size and fates[i + 1].out == fate.out { continue }
    if fate.verdict != "healthy" or not @only_faults { shown.add(range_text(fates[start], fate)) }
    verdicts.push(fate.verdict)
    start = i + 1
  }

  if shown.is_empty() { return }
  report.add("{@heading(index)}\n{shown}\n")
}

fn counted(count: Int, noun: Str) -> Text { "{count} {noun}{if count == 1 { "" } else { "s" }}" }

fn World.expected(self) -> CommandResult {
  blocks = @lines.count(line => line.kind == :customer)
  if blocks == 0 {
    return CommandResult { exit_code: 2, stderr: "towertrace: the file has no customers\n" }
  }

  flags = @file().1
  var report = if flags.is_empty() { "" } else { flags.join("\n") + "\n\n" }
  if @down is some((a, b)) { report.add("The link between t{a} and t{b} is down.\n\n") }
  var verdicts = List<Text>()
  for index, line in @lines {
    if line.kind == :customer { @report_customer(index, edit report, edit verdicts) }
  }

  healthy = verdicts.count(verdict => verdict == "healthy")
  report.add("{counted(blocks, "block")} in {counted(verdicts.size, "range")}: {healthy} healthy, ")
  report.add("{verdicts.count(verdict => verdict == "loops")} looping, ")
  report.add("{verdicts.count(verdict => verdict == "vanishes")} vanishing, ")
  report.add("{verdicts.count(verdict => verdict == "no way back")} with no way back. ")
  report.add("{counted(flags.size, "flag")}.\n")
  is_clear = flags.is_empty() and healthy == verdicts.size
  CommandResult { exit_code: if is_clear { 0 } else { 1 }, stdout: report }
}

fn World.arguments(self) -> Text {
  var arguments = if @only_faults { "- --faults" } else { "-" }
  if @down is some((a, b)) { arguments.add(" --down t{a},t{b}") }
  if @shows_routes { arguments.add(" --routes") }
  arguments
}

test "the report matches the model's" (seed: u64) with scenarios {
  set_time_limit(120s)
  with_tool(() => {
    for region in Region.all {
      world = random_world(seed, region)
      expect run_command(world.arguments(), input: world.file().0) == world.expected()
    }
  })
}

test "a gateway's last address beats an equal block that's written below it" with scenarios {
  world = random_world(8939218412881783327, :top)
  expect world.expected().stdout.contains("fff0: vanishes\n    out:  t0 (taken by the gateway)")
  with_tool(() => {
    expect run_command("-", input: world.file().0).stdout
      .contains("fff0: vanishes\n    out:  t0 (taken by the gateway)")
  })
}

test "the random networks have every kind of result, in every region" {
  region = each(Region.all)
  reports = List.filled_by(50, seed => random_world(u64(seed), region).expected().stdout)
  for words in [": healthy", ": loops", ": vanishes", ": no way back", "by c", "by the gateway"] {
    expect reports.count(report => report.contains(words)) >= 5
  }
}

test "the random networks have towers that reach some of a gateway's addresses, and not others" {
  var outcomes = Set<List<Bool>>()
  for seed in 0..300 {
    world = random_world(u64(seed), Region.all[seed % Region.all.size])
    for tower in 0..world.towers {
      outcomes.add(world.gateway_lines(false).map(goal => {
        world.walk(tower, world.lines[goal].block.spot, goal).ends_with("(arrives)")
      }))
    }
  }

  // That's every mix of replies that arrive and fail, for one, two and three addresses.
  expect outcomes.size == 2 + 4 + 8
}

test "the random networks have default routes, and reach both ends and the middle" {
  worlds = List.filled_by(60, seed => random_world(u64(seed), Region.all[seed % Region.all.size]))
  expect worlds.count(world => world.file().0.contains("/0 via")) >= 10
  expect worlds.count(world => world.only_faults) >= 10

  outcomes = worlds.map(world => world.expected())
  for words in [
    "  0.0.0.0 - ",
    "  :: - ",
    " - 255.255.255.255:",
    " - ffff:ffff:",
    " - 128.",
    " - 8000:",
  ] {
    expect outcomes.count(outcome => outcome.stdout.contains(words)) >= 2
  }

  for code in [u8(0), 1] {
    expect outcomes.any(outcome => {
      outcome.exit_code == code
        and outcome.stdout.contains(": healthy")
        and outcome.stdout.contains(" 0 flags")
    })
  }
}

// The fewest working links between this tower and each one that a chain of them reaches.
fn World.distances(self, from: Int) -> Map<Int, Int> {
  var distances = Map.of_pairs([(from, 0)])
  for distance in 0..@towers {
    for a in 0..@towers {
      for b in 0..@towers {
        if distances.get(a) == distance and @works(a, b) and not distances.has(b) {
          distances[b] = distance + 1
        }
      }
    }
  }

  distances
}

// Leaves out stray host bits, routes with no link and faulty blocks, so that the links that are
// tried often decide the exit code.
fn World.without_faults(self) -> World {
  var lines = List<Line>()
  for index, line in @lines {
    if line.kind is :route(via) and not @is_linked(line.tower, via) { continue }
    if line.kind == :customer and @fates(index).any(fate => fate.verdict != "healthy") { continue }
    lines.push(Line { ..line, block: Block { ..line.block, spot: line.block.first() } })
  }

  World { ..self, lines }
}

// Few random routes arrive, and only what's healthy can be hurt. So this gives most towers a good
// route to each customer and gateway address, and some backups, which may be bad. It also writes
// the links in any order and direction, and some of them twice.
fn wired_world(seed: u64, region: Region) -> World {
  var rng = random.new(~seed), world = random_world(seed, region)
  noise = rng.float()
  world.lines.retain(line => line.kind == :gateway or rng.chance(noise))
  for goal in world.lines.filter(line => line.kind is not :route(_)) {
    distances = world.distances(goal.tower)
    for tower, distance in distances {
      var neighbors = distances.keys().filter(via => world.is_linked(tower, via))
      rng.shuffle(edit neighbors)
      for rank, via in neighbors.sorted_by(via => distances[via]) {
        if distance > 0 and rng.chance(if rank == 0 { 0.95 } else { 0.7 }) {
          world.lines.push(Line { tower, block: goal.block, kind: :route(via) })
        }
      }
    }
  }

  world.lines.sort_by(line => line.tower)
  if rng.chance(0.4) { world = world.without_faults() }
  world.links = (world.links + world.links.filter(_ => rng.chance(0.2))).map(
    ((a, b)) => if rng.chance(0.5) { (a, b) } else { (b, a) }
  )
  rng.shuffle(edit world.links)
  world
}

// A listed address counts as a route at its gateway's tower, but a real router has no such route.
// So this asks where the tower's written routes alone would send each outside address.
fn World.sends_outside_traffic_in(self) -> Bool {
  routers = World { ..self, lines: @lines.filter(line => line.kind is :route(_)) }
  for tower in 0..@towers {
    if @outside_spots(tower).any(spot => routers.deciding_line(tower, spot) is not none) {
      return true
    }
  }

  false
}

test "a gateway that sends outside traffic back in never exits with 0" (seed: u64) with scenarios {
  set_time_limit(120s)
  with_tool(() => {
    for region in Region.all {
      world = wired_world(seed, region).without_faults()
      if world.sends_outside_traffic_in() {
        expect run_command(world.arguments(), input: world.file().0).exit_code != 0
      }
    }
  })
}

test "in some networks, a route that leads back is all that's wrong" {
  worlds = List.filled_by(300, seed => {
    wired_world(u64(seed), Region.all[seed % Region.all.size]).without_faults()
  })

  reports = worlds.filter(world => world.sends_outside_traffic_in()).map(world => world.expected())
  all_healthy = " 0 looping, 0 vanishing, 0 with no way back."
  expect reports.count(report => report.stdout.contains(all_healthy)) >= 5
}

// The ranges of a block whose pieces had these fates at the start, and have these with a link lost.
fn hurt_ranges(before: [Fate], after: [Fate]) -> Text {
  is_hurt = List.filled_by(
    after.size,
    i => before[i].verdict == "healthy" and after[i].verdict != "healthy",
  )
  var shown = "", start = 0
  for i, fate in after {
    if is_hurt[i] and is_hurt.get(i + 1) == true and after[i + 1].out == fate.out { continue }
    if is_hurt[i] { shown.add(range_text(after[start], fate)) }
    start = i + 1
  }

  shown
}

data Loss { name: Text, hurt: List<Int> = [], cut_off: Int = 0, blocks: Text = "" }

// `before` has the fates of each customer's line. Every block is traced again in full.
fn World.loss_of(self, link: (Int, Int), before: Map<Int, List<Fate>>) -> Loss {
  without = World { ..self, lost: link }
  var loss = Loss { name: "t{link.0},t{link.1}" }
  for index, fates in before {
    shown = hurt_ranges(fates, without.fates(index))
    if shown.is_empty() { continue }
    loss.hurt.push(index)
    gateway = @lines[@gateway_lines(@lines[index].block.spot.is_ipv6)[0]]
    if without.distances(gateway.tower).has(@lines[index].tower) {
      loss.blocks.add("{@heading(index)}\n{shown}\n")
    } else {
      loss.cut_off += 1
      loss.blocks.add("{@heading(index)} (cut off)\n\n")
    }
  }

  loss
}

fn World.expected_with_each_link(self) -> CommandResult {
  first = @expected()
  if first.exit_code == 2 { return first }
  var before = Map<Int, List<Fate>>(), losses = List<Loss>()
  for index, line in @lines {
    if line.kind == :customer { before[index] = @fates(index) }
  }

  for index, (a, b) in @links {
    if is_between(@down, a, b) or @links[..index].any(link => is_between(link, a, b)) { continue }
    loss = @loss_of((a, b), before)
    losses.insert(losses.count(earlier => earlier.hurt.size >= loss.hurt.size), loss)
  }

  harmful = losses.filter(loss => loss.hurt.size > 0)
  var report = first.stdout + "\n"
  for loss in harmful { report.add("Without {loss.name}:\n\n{loss.blocks}") }
  for loss in if @only_faults { harmful } else { losses } {
    report.add("{loss.name}: {counted(loss.hurt.size, "block")} hurt, {loss.cut_off} cut off\n")
  }

  at_risk = before.count((index, _) => losses.any(loss => loss.hurt.has(index)))
  report.add("{counted(losses.size, "link")} tried, {harmful.size} harmful. ")
  report.add("{counted(at_risk, "block")} at risk.\n")
  CommandResult { exit_code: if harmful.is_empty() { first.exit_code } else { 1 }, stdout: report }
}

test "the report with --each-link matches the model's" (seed: u64) with scenarios {
  set_time_limit(120s)
  with_tool(() => {
    for region in Region.all {
      for world in [random_world(seed, region), wired_world(seed, region)] {
        expect run_command("{world.arguments()} --each-link", input: world.file().0)
          == world.expected_with_each_link()
      }
    }
  })
}

test "the wired networks have every kind of harm, and every change of exit code" {
  set_time_limit(120s)
  var added = List<Text>(), codes = Set<(Int, Int)>()
  for seed in 0..600 {
    world = wired_world(u64(seed), Region.all[seed % Region.all.size])
    (first, whole) = (world.expected(), world.expected_with_each_link())
    added.push(whole.stdout[first.stdout.size..])
    if world.links.size >= 3 { codes.add((first.exit_code, whole.exit_code)) }
  }

  for words in [": loops", ": vanishes", ": no way back", "(cut off)", "by c", ") for ", ": 0 b"] {
    expect added.count(text => text.contains(words)) >= 5
  }

  expect codes.size == 4 and codes.has((0, 0)) and codes.has((0, 1))
}

fn World.with_routes(self) -> World { World { ..self, shows_routes: true } }

test "the report with --routes matches the model's, and keeps its exit code" (seed: u64)
    with scenarios {
  set_time_limit(120s)
  with_tool(() => {
    for region in Region.all {
      plain = random_world(seed, region)
      world = plain.with_routes()
      outcome = run_command(world.arguments(), input: world.file().0)
      expect outcome == world.expected()
      expect outcome.exit_code == run_command(plain.arguments(), input: plain.file().0).exit_code
    }
  })
}

test "so does the report with --routes and --each-link" (seed: u64) with scenarios {
  set_time_limit(120s)
  with_tool(() => {
    for region in Region.all {
      plain = wired_world(seed, region)
      world = plain.with_routes()
      outcome = run_command("{world.arguments()} --each-link", input: world.file().0)
      expect outcome == world.expected_with_each_link()
      expect outcome.exit_code
        == run_command("{plain.arguments()} --each-link", input: plain.file().0).exit_code
    }
  })
}

// How many faulty ranges the first report has, and how many the sections of --each-link add.
fn World.faulty_ranges(self) -> (Int, Int) {
  first = @expected().stdout.count("out:")
  (first, @expected_with_each_link().stdout.count("out:") - first)
}

test "the networks have ranges that --routes splits, at the start and under a link" {
  set_time_limit(120s)
  counts = List.filled_by(300, seed => {
    world = wired_world(u64(seed), Region.all[seed % Region.all.size])
    (world.faulty_ranges(), world.with_routes().faulty_ranges())
  })

  expect counts.count(((plain, split)) => split.0 > plain.0) >= 5
  expect counts.count(((plain, split)) => split.1 > plain.1) >= 5
}
