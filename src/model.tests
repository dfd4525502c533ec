// Compares the whole report with a slow, plain model's, on random networks. The model spells an
// address as a text of 0s and 1s, and a prefix as the start of one, so it shares no arithmetic with
// the program. It calls nothing of the program's.
import addr
import random
import server/scenarios { CommandResult, run_command }
import ./main

data Spot { is_ipv6: Bool, bits: Text }

// A prefix is written as `spot`, which may have stray bits after the first `length`.
data Block { spot: Spot, length: Int }

// A gateway has a Line for each of its addresses, though the file lists them together.
type Kind = route(Int) | customer | gateway
data Line { tower: Int, block: Block, kind: Kind }

data World {
  towers: Int,
  links: List<(Int, Int)>,
  down: (Int, Int)?,
  lines: List<Line>,
  only_faults: Bool,
}

// Most of a world's prefixes begin with one stem and differ in the next four bits, so that they
// often overlap. The region says where that is.
type Region =
  | top          // the last 16 addresses
  | bottom       // the first 16, where the two families have the same numbers
  | middle       // the 16 on each side of the middle, where an IPv6 position changes its sign
  | whole_space  // prefixes from /0 to /4
  | halfway      // around /16 and /64, where an IPv6 address is cut into two words
  | anywhere

fn random_bits(edit rng: random.Rng, count: Int) -> Text {
  var bits = ""
  for _ in 0..count { bits.add("{rng.below(2)}") }
  bits
}

// Where a world puts one family's addresses. An untidy one has stray host bits.
data Area { is_ipv6: Bool, width: Int, stems: List<Text>, is_tidy: Bool, has_any_length: Bool }

fn random_area(edit rng: random.Rng, region: Region, is_ipv6: Bool, is_tidy: Bool) -> Area {
  width = if is_ipv6 { 128 } else { 32 }
  any_length = rng.between(0, width - 4)
  stems: List<Text> = match region {
    :top => ["1".repeat(width - 4)]
    :bottom => ["0".repeat(width - 4)]
    :middle => ["0" + "1".repeat(width - 5), "1" + "0".repeat(width - 5)]
    :whole_space => [""]
    :halfway => [random_bits(edit rng, width / 2 - 2)]
    :anywhere => [random_bits(edit rng, any_length)]
  }

  Area { is_ipv6, width, stems, is_tidy, has_any_length: rng.chance(0.7) }
}

fn Area.random_block(self, edit rng: random.Rng) -> Block {
  stem = rng.choice(@stems) else panic("there's a stem")
  var length = stem.size + rng.below(5)
  if @has_any_length and rng.chance(0.25) {
    length = if rng.chance(0.6) { 0 } else { rng.between(0, @width) }
  }

  rest = if rng.chance(0.5) { 4 } else { @width - stem.size }
  bits = (stem + random_bits(edit rng, rest)).pad_end(@width, '0')
  block = Block { spot: Spot { is_ipv6: @is_ipv6, bits }, length }
  if @is_tidy { Block { spot: block.first(), length } } else { block }
}

fn random_world(seed: u64, region: Region) -> World {
  var rng = random.new(seed), links = List<(Int, Int)>(), lines = List<Line>()
  towers = rng.between(1, 5)
  for a in 0..towers {
    for b in 0..a {
      if rng.chance(0.8) { links.push((a, b)) }
    }
  }

  // A tidy world gets no flag, so that its ranges alone decide the exit code.
  is_tidy = rng.chance(0.3)
  ipv4 = random_area(edit rng, region, false, is_tidy)
  ipv6 = random_area(edit rng, region, true, is_tidy)
  for area in [ipv4, ipv6] {
    tower = rng.below(towers)
    for _ in 0..rng.between(1, 3) {
      block = Block { spot: area.random_block(edit rng).spot, length: area.width }
      lines.push_unique(Line { tower, block, kind: :gateway })
    }
  }

  for _ in 0..rng.below(16 * towers) {
    area = if rng.chance(0.4) { ipv6 } else { ipv4 }
    (tower, via) = (rng.below(towers), rng.below(towers))
    kind: Kind = if rng.chance(0.15) { :customer } else { :route(via) }
    is_linked = links.has((tower, via)) or links.has((via, tower))
    if is_tidy and kind != :customer and not is_linked { continue }
    lines.push(Line { tower, block: area.random_block(edit rng), kind })
  }

  rng.shuffle(edit lines)
  lines.sort_by(line => line.tower)
  down = if rng.chance(0.5) { rng.choice(links) } else { none }
  World { towers, links, down, lines, only_faults: rng.chance(0.3) }
}

fn Spot.text(self) -> Text {
  bytes = List.filled_by(@bits.size / 8, i => {
    u8(@bits[8 * i..8 * i + 8].parse_digits(2) else panic("they're bits"))
  })

  "{addr.from_bytes(bytes) else panic("there are 4 or 16")}"
}

fn Block.stem(self) -> Str { @spot.bits[..@length] }

fn Block.filled(self, bit: u8) -> Spot {
  Spot { ..@spot, bits: @stem().pad_end(@spot.bits.size, bit) }
}

fn Block.first(self) -> Spot { @filled('0') }
fn Block.last(self) -> Spot { @filled('1') }
fn Block.written(self) -> Text { "{@spot.text()}/{@length}" }
fn Block.masked(self) -> Text { "{@first().text()}/{@length}" }

fn Block.has(self, spot: Spot) -> Bool {
  spot.is_ipv6 == @spot.is_ipv6 and spot.bits.starts_with(@stem())
}

// Halves a block until no line names a smaller one inside it, so that one address can stand for
// each piece. A block of up to 16 addresses is cut into single ones anyway.
fn World.pieces(self, block: Block) -> List<Block> {
  host_bits = block.spot.bits.size - block.length
  has_smaller = @lines.any(line => line.block.length > block.length and block.has(line.block.spot))
  if host_bits == 0 or (host_bits > 4 and not has_smaller) { return [block] }
  length = block.length + 1
  @pieces(Block { spot: block.first(), length }) + @pieces(Block { spot: block.last(), length })
}

fn World.is_linked(self, a: Int, b: Int) -> Bool { @links.has((a, b)) or @links.has((b, a)) }

// The lines that stand for one family's gateway.
fn World.gateway_lines(self, is_ipv6: Bool) -> List<Int> {
  List
    .filled_by(@lines.size, index => index)
    .filter(index => @lines[index].kind == :gateway and @lines[index].block.spot.is_ipv6 == is_ipv6)
}

// Returns the file, and the flags that it should get.
fn World.file(self) -> (Text, List<Text>) {
  var file = List<Text>(), flags = List<Text>()
  for tower in 0..@towers {
    file.push("tower t{tower}")
    for index, line in @lines {
      if line.tower != tower { continue }
      block = line.block
      file.push(match line.kind {
        :route(via) => "route {block.written()} via t{via}"
        :customer => "customer {block.written()} c{index}"
        :gateway => {
          listed = @gateway_lines(block.spot.is_ipv6)
          if index != listed[0] { continue }
          "gateway {listed.map(other => @lines[other].block.spot.text()).join(" ")}"
        }
      })

      at = "line {file.size}:"
      if block.spot != block.first() {
        flags.push("{at} {block.written()} has stray host bits, and is read as {block.masked()}")
      }

      if line.kind is :route(via) and not @is_linked(tower, via) {
        flags.push("{at} t{tower} has no link to t{via}, so this route is never used")
      }
    }
  }

  for (a, b) in @links { file.push("link t{a} t{b}") }
  (file.join("\n"), flags)
}

// All of a gateway's addresses are written where its first one is.
fn World.written_at(self, index: Int) -> Int {
  if @lines[index].kind != :gateway { return index }
  @gateway_lines(@lines[index].block.spot.is_ipv6)[0]
}

// Tries the longest prefixes first.
fn World.deciding_line(self, tower: Int, spot: Spot) -> Int? {
  matching = List
    .filled_by(@lines.size, index => index)
    .filter(index => @lines[index].tower == tower and @lines[index].block.has(spot))
    .sorted_by(
      index => (-@lines[index].block.length, @lines[index].kind is :route(_), @written_at(index))
    )
  for index in matching {
    :route(via) = @lines[index].kind else return index
    if @is_linked(tower, via) and @down != (tower, via) and @down != (via, tower) { return index }
  }

  none
}

// `goal` is the line of the customer or the gateway that the traffic is for.
fn World.walk(self, from: Int, spot: Spot, goal: Int) -> Text {
  var tower = from, seen = Set<Int>(), path = "t{from}"
  while not seen.has(tower) {
    seen.add(tower)
    index = @deciding_line(tower, spot) else return "{path} (no usable route)"
    if index == goal { return "{path} (arrives)" }
    match @lines[index].kind {
      :gateway => return "{path} (taken by the gateway)"
      :customer => return "{path} (taken by c{index}, {@lines[index].block.masked()})"
      :route(via) => tower = via
    }

    path.add(" > t{tower}")
  }

  "{path} (loop)"
}

fn verdict_of(out: Str, backs: [Text]) -> Text {
  if out.ends_with("(loop)") { return "loops" }
  if not out.ends_with("(arrives)") { return "vanishes" }
  if backs.all(back => back.ends_with("(arrives)")) { "healthy" } else { "no way back" }
}

// Adds one customer's part of the report, and the verdict of each of its ranges.
fn World.report_customer(self, index: Int, edit report: Text, edit verdicts: List<Text>) {
  customer = @lines[index]
  first = customer.block.first()
  goals = @gateway_lines(first.is_ipv6)
  backs = goals.map(goal => @walk(customer.tower, @lines[goal].block.spot, goal))
  chosen = backs.find_where(path => not path.ends_with("(arrives)")) else 0
  gateway = @lines[goals[chosen]]
  back = backs[chosen] + if goals.size > 1 { " for {gateway.block.spot.text()}" } else { "" }
  pieces = @pieces(customer.block)
  outs = pieces.map(piece => @walk(gateway.tower, piece.first(), index))
  var shown = "", start = 0
  for i, out in outs {
    if i + 1 < outs.size and outs[i + 1] == out { continue }
    verdict = verdict_of(out, backs)
    title = "  {pieces[start].first().text()} - {pieces[i].last().text()}: {verdict}\n"
    if verdict != "healthy" {
      shown.add("{title}    out:  {out}\n    back: {back}\n")
    } else if not @only_faults {
      shown.add(title)
    }

    verdicts.push(verdict)
    start = i + 1
  }

  if shown.is_empty() { return }
  report.add("c{index}: {customer.block.masked()} at t{customer.tower}\n{shown}\n")
}

fn counted(count: Int, noun: Str) -> Text { "{count} {noun}{if count == 1 { "" } else { "s" }}" }

fn World.expected(self) -> CommandResult {
  blocks = @lines.count(line => line.kind == :customer)
  if blocks == 0 {
    return CommandResult { exit_code: 2, stderr: "towertrace: the file has no customers\n" }
  }

  flags = @file().1
  var report = if flags.is_empty() { "" } else { flags.join("\n") + "\n\n" }
  if @down is some((a, b)) { report.add("The link between t{a} and t{b} is down.\n\n") }
  var verdicts = List<Text>()
  for index, line in @lines {
    if line.kind == :customer { @report_customer(index, edit report, edit verdicts) }
  }

  healthy = verdicts.count(verdict => verdict == "healthy")
  report.add("{counted(blocks, "block")} in {counted(verdicts.size, "range")}: {healthy} healthy, ")
  report.add("{verdicts.count(verdict => verdict == "loops")} looping, ")
  report.add("{verdicts.count(verdict => verdict == "vanishes")} vanishing, ")
  report.add("{verdicts.count(verdict => verdict == "no way back")} with no way back. ")
  report.add("{counted(flags.size, "flag")}.\n")
  is_clear = flags.is_empty() and healthy == verdicts.size
  CommandResult { exit_code: if is_clear { 0 } else { 1 }, stdout: report }
}

test "the report matches the model's" (seed: u64) with scenarios {
  set_time_limit(120s)
  scenarios.run(main.main, autostart: false, () => {
    for region in Region.all {
      world = random_world(seed, region)
      var arguments = if world.only_faults { "- --faults" } else { "-" }
      if world.down is some((a, b)) { arguments.add(" --down t{a},t{b}") }
      expect run_command(arguments, input: world.file().0) == world.expected()
    }
  })
}

test "a gateway's last address beats an equal block that's written below it" with scenarios {
  world = random_world(8939218412881783327, :top)
  expect world.expected().stdout.contains("fff0: vanishes\n    out:  t0 (taken by the gateway)")
  scenarios.run(main.main, autostart: false, () => {
    expect run_command("-", input: world.file().0).stdout
      .contains("fff0: vanishes\n    out:  t0 (taken by the gateway)")
  })
}

test "the random networks have every kind of result, in every region" {
  region = each(Region.all)
  reports = List.filled_by(50, seed => random_world(u64(seed), region).expected().stdout)
  for words in [": healthy", ": loops", ": vanishes", ": no way back", "by c", "by the gateway"] {
    expect reports.count(report => report.contains(words)) >= 5
  }
}

test "the random networks have towers that reach some of a gateway's addresses, and not others" {
  var outcomes = Set<List<Bool>>()
  for seed in 0..300 {
    world = random_world(u64(seed), Region.all[seed % Region.all.size])
    for tower in 0..world.towers {
      outcomes.add(world.gateway_lines(false).map(goal => {
        world.walk(tower, world.lines[goal].block.spot, goal).ends_with("(arrives)")
      }))
    }
  }

  // That's every mix of replies that arrive and fail, for one, two and three addresses.
  expect outcomes.size == 2 + 4 + 8
}

test "the random networks have default routes, and reach both ends and the middle" {
  worlds = List.filled_by(60, seed => random_world(u64(seed), Region.all[seed % Region.all.size]))
  expect worlds.count(world => world.file().0.contains("/0 via")) >= 10
  expect worlds.count(world => world.only_faults) >= 10

  outcomes = worlds.map(world => world.expected())
  for words in [
    "  0.0.0.0 - ",
    "  :: - ",
    " - 255.255.255.255:",
    " - ffff:ffff:",
    " - 128.",
    " - 8000:",
  ] {
    expect outcomes.count(outcome => outcome.stdout.contains(words)) >= 2
  }

  for code in [u8(0), 1] {
    expect outcomes.any(outcome => {
      outcome.exit_code == code
        and outcome.stdout.contains(": healthy")
        and outcome.stdout.contains(" 0 flags")
    })
  }
}
