// Compares the whole report with a slow, plain model's, on random networks that are small enough to
// trace one address at a time. The model calls nothing of the program's.
import random
import server/scenarios { CommandResult, run_command }
import ./main

// Every address is one of the top 16 of its family, so that prefixes often overlap.
data Spot { is_ipv6: Bool, number: Int }

// A prefix is written as `spot`, which may have stray bits, and holds 2^host_bits addresses.
data Block { spot: Spot, host_bits: Int }

type Kind = route(Int) | customer | gateway
data Line { tower: Int, block: Block, kind: Kind }
data World { towers: Int, links: List<(Int, Int)>, down: (Int, Int)?, lines: List<Line> }

fn random_world(seed: u64) -> World {
  var rng = random.new(seed), links = List<(Int, Int)>(), lines = List<Line>()
  towers = rng.between(1, 5)
  for a in 0..towers {
    for b in 0..a {
      if rng.chance(0.8) { links.push((a, b)) }
    }
  }

  for is_ipv6 in [false, true] {
    block = Block { spot: Spot { is_ipv6, number: rng.below(16) }, host_bits: 0 }
    lines.push(Line { tower: rng.below(towers), block, kind: :gateway })
  }

  for _ in 0..rng.below(16 * towers) {
    spot = Spot { is_ipv6: rng.chance(0.3), number: rng.below(16) }
    block = Block { spot, host_bits: rng.below(5) }
    kind: Kind = if rng.chance(0.15) { :customer } else { :route(rng.below(towers)) }
    lines.push(Line { tower: rng.below(towers), block, kind })
  }

  rng.shuffle(edit lines)
  lines.sort_by(line => line.tower)
  down = if rng.chance(0.5) { rng.choice(links) } else { none }
  World { towers, links, down, lines }
}

fn Spot.text(self) -> Text {
  if @is_ipv6 {
    "ffff:ffff:ffff:ffff:ffff:ffff:ffff:{(0xfff0 + @number).hex(4)}"
  } else {
    "255.255.255.{240 + @number}"
  }
}

fn Block.size(self) -> Int { 1 << @host_bits }
fn Block.first(self) -> Spot { Spot { ..@spot, number: @spot.number / @size() * @size() } }

fn Block.length(self) -> Int {
  (if @spot.is_ipv6 { 128 } else { 32 }) - @host_bits
}

fn Block.written(self) -> Text { "{@spot.text()}/{@length()}" }
fn Block.masked(self) -> Text { "{@first().text()}/{@length()}" }

fn Block.has(self, spot: Spot) -> Bool {
  spot.is_ipv6 == @spot.is_ipv6 and spot.number / @size() == @spot.number / @size()
}

fn World.is_linked(self, a: Int, b: Int) -> Bool { @links.has((a, b)) or @links.has((b, a)) }

// Returns the file, and the flags that it should get.
fn World.file(self) -> (Text, List<Text>) {
  var file = List<Text>(), flags = List<Text>()
  for tower in 0..@towers {
    file.push("tower t{tower}")
    for index, line in @lines {
      if line.tower != tower { continue }
      block = line.block
      file.push(match line.kind {
        :route(via) => "route {block.written()} via t{via}"
        :customer => "customer {block.written()} c{index}"
        :gateway => "gateway {block.spot.text()}"
      })

      at = "line {file.size}:"
      if block.spot != block.first() {
        flags.push("{at} {block.written()} has stray host bits, and is read as {block.masked()}")
      }

      if line.kind is :route(via) and not @is_linked(tower, via) {
        flags.push("{at} t{tower} has no link to t{via}, so this route is never used")
      }
    }
  }

  for (a, b) in @links { file.push("link t{a} t{b}") }
  (file.join("\n"), flags)
}

// Tries the smallest blocks first.
fn World.deciding_line(self, tower: Int, spot: Spot) -> Int? {
  for host_bits in 0..=4 {
    matching = List.filled_by(@lines.size, index => index).filter(index => {
      line = @lines[index]
      line.tower == tower and line.block.host_bits == host_bits and line.block.has(spot)
    })

    for index in matching {
      if @lines[index].kind is not :route(_) { return index }
    }

    for index in matching {
      :route(via) = @lines[index].kind else continue
      if @is_linked(tower, via) and @down != (tower, via) and @down != (via, tower) { return index }
    }
  }

  none
}

// `goal` is the line of the customer or the gateway that the traffic is for.
fn World.walk(self, from: Int, spot: Spot, goal: Int) -> Text {
  var tower = from, seen = Set<Int>(), path = "t{from}"
  while not seen.has(tower) {
    seen.add(tower)
    index = @deciding_line(tower, spot) else return "{path} (no usable route)"
    if index == goal { return "{path} (arrives)" }
    match @lines[index].kind {
      :gateway => return "{path} (taken by the gateway)"
      :customer => return "{path} (taken by c{index}, {@lines[index].block.masked()})"
      :route(via) => tower = via
    }

    path.add(" > t{tower}")
  }

  "{path} (loop)"
}

fn verdict_of(out: Str, back: Str) -> Text {
  if out.ends_with("(loop)") { return "loops" }
  if not out.ends_with("(arrives)") { return "vanishes" }
  if back.ends_with("(arrives)") { "healthy" } else { "no way back" }
}

// Adds one customer's part of the report, and the verdict of each of its ranges.
fn World.report_customer(self, index: Int, edit report: Text, edit verdicts: List<Text>) {
  customer = @lines[index]
  first = customer.block.first()
  goal = @lines.find_where(
    line => line.kind == :gateway and line.block.spot.is_ipv6 == first.is_ipv6
  ) else panic("each family has a gateway")
  gateway = @lines[goal]
  back = @walk(customer.tower, gateway.block.spot, goal)
  spots = List.filled_by(customer.block.size(), i => Spot { ..first, number: first.number + i })
  outs = spots.map(spot => @walk(gateway.tower, spot, index))
  report.add("c{index}: {customer.block.masked()} at t{customer.tower}\n")
  var start = 0
  for i, out in outs {
    if i + 1 < outs.size and outs[i + 1] == out { continue }
    verdict = verdict_of(out, back)
    report.add("  {spots[start].text()} - {spots[i].text()}: {verdict}\n")
    if verdict != "healthy" { report.add("    out:  {out}\n    back: {back}\n") }
    verdicts.push(verdict)
    start = i + 1
  }

  report.add("\n")
}

fn counted(count: Int, noun: Str) -> Text { "{count} {noun}{if count == 1 { "" } else { "s" }}" }

fn World.expected(self) -> CommandResult {
  flags = @file().1
  var report = if flags.is_empty() { "" } else { flags.join("\n") + "\n\n" }
  if @down is some((a, b)) { report.add("The link between t{a} and t{b} is down.\n\n") }
  var verdicts = List<Text>()
  for index, line in @lines {
    if line.kind == :customer { @report_customer(index, edit report, edit verdicts) }
  }

  blocks = @lines.count(line => line.kind == :customer)
  healthy = verdicts.count(verdict => verdict == "healthy")
  report.add("{counted(blocks, "block")} in {counted(verdicts.size, "range")}: {healthy} healthy, ")
  report.add("{verdicts.count(verdict => verdict == "loops")} looping, ")
  report.add("{verdicts.count(verdict => verdict == "vanishes")} vanishing, ")
  report.add("{verdicts.count(verdict => verdict == "no way back")} with no way back. ")
  report.add("{counted(flags.size, "flag")}.\n")
  is_clear = flags.is_empty() and healthy == verdicts.size
  CommandResult { exit_code: if is_clear { 0 } else { 1 }, stdout: report }
}

test "the report matches the model's" (seed: u64) with scenarios {
  world = random_world(seed)
  arguments = if world.down is some((a, b)) { "- --down t{a},t{b}" } else { "-" }
  scenarios.run(main.main, autostart: false, () => {
    expect run_command(arguments, input: world.file().0) == world.expected()
  })
}

test "the random networks have every kind of result" {
  reports = List.filled_by(50, seed => random_world(u64(seed)).expected().stdout)
  for words in [": healthy", ": loops", ": vanishes", ": no way back", "by c", "by the gateway"] {
    expect reports.count(report => report.contains(words)) >= 5
  }
}
