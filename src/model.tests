// A slow, plain model of the whole program, which model_comparison.tests holds the program to. It
// spells an address as a text of 0s and 1s, and a prefix as the start of one, so it shares no
// arithmetic with the program. It calls nothing of the program's.
import addr
import server/scenarios { CommandResult }

// Addresses and prefixes.

pub data Spot { is_ipv6: Bool, bits: Text }

pub fn Spot.text(self) -> Text {
  bytes = List.filled_by(@bits.size / 8, i => {
    u8(@bits[8 * i..8 * i + 8].parse_digits(2) else panic("they're bits"))
  })

  "{addr.from_bytes(bytes) else panic("there are 4 or 16")}"
}

// A prefix is written as `spot`, which may have stray bits after the first `length`.
pub data Block { spot: Spot, length: Int }

fn Block.stem(self) -> Str { @spot.bits[..@length] }

fn Block.filled(self, bit: u8) -> Spot {
  Spot { ..@spot, bits: @stem().pad_end(@spot.bits.size, bit) }
}

pub fn Block.first(self) -> Spot { @filled('0') }

fn Block.last(self) -> Spot { @filled('1') }

pub fn Block.written(self) -> Text { "{@spot.text()}/{@length}" }

fn Block.masked(self) -> Text { "{@first().text()}/{@length}" }

fn Block.has(self, spot: Spot) -> Bool {
  spot.is_ipv6 == @spot.is_ipv6 and spot.bits.starts_with(@stem())
}

// A network, and the options that it's run with.

// A gateway has a Line for each of its addresses, though the file lists them together.
pub type Kind = route(Int) | customer | gateway

pub data Line { tower: Int, block: Block, kind: Kind }

pub data World {
  towers: Int,
  links: List<(Int, Int)>,
  down: (Int, Int)?,
  lines: List<Line>,
  only_faults: Bool,
  shows_routes: Bool = false,
  tries_each_link: Bool = false,
  lost: (Int, Int)? = none,  // The link that --each-link is trying.
}

pub fn World.is_linked(self, a: Int, b: Int) -> Bool { @links.has((a, b)) or @links.has((b, a)) }

fn is_between(link: (Int, Int)?, a: Int, b: Int) -> Bool { link == (a, b) or link == (b, a) }

fn World.works(self, a: Int, b: Int) -> Bool {
  @is_linked(a, b) and not is_between(@down, a, b) and not is_between(@lost, a, b)
}

// The fewest working links between this tower and each one that a chain of them reaches.
pub fn World.distances(self, from: Int) -> Map<Int, Int> {
  var distances = Map.of_pairs([(from, 0)])
  for distance in 0..@towers {
    for a in 0..@towers {
      for b in 0..@towers {
        if distances.get(a) == distance and @works(a, b) and not distances.has(b) {
          distances[b] = distance + 1
        }
      }
    }
  }

  distances
}

// The lines that stand for one family's gateway.
pub fn World.gateway_lines(self, is_ipv6: Bool) -> List<Int> {
  List
    .filled_by(@lines.size, index => index)
    .filter(index => @lines[index].kind == :gateway and @lines[index].block.spot.is_ipv6 == is_ipv6)
}

// What the gateways at this tower list after their own addresses.
pub fn World.outside_spots(self, tower: Int) -> List<Spot> {
  (@gateway_lines(false)[1..] + @gateway_lines(true)[1..])
    .filter(index => @lines[index].tower == tower)
    .map(index => @lines[index].block.spot)
}

// All of a gateway's addresses are written where its first one is.
pub fn World.written_at(self, index: Int) -> Int {
  if @lines[index].kind != :gateway { return index }
  @gateway_lines(@lines[index].block.spot.is_ipv6)[0]
}

// Where traffic goes.

// Tries the longest prefixes first.
pub fn World.deciding_line(self, tower: Int, spot: Spot) -> Int? {
  matching = List
    .filled_by(@lines.size, index => index)
    .filter(index => @lines[index].tower == tower and @lines[index].block.has(spot))
    .sorted_by(
      index => (-@lines[index].block.length, @lines[index].kind is :route(_), @written_at(index))
    )
  for index in matching {
    :route(via) = @lines[index].kind else return index
    if @works(tower, via) { return index }
  }

  none
}

// `goal` is the line of the customer or the gateway that the traffic is for.
pub fn World.walk(self, from: Int, spot: Spot, goal: Int) -> Text {
  var tower = from, seen = Set<Int>(), path = "t{from}"
  while not seen.has(tower) {
    seen.add(tower)
    index = @deciding_line(tower, spot) else return "{path} (no usable route)"
    if index == goal { return "{path} (arrives)" }
    match @lines[index].kind {
      :gateway => return "{path} (taken by the gateway)"
      :customer => return "{path} (taken by c{index}, {@lines[index].block.masked()})"
      :route(via) => tower = via
    }

    if @shows_routes { path.add(" [{@lines[index].block.masked()}]") }
    path.add(" > t{tower}")
  }

  "{path} (loop)"
}

fn verdict_of(out: Str, backs: [Text]) -> Text {
  if out.ends_with("(loop)") { return "loops" }
  if not out.ends_with("(arrives)") { return "vanishes" }
  if backs.all(back => back.ends_with("(arrives)")) { "healthy" } else { "no way back" }
}

fn without_brackets(path: Str) -> Text {
  path.words().filter(word => not word.starts_with("[")).join(" ")
}

// Halves a block until no line names a smaller one inside it, so that one address can stand for
// each piece. A block of up to 16 addresses is cut into single ones anyway.
fn World.pieces(self, block: Block) -> List<Block> {
  host_bits = block.spot.bits.size - block.length
  has_smaller = @lines.any(line => line.block.length > block.length and block.has(line.block.spot))
  if host_bits == 0 or (host_bits > 4 and not has_smaller) { return [block] }
  length = block.length + 1
  @pieces(Block { spot: block.first(), length }) + @pieces(Block { spot: block.last(), length })
}

pub data Fate { piece: Block, verdict: Text, out: Text, back: Text }

// What happens to each piece of one customer's block.
pub fn World.fates(self, index: Int) -> List<Fate> {
  customer = @lines[index]
  first = customer.block.first()
  goals = @gateway_lines(first.is_ipv6)
  backs = goals.map(goal => @walk(customer.tower, @lines[goal].block.spot, goal))
  chosen = backs.find_where(path => not path.ends_with("(arrives)")) else 0
  gateway = @lines[goals[chosen]]
  back = backs[chosen] + if goals.size > 1 { " for {gateway.block.spot.text()}" } else { "" }
  @pieces(customer.block).map(piece => {
    out = @walk(gateway.tower, piece.first(), index)
    verdict = verdict_of(out, backs)

    // Pieces are joined where `out` is the same, and a healthy one shows no brackets to differ in.
    Fate {
      piece,
      verdict,
      out: if verdict == "healthy" { without_brackets(out) } else { out },
      back,
    }
  })
}

// The flags.

// Each tower's lines are written below its tower line, and the links come last.
fn World.line_number(self, index: Int) -> Int {
  tower = @lines[index].tower
  written = List.filled_by(@lines.size, other => other).filter(other => @written_at(other) == other)
  tower + 1 + written.count(other => (@lines[other].tower, other) <= (tower, index))
}

fn World.slips(self, line: Line) -> List<Text> {
  var slips = List<Text>()
  block = line.block
  if block.spot != block.first() {
    slips.push("{block.written()} has stray host bits, and is read as {block.masked()}")
  }

  :route(via) = line.kind else return slips
  if not @is_linked(line.tower, via) {
    slips.push("t{line.tower} has no link to t{via}, so this route is never used")
  }

  if @outside_spots(line.tower).first_where(spot => block.has(spot)) is some(spot) {
    slip = "leads back into the network, but holds the outside address {spot.text()}"
    slips.push("{block.masked()} {slip}")
  }

  slips
}

fn World.flags(self) -> List<Text> {
  var flags = List<Text>()
  for index, line in @lines {
    for slip in @slips(line) { flags.push("line {@line_number(index)}: {slip}") }
  }

  flags
}

// The first report.

fn range_text(first: Fate, last: Fate) -> Text {
  title = "  {first.piece.first().text()} - {last.piece.last().text()}: {last.verdict}\n"
  if last.verdict == "healthy" { return title }
  "{title}    out:  {last.out}\n    back: {last.back}\n"
}

fn World.heading(self, index: Int) -> Text {
  "c{index}: {@lines[index].block.masked()} at t{@lines[index].tower}"
}

// Adds one customer's part of the report, and the verdict of each of its ranges.
fn World.report_customer(self, index: Int, edit report: Text, edit verdicts: List<Text>) {
  fates = @fates(index)
  var shown = "", start = 0
  for i, fate in fates {
    if i + 1 < fates.size and fates[i + 1].out == fate.out { continue }
    if fate.verdict != "healthy" or not @only_faults { shown.add(range_text(fates[start], fate)) }
    verdicts.push(fate.verdict)
    start = i + 1
  }

  if shown.is_empty() { return }
  report.add("{@heading(index)}\n{shown}\n")
}

fn counted(count: Int, noun: Str) -> Text { "{count} {noun}{if count == 1 { "" } else { "s" }}" }

fn World.first_report(self) -> CommandResult {
  blocks = @lines.count(line => line.kind == :customer)
  if blocks == 0 {
    return CommandResult { exit_code: 2, stderr: "towertrace: the file has no customers\n" }
  }

  flags = @flags()
  var report = if flags.is_empty() { "" } else { flags.join("\n") + "\n\n" }
  if @down is some((a, b)) { report.add("The link between t{a} and t{b} is down.\n\n") }
  var verdicts = List<Text>()
  for index, line in @lines {
    if line.kind == :customer { @report_customer(index, edit report, edit verdicts) }
  }

  healthy = verdicts.count(verdict => verdict == "healthy")
  report.add("{counted(blocks, "block")} in {counted(verdicts.size, "range")}: {healthy} healthy, ")
  report.add("{verdicts.count(verdict => verdict == "loops")} looping, ")
  report.add("{verdicts.count(verdict => verdict == "vanishes")} vanishing, ")
  report.add("{verdicts.count(verdict => verdict == "no way back")} with no way back. ")
  report.add("{counted(flags.size, "flag")}.\n")
  is_clear = flags.is_empty() and healthy == verdicts.size
  CommandResult { exit_code: if is_clear { 0 } else { 1 }, stdout: report }
}

// What --each-link adds.

// The ranges of a block whose pieces had these fates at the start, and have these with a link lost.
fn hurt_ranges(before: [Fate], after: [Fate]) -> Text {
  is_hurt = List.filled_by(
    after.size,
    i => before[i].verdict == "healthy" and after[i].verdict != "healthy",
  )
  var shown = "", start = 0
  for i, fate in after {
    if is_hurt[i] and is_hurt.get(i + 1) == true and after[i + 1].out == fate.out { continue }
    if is_hurt[i] { shown.add(range_text(after[start], fate)) }
    start = i + 1
  }

  shown
}

data Loss { name: Text, hurt: List<Int> = [], cut_off: Int = 0, blocks: Text = "" }

// `before` has the fates of each customer's line. Every block is traced again in full.
fn World.loss_of(self, link: (Int, Int), before: Map<Int, List<Fate>>) -> Loss {
  without = World { ..self, lost: link }
  var loss = Loss { name: "t{link.0},t{link.1}" }
  for index, fates in before {
    shown = hurt_ranges(fates, without.fates(index))
    if shown.is_empty() { continue }
    loss.hurt.push(index)
    gateway = @lines[@gateway_lines(@lines[index].block.spot.is_ipv6)[0]]
    if without.distances(gateway.tower).has(@lines[index].tower) {
      loss.blocks.add("{@heading(index)}\n{shown}\n")
    } else {
      loss.cut_off += 1
      loss.blocks.add("{@heading(index)} (cut off)\n\n")
    }
  }

  loss
}

// All that the program should print, and its exit code.
pub fn World.expected(self) -> CommandResult {
  first = @first_report()
  if first.exit_code == 2 or not @tries_each_link { return first }
  var before = Map<Int, List<Fate>>(), losses = List<Loss>()
  for index, line in @lines {
    if line.kind == :customer { before[index] = @fates(index) }
  }

  for index, (a, b) in @links {
    if is_between(@down, a, b) or @links[..index].any(link => is_between(link, a, b)) { continue }
    loss = @loss_of((a, b), before)
    losses.insert(losses.count(earlier => earlier.hurt.size >= loss.hurt.size), loss)
  }

  harmful = losses.filter(loss => loss.hurt.size > 0)
  var report = first.stdout + "\n"
  for loss in harmful { report.add("Without {loss.name}:\n\n{loss.blocks}") }
  for loss in if @only_faults { harmful } else { losses } {
    report.add("{loss.name}: {counted(loss.hurt.size, "block")} hurt, {loss.cut_off} cut off\n")
  }

  at_risk = before.count((index, _) => losses.any(loss => loss.hurt.has(index)))
  report.add("{counted(losses.size, "link")} tried, {harmful.size} harmful. ")
  report.add("{counted(at_risk, "block")} at risk.\n")
  CommandResult { exit_code: if harmful.is_empty() { first.exit_code } else { 1 }, stdout: report }
}
