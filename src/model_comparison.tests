// Compares the program's whole output and exit code with the model's, on random networks.
import server/scenarios { CommandResult, run_command }
import ./helpers { with_tool }
import ./model { World }
import ./random_worlds { Region, arguments_of, file_of, random_world, wired_world, without_faults }

fn with_routes(world: World) -> World { World { ..world, shows_routes: true } }

fn with_each_link(world: World) -> World { World { ..world, tries_each_link: true } }

fn run(world: World) -> CommandResult { run_command(arguments_of(world), input: file_of(world)) }

// Runs the worlds that `draw` gives for each region. --routes mustn't change an exit code.
fn compare_with_model(draw: fn(Region) -> List<World>) {
  with_tool(() => {
    for region in Region.all {
      for world in draw(region) {
        outcome = run(world)
        expect outcome == world.expected()
        if world.shows_routes {
          expect outcome.exit_code == run(World { ..world, shows_routes: false }).exit_code
        }
      }
    }
  })
}

test "the report matches the model's" (seed: u64) with scenarios {
  set_time_limit(120s)
  compare_with_model(region => [random_world(seed, region)])
}

test "the report with --each-link matches the model's" (seed: u64) with scenarios {
  set_time_limit(120s)
  compare_with_model(region => {
    [with_each_link(random_world(seed, region)), with_each_link(wired_world(seed, region))]
  })
}

test "the report with --routes matches the model's" (seed: u64) with scenarios {
  set_time_limit(120s)
  compare_with_model(region => [with_routes(random_world(seed, region))])
}

test "the report with --routes and --each-link matches the model's" (seed: u64) with scenarios {
  set_time_limit(120s)
  compare_with_model(region => [with_routes(with_each_link(wired_world(seed, region)))])
}

test "a gateway's last address beats an equal block that's written below it" with scenarios {
  world = random_world(8939218412881783327, :top)
  expect world.expected().stdout.contains("fff0: vanishes\n    out:  t0 (taken by the gateway)")
  with_tool(() => {
    expect run_command("-", input: file_of(world)).stdout
      .contains("fff0: vanishes\n    out:  t0 (taken by the gateway)")
  })
}

// A listed address counts as a route at its gateway's tower, but a real router has no such route.
// So this asks where the tower's written routes alone would send each outside address.
fn sends_outside_traffic_in(world: World) -> Bool {
  routers = World { ..world, lines: world.lines.filter(line => line.kind is :route(_)) }
  for tower in 0..world.towers {
    if world.outside_spots(tower).any(spot => routers.deciding_line(tower, spot) is not none) {
      return true
    }
  }

  false
}

test "a gateway that sends outside traffic back in never exits with 0" (seed: u64) with scenarios {
  set_time_limit(120s)
  with_tool(() => {
    for region in Region.all {
      world = without_faults(wired_world(seed, region))
      if sends_outside_traffic_in(world) { expect run(world).exit_code != 0 }
    }
  })
}

// The rest test that the random networks have enough in them for those comparisons to mean much.

test "the random networks have every kind of result, in every region" {
  region = each(Region.all)
  reports = List.filled_by(50, seed => random_world(u64(seed), region).expected().stdout)
  for words in [": healthy", ": loops", ": vanishes", ": no way back", "by c", "by the gateway"] {
    expect reports.count(report => report.contains(words)) >= 5
  }
}

test "the random networks have towers that reach some of a gateway's addresses, and not others" {
  var outcomes = Set<List<Bool>>()
  for seed in 0..300 {
    world = random_world(u64(seed), Region.all[seed % Region.all.size])
    for tower in 0..world.towers {
      outcomes.add(world.gateway_lines(false).map(goal => {
        world.walk(tower, world.lines[goal].block.spot, goal).ends_with("(arrives)")
      }))
    }
  }

  // That's every mix of replies that arrive and fail, for one, two and three addresses.
  expect outcomes.size == 2 + 4 + 8
}

test "the random networks have default routes, and reach both ends and the middle" {
  worlds = List.filled_by(60, seed => random_world(u64(seed), Region.all[seed % Region.all.size]))
  expect worlds.count(world => file_of(world).contains("/0 via")) >= 10
  expect worlds.count(world => world.only_faults) >= 10

  outcomes = worlds.map(world => world.expected())
  for words in [
    "  0.0.0.0 - ",
    "  :: - ",
    " - 255.255.255.255:",
    " - ffff:ffff:",
    " - 128.",
    " - 8000:",
  ] {
    expect outcomes.count(outcome => outcome.stdout.contains(words)) >= 2
  }

  for code in [u8(0), 1] {
    expect outcomes.any(outcome => {
      outcome.exit_code == code
        and outcome.stdout.contains(": healthy")
        and outcome.stdout.contains(" 0 flags")
    })
  }
}

test "in some networks, a route that leads back is all that's wrong" {
  worlds = List.filled_by(300, seed => {
    without_faults(wired_world(u64(seed), Region.all[seed % Region.all.size]))
  })

  reports = worlds.filter(world => sends_outside_traffic_in(world)).map(world => world.expected())
  all_healthy = " 0 looping, 0 vanishing, 0 with no way back."
  expect reports.count(report => report.stdout.contains(all_healthy)) >= 5
}

test "the wired networks have every kind of harm, and every change of exit code" {
  set_time_limit(120s)
  var added = List<Text>(), codes = Set<(Int, Int)>()
  for seed in 0..600 {
    world = wired_world(u64(seed), Region.all[seed % Region.all.size])
    (first, whole) = (world.expected(), with_each_link(world).expected())
    added.push(whole.stdout[first.stdout.size..])
    if world.links.size >= 3 { codes.add((first.exit_code, whole.exit_code)) }
  }

  for words in [": loops", ": vanishes", ": no way back", "(cut off)", "by c", ") for ", ": 0 b"] {
    expect added.count(text => text.contains(words)) >= 5
  }

  expect codes.size == 4 and codes.has((0, 0)) and codes.has((0, 1))
}

// How many faulty ranges the first report has, and how many the sections of --each-link add.
fn faulty_ranges(world: World) -> (Int, Int) {
  first = world.expected().stdout.count("out:")
  (first, with_each_link(world).expected().stdout.count("out:") - first)
}

test "the networks have ranges that --routes splits, at the start and under a link" {
  set_time_limit(120s)
  counts = List.filled_by(300, seed => {
    world = wired_world(u64(seed), Region.all[seed % Region.all.size])
    (faulty_ranges(world), faulty_ranges(with_routes(world)))
  })

  expect counts.count(((plain, split)) => split.0 > plain.0) >= 5
  expect counts.count(((plain, split)) => split.1 > plain.1) >= 5
}
