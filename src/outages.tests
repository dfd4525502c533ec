import ./helpers { ann, hub_and_spoke, listed, parse_compact }

// A line for each link tried, with the customers that it hurts.
fn outcomes(text: Str, down: [Link] = []) -> List<Text> {
  parsed = parse_compact(text).network
  try_each_link(parsed, down, audit.audit(parsed, down)).map(trial => {
    (a, b) = (parsed.towers[trial.link.one_end].name, parsed.towers[trial.link.other_end].name)
    var line = "{a},{b}:"
    for hurt in trial.hurt {
      line.add(" {parsed.customers[hurt.customer].name}")
      if hurt.harm is :cut_off { line.add(" (cut off)") }
    }

    line
  })
}

// Neither Ann nor Ben has a backup route.
const towers = """
  tower hub;gateway 192.0.2.1;route 10.0.0.0/8 via mast
  tower mast;customer 10.0.0.0/24 Ann;route 10.0.1.0/24 via spur;route 0.0.0.0/0 via hub
  tower spur;customer 10.0.1.0/24 Ben;route 0.0.0.0/0 via mast
  tower ridge
  """

const ring = "link ridge hub;link spur ridge;link mast spur;link hub mast;{towers}"

test "links are ranked by blocks hurt, and ties stay in the order written" {
  expect outcomes(ring) == ["hub,mast: Ann Ben", "mast,spur: Ben", "ridge,hub:", "spur,ridge:"]
}

test "a link that's written twice is tried once, and goes down both ways" {
  expect outcomes("link mast hub;link mast spur;link hub mast;link mast spur;{towers}")
    == ["mast,hub: Ann (cut off) Ben (cut off)", "mast,spur: Ben (cut off)"]
}

test "a link that's down isn't tried, and joins no towers" {
  down = each(Link { one_end: 0, other_end: 3 }, Link { one_end: 3, other_end: 0 })
  expect outcomes(ring, [down])
    == ["hub,mast: Ann (cut off) Ben (cut off)", "mast,spur: Ben (cut off)", "spur,ridge:"]
}

test "a block with no healthy address isn't hurt, even if it loses its last link" {
  expect outcomes("link hub mast;link mast spur;{towers.replace("/8", "/24")}")
    == ["hub,mast: Ann (cut off)", "mast,spur:"]
}

test "a link that only the reply to an outside address crosses is harmful" {
  hub = "tower hub;gateway 192.0.2.1 203.0.113.9;route 10.0.0.0/24 via mast"
  mast = "tower mast;customer 10.0.0.0/24 Ann;route 192.0.2.1/32 via hub;route 0.0.0.0/0 via ridge"
  ridge = "tower ridge;route 0.0.0.0/0 via hub"
  expect outcomes("link hub mast;link mast ridge;link ridge hub;{hub};{mast};{ridge}")
    == ["hub,mast: Ann", "mast,ridge: Ann", "ridge,hub: Ann"]
}

// What goes wrong for Ann, at the spoke, when its link to the hub is lost. There's also a way
// round.
fn lost_with_link(hub: Str, ridge: Str) -> List<Text> {
  way_round = "route 0.0.0.0/0 via ridge;tower ridge;link hub ridge;link ridge spoke"
  parsed = hub_and_spoke(hub, "{ann};{way_round};route 192.0.2.1/32 via hub;{ridge}")
  tracer = Tracer.new(parsed, [Link { one_end: 0, other_end: 1 }])
  listed(parsed, [new_faults(tracer, 0, audit.audit(parsed, [])[0])])
}

test "addresses that a backup saves aren't new faults" {
  hub = "route 10.0.0.0/24 via spoke;route 10.0.0.0/24 via ridge"
  expect lost_with_link(hub, "route 10.0.0.0/24 via spoke").is_empty()
  expect lost_with_link(hub, "route 10.0.0.64/26 via spoke")
    == ["Ann 10.0.0.0-10.0.0.63 vanishes", "Ann 10.0.0.128-10.0.0.255 vanishes"]
}

test "an address that was already faulty parts two new faults that take the same path" {
  expect lost_with_link("route 10.0.0.0/26 via spoke;route 10.0.0.128/25 via spoke", "")
    == ["Ann 10.0.0.0-10.0.0.63 vanishes", "Ann 10.0.0.128-10.0.0.255 vanishes"]
}

test "adjacent new faults that take the same path are one range, whatever their paths were" {
  split = "route 10.0.0.0/25 via far;route 10.0.0.128/25 via ridge"
  ridge = "tower ridge;link ridge spoke;link ridge far;route 10.0.0.0/24 via far"
  far = "tower far;link far spoke;customer 10.0.0.0/24 Ann;route 0.0.0.0/0 via spoke"
  parsed =
    hub_and_spoke("route 10.0.0.0/24 via spoke", "{split};route 192.0.2.1/32 via hub;{ridge};{far}")
  start = audit.audit(parsed, [])
  expect listed(parsed, start)
    == ["Ann 10.0.0.0-10.0.0.127 healthy", "Ann 10.0.0.128-10.0.0.255 healthy"]

  tracer = Tracer.new(parsed, [Link { one_end: 0, other_end: 1 }])
  expect listed(parsed, [new_faults(tracer, 0, start[0])]) == ["Ann 10.0.0.0-10.0.0.255 vanishes"]
}
