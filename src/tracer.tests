import ./parser

// A triangle, with a fourth tower that has no link.
const triangle = """
  link a b
  link b c
  link c a
  tower a
    gateway 192.0.2.1
    route 10.0.0.0/16 via b
    route 10.0.0.0/16 via c
    route 10.0.0.0/24 via island
    route ::/0 via b
  tower b
    route 10.0.0.0/22 via c
  tower c
    customer 10.0.0.0/24 Ann
    route 0.0.0.0/0 via b
  tower island
  """

fn traced(text: Str, down: [Link] = [], notes_routes: Bool = false) -> Traced {
  address = addresses.parse_address(text) else panic("it's valid")
  Tracer.new(parser.parse(triangle).network, down, notes_routes)
    .trace(0, address.family, address.position)
}

test "traffic is delivered, loops or runs out of routes" {
  expect traced("10.0.0.7").trail == Trail { towers: [0, 1, 2], ending: :delivered(:customer(0)) }
  expect traced("192.0.2.1").trail == Trail { towers: [0], ending: :delivered(:gateway) }
  expect traced("10.0.1.7").trail == Trail { towers: [0, 1, 2], ending: :loops_to(1) }
  expect traced("10.0.4.7").trail == Trail { towers: [0, 1], ending: :no_route }
}

test "a trail holds until any tower on it may decide otherwise" {
  expect addresses.format_address(:ipv4, traced("10.0.0.7").last) == "10.0.0.255"
  expect addresses.format_address(:ipv4, traced("10.0.1.7").last) == "10.0.3.255"
}

test "a route never matches the other family" {
  expect traced("11.0.0.0").trail == Trail { towers: [0], ending: :no_route }
  expect traced("::10.0.0.7").trail == Trail { towers: [0, 1], ending: :no_route }
}

test "a backup route takes over when a link is down, whichever end is named first" {
  down = each(Link { one_end: 0, other_end: 1 }, Link { one_end: 1, other_end: 0 })
  expect traced("10.0.0.7", [down]).trail
    == Trail { towers: [0, 2], ending: :delivered(:customer(0)) }
}

test "a tower doesn't know that a link further on is down" {
  down = Link { one_end: 1, other_end: 2 }
  expect traced("10.0.0.7", [down]).trail == Trail { towers: [0, 1], ending: :no_route }
}

test "a route and its backup can both be down" {
  down = [Link { one_end: 0, other_end: 1 }, Link { one_end: 2, other_end: 0 }]
  expect traced("10.0.0.7", down).trail == Trail { towers: [0], ending: :no_route }
}

test "a route is noted for each tower that passes the traffic on, and only on request" {
  // Tower a's route 0 is its gateway, and tower c's is Ann.
  expect traced("10.0.0.7", notes_routes: true).routes == [1, 0]
  expect traced("10.0.1.7", notes_routes: true).routes == [1, 0, 1]
  expect traced("10.0.4.7", notes_routes: true).routes == [1]
  expect traced("192.0.2.1", notes_routes: true).routes.is_empty()
  expect traced("10.0.0.7").routes.is_empty()
}

test "with a link down, the route that's noted is the backup" {
  expect traced("10.0.0.7", [Link { one_end: 0, other_end: 1 }], notes_routes: true).routes == [2]
}

test "a tracer whose links go down and come back traces like a new one" (masks: List<u8>) {
  triangle_network = parser.parse(triangle).network
  address = addresses.parse_address("10.0.0.7") else panic("it's valid")
  var tracer = Tracer.new(triangle_network, [])
  for mask in masks {
    down = triangle_network.links.filter(link => ((mask >> link.one_end) & 1) == 1)
    tracer.set_down(down)
    fresh = Tracer.new(triangle_network, down)
    for from in 0..triangle_network.towers.size {
      expect tracer.trace(from, :ipv4, address.position)
        == fresh.trace(from, :ipv4, address.position)
    }
  }
}
