import ./network { Target }

fn route(text: Str, target: Target = :neighbor(1)) -> Route {
  Route { prefix: addresses.parse_prefix(text)?.prefix else panic("it's valid"), target }
}

// Looks up an address, and describes the winner and how far it holds.
fn found(routes: [Route], usable: [Bool], text: Str) -> Text {
  address = addresses.parse_address(text) else panic("it's valid")
  answer = PrefixTable.new(routes, usable).find(address.position)
  winner = answer.winner else return "no route"
  "{winner} until {addresses.format_address(address.family, answer.last)}"
}

test "the longest usable prefix wins, wherever it's written" {
  routes = [route("10.0.0.0/16"), route("10.0.1.128/25"), route("10.0.1.0/24")]
  expect found(routes, [true; 3], "9.255.255.255") == "no route"
  expect found(routes, [true; 3], "10.0.0.0") == "0 until 10.0.0.255"
  expect found(routes, [true; 3], "10.0.1.127") == "2 until 10.0.1.127"
  expect found(routes, [true; 3], "10.0.1.128") == "1 until 10.0.1.255"
  expect found(routes, [true; 3], "10.0.2.0") == "0 until 10.0.255.255"
  expect found(routes, [true; 3], "10.1.0.0") == "no route"
  expect found(routes, [true, false, true], "10.0.1.128") == "2 until 10.0.1.255"
  expect found([], [], "10.0.0.0") == "no route"
}

test "a tie goes to a local route, and then to the one written first" {
  routes = [route("10.0.0.0/24"), route("10.0.0.0/24"), route("10.0.0.0/24", :local(:customer(0)))]
  expect found(routes, [true, true, true], "10.0.0.9") == "2 until 10.0.0.255"
  expect found(routes, [true, true, false], "10.0.0.9") == "0 until 10.0.0.255"
  expect found(routes, [false, true, false], "10.0.0.9") == "1 until 10.0.0.255"
}

test "both ends of the IPv6 space can be looked up" {
  top = "ffff:ffff:ffff:ffff:ffff:ffff:ffff:ffff"
  routes = [route("::/0"), route("::/128"), route("{top}/128")]
  expect found(routes, [true; 3], "::") == "1 until ::"
  expect found(routes, [true; 3], "::1") == "0 until ffff:ffff:ffff:ffff:ffff:ffff:ffff:fffe"
  expect found(routes, [true; 3], top) == "2 until {top}"
}
