import ./helpers { ann, hub_and_spoke, listed }

fn verdicts(hub: Str, spoke: Str, notes_routes: Bool = false) -> List<Text> {
  parsed = hub_and_spoke(hub, spoke)
  listed(parsed, audit(parsed, [], notes_routes))
}

test "routes that lead the same way make one range" {
  expect verdicts("route 10.0.0.0/25 via spoke;route 10.0.0.128/25 via spoke", ann)
    == ["Ann 10.0.0.0-10.0.0.255 healthy"]
}

test "noted routes split a faulty range where they differ, and never a healthy one" {
  hub = "route 10.0.0.0/8 via spoke;route 10.0.0.64/26 via spoke"
  expect verdicts(hub, ann, notes_routes: true) == ["Ann 10.0.0.0-10.0.0.255 healthy"]
  expect verdicts(hub, "customer 10.0.0.0/24 Ann") == ["Ann 10.0.0.0-10.0.0.255 no_way_back"]
  expect verdicts(hub, "customer 10.0.0.0/24 Ann", notes_routes: true) == [
    "Ann 10.0.0.0-10.0.0.63 no_way_back",
    "Ann 10.0.0.64-10.0.0.127 no_way_back",
    "Ann 10.0.0.128-10.0.0.255 no_way_back",
  ]
}

test "a route that isn't chosen splits no range" {
  hub = "route 10.0.0.0/8 via spoke;route 10.0.0.64/26 via hub"
  expect verdicts(hub, "customer 10.0.0.0/24 Ann", notes_routes: true)
    == ["Ann 10.0.0.0-10.0.0.255 no_way_back"]
}

test "a block is cut exactly where its behavior changes" {
  expect verdicts("route 10.0.0.0/25 via spoke", "{ann};route 10.0.0.7/32 via hub") == [
    "Ann 10.0.0.0-10.0.0.6 healthy",
    "Ann 10.0.0.7-10.0.0.7 loops",
    "Ann 10.0.0.8-10.0.0.127 healthy",
    "Ann 10.0.0.128-10.0.0.255 vanishes",
  ]
}

test "a range that arrives isn't healthy if its replies vanish, loop or go to someone else" {
  hub = "route 10.0.0.0/25 via spoke"
  expected: List<Text> = [
    "Ann 10.0.0.0-10.0.0.127 no_way_back",
    "Ann 10.0.0.128-10.0.0.255 vanishes",
  ]
  spoke = each(
    "customer 10.0.0.0/24 Ann",
    "{ann};route 192.0.2.0/24 via far;tower far;link far spoke;route 0.0.0.0/0 via spoke",
    "{ann};customer 192.0.2.0/24 Bo",
  )
  expect verdicts(hub, spoke)[..2] == expected
}

test "traffic that's handed to another customer has vanished" {
  expect verdicts("route 10.0.0.0/8 via spoke", "{ann};customer 10.0.0.0/25 Bo") == [
    "Ann 10.0.0.0-10.0.0.127 vanishes",
    "Ann 10.0.0.128-10.0.0.255 healthy",
    "Bo 10.0.0.0-10.0.0.127 healthy",
  ]
}

test "a block can be the whole IPv6 space" {
  expect verdicts("customer ::/0 Cy", "") == [
    "Cy ::-2001:db8:: healthy",
    "Cy 2001:db8::1-2001:db8::1 vanishes",
    "Cy 2001:db8::2-ffff:ffff:ffff:ffff:ffff:ffff:ffff:ffff healthy",
  ]
}
