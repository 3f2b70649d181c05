import ./fixtures { hour, hours, of_length, sample_route }

test "the next stop is the first bay that's long enough" {
  road = sample_route()
  expect road.next_stop(0, of_length(70)) == road.find_place("layby")
  expect road.next_stop(0, of_length(70.001)) == road.find_place("yard")
  expect road.next_stop(2, of_length(70)) == road.find_place("yard")
  expect road.next_stop(0, of_length(101)) is none
  expect road.next_stop(4, of_length(70)) is none
}

test "each leg of a drive begins as the one before it ends" {
  expect sample_route().drive(1, 3, hour(5))
    == [Passage { leg: 1, period: hours(5, 7) }, Passage { leg: 2, period: hours(7, 9) }]
}

test "a route has a place at each end of each leg, and no name twice" {
  (x, y, z) = (Place { name: "x" }, Place { name: "y" }, Place { name: "z" })
  leg = Leg { name: "a", drive: 1h }
  expect Route([x], []) fails :no_legs
  expect Route([x], [leg]) fails :wrong_place_count
  expect Route([x, x], [leg]) fails :repeated_place("x")
  expect Route([x, y, z], [leg, leg]) fails :repeated_leg("a")
}
