fn high_street() -> Road { Road([Point(-80, 0), Point(80, 0)]) }

fn count_near(outing: Outing, size: Int, time: F64, landmark: Point) -> Int {
  places = List.filled_by(size, member => outing.place(member, size, time))
  places.count(place => place.distance_to(landmark) < 16.0)
}

test "a conga's tail starts at one end of its road, and its head gets to the other at the bell" {
  conga = Outing.conga(high_street())
  expect conga.place(5, 6, 0.0).x.is_near(-80.0, 0.001)
  expect conga.place(0, 6, 1.0).x.is_near(80.0, 0.001)
}

test "people follow a band two abreast" {
  band = Outing.band(high_street())
  expect band_distance(high_street(), 4, 1.0).is_near(160.0, 0.001)
  expect band.place(0, 4, 1.0).distance_to(Point(69, -3.1)) < 0.001
  expect band.place(3, 4, 1.0).distance_to(Point(62.8, 3.1)) < 0.001
}

test "two thirds of a cake queue are on the lawn by the bell" {
  cakes = Outing.cakes(Point(0, 0), Point(-1, 0), Point(60, 0))
  expect count_near(cakes, 9, 0.0, Point(60, 0)) == 0
  expect count_near(cakes, 9, 1.0, Point(60, 0)) == 6
}

test "people go home for coats in the middle of the day, and are all there by the bell" {
  coats = Outing.coats(Point(-50, 0), Point(50, 0))
  expect count_near(coats, 8, 0.3, Point(-50, 0)) == 8
  expect count_near(coats, 8, 1.0, Point(50, 0)) == 8
}

test "a carousel's rider ends up opposite where they got on" {
  carousel = Outing.carousel(Point(10, 0), 20.0)
  expect carousel.place(0, 8, 0.0).distance_to(Point(30, 0)) < 0.001
  expect carousel.place(0, 8, 1.0).distance_to(Point(-10, 0)) < 0.001
}
