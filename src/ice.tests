import vectors { vec2 }
import ./building

test "a plate is made of slush, and melts back into it" {
  var ice = Ice {}
  expect ice.start("ann", vec2(5.0, 5.0)) == 1
  expect ice.start("ann", vec2(9.0, 5.0)) == 2
  expect ice.slush == 26_600

  ice.melt(1)
  expect ice.slush == 27_300
  expect ice.start("bo", vec2(20.0, 5.0)) == 1
}

test "a plate starts only in open water" {
  var ice = Ice {}
  _ = ice.start("ann", vec2(5.0, 5.0))
  expect ice.start("ann", vec2(8.0, 5.0)) fails :too_near_plate(1)
  expect ice.start("ann", vec2(each(1.0, 35.0), 15.0)) fails :too_near_shore
  expect ice.start("ann", vec2(15.0, each(1.0, 21.0))) fails :too_near_shore
}

test "the slush makes forty fresh plates" {
  var ice = building.forty_plates()
  expect ice.plates.size == 40 and ice.slush == 0
  expect ice.start("ann", building.empty_corner) fails :no_slush
}

test "a plate's room shrinks once half its edge is gone, and its rim floats more" {
  (chipped, room, flotation) = each((0, 6, 70), (90, 6, 110), (100, 5, 115), (200, 5, 160))
  var ice = Ice {}
  _ = ice.chip(ice.start("ann", vec2(5.0, 5.0)), chipped)
  expect (ice.plates[1].room(), ice.plates[1].flotation()) == (room, flotation)
}
