import ./building

test "the compass runs clockwise from the top of the map" {
  (turns, name) =
    each((0, "n"), (1, "ne"), (2, "e"), (3, "se"), (4, "s"), (5, "sw"), (6, "w"), (7, "nw"))
  direction = Direction.from_name(name) else panic("that's a compass point")
  angle = F64(45 * turns).to_radians()
  expect sea.distance(Aim.compass(direction).heading(Ice(), 1), vec2(angle.sin(), -angle.cos()))
    < 1e-9
}

test "a nudge to two plates aims between them" {
  ice = building.plates_at([(10, 15), (7, 5), (13, 5)])
  expect Aim.between(2, 3).heading(ice, 1) == vec2(0.0, -1.0)
}
