test "a rectangle holds disks, and a cuboid holds balls" {
  flat = Container.rectangle(2.0, 3.0, :solid)
  expect flat.dimensions() == 2 and flat.volume() == 6.0
  expect shortest_side(flat) == 2.0 and longest_side(flat) == 3.0
  expect grain_volume(flat, 2.0).is_near(12.566, 0.001) and edge_of(flat, 64.0) == 8.0

  deep = Container.cuboid(2.0, 3.0, 0.5, :solid)
  expect deep.dimensions() == 3 and deep.volume() == 3.0
  expect shortest_side(deep) == 0.5 and longest_side(deep) == 3.0
  expect grain_volume(deep, 2.0).is_near(33.510, 0.001) and edge_of(deep, 64.0) == 4.0
}

test "only wraparound walls bring a point back" {
  box = Container {
    ..Container.cuboid(2.0, 3.0, 4.0, :wraparound),
    y: Side { length: 3.0, walls: :solid },
  }

  expect wrapped(box, vec3(-0.5, 3.5, 9.0)) == vec3(1.5, 3.5, 1.0)
}
