test "a rectangle holds disks, and a cuboid holds balls" {
  flat = Container.rectangle(2.0, 3.0, :solid)
  expect flat.dimensions() == 2 and flat.volume() == 6.0
  expect narrowest_width(flat) == 2.0 and longest_side(flat) == 3.0
  expect grain_volume(flat, 2.0).is_near(12.566, 0.001) and edge_of(flat, 64.0) == 8.0

  deep = Container.cuboid(2.0, 3.0, 0.5, :solid)
  expect deep.dimensions() == 3 and deep.volume() == 3.0
  expect narrowest_width(deep) == 0.5 and longest_side(deep) == 3.0
  expect grain_volume(deep, 2.0).is_near(33.510, 0.001) and edge_of(deep, 64.0) == 4.0
}

test "only wraparound walls bring a point back" {
  box = Container {
    ..Container.cuboid(2.0, 3.0, 4.0, :wraparound),
    y: Side { length: 3.0, walls: :solid },
  }

  expect wrapped(box, vec3(-0.5, 3.5, 9.0)) == vec3(1.5, 3.5, 1.0)
}

test "a round container's volume leaves out its core, and its ring can be its narrowest width" {
  dish = Container.dish(10.0)
  expect dish.dimensions() == 2 and dish.volume().is_near(78.540, 0.001)
  expect narrowest_width(dish) == 10.0 and longest_side(dish) == 10.0

  well = Container.cylinder(10.0, 30.0, :solid, core: 6.0)
  expect well.dimensions() == 3 and well.volume().is_near(1_507.964, 0.001)
  expect narrowest_width(well) == 2.0 and longest_side(well) == 30.0

  washer = Container.cylinder(10.0, 1.0, :wraparound, core: 6.0)
  expect narrowest_width(washer) == 1.0 and longest_side(washer) == 10.0
}

test "a round container's only flat walls are its solid ends" {
  expect Container.dish(10.0).solid_walls() == [:outer]
  expect Container.cylinder(10.0, 8.0, :wraparound, core: 2.0).solid_walls() == [:outer, :core]

  well = Container.cylinder(10.0, 8.0, :solid, core: 2.0)
  walls = well.solid_walls()
  expect walls == [:outer, :core, :flat(2, :low), :flat(2, :high)]

  point = vec3(5.0, 1.0, 2.0)
  expect walls.map(wall => well.distance_to(wall, point)) == [1.0, 3.0, 2.0, 6.0]
  expect walls.map(wall => well.direction_to(wall, point))
    == [vec3(0.0, -1.0, 0.0), vec3(0.0, 1.0, 0.0), vec3(0.0, 0.0, -1.0), vec3(0.0, 0.0, 1.0)]
  expect well.direction_to(:outer, vec3(5.0, 5.0, 2.0)) == vec3(1.0, 0.0, 0.0)
}
