import vectors { vec3 }

fn disk(x: F64, y: F64, radius: F64) -> Sphere { Sphere { center: vec3(x, y, 0.0), radius } }

test "a contact across a wrapped edge points through that edge" {
  box = Container.rectangle(8.0, 8.0, :wraparound)
  disks = [disk(0.5, 4.0, 0.5), disk(6.5, 4.0, 1.25)]
  expect between_grains(box, disks, 0.1).is_empty()
  expect between_grains(box, disks, 0.2)
    == [Contact { first: 0, second: 1, direction: vec3(-1.0, 0.0, 0.0), gap: 0.25 }]
  expect with_walls(box, disks, 0.2).is_empty()
}

test "a disk as wide as the box touches itself, or both walls" {
  disks = [disk(4.0, 1.0, 1.0)]
  expect between_grains(Container.rectangle(8.0, 2.0, :wraparound), disks, 1e-5)
    == [Contact { first: 0, second: 0, direction: vec3(0.0, 1.0, 0.0), gap: 0.0 }]

  walls =
    with_walls(Container.rectangle(8.0, 2.0, :solid), disks, 1e-5).map(contact => contact.wall)
  expect walls == [:flat(1, :low), :flat(1, :high)]
}

test "with a contact gap of 0, an exact touch is still a contact" {
  box = Container.rectangle(8.0, 8.0, :solid)
  disks = [disk(1.0, 4.0, 1.0), disk(2.5, 4.0, 0.5)]
  expect between_grains(box, disks, 0.0).map(contact => contact.gap) == [0.0]
  wall = Wall.flat(0, :low)
  expect with_walls(box, disks, 0.0)
    == [WallContact { grain: 0, wall, direction: vec3(-1.0, 0.0, 0.0), gap: 0.0 }]
}

test "a disk that spans a ring touches the outer wall and the core" {
  contacts = with_walls(Container.dish(10.0, core: 6.0), [disk(5.0, 1.0, 1.0)], 0.0)
  expect contacts == [
    WallContact { grain: 0, wall: :outer, direction: vec3(0.0, -1.0, 0.0), gap: 0.0 },
    WallContact { grain: 0, wall: :core, direction: vec3(0.0, 1.0, 0.0), gap: 0.0 },
  ]
}

// The gaps are 0.5 on the near side and 1.5 on the far side.
test "a contact is all round only if the far side of the wall is near too" {
  (contact_gap, is_all_round) = each((0.125, false), (0.374, false), (0.375, true))
  direction = vec3(0.0, 1.0, 0.0)
  expect with_walls(Container.dish(10.0), [disk(5.0, 5.5, 4.0)], contact_gap)
    == [WallContact { grain: 0, wall: :outer, direction, gap: 0.5, is_all_round }]
}
