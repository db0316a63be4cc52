import vectors { vec3 }

fn of_radii(box: Container, radii: [F64]) -> F64 {
  of_grains(box, radii.map(radius => Sphere { center: vec3(0.0, 0.0, 0.0), radius }))
}

test "disks fill an area, and balls a volume" {
  expect of_radii(Container.rectangle(4.0, 10.0, :solid), [1.0, 2.0]).is_near(0.392699, 1e-6)
  expect of_radii(Container.cuboid(4.0, 10.0, 5.0, :solid), [1.0, 2.0]).is_near(0.188496, 1e-6)
}

test "a round container's density leaves out its corners and its core" {
  expect of_radii(Container.dish(10.0), [1.0, 2.0]).is_near(0.2, 1e-15)
  expect of_radii(Container.dish(10.0, core: 6.0), [1.0, 1.0]).is_near(0.125, 1e-15)
  expect of_radii(Container.cylinder(10.0, 4.0, :solid, core: 6.0), [1.0])
    .is_near(1.0 / 48.0, 1e-15)
}

test "grains count even when their own volumes are too small for a float" {
  box = Container.cuboid(1e-50, 1e-50, 1e-50, :solid)
  expect of_radii(box, [1e-150, 1e-150]).is_near(8.37758e-300, 1e-305)
}
