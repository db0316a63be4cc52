import random
import vectors { vec3 }
import ../geometry/samples

fn disk(x: F64, speed: F64) -> Body {
  Body { center: vec3(x, 5.0, 0.0), velocity: vec3(speed, 0.0, 0.0), share: 1.0 }
}

const steady = Plan { scale: 1.0, rate: 0.0, duration: 2.0, collision_limit: 9, leash: 4.0 }

test "two disks trade velocities across a wrapped edge" {
  var bodies = [disk(2.0, -1.0), disk(9.0, 0.0)]
  report = play(Container.rectangle(10.0, 10.0, :wraparound), edit bodies, steady)
  expect report == Report { elapsed: 2.0, collisions: 1, reached_collision_limit: false }
  expect bodies == [disk(1.0, 0.0), disk(8.0, -1.0)]
}

test "a resting disk pushes itself off a wall as it swells" {
  var bodies = [disk(1.5, 0.0)]
  _ = play(Container.rectangle(10.0, 10.0, :solid), edit bodies, Plan { ..steady, rate: 0.5 })
  expect bodies == [disk(2.5, 1.0)]
}

test "a disk bounces off the core, and then the outer wall" {
  var bodies = [disk(8.0, -1.0)]
  report = play(Container.dish(10.0, core: 2.0), edit bodies, Plan { ..steady, duration: 3.5 })
  expect report.collisions == 2 and bodies == [disk(8.5, -1.0)]
}

test "a disk that sets off along the outer wall makes headway, and doesn't sink into it" {
  var bodies = [Body { ..disk(9.0, 0.0), velocity: vec3(0.0, 1.0, 0.0) }]
  report = play(Container.dish(10.0), edit bodies, Plan { ..steady, collision_limit: 10_000 })
  expect report.elapsed > 0.01
  expect (bodies[0].center - vec3(5.0, 5.0, 0.0)).length() < 4.0 + 1e-12
}

test "a stretch stops before a collision that it can't afford" {
  var bodies = [disk(2.0, -1.0)]
  report = play(Container.rectangle(10.0, 10.0, :solid), edit bodies, Plan {
    ..steady,
    collision_limit: 0,
  })

  expect report == Report { elapsed: 0.5, collisions: 0, reached_collision_limit: true }
  expect bodies == [disk(1.5, -1.0)]
}

test "a stretch stops when a grain reaches the end of its leash" {
  var bodies = [disk(8.0, 4.0)]
  report = play(Container.rectangle(10.0, 10.0, :wraparound), edit bodies, steady)
  expect report.elapsed == 1.0 and bodies == [disk(2.0, 4.0)]
}

test "a stretch stops before a trapped grain has flown far enough to lose precision" {
  var bodies = [disk(5.0, 1.0)]
  plan = Plan { ..steady, duration: 1e6, collision_limit: 1_000, leash: 5.0 }
  expect play(Container.rectangle(10.0, 10.0, :solid), edit bodies, plan).elapsed == 160.0
}

test "a grain that's all but frozen doesn't end the stretch" {
  var bodies = [disk(5.0, 3e-162)]
  expect play(Container.rectangle(10.0, 10.0, :solid), edit bodies, Plan {
    ..steady,
    leash: 0.1,
  }).elapsed == 2.0
}

// A plain version, which steps every grain to the next collision of any pair or wall. It finds each
// time by the textbook's formula. Returns the number of collisions.
fn play_plainly(box: Container, edit bodies: [Body], plan: Plan, until: F64) -> Int {
  var now = 0.0, collisions = 0
  loop {
    scale = plan.scale + plan.rate * now
    var wait = until - now, pushes = List<(Int, Point)>()
    for i, one in bodies {
      for axis in 0..box.dimensions() {
        if box.side(axis).walls is :wraparound or (box.shape is :round(_) and axis < 2) { continue }
        unit = vec3(F64(Int(axis == 0)), F64(Int(axis == 1)), F64(Int(axis == 2)))
        for (outward, place) in [(unit.scale(-1.0), 0.0), (unit, box.side(axis).length)] {
          speed = one.velocity.dot(outward) + one.share * plan.rate
          time = (place - one.center.dot(outward) - one.share * scale) / speed
          if speed > 0.0 and time < wait {
            (wait, pushes) = (time, [(i, outward.scale(-2.0 * speed))])
          }
        }
      }

      for (sign, diameter) in curved_walls(box) {
        (apart, growth) = (samples.off_axis(box, one.center), one.share * plan.rate)
        velocity = vec3(one.velocity.x, one.velocity.y, 0.0)
        reach = diameter / 2.0 - sign * one.share * scale
        a = velocity.dot(velocity) - growth * growth
        b = apart.dot(velocity) + sign * reach * growth
        time = (-b + sign * (b * b - a * (apart.dot(apart) - reach * reach)).sqrt()) / a
        if not (0.0 <= time < wait) { continue }
        normal = (apart + velocity.scale(time)).normalize_or_zero().scale(sign)
        (wait, pushes) = (time, [(i, normal.scale(-2.0 * (velocity.dot(normal) + growth)))])
      }

      for j, other in bodies[..i] {
        for offset in samples.offsets(box, 2) {
          apart = other.center + offset - one.center
          velocity = other.velocity - one.velocity
          (reach, growth) =
            ((one.share + other.share) * scale, (one.share + other.share) * plan.rate)
          a = velocity.dot(velocity) - growth * growth
          b = apart.dot(velocity) - reach * growth
          time = (-b - (b * b - a * (apart.dot(apart) - reach * reach)).sqrt()) / a
          if not (0.0 <= time < wait) { continue }
          normal = (apart + velocity.scale(time)).normalize_or_zero()
          push = normal.scale(growth - velocity.dot(normal))
          (wait, pushes) = (time, [(j, push), (i, push.scale(-1.0))])
        }
      }
    }

    for edit body in bodies { body.center = body.center + body.velocity.scale(wait) }
    if pushes.is_empty() { return collisions }
    for (grain, push) in pushes { bodies[grain].velocity = bodies[grain].velocity + push }
    now += wait
    collisions += 1
  }
}

// Returns each curved wall's diameter, with 1 if the grains are inside it and -1 if they're
// outside.
fn curved_walls(box: Container) -> List<(F64, F64)> {
  match box.shape {
    :box => []
    :round(none) => [(1.0, box.x.length)]
    :round(some(core)) => [(1.0, box.x.length), (-1.0, core)]
  }
}

test "a stretch has the same collisions as the plain version" (seed: u32) {
  var rng = random.new(seed)
  box = samples.random_container(each(samples.Kind.all), edit rng)
  side = container.narrowest_width(box)
  count = 1 + rng.below(10)
  var bodies = samples.random_sizes(edit rng, count).map(share => Body {
    center: samples.random_place(box, edit rng),
    velocity: container.point_by(box, _ => 0.3 * rng.normal()),
    share,
  })

  // Rounding errors multiply with each collision, so the two can only be compared for a few.
  rate = 0.45 / (bodies.map(body => body.share).max() else 1.0)
  plan = Plan { scale: 0.0, rate, duration: side, collision_limit: 20, leash: side / 2.0 }
  var expected = copy bodies
  report = play(box, edit bodies, plan)
  expect play_plainly(box, edit expected, plan, report.elapsed) == report.collisions
  for grain, body in bodies {
    expect (body.velocity - expected[grain].velocity).length() < 1e-6
    expect samples.offsets(box, 1)
      .any(offset => (body.center + offset - expected[grain].center).length() < 1e-6)
  }
}
