// Plays one stretch of a run, which moves swelling grains from collision to collision for as long
// as one set of neighbor lists holds.
//
// Each grain has one next event. When a grain bounces, those that expected to hit it aren't told.
// They find out when their event comes up, and look again. No collision is missed, since whichever
// of two grains bounced last has looked at the other, and will look again before they can meet.

import vectors { vec3 }
import ../geometry/container { Container, Point, Wall }
import ../geometry/pairs { Sphere }
import ./motion { Approach }
import ./neighbors { Neighbor, Neighbors }
import ./schedule { Schedule }

// A position is rounded by about 1e-16 of its grain's speed times the stretch's clock. So the
// stretch ends, and the clock starts again, before that product exceeds this many times the
// longest side.
const longest_flight = 16.0

// How many neighbors are looked at together.
const lanes = 4

// The share is the grain's size over the largest size.
pub data Body { center: Point, velocity: Point, share: F64 }

pub data Plan {
  // A grain's radius is its share times `scale + rate * time`.
  scale: F64,
  rate: F64,
  // The stretch ends at this time, or before it needs more than this many collisions, or when a
  // grain gets this far from where it began.
  duration: F64,
  collision_limit: Int,
  leash: F64,
}

pub data Report { elapsed: F64, collisions: Int, reached_collision_limit: Bool }

// Plays one stretch. The grains have to start in the container and apart, and they end that way
// too.
pub fn play(box: Container, edit bodies: [Body], plan: Plan) -> Report {
  require plan.collision_limit >= 0

  claim bodies.size == old bodies.size
  claim 0 <= result.collisions <= plan.collision_limit
  claim if result.reached_collision_limit { result.collisions == plan.collision_limit }

  // Neighbors that are close in memory too make a large stretch much faster.
  order = pairs.cell_order(box, bodies.map(body => Sphere { center: body.center, radius: 0.0 }))
  var stretch = Stretch(box, order.map(grain => bodies[grain]), plan)
  report = stretch.run(plan.collision_limit)
  for at, mover in stretch.movers {
    grain = order[at]
    bodies[grain].center = container.wrapped(box, mover.center_at(report.elapsed))
    bodies[grain].velocity = mover.velocity
  }

  report
}

type Stretch {
  box: Container,
  lengths: Point,
  has_flat_walls: [Bool; 3],
  longest_flight: F64,
  plan: Plan,
  neighbors: Neighbors,
  homes: List<Point>,
  movers: List<Mover>,
  events: List<Event>,
  schedule: Schedule,
}

// A grain in flight. Its origin is where its present course would have put it at time 0.
type Mover { origin: Point, velocity: Point, share: F64, bounces: Int = 0 }

// A meeting only happens if the neighbor hasn't bounced since it was predicted.
type Event = meeting(Neighbor, Int) | wall(Wall) | stretch_over

inline fn Mover.center_at(self, time: F64) -> Point { @origin + @velocity.scale(time) }

fn Mover.bounce(edit self, impulse: Point, now: F64) {
  @origin = @origin - impulse.scale(now)
  @velocity = @velocity + impulse
  @bounces += 1
}

fn Stretch.new(box: Container, bodies: [Body], plan: Plan) -> Stretch {
  last_scale = plan.scale + plan.rate * plan.duration
  bounds =
    bodies.map(body => Sphere { center: body.center, radius: body.share * last_scale + plan.leash })
  Stretch {
    box,
    lengths: box.lengths(),
    has_flat_walls: [box.has_flat_walls(0), box.has_flat_walls(1), box.has_flat_walls(2)],
    longest_flight: longest_flight * container.longest_side(box),
    plan,
    neighbors: Neighbors(box, bounds),
    homes: bodies.map(body => body.center),
    movers: bodies.map(body => Mover {
      origin: body.center,
      velocity: body.velocity,
      share: body.share,
    }),
    events: List.filled(bodies.size, Event.stretch_over),
    schedule: Schedule(bodies.size),
  }
}

fn Stretch.run(edit self, collision_limit: Size) -> Report {
  for grain in 0..@movers.size { @predict(grain, 0.0) }

  var collisions = 0, last_collision_time = 0.0
  loop {
    next = @schedule.earliest()
    event = @events[next.grain]
    if event is :meeting(neighbor, bounces) and @movers[neighbor.grain].bounces != bounces {
      @predict(next.grain, next.time)
      continue
    }

    if event is :stretch_over {
      return Report { elapsed: next.time, collisions, reached_collision_limit: false }
    }

    // Stopping halfway between two collisions leaves no pair touching by chance.
    if collisions == collision_limit {
      elapsed = (last_collision_time + next.time) / 2.0
      return Report { elapsed, collisions, reached_collision_limit: true }
    }

    if event is :meeting(neighbor, _) { @collide(next.grain, neighbor, next.time) }
    if event is :wall(wall) { @hit_wall(next.grain, wall, next.time) }
    collisions += 1
    last_collision_time = next.time
  }
}

fn Stretch.collide(edit self, grain: Int, neighbor: Neighbor, now: F64) {
  impulse = @approach(@movers[grain], @image_of(neighbor), now).impulse()
  @movers[grain].bounce(impulse.scale(-1.0), now)
  @movers[neighbor.grain].bounce(impulse, now)
  @predict(grain, now)
  @predict(neighbor.grain, now)
}

fn Stretch.hit_wall(edit self, grain: Int, wall: Wall, now: F64) {
  mover = @movers[grain]
  (direction, growth) = (@box.direction_to(wall, mover.center_at(now)), mover.share * @plan.rate)
  var speed = mover.velocity.dot(direction) + growth
  if wall is :outer | :core {
    speed = motion.rebound_from_curve(speed, mover.velocity.length(), growth)
  }

  @movers[grain].bounce(direction.scale(-2.0 * speed), now)
  @predict(grain, now)
}

// Finds a grain's next event, supposing that its neighbors keep their courses.
fn Stretch.predict(edit self, grain: Int, now: F64) {
  mover = @movers[grain]
  center = mover.center_at(now)
  var (wait, event) = @first_meeting(grain, now)
  if @neighbors.include_a_wall(grain) {
    @each_wall(mover, now, (wall, time) => {
      if time < wait { (wait, event) = (time, :wall(wall)) }
    })
  }

  var due = now + wait
  if due >= @plan.duration { (due, event) = (@plan.duration, :stretch_over) }

  // A grain that's within its limits at both ends of a flight is within them all the way.
  if (mover.center_at(due) - @homes[grain]).length_squared() > @plan.leash * @plan.leash {
    to_stray = motion.time_to_stray(center - @homes[grain], mover.velocity, @plan.leash)
    (due, event) = (min(due, now + to_stray), :stretch_over)
  }

  if mover.velocity.scale(due).length_squared() > @longest_flight * @longest_flight {
    (due, event) = (max(now, @longest_flight / mover.velocity.length()), :stretch_over)
  }

  @events[grain] = event
  @schedule.set(grain, due)
}

// Returns how long it is until a grain hits a neighbor, or infinity, and that meeting. Most of a
// run is spent here, so it works on several neighbors at once, and has no branch that's hard to
// predict.
simd fn Stretch.first_meeting(self, grain: Int, now: F64) -> (F64, Event) {
  mover = @movers[grain]
  near = @neighbors.of(grain)
  var waits = [F64.infinity(); lanes], places = [0; lanes]
  for start in 0..near.size by lanes {
    var x = [0.0; lanes], y = [0.0; lanes], z = [0.0; lanes], share = [0.0; lanes]
    var vx = [0.0; lanes], vy = [0.0; lanes], vz = [0.0; lanes]

    // A last group that's short repeats the last neighbor.
    for k in 0..lanes {
      other = @image_of(near[min(start + k, near.size - 1)])
      (x[k], y[k], z[k], share[k]) = (other.origin.x, other.origin.y, other.origin.z, other.share)
      (vx[k], vy[k], vz[k]) = (other.velocity.x, other.velocity.y, other.velocity.z)
    }

    for k in 0..lanes {
      other = Mover {
        origin: vec3(x[k], y[k], z[k]),
        velocity: vec3(vx[k], vy[k], vz[k]),
        share: share[k],
      }

      wait = @approach(mover, other, now).time_to_touch()
      places[k] = if wait < waits[k] { start + k } else { places[k] }
      waits[k] = if wait < waits[k] { wait } else { waits[k] }
    }
  }

  var best = 0
  for k in 1..lanes { best += (k - best) * Int(waits[k] < waits[best]) }
  if waits[best] == F64.infinity() { return (waits[best], :stretch_over) }
  neighbor = near[min(places[best], near.size - 1)]
  (waits[best], :meeting(neighbor, @movers[neighbor.grain].bounces))
}

// Returns the neighbor as it's seen through any wraparound walls between.
inline fn Stretch.image_of(self, neighbor: Neighbor) -> Mover {
  other = @movers[neighbor.grain]
  Mover { ..other, origin: other.origin + neighbor.image.offset(@lengths) }
}

inline fn Stretch.approach(self, mover: Mover, other: Mover, now: F64) -> Approach {
  shares = mover.share + other.share
  Approach {
    separation: other.center_at(now) - mover.center_at(now),
    velocity: other.velocity - mover.velocity,
    reach: shares * @scale_at(now),
    growth: shares * @plan.rate,
  }
}

// Visits each solid wall, with how long it is until the grain hits it, or infinity.
inline fn Stretch.each_wall(self, mover: Mover, now: F64, visit: fn(Wall, F64)) {
  center = mover.center_at(now)
  (radius, growth) = (mover.share * @scale_at(now), mover.share * @plan.rate)
  for axis in 0..3 {
    if not @has_flat_walls[axis] { continue }
    (place, speed) = (center.component(axis), mover.velocity.component(axis))
    room = @lengths.component(axis) - place
    visit(:flat(axis, :low), motion.time_to_wall(place - radius, growth - speed))
    visit(:flat(axis, :high), motion.time_to_wall(room - radius, growth + speed))
  }

  :round(core) = @box.shape else return
  separation = container.from_axis(@box, center)
  velocity = vec3(mover.velocity.x, mover.velocity.y, 0.0)
  room = container.outer_radius(@box) - radius
  visit(:outer, motion.time_to_outer_wall(separation, velocity, room, growth))

  // Seen from along the axis, the core is just a disk that keeps still.
  if core is not none {
    reach = container.core_radius(@box) + radius
    visit(:core, Approach { separation, velocity, reach, growth }.time_to_touch())
  }
}

inline fn Stretch.scale_at(self, time: F64) -> F64 { @plan.scale + @plan.rate * time }
