// Moves swelling grains from collision to collision, for as long as one set of neighbor lists
// holds.
//
// Each grain has one next event. When a grain bounces, those that expected to hit it aren't told.
// They find out when their event comes up, and look again. No collision is missed, since whichever
// of two grains bounced last has looked at the other, and will look again before they can meet.

import ../geometry/container { Container, Point, Wall }
import ../geometry/pairs { Sphere }
import ./motion { Approach }
import ./neighbors { Neighbor, Neighbors }
import ./schedule { Schedule }

// A position is rounded by about 1e-16 of its grain's speed times the round's clock. So the round
// ends, and the clock starts again, before that product exceeds this many lengths of the box.
const longest_flight_in_boxes = 16.0

pub data Body { center: Point, velocity: Point, size: F64 }

pub data Plan {
  // A grain's radius is its size times `scale + rate * time`.
  scale: F64,
  rate: F64,
  // The round ends at this time, or before it needs more than this many collisions, or when a grain
  // gets this far from where it began.
  duration: F64,
  collision_limit: Int,
  leash: F64,
}

pub data Report { elapsed: F64, collisions: Int, reached_collision_limit: Bool }

// Plays one round. The grains have to start in the box and apart, and they end that way too.
pub fn play(box: Container, edit bodies: [Body], plan: Plan) -> Report {
  require plan.collision_limit >= 0

  claim bodies.size == old bodies.size
  claim 0 <= result.collisions <= plan.collision_limit
  claim if result.reached_collision_limit { result.collisions == plan.collision_limit }

  var round = Round(box, bodies, plan)
  report = round.run(plan.collision_limit)
  for grain, mover in round.movers {
    bodies[grain].center = container.wrapped(box, mover.center_at(report.elapsed))
    bodies[grain].velocity = mover.velocity
  }

  report
}

type Round {
  box: Container,
  lengths: Point,
  walls: List<Wall>,
  longest_flight: F64,
  plan: Plan,
  neighbors: Neighbors,
  homes: List<Point>,
  movers: List<Mover>,
  events: List<Event>,
  schedule: Schedule,
}

// A grain in flight. Its origin is where its present course would have put it at time 0.
type Mover { origin: Point, velocity: Point, size: F64, bounces: Int = 0 }

// A meeting only happens if the neighbor hasn't bounced since it was predicted.
type Event = meeting(Neighbor, Int) | wall(Wall) | round_over

inline fn Mover.center_at(self, time: F64) -> Point { @origin + @velocity.scale(time) }

fn Mover.bounce(edit self, impulse: Point, now: F64) {
  @origin = @origin - impulse.scale(now)
  @velocity = @velocity + impulse
  @bounces += 1
}

fn Round.new(box: Container, bodies: [Body], plan: Plan) -> Round {
  last_scale = plan.scale + plan.rate * plan.duration
  bounds =
    bodies.map(body => Sphere { center: body.center, radius: body.size * last_scale + plan.leash })
  Round {
    box,
    lengths: box.lengths(),
    walls: box.solid_walls(),
    longest_flight: longest_flight_in_boxes * container.longest_side(box),
    plan,
    neighbors: Neighbors(box, bounds),
    homes: bodies.map(body => body.center),
    movers: bodies.map(body => Mover {
      origin: body.center,
      velocity: body.velocity,
      size: body.size,
    }),
    events: List.filled(bodies.size, Event.round_over),
    schedule: Schedule(bodies.size),
  }
}

fn Round.run(edit self, collision_limit: Size) -> Report {
  for grain in 0..@movers.size { @predict(grain, 0.0) }

  var collisions = 0, last_collision_time = 0.0
  loop {
    next = @schedule.earliest()
    event = @events[next.grain]
    if event is :meeting(neighbor, bounces) and @movers[neighbor.grain].bounces != bounces {
      @predict(next.grain, next.time)
      continue
    }

    if event is :round_over {
      return Report { elapsed: next.time, collisions, reached_collision_limit: false }
    }

    // Stopping halfway between two collisions leaves no pair touching by chance.
    if collisions == collision_limit {
      elapsed = (last_collision_time + next.time) / 2.0
      return Report { elapsed, collisions, reached_collision_limit: true }
    }

    if event is :meeting(neighbor, _) { @collide(next.grain, neighbor, next.time) }
    if event is :wall(wall) { @hit_wall(next.grain, wall, next.time) }
    collisions += 1
    last_collision_time = next.time
  }
}

fn Round.collide(edit self, grain: Int, neighbor: Neighbor, now: F64) {
  impulse = @approach(@movers[grain], neighbor, now).impulse()
  @movers[grain].bounce(impulse.scale(-1.0), now)
  @movers[neighbor.grain].bounce(impulse, now)
  @predict(grain, now)
  @predict(neighbor.grain, now)
}

fn Round.hit_wall(edit self, grain: Int, wall: Wall, now: F64) {
  closing_speed = @speed_toward(@movers[grain], wall)
  @movers[grain].bounce(wall.direction().scale(-2.0 * closing_speed), now)
  @predict(grain, now)
}

// Finds a grain's next event, supposing that its neighbors keep their courses.
fn Round.predict(edit self, grain: Int, now: F64) {
  mover = @movers[grain]
  center = mover.center_at(now)
  var wait = F64.infinity(), event = Event.round_over
  for neighbor in @neighbors.of(grain) {
    time = @approach(mover, neighbor, now).time_to_touch()
    if time < wait {
      (wait, event) = (time, :meeting(neighbor, @movers[neighbor.grain].bounces))
    }
  }

  if @neighbors.include_a_wall(grain) {
    radius = mover.size * @scale_at(now)
    for wall in @walls {
      time =
        motion.time_to_wall(@box.distance_to(wall, center) - radius, @speed_toward(mover, wall))
      if time < wait { (wait, event) = (time, :wall(wall)) }
    }
  }

  var due = now + wait
  if due >= @plan.duration { (due, event) = (@plan.duration, :round_over) }

  // A grain that's within its limits at both ends of a flight is within them all the way.
  if (mover.center_at(due) - @homes[grain]).length_squared() > @plan.leash * @plan.leash {
    to_stray = motion.time_to_stray(center - @homes[grain], mover.velocity, @plan.leash)
    (due, event) = (min(due, now + to_stray), :round_over)
  }

  if mover.velocity.scale(due).length_squared() > @longest_flight * @longest_flight {
    (due, event) = (max(now, @longest_flight / mover.velocity.length()), :round_over)
  }

  @events[grain] = event
  @schedule.set(grain, due)
}

inline fn Round.approach(self, mover: Mover, neighbor: Neighbor, now: F64) -> Approach {
  other = @movers[neighbor.grain]
  size = mover.size + other.size
  Approach {
    separation: other.center_at(now) + neighbor.image.offset(@lengths) - mover.center_at(now),
    velocity: other.velocity - mover.velocity,
    reach: size * @scale_at(now),
    growth: size * @plan.rate,
  }
}

// Returns how fast the grain's surface closes in on the wall.
fn Round.speed_toward(self, mover: Mover, wall: Wall) -> F64 {
  mover.velocity.dot(wall.direction()) + mover.size * @plan.rate
}

inline fn Round.scale_at(self, time: F64) -> F64 { @plan.scale + @plan.rate * time }
