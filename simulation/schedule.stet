// Keeps the time of each grain's next event, and knows which comes first.

// A tournament tree. The second half of the nodes has a leaf for each grain, and every node before
// those holds the earlier of its two children, so node 1 holds the earliest of all.
pub type Schedule { nodes: List<Entry> }

pub data Entry { time: F64, grain: Int }

// Every time starts as infinity.
pub fn Schedule.new(grain_count: Size) -> Schedule {
  require grain_count > 0

  Schedule { nodes: List.filled(2 * grain_count, Entry { time: F64.infinity(), grain: 0 }) }
}

pub fn Schedule.earliest(self) -> Entry { @nodes[1] }

pub fn Schedule.set(edit self, grain: Int, time: F64) {
  var at = @nodes.size / 2 + grain, winner = Entry { time, grain }
  @nodes[at] = winner
  while at > 1 {
    decreases at

    // Indexing by the comparison avoids a branch that's as hard to predict as a coin toss.
    winner = @nodes[at ^ Int(@nodes[at ^ 1].time < winner.time)]
    at /= 2
    @nodes[at] = winner
  }
}
