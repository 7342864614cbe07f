// Finds some tuning within the limits, or a circle of intervals that rules them all out. It takes
// no account of the 40 cents, which leeway.stet adds.
//
// Each interval bounds the difference between two notes. Such bounds can all be met unless their
// graph has a negative cycle, and the costs of its shortest paths then meet them.
import graph
import ./intervals { Interval, Limit, Limits, Tuning, equal_temperament, is_within, meets_limits }
import ./pitch { PitchClass }

// An interval, followed from one of its notes to the other.
pub data Link { interval: Interval, is_upward: Bool }

fn Link.start(self) -> PitchClass {
  if @is_upward { @interval.lower } else { @interval.upper }
}

fn Link.end(self) -> PitchClass {
  if @is_upward { @interval.upper } else { @interval.lower }
}

// The most that the end's offset can exceed the start's while the interval is pure.
fn Link.max_rise(self) -> Int {
  if @is_upward { @interval.max_pure_stretch() } else { -@interval.min_pure_stretch() }
}

// A circle of intervals that comes back to its first note, but can't come back to the same pitch.
pub data Conflict { circle: List<Link> } where circle.size > 0

// How far the circle is from closing if all its intervals are pure.
pub fn Conflict.gap(self) -> Int { -@circle.sum(link => link.max_rise()) }

fn is_chain(links: [Link], intervals: [Interval]) -> Bool {
  links.all(link => intervals.has(link.interval))
    and every at in 1..links.size { links[at - 1].end() == links[at].start() }
}

// The circle is made of these intervals, and its gap is too large for them to share.
pub fn Conflict.rules_out(self, intervals: [Interval], limits: Limits) -> Bool {
  is_chain(@circle, intervals)
    and @circle[@circle.size - 1].end() == @circle[0].start()
    and @gap() > @circle.sum(link => i128(link.interval.limit(limits)))
}

// Returns each note's cost from the nearest note, or fails with a negative cycle.
fn shortest_paths(intervals: [Interval], limits: Limits) -> Tuning {
  links = intervals.map(interval => Link { interval, is_upward: true })
    + intervals.map(interval => Link { interval, is_upward: false })
  network = graph.Network.from_edges(12, links.map(link => (Int(link.start()), Int(link.end()))))
    else panic("every link joins two of the twelve notes")
  costs = links.map(link => i32(link.max_rise() + link.interval.limit(limits)))
  paths = network.bellman_ford(List.filled_by(12, note => note), costs) catch cycle {
    fail Conflict { circle: cycle.edges.map(edge => links[edge]) }
  }

  var tuning = equal_temperament
  for note in 0..12 {
    tuning[note] = paths.cost(note) else panic("every note is a start")
  }

  tuning
}

// Returns a tuning that's within the limits, or fails with a Conflict.
pub fn any_tuning(intervals: [Interval], limits: Limits) -> Tuning {
  claim if succeeds { meets_limits(intervals, result, limits) }
  claim if fails {
    every tuning: Tuning { not meets_limits(intervals, tuning, limits) }
  }

  claim if fails conflict { conflict.rules_out(intervals, limits) }

  found = shortest_paths(intervals, limits) catch conflict {
    if not conflict.rules_out(intervals, limits) { panic("a negative cycle is a conflict") }
    proof no_tuning_past(conflict, intervals, limits)
    fail conflict
  }

  if not is_within(intervals, found, limits) { panic("shortest paths meet every bound") }
  found
}

proof fn no_tuning_past(conflict: Conflict, intervals: [Interval], limits: Limits) {
  require conflict.rules_out(intervals, limits)
  claim every tuning: Tuning { not meets_limits(intervals, tuning, limits) } by {
    if meets_limits(intervals, tuning, limits) {
      rises_add_up(conflict.circle, intervals, tuning, limits)
    }
  }
}

// Within the limits, a chain's last note rises above its first by no more than its links allow.
proof fn rises_add_up(chain: [Link], intervals: [Interval], tuning: Tuning, limits: Limits) {
  require chain.size > 0, is_chain(chain, intervals), meets_limits(intervals, tuning, limits)
  claim tuning[chain[chain.size - 1].end()] - tuning[chain[0].start()]
    <= chain.sum(link => link.max_rise()) + chain.sum(link => i128(link.interval.limit(limits)))

  if chain.size > 1 {
    rises_add_up(chain[..chain.size - 1], intervals, tuning, limits)
  }
}

// The smallest limit at which this circle's intervals can share its gap.
pub fn Conflict.smallest_limit(self) -> Limit { @gap().ceil_div(@circle.size) }

// With a single limit, every link can take the same share of the gap.
proof fn shares_are_equal(chain: [Link], limit: Limit) {
  claim chain.sum(link => i128(link.interval.limit(Limits.single(limit)))) == limit * chain.size

  if chain.size > 0 { shares_are_equal(chain[..chain.size - 1], limit) }
}

// A conflict at one limit is a conflict at every limit below its smallest.
proof fn holds_below(conflict: Conflict, intervals: [Interval], known: Limit, other: Limit) {
  require conflict.rules_out(intervals, Limits.single(known))
  claim known < conflict.smallest_limit()
  claim if other < conflict.smallest_limit() { conflict.rules_out(intervals, Limits.single(other)) }

  shares_are_equal(conflict.circle, known)
  shares_are_equal(conflict.circle, other)
}

// Raises the limit until no conflict is left. The last one sets the smallest limit for the score.
pub fn worst_conflict(intervals: [Interval], limit: Limit, take first: Conflict) -> Conflict {
  proved require first.rules_out(intervals, Limits.single(limit))
  claim result.rules_out(intervals, Limits.single(limit))

  // The limit that's suggested can be met, and no smaller one can.
  claim any tuning: Tuning {
    meets_limits(intervals, tuning, Limits.single(result.smallest_limit()))
  }

  claim every smaller in 0..result.smallest_limit() {
    every tuning: Tuning { not meets_limits(intervals, tuning, Limits.single(smaller)) }
  }

  var worst = first
  loop {
    proof holds_below(worst, intervals, limit, limit)
    _ = any_tuning(intervals, Limits.single(worst.smallest_limit())) catch conflict {
      worst = conflict
      continue
    }

    prove every smaller in 0..worst.smallest_limit() {
      every tuning: Tuning { not meets_limits(intervals, tuning, Limits.single(smaller)) }
    } by {
      holds_below(worst, intervals, limit, smaller)
      no_tuning_past(worst, intervals, Limits.single(smaller))
    }

    return worst
  }
}
