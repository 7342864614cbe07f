import ./obstacles
import ./samples { Chain, DrawnLimits, Dyad, SmallLimit, intervals_in, intervals_of }

const no_limit = Limits.single(1_200_000)

fn harshnesses(text: Str, limits: Limits) -> List<Int> {
  found = intervals_in(text)
  tuning = solve(found, limits, 9)
  found.map(interval => interval.harshness(tuning))
}

test "a triad is pure, and the notes that aren't used stay in equal temperament" {
  expect solve(intervals_in("C4 E4 G4 1"), no_limit, 0)
    == [0, 0, 0, 0, -13_686, 0, 0, 1_955, 0, 0, 0, 0]
}

test "twelve equal fifths give equal temperament" {
  expect solve(intervals_in(samples.circle_of_fifths), no_limit, 9) == [0; 12]
}

const long_third = "{samples.four_fifths_and_a_third}, C4 E4 1000000"

test "a very long third gives quarter-comma meantone" {
  expect harshnesses(long_third, no_limit).sorted() == [0, 5_376, 5_376, 5_377, 5_377]
}

test "the limit holds however little an interval weighs" {
  expect harshnesses(long_third, Limits.single(5_000)) == [1_506, 5_000, 5_000, 5_000, 5_000]
}

test "fifths keep a limit of their own, whether it's lower or higher" {
  expect harshnesses(long_third, Limits { fifths: 2_000, others: 22_000 })
    == [13_506, 2_000, 2_000, 2_000, 2_000]
  expect harshnesses(long_third, Limits { fifths: 5_000, others: 1_506 })
    == [1_506, 5_000, 5_000, 5_000, 5_000]
  expect harshnesses(long_third, Limits { fifths: 5_000, others: 1_505 }) fails NoTuning {}
}

test "a comma is shared in inverse proportion to time" {
  // These three thirds share 41.058 cents as 1 to 2 to 3.
  expect harshnesses("C4 E4 6, E4 G#4 3, G#3 C4 2", no_limit) == [6_843, 13_686, 20_529]
}

const three_minor_thirds = "A3 C4 1, C4 Eb4 1, Eb4 F#4 1"

test "a note may be exactly 40 cents away, on either side" {
  // The thirds would rise by 46.923 cents if they were pure, so they share 6.923.
  found = intervals_in(three_minor_thirds)
  expect solve(found, each(Limits.single(2_308), no_limit), 9)[6] == 40_000
  expect solve(found, each(Limits.single(2_308), no_limit), 6)[9] == -40_000
  reference_note = each(9, 6)
  expect solve(found, Limits.single(2_307), reference_note) fails NoTuning {}
  expect obstacles.find(found, 2_307, reference_note) == :leeway(2_308)
}

test "the 40 cents are measured from the reference" {
  expect solve(intervals_in(three_minor_thirds), Limits.single(0), 0)
    == [0, 0, 0, 15_641, 0, 0, 31_282, 0, 0, -15_641, 0, 0]
}

test "the 40 cents don't decide a tie between tunings that keep them" {
  // The fourth's 1.955 cents can't be halved, so either of its notes could take the odd thousandth.
  // That's enough to change a pitch that she hears.
  tuning = solve(intervals_in("Eb4 G#4 1, C4 C#4 A4 Bb4 1"), Limits.single(22_000), 9)
  expect tuning[3] == 978 and tuning[8] == -977
}

test "the longest durations don't overflow" {
  expect harshnesses("C2 C3 C4 E4 G#4 E5 G#5 72057594037927935", no_limit).size == 4
}

// A second solver, by another method (ADMM, in floats). It gives each interval a stretch of its own
// within its limit, and raises a price on any difference from the notes' until there's none.
fn model_harshnesses(found: [Interval], limits: Limits, reference_note: PitchClass) -> List<F64> {
  var offsets = [0.0; 12]
  var stretches = List.filled(found.size, 0.0), prices = List.filled(found.size, 0.0)
  var distances = List.filled(found.size, 0.0)
  loop {
    var change = 0.0
    for note in 0..12 {
      if note == reference_note { continue }
      var pull = 0.0, weight = 1.0
      for at, interval in found {
        if note != interval.lower and note != interval.upper { continue }
        miss = stretches[at] - prices[at] - offsets[interval.upper] + offsets[interval.lower]
        pull += if note == interval.upper { miss } else { -miss }
        weight += 1.0
      }

      offset = (offsets[note] + pull / weight).clamp(-40_000.0, 40_000.0)
      change += (offset - offsets[note]).abs()
      offsets[note] = offset
    }

    for at, interval in found {
      wanted = offsets[interval.upper] - offsets[interval.lower] + prices[at]
      nearest = wanted.clamp(F64(interval.min_pure_stretch()), F64(interval.max_pure_stretch()))
      limit = F64(samples.model_limit(interval, limits))
      error = ((wanted - nearest) / (1.0 + F64(interval.time) / 50.0)).clamp(-limit, limit)
      distances[at] = error.abs()
      stretch = nearest + error
      change += (stretch - stretches[at]).abs() + (wanted - stretch - prices[at]).abs()
      stretches[at] = stretch
      prices[at] = wanted - stretch
    }

    if change < 1e-5 { return distances }
  }
}

test "both solvers find a pure tuning that the model approaches slowly" {
  found =
    intervals_in("C#4 F4 1, C4 F4 1") + List.filled(18, Interval { lower: 0, upper: 1, time: 1 })
  expect weighted_squares(found, solve(found, Limits.single(3000), 0)) == 0
  expect model_harshnesses(found, Limits.single(3000), 0).all(harshness => harshness < 10.0)
}

test "the model goes on while a note moves, even if no stretch or price does" {
  // Its second round takes E just to the limit, which leaves both as they were.
  found = intervals_in("C#4 E4 1")
  expect weighted_squares(found, solve(found, Limits.single(1000), 1)) == 0
  expect model_harshnesses(found, Limits.single(1000), 1).all(harshness => harshness < 10.0)
}

fn expect_agreement(found: [Interval], limits: Limits, reference_note: PitchClass) {
  tuning = solve(found, limits, reference_note) catch _ { return }
  for at, expected in model_harshnesses(found, limits, reference_note) {
    expect (F64(found[at].harshness(tuning)) - expected).abs() < 10.0
  }
}

test "agrees with a second solver to a hundredth of a cent" (
  dyads: [Dyad; 20],
  cents: SmallLimit,
  reference_note: PitchClass,
) {
  set_time_limit(120s)
  expect_agreement(intervals_of(dyads), Limits.single(cents * 1000), reference_note)
}

test "agrees with the second solver on chains, which often reach the 40 cents" (
  chain: Chain,
  cents: SmallLimit,
  reference_note: PitchClass,
) {
  set_time_limit(120s)
  expect_agreement(intervals_in(chain.written()), Limits.single(cents * 1000), reference_note)
}

test "agrees with the second solver when there are several limits" (
  chain: Chain,
  dyads: [Dyad; 12],
  drawn: DrawnLimits,
  reference_note: PitchClass,
) {
  set_time_limit(120s)
  expect_agreement(intervals_of(dyads), drawn.limits(), reference_note)
  expect_agreement(intervals_in(chain.written()), drawn.limits(), reference_note)
}

// The notes that intervals join to this one, directly or through others.
fn joined_to(note: Int, found: [Interval]) -> Set<Int> {
  var joined = Set.of([note])
  for _ in 0..11 {
    for interval in found {
      if joined.has(interval.lower) or joined.has(interval.upper) {
        joined.extend([interval.lower, interval.upper])
      }
    }
  }

  joined
}

test "notes that nothing ties to the reference are centered on equal temperament" (
  dyads: [Dyad; 6],
  cents: SmallLimit,
  reference_note: PitchClass,
) {
  set_time_limit(120s)
  found = intervals_of(dyads)
  tuning = solve(found, Limits.single(cents * 1000), reference_note) catch _ { return }
  for note in 0..12 {
    joined = joined_to(note, found).keys()
    if joined.has(reference_note) { continue }

    // They can only be off center if a note on the other side has no room to move.
    total = joined.sum(other => tuning[other])
    expect 2 * total.abs() <= joined.size
      or joined.any(other => tuning[other] == -40_000 * total.sign())
  }
}
