// The intervals between the twelve notes, and how harsh each is in a tuning.
import ./pitch { PitchClass }
import ./speech

// Sizes are whole thousandths of a cent, so that comparing one with the limit is exact.
pub const cent = 1000
pub const semitone = 100 * cent
pub const octave = 12 * semitone

pub type Cents = Decimal(3)

pub fn in_cents(size: Int) -> Text { speech.quantity(Cents.units(size).text(), "cent") }

pub fn round_to_tenth(size: Int) -> Int { (size + 50 * size.sign()) / 100 * 100 }

// The most harshness that the player will accept.
pub type Limit = Int where 0 <= it <= octave

// The kinds of interval that share a limit. The earlier rows matter more to her.
pub table Family | title: Str {
  fifths         | "fifths and fourths"
  major_thirds   | "major thirds and minor sixths"
  minor_thirds   | "minor thirds and major sixths"
  others         | "other intervals"
}

// A family that has no limit of its own counts among the others.
pub data Limits {
  fifths: Limit? = none,
  major_thirds: Limit? = none,
  minor_thirds: Limit? = none,
  others: Limit,
}

pub fn Limits.single(limit: Limit) -> Limits { Limits { others: limit } }

pub fn Limits.own(self, family: Family) -> Limit? {
  match family {
    :fifths => @fifths
    :major_thirds => @major_thirds
    :minor_thirds => @minor_thirds
    :others => @others
  }
}

pub fn Limits.replacing(self, family: Family, limit: Limit) -> Limits {
  claim every other: Family {
    result.own(other) == if other == family { limit } else { @own(other) }
  }

  match family {
    :fifths => Limits { ..self, fifths: limit }
    :major_thirds => Limits { ..self, major_thirds: limit }
    :minor_thirds => Limits { ..self, minor_thirds: limit }
    :others => Limits { ..self, others: limit }
  }
}

pub fn Limits.is_single(self) -> Bool { self == Limits.single(@others) }

// Her limits, in the order that she hears them.
pub fn Limits.listed(self) -> List<(Family, Limit)> {
  Family.all.filter_map(family => @own(family).map(limit => (family, limit)))
}

// How far each note is above its pitch in equal temperament.
pub type Tuning = [Int; 12]

pub const equal_temperament: Tuning = [0; 12]

// The rows are in order of semitones. A consonance has one pure size. A dissonance has several, and
// any size from the narrowest to the widest counts as pure.
pub table Kind  | title: Str      | family: Family | narrowest: Int | widest: Int {
  minor_second  | "minor second"  | :others        | 70_673         | 111_731    // 25:24 to 16:15
  major_second  | "major second"  | :others        | 182_404        | 203_910    // 10:9 to 9:8
  minor_third   | "minor third"   | :minor_thirds  | 315_641        | 315_641    // 6:5
  major_third   | "major third"   | :major_thirds  | 386_314        | 386_314    // 5:4
  fourth        | "fourth"        | :fifths        | 498_045        | 498_045    // 4:3
  tritone       | "tritone"       | :others        | 582_512        | 617_488    // 7:5 to 10:7
  fifth         | "fifth"         | :fifths        | 701_955        | 701_955    // 3:2
  minor_sixth   | "minor sixth"   | :major_thirds  | 813_686        | 813_686    // 8:5
  major_sixth   | "major sixth"   | :minor_thirds  | 884_359        | 884_359    // 5:3
  minor_seventh | "minor seventh" | :others        | 996_090        | 1_017_596  // 16:9 to 9:5
  major_seventh | "major seventh" | :others        | 1_088_269      | 1_129_327  // 15:8 to 48:25
}

// Two notes that sound together, in any octaves, and for how long in all.
pub data Interval { lower: PitchClass, upper: PitchClass, time: Int } where lower != upper, time > 0

fn Interval.semitones(self) -> Int { (@upper - @lower + 12) % 12 }

pub fn Interval.kind(self) -> Kind { Kind.all[@semitones() - 1] }

// How much wider the interval is than in equal temperament.
pub fn Interval.stretch(self, tuning: Tuning) -> Int { tuning[@upper] - tuning[@lower] }

pub fn Interval.min_pure_stretch(self) -> Int { @kind().narrowest - @semitones() * semitone }
pub fn Interval.max_pure_stretch(self) -> Int { @kind().widest - @semitones() * semitone }

pub fn Interval.is_wide(self, tuning: Tuning) -> Bool { @stretch(tuning) > @max_pure_stretch() }

// The interval's distance from pure.
pub fn Interval.harshness(self, tuning: Tuning) -> Int {
  stretch = @stretch(tuning)
  max(0, max(stretch - @max_pure_stretch(), @min_pure_stretch() - stretch))
}

// The family whose limit covers this interval.
pub fn Interval.family(self, limits: Limits) -> Family {
  if limits.own(@kind().family) is none { :others } else { @kind().family }
}

pub fn Interval.limit(self, limits: Limits) -> Limit {
  // The claims rely on this, so it goes by semitones and not by the table of kinds.
  claim result == match @semitones() {
    5 | 7 => limits.fifths else limits.others
    4 | 8 => limits.major_thirds else limits.others
    3 | 9 => limits.minor_thirds else limits.others
    else => limits.others
  }

  limits.own(@kind().family) else limits.others
}

// The player's rule: no interval is narrower or wider than pure by more than its limit.
pub spec fn meets_limits(intervals: [Interval], tuning: Tuning, limits: Limits) -> Bool {
  every interval in intervals {
    limit = interval.limit(limits)
    size = interval.semitones() * semitone + tuning[interval.upper] - tuning[interval.lower]
    interval.kind().narrowest - limit <= size <= interval.kind().widest + limit
  }
}

pub fn is_within(intervals: [Interval], tuning: Tuning, limits: Limits) -> Bool {
  claim result == meets_limits(intervals, tuning, limits)

  intervals.all(interval => interval.harshness(tuning) <= interval.limit(limits))
}

// No note is more than 40 cents from equal temperament.
pub spec fn is_near_equal(tuning: Tuning) -> Bool {
  every note in 0..12 { -40_000 <= tuning[note] <= 40_000 }
}

// The tuning keeps her reference, her limits and the 40 cents.
pub spec fn is_allowed(
  intervals: [Interval],
  tuning: Tuning,
  limits: Limits,
  reference_note: PitchClass,
) -> Bool {
  tuning[reference_note] == 0 and meets_limits(intervals, tuning, limits) and is_near_equal(tuning)
}

pub spec fn Interval.size(self, tuning: Tuning) -> Int {
  @semitones() * semitone + tuning[@upper] - tuning[@lower]
}

pub spec fn Interval.distance_from_pure(self, tuning: Tuning) -> Int {
  distance_outside(@size(tuning), @kind().narrowest, @kind().widest)
}

pub spec fn distance_outside(size: Int, narrowest: Int, widest: Int) -> Int {
  if size < narrowest { narrowest - size } else if size > widest { size - widest } else { 0 }
}

pub spec fn squared(number: Int) -> Int { number * number }

// How badly a tuning suits the piece.
pub spec fn strain(intervals: [Interval], tuning: Tuning) -> Int {
  intervals.sum(interval => interval.time * squared(interval.distance_from_pure(tuning)))
}

// The sum of squares that the tuning is chosen to minimize.
pub fn weighted_squares(intervals: [Interval], tuning: Tuning) -> i128 {
  claim result == strain(intervals, tuning)

  var total: i128 = 0
  for at, interval in intervals {
    invariant total == strain(intervals[..at], tuning)

    harshness = interval.harshness(tuning)
    total += i128(interval.time) * i128(harshness * harshness)
  }

  total
}
