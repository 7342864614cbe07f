// Scores, intervals and limits for the tests of several modules.
import ./drawn { Heard, written_key }
import ./intervals { Interval, Limit, Limits }
import ./notation
import ./pitch { PitchClass }
import ./weights

pub const sarabande: Str = embed "../examples/sarabande.txt"

pub const circle_of_fifths = """
  C3 G3 1, G3 D4 1, D3 A3 1, A3 E4 1, E3 B3 1, B3 F#4 1
  F#3 C#4 1, C#3 G#3 1, G#3 Eb4 1, Eb3 Bb3 1, Bb3 F4 1, F3 C4 1
  """

// Four pure fifths overshoot a pure major third by the syntonic comma, 21.506 cents.
pub const four_fifths_and_a_third = "C3 G3 1, G3 D4 1, D3 A3 1, A3 E4 1, C4 E4 1"

pub fn intervals_in(text: Str) -> List<Interval> { weights.weigh(notation.parse(text).sounds) }

pub fn heard_in(text: Str) -> Heard {
  found = intervals_in(text)
  Map.of(found, interval => ((Int(interval.lower), Int(interval.upper)), interval.time))
}

pub type PlayedKey = Int where 36 <= it < 72
pub type SmallCents = Int where 0 <= it <= 30

// Equal temperament meets any limit from 15.641 cents, so these are on both sides of possible.
pub type SmallLimit = Int where 0 <= it <= 20

// In thousandths of a cent.
pub type FineLimit = Int where 0 <= it <= 30_000

// A whole limit is already on a tenth of a cent, and a fine one tries the rounding.
pub type DrawnLimit = whole(SmallLimit) | fine(FineLimit)

fn DrawnLimit.limit(self) -> Limit {
  match self {
    :whole(cents) => cents * 1000
    :fine(thousandths) => thousandths
  }
}

pub data DrawnLimits { own: [DrawnLimit?; 3], others: DrawnLimit }

pub fn DrawnLimits.limits(self) -> Limits {
  Limits {
    fifths: @own[0]?.limit(),
    major_thirds: @own[1]?.limit(),
    minor_thirds: @own[2]?.limit(),
    others: @others.limit(),
  }
}

// The limit for an interval, worked out without the program's table.
pub fn model_limit(interval: Interval, limits: Limits) -> Int {
  own = match (interval.upper - interval.lower).abs() {
    5 | 7 => limits.fifths
    4 | 8 => limits.major_thirds
    3 | 9 => limits.minor_thirds
    else => none
  }

  own else limits.others
}

// A model by another method (Floyd and Warshall's). It finds the most that each note can be above
// each other, and there's a tuning unless some note has to be below itself.
pub fn model_is_possible(
  found: [Interval],
  limits: Limits,
  reference_note: PitchClass,
  room: Int,
) -> Bool {
  var rise = [[2 * room; 12]; 12]
  for note in 0..12 {
    rise[reference_note][note] = room
    rise[note][reference_note] = room
  }

  for interval in found {
    Interval { lower, upper, .. } = interval
    limit = model_limit(interval, limits)
    rise[lower][upper] = min(rise[lower][upper], limit + interval.max_pure_stretch())
    rise[upper][lower] = min(rise[upper][lower], limit - interval.min_pure_stretch())
  }

  for via in 0..12 {
    for from in 0..12 {
      for to in 0..12 {
        rise[from][to] = min(rise[from][to], rise[from][via] + rise[via][to])
      }
    }
  }

  every note in 0..12 { rise[note][note] >= 0 }
}

pub type Semitones = Int where 1 <= it < 12
pub data Dyad { lower: PitchClass, semitones: Semitones, extra_time: u8 }

pub fn intervals_of(dyads: [Dyad]) -> List<Interval> {
  dyads.map(dyad => Interval {
    lower: dyad.lower,
    upper: (dyad.lower + dyad.semitones) % 12,
    time: Int(dyad.extra_time) + 1,
  })
}

// Each of these is wider when it's pure than in equal temperament, or can be.
table Leap    | semitones: Int {
  minor_third | 3
  minor_sixth | 8
  fifth       | 7
  tritone     | 6
}

// Pairs of notes that each begin where the last ended, so that their stretches add up. Notes that
// are drawn freely seldom move far.
pub data Chain { first: PitchClass, is_falling: Bool, leaps: [(Leap, u8); 8] }

pub fn Chain.written(self) -> Text {
  var text = "", note: Int = @first
  for (leap, extra_time) in @leaps {
    next = (note + if @is_falling { -leap.semitones } else { leap.semitones }).floor_mod(12)
    text.add("{written_key(48 + note)} {written_key(48 + next)} {Int(extra_time) + 1}\n")
    note = next
  }

  text
}
