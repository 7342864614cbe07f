import ./drawn
import ./notation

fn weights_of(text: Str) -> Text {
  weigh(notation.parse(text).sounds)
    .map(interval => "{interval.kind().title} {interval.time}")
    .join(", ")
}

test weights_of {
  "C4 1, E4 1, G4 1"          => ""
  "C3 C4 1"                   => ""
  "C3 4\nvoice b\nE4 1, G4 3" => "fifth 3, major third 1"
  "E3 C4 2"                   => "minor sixth 2"
  "C4 E4 1\nvoice b\nC4 1"    => "major third 1"
  "C3 C4 E4 1"                => "major third 2"
}

type Tick = Int where 0 <= it < 8
type FewKeys = Int where 40 <= it < 60

test "agrees with listening at every tick" (notes: List<(FewKeys, Tick, Tick)>) {
  sounds = notes.map(((key, start, extra)) => Sound { key, start, end: start + extra + 1 })
  var heard = Map<(Int, Int), Int>()
  for tick in 0..16 {
    keys = Set.of(sounds.filter(sound => sound.start <= tick < sound.end).map(sound => sound.key))
    for low in keys {
      for high in keys {
        if low < high and (high - low) % 12 != 0 { heard.increment((low % 12, high % 12)) }
      }
    }
  }

  found = weigh(sounds)
  expect found.size == heard.size
  expect found.all(interval => heard.get((interval.lower, interval.upper)) == interval.time)
}

test "a written score has just the intervals that are heard in it" (entries: List<drawn.Entry>) {
  piece = notation.parse(drawn.written(entries))
  heard = drawn.listen(entries)
  found = weigh(piece.sounds)
  expect found.map(interval => (Int(interval.lower), Int(interval.upper))).sorted()
    == heard.keys().sorted()
  expect found.map(interval => -interval.time).is_sorted()

  // The two count time in different ticks, so each is taken as a share of the whole piece.
  length = piece.voices.map(voice => voice.end).max() else 0
  for interval in found {
    expect interval.time * drawn.total_ticks(entries)
      == heard[(interval.lower, interval.upper)] * length
  }
}
