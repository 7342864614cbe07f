// Weighs each interval by how long its two notes sound together.
import ./intervals { Interval }
import ./pitch { KeyNumber, class_of }
import ./score { Sound }

type KeyEvent { time: Size, key: KeyNumber, is_press: Bool }

// Several voices may hold one key, which still sounds only once.
type HeldKey { since: Size, voices: Int = 0 }

fn key_events(sounds: [Sound]) -> List<KeyEvent> {
  var events = List<KeyEvent>()
  for sound in sounds {
    events.push(KeyEvent { time: sound.start, key: sound.key, is_press: true })
    events.push(KeyEvent { time: sound.end, key: sound.key, is_press: false })
  }

  events.sort_by_int(event => event.time)
  events
}

// Adds up the time for every pair of keys, indexed by the lower one's note and then the upper's.
fn times_together(sounds: [Sound]) -> [[Int; 12]; 12] {
  var times = [[0; 12]; 12], held_keys = Map<KeyNumber, HeldKey>()
  for event in key_events(sounds) {
    edit held = held_keys.get_or_insert(event.key, HeldKey { since: event.time })
    held.voices += if event.is_press { 1 } else { -1 }
    if held.voices > 0 { continue }

    // A pair is counted when the first of its keys is released.
    since = held.since
    _ = held_keys.swap_remove(event.key)
    for key, other in held_keys {
      together = event.time - max(since, other.since)
      times[class_of(min(key, event.key))][class_of(max(key, event.key))] += together
    }
  }

  times
}

// Returns the intervals that sound, longest first. Octaves are always pure, so they're left out.
pub fn weigh(sounds: [Sound]) -> List<Interval> {
  var found = List<Interval>()
  for lower, row in times_together(sounds) {
    for upper, time in row {
      if lower != upper and time > 0 { found.push(Interval { lower, upper, time }) }
    }
  }

  found.sorted_by(interval => -interval.time)
}
