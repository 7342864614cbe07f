// The number of voices, and the order of what she's told about them. The two warnings have their
// own tests, in short_voices.tests and triplets.tests.
import ./drawn { Entry }
import ./notation

test "several voices get their number, each short one with its gap, any triplet, and no more" (
  entries: List<Entry>,
) {
  piece = notation.parse(drawn.written(entries))
  var leads = List<Text>()
  if drawn.voice_count(entries) > 1 {
    leads.push("The score has {drawn.voice_count(entries)} voices.")
    for _ in 0..drawn.short_voice_count(entries) {
      leads.push("Check your durations, since")
      leads.push("It is shorter by")
    }

    if piece.rounded_triplet_line is some(line) { leads.push("On line {line}, a decimal") }
  }

  said = about_voices(piece)
  expect said.size == leads.size
  for at, lead in leads { expect said[at].starts_with(lead) }
}
