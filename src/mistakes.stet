// The mistakes for which a score is refused, and the words for each.
import ./speech { Sentence }

pub type Mistake =
  | unknown_word(Text)
  | missing_duration
  | missing_notes
  | rest_in_chord
  | joined_hash
  | bad_voice_line
  | unreadable_name
  | too_many_ticks

pub data ScoreError { line: Int, mistake: Mistake }

pub fn ScoreError.message(self) -> Sentence {
  problem = match @mistake {
    :unknown_word(word) => "a word is not a note with its octave, a rest, or a duration above zero."
      + " It is spelled {speech.spell(word)}"
    :missing_duration => "a note or a rest has no duration after it"
    :missing_notes => "a duration has no note or rest before it"
    :rest_in_chord => "a rest and a note share one duration"
    :joined_hash => "a word begins with a hash. A sharp goes after its letter,"
      + " a voice has a name of one word, and a comment needs a space after its hash"
    :bad_voice_line => "the word voice needs a name of one word after it, and nothing more"
    :unreadable_name => "the name of the voice cannot be read."
      + " Use plain English letters, or save the score as UTF 8"
    :too_many_ticks => "the durations become too long or too finely divided to add up exactly"
  }

  "On line {@line} of the score, {problem}."
}
