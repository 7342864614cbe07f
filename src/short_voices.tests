// The warning for each voice that ends early.
import server/scenarios
import ./command { impossible, run_tune }

test "a name's accent, symbol or letter with no plain form is put in words" with scenarios {
  text = "voice Ténor\nE4 G#4 2\nvoice left_hand\nC4 1\nvoice Þriðja\nrest 1/3\n"
  expect run_tune("- --major-thirds 5", input: text) == impossible("""
    The score has 3 voices.
    Check your durations, since the voice named left underscore hand, on line 3, ends before the voice named Tenor with an accent, on line 1.
    It is shorter by 1.
    Check your durations, since the voice named symbol 222 ridja, on line 5, ends before the voice named Tenor with an accent, on line 1.
    It is shorter by 5 over 3.
    This request is impossible.
    No tuning keeps every interval in the piece within your limits, and every note within 40 cents of equal temperament.
    Any one of these changes is enough.
    For major thirds and minor sixths, try a limit of 13.7 cents.
    """)
}
