// These tests run the real main on a simulated machine.
import server/scenarios { CommandResult, run_command, write_file }
import ./answers
import ./samples { sarabande }

fn with_tool(scene: fn()) {
  scenarios.run(main, autostart: false, files: [("sarabande", sarabande)], scene)
}

test "a score in a file gets an explanation, an order and its pitches" with scenarios {
  with_tool(() => {
    answer = run_command("sarabande --limit 15 --pitch 440")
    expect answer.exit_code == 0 and answer.stderr == ""
    expect answer.stdout.starts_with(
      "The score has 2 voices.\nThis tuning keeps every interval in the piece within"
    )
    expect answer.stdout.lines().count(line => line.starts_with("Step ")) == 12
    expect answer.stdout.contains("\nA 3 is 220 hertz, which is the same.\n")
  })
}

fn refusal(message: Str) -> CommandResult { CommandResult { exit_code: 2, stderr: "{message}\n" } }

fn usage_refusal(message: Str) -> CommandResult {
  refusal("{message} To hear more, add two dashes and the word help.")
}

test "a bad score is refused in sentences" with scenarios {
  with_tool(() => {
    expect run_command("missing") == refusal("The score file does not exist.")
    expect run_command("-", input: "rest 1") == refusal("The score has no notes.")
    expect run_command("-", input: "C4 1\nD4")
      == refusal("On line 2 of the score, a note or a rest has no duration after it.")
    expect run_command("-", input: "F# 1").stderr.ends_with("It is spelled F, hash.\n")
  })
}

test "a numbered voice, or a sharp before its letter, isn't taken for a comment" with scenarios {
  (text, line) = each(
    ("voice violin #1\nE4 1, F4 1\nvoice violin #2\nC4 1, A3 1\n", 1),
    ("C4 G4 2, C4 E4 1\n#F4 D4 1\n", 2),
    ("#Allemande\nC4 E4 1\n", 1),
  )

  with_tool(() => {
    expect run_command("-", input: text) == refusal(
      "On line {line} of the score, a word begins with a hash. A sharp goes after its letter,"
        + " a voice has a name of one word, and a comment needs a space after its hash."
    )
  })
}

test "a no-break space gets the refusal for a voice with no name" with scenarios {
  with_tool(() => {
    expect run_command("-", input: "E4 1\nvoice {each("", "\u{a0}")}\nC4 1\n") == refusal(
      "On line 2 of the score, the word voice needs a name of one word after it, and nothing more."
    )
  })
}

test "zeros at the end of a decimal change nothing" with scenarios {
  with_tool(() => {
    text = "## Bar 1, where #F4 would be a slip\nvoice violin#1\n"
      + "C4 E4 {each(".5", ".50000000000000000000")} # a half\n#\n"
    expect run_command("- --reference A4 --pitch 466.2", input: text)
      == CommandResult { stdout: "{answers.long_decimal_from_a_high_a}\n" }
  })
}

test "a decimal with too many digits is called too finely divided" with scenarios {
  with_tool(() => {
    expect run_command("-", input: "C4 E4 .33333333333333333333\n") == refusal(
      "On line 1 of the score, the durations become too long or too finely divided"
        + " to add up exactly."
    )
  })
}

test "a voice's name in an older encoding is refused" with scenarios {
  with_tool(() => {
    // These are the Chinese for right hand and left hand, in GBK.
    right: List<u8> = [0xd3, 0xd2, 0xca, 0xd6]
    left: List<u8> = [0xd7, 0xf3, 0xca, 0xd6]
    write_file("hands", concat(["voice ", right, "\nE4 1\nvoice ", left, "\nC4 1\n"]))
    expect run_command("hands") == refusal(
      "On line 1 of the score, the name of the voice cannot be read."
        + " Use plain English letters, or save the score as UTF 8."
    )
  })
}

test "a byte that isn't UTF-8 is harmless in a comment, and refused anywhere else" with scenarios {
  text = "voice up\nE4 1, r 1/2 # top\nvoice low\nC#4 1.5"
  at = each(0..=text.size)
  is_in_comment = text[..at].contains(" #") and text[at..].contains("\nvoice low")
  with_tool(() => {
    write_file("damaged", concat([text[..at], [0xe9], text[at..]]))
    answer = run_command("damaged")
    if is_in_comment {
      expect answer == run_command("-", input: text)
    } else {
      expect answer.exit_code == 2 and answer.stdout == ""
      expect answer.stderr.starts_with("On line {text[..at].count("\n") + 1} of the score,")
    }
  })
}

test "a bad command line is refused in sentences" with scenarios {
  with_tool(() => {
    expect run_command("") == usage_refusal("Give the name of a score file.")
    expect run_command("a b") == usage_refusal("Give only one score file.")
    expect run_command("a --limit") == usage_refusal("Each option needs a value after it.")
    expect run_command("a --fork 1") == usage_refusal(
      "The options are limit, fifths, major thirds, minor thirds, reference and pitch,"
        + " each after two dashes. If a name has two words, join them with one dash."
    )
    expect run_command("- --major-thirds 1200.5", input: "C4 E4 1\n") == refusal(
      "The limit for major thirds and minor sixths has to be a number of cents from 0 to 1200,"
        + " with at most 3 decimal places."
    )
    expect run_command("a --reference C5")
      == refusal("A reference other than A 4 needs the pitch option too.")
  })
}

test "the help is in sentences too" with scenarios {
  with_tool(() => {
    expect run_command("--help") == CommandResult { stdout: help.join("\n") + "\n" }
    for words in [
      "option fifths",
      "option major thirds",
      "option minor thirds",
      "other intervals",
      "40 cents",
      "comment",
      "triplets as fractions",
      "above 450 hertz",
    ] {
      expect help.any(sentence => sentence.contains(words))
    }
  })
}
