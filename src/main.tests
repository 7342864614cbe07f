// These tests run the real main on a simulated machine.
import server/scenarios { CommandResult, run_command, write_file }
import ./answers
import ./samples { sarabande }

fn with_tool(scene: fn()) {
  scenarios.run(main, autostart: false, files: [("sarabande", sarabande)], scene)
}

test "a score in a file gets an explanation, an order and its pitches" with scenarios {
  with_tool(() => {
    answer = run_command("sarabande --limit 15 --pitch 440")
    expect answer.exit_code == 0 and answer.stderr == ""
    expect answer.stdout.starts_with(
      "The score has 2 voices.\nThis tuning keeps every interval in the piece within"
    )
    expect answer.stdout.lines().count(line => line.starts_with("Step ")) == 12
    expect answer.stdout.contains("\nA 3 is 220 hertz, which is the same.\n")
  })
}

test "a voice that ends early is mentioned just after the number of voices" with scenarios {
  with_tool(() => {
    expect run_command("-", input: "C4 1\nvoice bass\nC3 2").stdout.starts_with(
      "The score has 2 voices.\n"
        + "Check your durations, since the voice with no name, on line 1,"
        + " ends before the voice named bass, on line 2.\nIt is shorter by 1.\n"
    )
  })
}

test "a score that's cut short after a voice's name gets a warning" with scenarios {
  with_tool(() => {
    right_hand = sarabande.cut_text("D3 3").0
    expect right_hand.ends_with("voice left\n")
    expect run_command("-", input: right_hand).stdout.starts_with(
      "The score has 2 voices.\n"
        + "Check your durations, since the voice named left, on line 12,"
        + " ends before the voice named right, on line 2.\nIt is shorter by 24.\n"
    )
  })
}

test "a short voice is named, with its gap" with scenarios {
  with_tool(() => {
    text = "voice right\nE4 1, G4 1\nvoice left\nC3 1, C3 1/2\n"
    expect run_command("-", input: text)
      == CommandResult { stdout: "{answers.short_left_hand}\n{answers.steps_for_c_major}\n" }
  })
}

test "a short voice keeps the capitals that it was first named in" with scenarios {
  with_tool(() => {
    text = "voice RH\nE4 1/3, G4 1/3\nvoice LH\nC3 2\nVOICE rh\nE4 2/3\n"
    expect run_command("-", input: text) == CommandResult {
      stdout: "{answers.short_in_first_capitals}\n{answers.steps_for_c_major}\n",
    }
  })
}

test "notes before any name can be the short voice, and a decimal gap is a fraction"
    with scenarios {
  with_tool(() => {
    text = "# The top line has no name.\nA4 0.25, rest 0.25\nvoice Bass\nD3 2\n"
    expect run_command("-", input: text)
      == CommandResult { stdout: "{answers.short_with_no_name}\n" }
  })
}

test "the longest voice may have no name, and an empty one is short by the whole piece"
    with scenarios {
  with_tool(() => {
    text = "G4 3\nvoice Tenor2\nE4 1\nvoice bass\nC3 1, rest 2\nvoice spare\n"
    expect run_command("-", input: text)
      == CommandResult { stdout: "{answers.two_short_voices}\n{answers.steps_for_c_major}\n" }
  })
}

test "a short voice is compared with the first of the longest, even if it's impossible"
    with scenarios {
  with_tool(() => {
    text = "voice Alto\nE4 1\nvoice Soprano\nE4 G#4 C5 2.25\nvoice Basso\nC3 1, r 5/4\n"
    expect run_command("- --major-thirds 10", input: text)
      == CommandResult { exit_code: 1, stdout: "{answers.short_with_several_limits}\n" }
  })
}

test "voices that end together get no warning, however their durations are written" with scenarios {
  with_tool(() => {
    text = "voice right\nE4 1/3, G4 1/3, E4 1/3\nvoice left\nC3 0.5, rest 1/2\n"
    expect run_command("-", input: text)
      == CommandResult { stdout: "{answers.even_voices}\n{answers.steps_for_c_major}\n" }
  })
}

test "rounded triplets get a warning, even if they make the request impossible" with scenarios {
  with_tool(() => {
    text = "voice right\nE4 .33, E4 .33, E4 .33, G#4 2\n"
      + "voice left\nC3 1, E3 1, E3 .33, E3 .33, E3 .33\n"
    expect run_command("- --major-thirds 10", input: text)
      == CommandResult { exit_code: 1, stdout: "{answers.rounded_and_impossible}\n" }

    exact = run_command("- --limit 10", input: text.replace(".33", "1/3"))
    expect exact.stdout.contains("They are all pure.") and not exact.stdout.contains("triplet")
  })
}

test "the first rounded triplet is mentioned once, after the short voices" with scenarios {
  with_tool(() => {
    text = "# Not 0.33 yet.\nvoice right\nE4 1.25, rest 1/3\nG4 0.667\nvoice left\nC3 1.66\n"
    expect run_command("- --pitch 450", input: text)
      == CommandResult { stdout: "{answers.rounded_and_short}\n" }
  })
}

test "a name that can't be printed is put in words, and changes nothing else" with scenarios {
  with_tool(() => {
    answer = run_command("-", input: "voice Ténor\nE4 2\nvoice left-hand\nC3 1\n")
    plain = run_command("-", input: "voice upper1\nE4 2\nvoice lower1\nC3 1\n").stdout
    expect plain.contains("named lower1, on line 3, ends before the voice named upper1, on line 1.")
    expect answer == CommandResult {
      stdout: plain.replace("upper1", "Tenor with an accent").replace("lower1", "left dash hand"),
    }
  })
}

test "a misspelled voice is counted, though the voices end together" with scenarios {
  with_tool(() => {
    text = "voice right\nE4 1\nvoice left\nC3 1\nvoice rihgt\nG4 1\n"
    expect run_command("- --reference A4 --pitch 480", input: text)
      == CommandResult { stdout: "{answers.misspelled_voice}\n" }
  })
}

test "the voices are counted even if the request is impossible" with scenarios {
  with_tool(() => {
    expect run_command("- --limit 5", input: "voice right\nE4 G#4 C5 2\nvoice left\nC3 1\n")
      == CommandResult { exit_code: 1, stdout: "{answers.uneven_and_impossible}\n" }
  })
}

test "one voice isn't counted, even if it's named twice" with scenarios {
  with_tool(() => {
    expect run_command("-", input: "voice right\nC4 E4 1\nvoice Right\nG4 1")
      == run_command("-", input: "C4 E4 1, G4 1")
  })
}

fn refusal(message: Str) -> CommandResult { CommandResult { exit_code: 2, stderr: "{message}\n" } }

fn usage_refusal(message: Str) -> CommandResult {
  refusal("{message} To hear more, add two dashes and the word help.")
}

test "a bad score is refused in sentences" with scenarios {
  with_tool(() => {
    expect run_command("missing") == refusal("The score file does not exist.")
    expect run_command("-", input: "rest 1") == refusal("The score has no notes.")
    expect run_command("-", input: "C4 1\nD4")
      == refusal("On line 2 of the score, a note or a rest has no duration after it.")
    expect run_command("-", input: "F# 1").stderr.ends_with("It is spelled F, hash.\n")
  })
}

test "a numbered voice, or a sharp before its letter, isn't taken for a comment" with scenarios {
  (text, line) = each(
    ("voice violin #1\nE4 1, F4 1\nvoice violin #2\nC4 1, A3 1\n", 1),
    ("C4 G4 2, C4 E4 1\n#F4 D4 1\n", 2),
    ("#Allemande\nC4 E4 1\n", 1),
  )

  with_tool(() => {
    expect run_command("-", input: text) == refusal(
      "On line {line} of the score, a word begins with a hash. A sharp goes after its letter,"
        + " a voice has a name of one word, and a comment needs a space after its hash."
    )
  })
}

test "a no-break space gets the refusal for a voice with no name" with scenarios {
  with_tool(() => {
    expect run_command("-", input: "E4 1\nvoice {each("", "\u{a0}")}\nC4 1\n") == refusal(
      "On line 2 of the score, the word voice needs a name of one word after it, and nothing more."
    )
  })
}

test "zeros at the end of a decimal change nothing" with scenarios {
  with_tool(() => {
    text = "## Bar 1, where #F4 would be a slip\nvoice violin#1\n"
      + "C4 E4 {each(".5", ".50000000000000000000")} # a half\n#\n"
    expect run_command("- --reference A4 --pitch 466.2", input: text)
      == CommandResult { stdout: "{answers.long_decimal_from_a_high_a}\n" }
  })
}

test "a decimal with too many digits is called too finely divided" with scenarios {
  with_tool(() => {
    expect run_command("-", input: "C4 E4 .33333333333333333333\n") == refusal(
      "On line 1 of the score, the durations become too long or too finely divided"
        + " to add up exactly."
    )
  })
}

test "a voice's name in an older encoding is refused" with scenarios {
  with_tool(() => {
    // These are the Chinese for right hand and left hand, in GBK.
    right: List<u8> = [0xd3, 0xd2, 0xca, 0xd6]
    left: List<u8> = [0xd7, 0xf3, 0xca, 0xd6]
    write_file("hands", concat(["voice ", right, "\nE4 1\nvoice ", left, "\nC4 1\n"]))
    expect run_command("hands") == refusal(
      "On line 1 of the score, the name of the voice cannot be read."
        + " Use plain English letters, or save the score as UTF 8."
    )
  })
}

test "a byte that isn't UTF-8 is harmless in a comment, and refused anywhere else" with scenarios {
  text = "voice up\nE4 1, r 1/2 # top\nvoice low\nC#4 1.5"
  at = each(0..=text.size)
  is_in_comment = text[..at].contains(" #") and text[at..].contains("\nvoice low")
  with_tool(() => {
    write_file("damaged", concat([text[..at], [0xe9], text[at..]]))
    answer = run_command("damaged")
    if is_in_comment {
      expect answer == run_command("-", input: text)
    } else {
      expect answer.exit_code == 2 and answer.stdout == ""
      expect answer.stderr.starts_with("On line {text[..at].count("\n") + 1} of the score,")
    }
  })
}

test "a bad command line is refused in sentences" with scenarios {
  with_tool(() => {
    expect run_command("") == usage_refusal("Give the name of a score file.")
    expect run_command("a b") == usage_refusal("Give only one score file.")
    expect run_command("a --limit") == usage_refusal("Each option needs a value after it.")
    expect run_command("a --fork 1") == usage_refusal(
      "The options are limit, fifths, major thirds, minor thirds, reference and pitch,"
        + " each after two dashes. If a name has two words, join them with one dash."
    )
    expect run_command("- --major-thirds 1200.5", input: "C4 E4 1\n") == refusal(
      "The limit for major thirds and minor sixths has to be a number of cents from 0 to 1200,"
        + " with at most 3 decimal places."
    )
    expect run_command("a --reference C5")
      == refusal("A reference other than A 4 needs the pitch option too.")
  })
}

test "the help is in sentences too" with scenarios {
  with_tool(() => {
    expect run_command("--help") == CommandResult { stdout: help.join("\n") + "\n" }
    for words in [
      "option fifths",
      "option major thirds",
      "option minor thirds",
      "other intervals",
      "40 cents",
      "comment",
      "triplets as fractions",
      "above 450 hertz",
    ] {
      expect help.any(sentence => sentence.contains(words))
    }
  })
}
