// The command line, the score's file and the help. Each other subject's cases are with its own
// tests.
import server/scenarios { CommandResult }
import ./command { answered, refused, run_tune }
import ./samples { sarabande }

test "a score in a file gets an explanation, an order and its pitches" with scenarios {
  answer = run_tune("sarabande --limit 15 --pitch 440", files: [("sarabande", sarabande)])
  expect answer.exit_code == 0 and answer.stderr == ""
  expect answer.stdout.starts_with(
    "The score has 2 voices.\nThis tuning keeps every interval in the piece within"
  )
  expect answer.stdout.lines().count(line => line.starts_with("Step ")) == 12
  expect answer.stdout.contains("\nA 3 is 220 hertz, which is the same.\n")
}

const readme: Str = embed "../README.md"

test "the README's first tuning runs as shown" with scenarios {
  text =
    readme.cut_text("    echo '").1?.cut_text("' | tmp/tune -\n").0 else panic("it has no score")
  shown = run_tune("-", input: text).stdout.lines().map(line => "    {line}\n").join("")
  expect shown.contains("Step 12.") and readme.contains(":\n\n{shown}\n")
}

test "a file that's missing is refused in a sentence" with scenarios {
  expect run_tune("missing") == refused("The score file does not exist.")
}

fn usage_refusal(message: Str) -> CommandResult {
  refused("{message} To hear more, add two dashes and the word help.")
}

test "a bad command line is refused in sentences" with scenarios {
  expect run_tune("") == usage_refusal("Give the name of a score file.")
  expect run_tune("a b") == usage_refusal("Give only one score file.")
  expect run_tune("a --limit") == usage_refusal("Each option needs a value after it.")
  expect run_tune("a --fork 1") == usage_refusal(
    "The options are limit, fifths, major thirds, minor thirds, reference and pitch,"
      + " each after two dashes. If a name has two words, join them with one dash."
  )
}

test "the help is in sentences too" with scenarios {
  expect run_tune("--help") == answered(help.join("\n"))
  for words in [
    "option fifths",
    "option major thirds",
    "option minor thirds",
    "other intervals",
    "40 cents",
    "comment",
    "triplets as fractions",
    "above 450 hertz",
  ] {
    expect help.any(sentence => sentence.contains(words))
  }
}
