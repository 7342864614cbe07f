// tune SCORE [--limit CENTS] [--fifths CENTS] [--major-thirds CENTS] [--minor-thirds CENTS]
//   [--reference NOTE] [--pitch HERTZ]
//
// The help and the errors are worded here, since the usual ones have columns, brackets and quotes.
import cli
import io
import system
import ./mistakes { ScoreError }
import ./notation
import ./report { Report }
import ./request { LimitTexts, RequestError }
import ./speech { Sentence }

// Every line that this code prints is a speakable sentence, and it has no other way to reach her.
claim before Console.print(line) { speech.is_speakable(line) }
claim before io.print_error(line) { speech.is_speakable(line) }
claim never uses Stdout except [Console.print, cli.read]  // cli.read is told not to print its help.
claim never uses Log except [io.print_error]

const exit_impossible = 1
const exit_bad_input = 2

data Options {
  score: cli.FileOrDash,
  limit: Text?,
  fifths: Text?,
  major_thirds: Text?,
  minor_thirds: Text?,
  reference: Text?,
  pitch: Text?,
}

Options is cli.Cli { score as "SCORE" }

const help: List<Sentence> = [
  "This command chooses a keyboard tuning for one piece, and tells you how to set it by ear.",
  "Give it the name of your score file, or a single dash to read standard input.",
  "There are six options. Type each as two dashes joined to its name, then a space and a value.",
  "If a name has two words, join them with one dash.",
  "The option limit is the most cents that any interval may be from pure. It is normally 22.",
  "The option fifths replaces that limit for fifths and fourths.",
  "The option major thirds replaces it for major thirds and minor sixths.",
  "The option minor thirds replaces it for minor thirds and major sixths.",
  "With any of those three, the option limit covers the rest, which are called other intervals.",
  "The option reference is the note of your tuning fork, with its octave. It is normally A4.",
  "The option pitch is the frequency of that note in hertz. For A4 it is normally 415.",
  "A pitch above 450 hertz needs the reference option too, even if the fork is an A.",
  "No note is put more than 40 cents from equal temperament, and no option changes that.",
  "In the score, write a note, a space and a duration, and then a comma or a new line.",
  "A note is a letter, any sharp or flat, and an octave, with no spaces. Middle C is C4.",
  "For a sharp, write a hash sign or the word sharp. For a flat, write the letter b or the word flat.",
  "A duration is a whole number, a decimal, or a fraction with a slash, in any unit that you keep to.",
  "Write triplets as fractions, so that they add up exactly.",
  "For a chord, write several notes before one duration. For a silence, write rest in place of a note.",
  "To begin a voice, write the word voice and a name of one word, on a line of their own.",
  "All voices start together, and one that you name again goes on from where it stopped.",
  "To begin a comment, write a hash sign and then a space. The rest of that line is left out.",
]

const list_of_options: Text =
  "The options are limit, fifths, major thirds, minor thirds, reference and pitch,"
    + " each after two dashes. If a name has two words, join them with one dash."

table usage_problem(reason: cli.StopReason) -> Str {
  :too_few or :no_path                      => "Give the name of a score file."
  :too_many                                 => "Give only one score file."
  :missing_value or :value_starts_with_dash => "Each option needs a value after it."
  else                                      => list_of_options
}

table file_problem(reason: system.FsError) -> Str {
  :missing   => "The score file does not exist."
  :denied    => "You do not have permission to read the score file."
  :is_folder => "The score has to be a file, but that is a folder."
  else       => "The score could not be read."
}

type EmptyScore {}

fn run(options: Options) -> Report {
  limits = LimitTexts {
    fifths: options.fifths,
    major_thirds: options.major_thirds,
    minor_thirds: options.minor_thirds,
    others: options.limit,
  }

  wish = request.parse(limits, options.reference, options.pitch)

  // A comment in an older encoding is harmless, and anywhere else a bad byte spoils its word.
  piece = notation.parse(io.reader_or_stdin(options.score.path()).read_all().utf8_lossy())
  if piece.sounds.is_empty() { fail EmptyScore {} }
  report.write(piece, wish)
}

fn say(sentences: [Sentence]) {
  for sentence in sentences { Console.print(sentence) }
}

fn refuse(message: Sentence) -> u8 {
  io.print_error(message)
  exit_bad_input
}

fn main() -> u8 {
  options = cli.read<Options>("tune", prints_help: false) catch error {
    if error.reason is not :help {
      return refuse("{usage_problem(error.reason)} To hear more, add two dashes and the word help.")
    }

    say(help)
    return 0
  }

  answer = run(options) catch failure {
    return match failure {
      RequestError(error) => refuse(error.message)
      ScoreError(error) => refuse(error.message())
      EmptyScore(_) => refuse("The score has no notes.")
      io.Error(error) => refuse(file_problem(error.reason))
    }
  }

  say(answer.sentences)
  if answer.is_possible { 0 } else { exit_impossible }
}
