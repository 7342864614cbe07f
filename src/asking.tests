// Asks for a report as the harpsichordist would, for the tests of several modules.
import ./drawn { written_key }
import ./intervals { Limits }
import ./notation
import ./report { Report }
import ./request

pub data Fork { key: Int, hertz: F64 }

pub const baroque_fork = Fork { key: 57, hertz: 415.0 }

// Her limits in cents, by the words for what each covers, in the order that she should hear them.
pub type Asked = Map<Text, F64>

pub const others = "other intervals"

pub const families = [
  "fifths and fourths",
  "major thirds and minor sixths",
  "minor thirds and major sixths",
]

pub fn one_limit(limit: F64) -> Asked { Map.of_pairs([(others, limit)]) }

pub fn asked_for(limits: Limits) -> Asked {
  var asked = Map<Text, F64>()
  for at, own in [limits.fifths, limits.major_thirds, limits.minor_thirds] {
    if own is some(limit) { asked[families[at]] = F64(limit) / 1000.0 }
  }

  asked[others] = F64(limits.others) / 1000.0
  asked
}

pub fn ask(text: Str, asked: Asked, fork: Fork = baroque_fork) -> Report {
  typed = request.LimitTexts {
    fifths: asked.get(families[0]).map(limit => "{limit}"),
    major_thirds: asked.get(families[1]).map(limit => "{limit}"),
    minor_thirds: asked.get(families[2]).map(limit => "{limit}"),
    others: "{asked[others]}",
  }

  report.write(notation.parse(text), request.parse(typed, written_key(fork.key), "{fork.hertz}"))
}
