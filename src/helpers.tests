// Short ways to write histories and rules in tests. A `;` stands for the end of a line, and times
// are in seconds from the start of 1970.
import time
import ./history { History, Reading }
import ./rule_parser
import ./rules { RuleSet }
import ./words

pub fn rules_of(text: Str) -> Frozen<RuleSet> {
  Frozen.of(rule_parser.parse(text.replace(";", "\n")))
}

// Returns an hour's history, from text such as "10 motion on; 20 motion off".
pub fn hour_of(text: Str) -> Frozen<History> {
  readings = text.split(';').map(line => {
    [at, sensor, value] = line.words().list() else panic("a reading has three words")
    offset = time.parse_duration("{at}s") else panic("a reading begins with its second")
    Reading { at: Moment.epoch() + offset, sensor, value: words.parse_value(value) }
  })

  Frozen.of(History(Moment.epoch(), Moment.epoch() + 1h, readings))
}
