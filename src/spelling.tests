// Names that look the same to a dispatcher are the same, in whichever file they're written.
import random
import ./conversion
import ./input_files { InputRows }
import ./report_kinds { Report }
import ./reports
import ./samples { box, feature }
import ./trades { Trade }

const invisibles: [Str] = ["\u{200b}", "\u{200e}", "\u{202c}", "\u{2060}", "\u{feff}", "\u{ad}"]

table look_alikes(letter: Char) -> [Str] {
  '1'  => ["1", "\u{ff11}"]
  'A'  => ["A", "a", "\u{ff21}"]
  'É'  => ["É", "é", "E\u{301}", "e\u{301}"]
  ' '  => [" ", "  ", "\u{a0}", "\u{202f}", "\u{3000}"]
  '-'  => ["-", "\u{2010}", "\u{2011}", "\u{2013}", "\u{2212}", "\u{ff0d}"]
  else => []
}

fn padding(edit rng: random.Rng) -> Str {
  if rng.below(4) == 0 { invisibles[rng.below(invisibles.size)] } else { "" }
}

fn disguise(name: Str, edit rng: random.Rng) -> Text {
  var written = copy padding(edit rng)
  for letter in name.chars {
    written += rng.choice(look_alikes(letter)) else "{letter}"
    written += padding(edit rng)
  }

  written
}

// Converts a company in which one code is a pocket, and `spell` writes every code and depot. A
// depot's first row is left alone, since the reports spell its name that way.
fn reports_with(spell: fn(Str) -> Text) -> List<Report> {
  (west, east) = ("A-1 É", "É A")
  (first, second, third) = ("É1-A", "A1 1A", "11")
  homes: List<(Str, Int)> = [
    (first, 1),
    (first, 1),
    (first, 1),
    (second, 6),
    (third, 1),
    (third, 6),
    ("", 1),
  ]
  rows = InputRows {
    shapes: [
      feature(spell(west), "heating", "[{box(0, 0, 4, 2)}]"),
      feature(spell(east), "heating", "[{box(5, 0, 9, 2)}]"),
    ],
    depots: ["{west},,", "{east},,", "{spell(west)},heating,", "{spell(east)},heating,"],
    customers: List.filled_by(homes.size, at => {
      (code, x) = homes[at]
      "c{at},heating,{spell(code)},1,{x},yes"
    }),
    neighbors: ["{spell(first)},{spell(second)}", "{spell(second)},{spell(third)}"],
  }

  inputs = rows.files().read()
  reports.every_report(Trade.all.map(trade => conversion.convert(inputs, trade)))
}

expect reports_with(name => copy name)[1].text
  == "postal_code,depot\r\n11,É A\r\nA1 1A,É A\r\nÉ1-A,A-1 É\r\n"

test "however codes and depots are disguised, the reports are the same" (seed: u64) {
  var rng = random.new(seed)
  expect reports_with(name => disguise(name, edit rng)) == reports_with(name => copy name)
}
