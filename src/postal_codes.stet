// Postal codes, and which of them touch.
import unicode
import ./mistakes { Mistake }
import ./sheet
import ./spelling

// It's text and not a number, so leading zeros count.
pub type PostalCode = Text

// Returns the one spelling that's used for a code: plain, and in capitals.
pub fn normalize(written: Str) -> PostalCode { unicode.upper(spelling.plain(written)) }

// The list of real codes, with those that each one touches.
pub type Neighbors { by_code: Map<PostalCode, List<PostalCode>> }
  // Touching goes both ways.
  claim every code, others in @by_code {
    every other in others { @by_code.get(other) is some(back) and back.has(code) }
  }

pub fn Neighbors.new() -> Neighbors { Neighbors { by_code: Map() } }

const one_pair = "each row takes one pair of codes, or a code and a blank neighbor"

// A cell with one of these is a list of codes, or something like N/A.
const list_marks = ascii_set(",;|/")

// Each row is a pair of codes that touch, in either order. A row with no neighbor declares an
// island.
pub fn read_neighbors(text: Str) -> Neighbors {
  file = sheet.open(text, ["postal_code", "neighbor"])
  for heading in file.headings {
    if is_numbered_neighbor(heading) {
      fail Mistake {
        message: "the first row has a column called {spelling.trim(heading)}, but {one_pair}",
      }
    }
  }

  var neighbors = Neighbors()
  file.each_row(row => {
    code = read_code(row, "postal_code")
    other = if row.optional("neighbor") is none { code } else { read_code(row, "neighbor") }
    neighbors.join(code, other)
  })

  neighbors
}

// Such as neighbor2, Neighbor 2 or neighbor_2.
fn is_numbered_neighbor(heading: Str) -> Bool {
  name = spelling.plain(heading).lower_ascii().replace(" ", "_")
  rest = name.strip_prefix("neighbor") else return false
  digits = rest.trim_prefix("_")
  not digits.is_empty() and digits.bytes.all(byte => byte.is_digit())
}

fn read_code(row: sheet.Row, column: Str) -> PostalCode {
  cell = row.required(column)
  code = normalize(cell)
  if code.find_in(list_marks) is not none {
    fail row.mistake("{column} is \"{cell}\", but {one_pair}")
  }

  code
}

// Joining a code to itself only adds it to the list.
pub fn Neighbors.join(edit self, first: Str, second: Str) {
  add_neighbor(edit @by_code, first, second)
  add_neighbor(edit @by_code, second, first)
}

fn add_neighbor(edit by_code: Map<PostalCode, List<PostalCode>>, code: Str, other: Str) {
  edit touching = by_code.get_or_insert(code, [])
  if other != code { touching.push_unique(other) }
}

pub fn Neighbors.codes(self) -> List<PostalCode> { @by_code.keys() }

pub fn Neighbors.has(self, code: Str) -> Bool { @by_code.has(code) }

// A code that isn't in the list touches nothing.
pub fn Neighbors.touching(self, code: Str) -> [PostalCode] { @by_code.get(code) else [] }

expect normalize(" sw1a  1aa") == "SW1A 1AA" and normalize("02134") == "02134"

// A code that's pasted from a web page often has a no-break space.
expect normalize("SW1A\u{a0}1AA") == "SW1A 1AA" and normalize("é1") == normalize("É1")

test "a pair counts both ways, however often it's listed" {
  neighbors = read_neighbors("postal_code,neighbor\na,b\nB,A\nb,c\nc,c\nd,\n")
  expect neighbors.codes() == ["A", "B", "C", "D"]
  expect neighbors.touching("B") == ["A", "C"] and neighbors.touching("C") == ["B"]
  expect neighbors.touching(each("D", "E")).is_empty()
}
