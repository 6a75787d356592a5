import random
import ./samples { mistake_in }

fn names_in(text: Str) -> List<Text> {
  var names = List<Text>()
  open(text, ["full_name"]).each_row(row => names.push(row.required("full_name")))
  names
}

expect names_in("\u{feff}id, Full Name\r\n1, Ann \r\n,\r\n2,\"Bo, Jr\"\r\n") == ["Ann", "Bo, Jr"]

test "cells may also be separated by semicolons, tabs or bars" {
  separator = each(";", "\t", "|")
  expect names_in("id{separator}full_name\n1{separator}Ann\n") == ["Ann"]
}

expect names_in("id,full_name\n1,Ann\n2, \n") fails Mistake {
  message: "line 3: full_name is blank",
}

expect names_in("id\n1\n") fails Mistake { message: "the first row has no column called full_name" }
expect names_in("") fails Mistake { .. }

test "a row with too many cells or too few is refused" {
  expect names_in("id,full_name\n1,Ann\n{each("2,Bo,extra", "2")}\n") fails Mistake {
    message: "a row has a different number of cells than the header, on line 3",
  }
}

expect names_in("id,full_name\n1,Ann\n \n") == ["Ann"]

test "a row that looks blank is skipped, wherever it is and however many cells it has" {
  separator = each(",", ";", "\t", "|")
  var lines: List<Text> = ["id{separator}full_name", "1{separator}Ann", "2{separator}Bo"]
  cell = each("", " ", "\u{a0}", "\u{200b}")
  lines.insert(each(0..=3), List.filled(each(1..=3), copy cell).join(separator))
  expect names_in(lines.join("\n")) == ["Ann", "Bo"]
}

test "the other columns are ignored, even if they share a name" {
  expect names_in("{each("note,note", "Note,note")},full_name\n1,2,Ann\n") == ["Ann"]
}

expect names_in("full_name,Full Name\nAnn,Bo\n") fails Mistake {
  message: "the first row has two columns called full_name",
}

// Stray quotes

const separator_texts: [Str] = [",", ";", "\t", "|"]

// The ids that are read from a table with a column of them.
fn ids_in(text: Str) -> List<Text> {
  var ids = List<Text>()
  open(text, ["id"]).each_row(row => ids.push(row.required("id")))
  ids
}

// A quote that opens a cell, closes one, or does both.
const stray_quotes: [Str] = ["\"", "\"", "\" as above", "12\""]

// Every line is a full row, with stray quotes in any of its notes. If the header has one, they're
// all in its column, since one further left would make the header wider than the rows.
test "whatever quotes stray into the notes, every row is read or the file is refused" {
  for seed in 0..5000 {
    var rng = random.new(u64(seed))
    separator = separator_texts[rng.below(4)]
    note_count = 1 + rng.below(3)
    (id_at, ditto_at) = (rng.below(note_count + 1), rng.below(note_count))
    is_header_marked = rng.below(4) == 0
    ids = List.filled_by(1 + rng.below(4), number => "c{number}")
    var lines = List<Text>()
    for id in ["id"] + ids {
      var cells = List.filled_by(note_count, at => {
        may_stray = if is_header_marked { at == ditto_at } else { id != "id" }
        copy if may_stray and rng.below(3) == 0 { stray_quotes[rng.below(4)] } else { "note" }
      })

      cells.insert(id_at, id)
      lines.push(cells.join(separator))
    }

    text = lines.join(["\n", "\r\n", "\r"][rng.below(3)])
    found = ids_in(text) catch _ { continue }
    expect (text, found) == (text, ids)
  }
}

fn refused_line(text: Str) -> Text {
  copy mistake_in(ids_in, text).cut_text(": this row spans lines and may hide another").0
}

test "a row that spans lines may hold fewer of the file's separator than the header has" {
  separator = each(separator_texts)
  others =
    separator_texts.filter(other => other != separator).map(other => other.repeat(3)).join("")
  (before, after, line_break) = (each(0..=2), each(0..=2), each("\n", "\r\n", "\r", " "))
  notes =
    "\"{separator.repeat(before)}{line_break}{others}\"{separator}\"{separator.repeat(after)}\""
  text = "id{separator}a{separator}b\n\nc1{separator}{notes}\n"
  expect refused_line(text)
    == if line_break != " " and before + after >= 2 { "line 3" } else { "none" }
}

test "the header is held to the same rule, wherever its stray quote is" {
  expect refused_line(each("\nid,\"\nc1,\"\nc2,\n", "\n\",id\n\",c1\nx,c2\n")) == "line 2"
  expect ids_in("id,\"Note\n(optional)\"\nc1,\n") == ["c1"]
}

// The line is where the row begins, even below a true note that spans lines.
expect refused_line("id,note\nc1,\"a\nb\"\nc2,\"\nc3,x\nc4,\"\n") == "line 4"

expect refused_line("id\tnote\n\t\"\n\t\"\nc1\t\n") == "line 2"
