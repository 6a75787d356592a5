import random
import ./samples { mistake_in }

const codes: [Str] = ["01", "K1A 0B1", "K1-2", "04", "05"]

// Some of the other codes, in no order.
fn random_neighbors(edit rng: random.Rng, code: Str) -> List<Text> {
  var others = codes.filter(other => other != code).map(other => copy other)
  rng.shuffle(edit others)
  others.truncate(rng.below(4))
  others
}

// The rows that say what one code touches, below a header with three columns after its own.
fn rows_for(code: Str, others: [Text], layout: Str) -> Text {
  match layout {
    "pairs" => "{code},,,\n" + others.map(other => "{code},{other},,\n").join("")
    "columns" => "{code},{[0, 1, 2].map(at => copy others.get(at) else "").join(",")}\n"
    "N/A" => if others.is_empty() { "{code},N/A,,\n" } else { rows_for(code, others, "pairs") }
    "list first" => "\"{others.join(", ")}\",{code},,\n"
    else => "{code},\"{others.join(layout)}\",,\n"
  }
}

test "however a map is laid out, just its codes and borders are read, or it's refused" (seed: u64) {
  var rng = random.new(seed), expected = Neighbors()
  layout = each("pairs", "columns", "N/A", "list first", ",", "; ", "|", " / ", "\u{ff0c}")
  extra = if layout == "columns" {
    ["neighbor", "Neighbor ", "NEIGHBOR_", "neighbor0"][rng.below(4)]
  } else {
    "note"
  }

  var text = "postal_code,neighbor,{extra}2,{extra}3\n"
  for code in codes {
    others = random_neighbors(edit rng, code)
    for other in others + [copy code] { expected.join(code, other) }
    text += rows_for(code, others, layout)
  }

  found = read_neighbors(text) catch _ {
    expect layout != "pairs"
    return
  }

  expect Set.of(found.codes()) == Set.of(expected.codes())
  for code in codes {
    expect Set.of(found.touching(code)) == Set.of(expected.touching(code))
  }
}

test "a numbered column is named, even with no rows or no plain column of neighbors" {
  heading = "{each("neighbor", "NEIGHBOR")}{each("", " ", "_", "\u{a0}")}{each("1", "007")}"
  expect mistake_in(read_neighbors, "postal_code;{each("neighbor;", "")} {heading}\n")
    == "the first row has a column called {heading}, but {one_pair}"
}

test "other columns are still ignored" {
  heading = each("neighbor_name", "neighbor_", "neighbors", "neighbor2_name", "old_neighbor2", "2")
  expect read_neighbors("postal_code,neighbor,{heading}\n01,02,03\n").codes() == ["01", "02"]
}

test "a code in either column may hold any punctuation but a comma, semicolon, bar or slash" {
  mark = Char(u8(each(0x20..0x7f)))
  cell = "2{mark}3"
  quoted = "\"{cell.replace("\"", "\"\"")}\""
  (column, row) = each(("postal_code", "{quoted},"), ("neighbor", "1,{quoted}"))
  expect mistake_in(read_neighbors, "postal_code,neighbor\n{row}\n")
    == if mark is ',' | ';' | '|' | '/' {
      "line 2: {column} is \"{cell}\", but {one_pair}"
    } else {
      "none"
    }
}
