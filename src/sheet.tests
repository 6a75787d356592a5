import random

const separator_texts: [Str] = [",", ";", "\t", "|"]

// The ids that are read from a table with a column of them.
fn ids_in(text: Str) -> List<Text> {
  var ids = List<Text>()
  each_row(text, ["id"], row => ids.push(row.required("id")))
  ids
}

// A quote that opens a cell, closes one, or does both.
const stray_quotes: [Str] = ["\"", "\"", "\" as above", "12\""]

// Every line is a full row, with stray quotes in any of its notes. If the header has one, they're
// all in its column, since one further left would make the header wider than the rows.
test "whatever quotes stray into the notes, every row is read or the file is refused" {
  for seed in 0..5000 {
    var rng = random.new(u64(seed))
    separator = separator_texts[rng.below(4)]
    note_count = 1 + rng.below(3)
    (id_at, ditto_at) = (rng.below(note_count + 1), rng.below(note_count))
    is_header_marked = rng.below(4) == 0
    ids = List.filled_by(1 + rng.below(4), number => "c{number}")
    var lines = List<Text>()
    for id in ["id"] + ids {
      var cells = List.filled_by(note_count, at => {
        may_stray = if is_header_marked { at == ditto_at } else { id != "id" }
        copy if may_stray and rng.below(3) == 0 { stray_quotes[rng.below(4)] } else { "note" }
      })

      cells.insert(id_at, id)
      lines.push(cells.join(separator))
    }

    text = lines.join(["\n", "\r\n", "\r"][rng.below(3)])
    found = ids_in(text) catch _ { continue }
    expect (text, found) == (text, ids)
  }
}
