// The list of depots: which trades each one offers, and how many customers it can take.
import text_search
import unicode
import ./sheet
import ./spelling
import ./trades { Trade }

// A depot's name, spelled as in its first row in the list.
pub type Depot = Text

// Orders depots by the alphabet, whatever their case and accents. No two have the same key.
pub fn sort_key(depot: Depot) -> (Text, Depot) { (text_search.fold(depot), depot) }

// The most customers that a depot can take in one trade.
pub type Capacity = unlimited | at_most(Size)

// The depots that offer one trade.
pub type Offers = Map<Depot, Capacity>

pub type Depots { by_name_key: Map<Text, Depot>, by_trade: Map<Trade, Offers> }

// Each row has a depot and one of its trades. A row with no trade declares a depot that's closing.
pub fn read(text: Str) -> Depots {
  var depots = Depots { by_name_key: Map(), by_trade: Map() }
  sheet.open(text, ["depot", "trade", "capacity"]).each_row(row => depots.add(row))
  depots
}

fn Depots.add(edit self, row: sheet.Row) {
  name = row.required("depot")
  depot = copy @by_name_key.get_or_insert(key_of(name), name)
  trade_name = row.optional("trade") else {
    if row.optional("capacity") is none { return }
    fail row.mistake("there's a capacity, but the trade is blank")
  }

  trade = Trade.from_cell(trade_name, row)
  edit offers = @by_trade.get_or_insert(trade, Map())
  if offers.has(depot) { fail row.mistake("{depot} is listed twice for {trade}") }
  offers[depot] = read_capacity(row)
}

fn key_of(name: Str) -> Text { unicode.name_key(spelling.plain(name)) }

fn read_capacity(row: sheet.Row) -> Capacity {
  cell = row.optional("capacity") else return :unlimited
  if cell.to_int() is some(number) and Size.of(number) is some(limit) { return :at_most(limit) }
  fail row.mistake("the capacity is \"{cell}\", but has to be a number of customers, or blank")
}

// Finds a depot by its name, in upper or lower case, or by one that looks the same.
pub fn Depots.find(self, name: Str) -> Depot? { @by_name_key.get(key_of(name)) }

pub fn Depots.offers(self, trade: Trade) -> Offers { @by_trade.get(trade) else Map() }
