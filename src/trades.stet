pub type Trade = plumbing | heating | electrical

pub fn Trade.read(text: Str) -> Trade? { Trade.from_name(text.trim().lower_ascii()) }

// Says why `read` returned none.
pub fn describe_unknown(text: Str) -> Text {
  "the trade is \"{text}\", but has to be plumbing, heating or electrical"
}

expect Trade.read(" Heating") == :heating and Trade.read("roofing") is none
