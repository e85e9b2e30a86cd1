// This is apart from words.stet, and imports nothing, since the rules use it too: a decision by
// first choices has a list in the reason that's saved with it.

// As in "4, 5 and 6".
pub fn listed(all: [Text]) -> Text {
  if all.size < 2 { return all.join("") }
  "{all[..all.size - 1].join(", ")} and {all[all.size - 1]}"
}

test listed {
  []              => ""
  ["4"]           => "4"
  ["4", "5"]      => "4 and 5"
  ["4", "5", "6"] => "4, 5 and 6"
}
