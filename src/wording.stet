// Wording that refusals and mistakes in the file share.

pub fn listing(items: [Text]) -> Text {
  claim if items.size == 1 { result == items[0] }
  claim if items.size > 1 {
    result == items[..items.size - 1].join(", ") + " and " + items[items.size - 1]
  }

  [_, .., last] = items else return items.join("")
  "{items[..items.size - 1].join(", ")} and {last}"
}
