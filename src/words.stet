// Joins names as in "Oslo, Rome and Lima".
pub fn listed(names: [Text], conjunction: Str = "and") -> Text {
  if names.size < 2 { return names.join("") }
  "{names[..names.size - 1].join(", ")} {conjunction} {names[names.size - 1]}"
}

expect listed([]) == "" and listed(["A"]) == "A" and listed(["A", "B", "C"]) == "A, B and C"
