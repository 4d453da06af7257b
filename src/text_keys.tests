test "names are the same if they differ only in capitals, or in extra spaces" {
  typed = each("sam roy", "SAM ROY", " Sam Roy  ", "Sam   Roy", "\u{a0}Sam\t Roy\n")
  expect name_key(typed) == name_key("Sam Roy")
  expect name_key("ZOË STRAUSS") == name_key("Zoe\u{308} Strauß")
}

test "names that merely look alike are different" {
  typed = each("SamRoy", "Sa mRoy", "Sám Roy", "S\u{430}m Roy", "Sam Roy.", "Roy Sam", "Sam")
  expect name_key(typed) != name_key("Sam Roy")
}
