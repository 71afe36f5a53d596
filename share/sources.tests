fn sale(change_number: Int, name: Str = "Sale") -> Source {
  Source { bundle_id: "sale", change_number, name }
}

test "a change is known by its bundle and its number, and not by the bundle's name" {
  other = Source { ..sale(1), bundle_id: "other" }
  expect besides([sale(1, name: "Renamed"), sale(2), other], [sale(1)]) == [sale(2), other]
  expect once_each([sale(1), sale(2), sale(1, name: "Renamed")]) == [sale(1), sale(2)]
}
