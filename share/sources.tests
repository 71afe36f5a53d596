fn sale(change_number: Int, name: Str = "Sale") -> Source {
  Source { bundle_id: "sale", change_number, name }
}

test "a change is known by its bundle and its number, and not by the bundle's name" {
  other = Source { ..sale(1), bundle_id: "other" }
  expect besides([sale(1, name: "Renamed"), sale(2), other], [sale(1)]) == [sale(2), other]
  expect once_each([sale(1), sale(2), sale(1, name: "Renamed")]) == [sale(1), sale(2)]
}

test "two changes that share a number are told apart by their addresses" {
  copied = sale(0).for_copy("/spring", "/autumn")
  expect once_each([sale(0), copied, copied]) == [sale(0), copied] and copied.key() != sale(0).key()
  expect copied.for_copy("/autumn", "/winter").address_for("/winter") == "/spring"
  expect copied.for_copy("/autumn", "/spring") == sale(0)
}

// Earlier releases saved their trails under this key.
expect sale(3).key() == ("sale", 3)
