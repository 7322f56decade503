import ./board { Board }

test "a layer lists its children in the order in which they were added" {
  t = Board.new()
  expect t.lists(t.board) == "Americas, Europe" and t.lists(t.canada) == "Quebec, Ontario"
  expect t.map.children(t.quebec) == []
}

test "any layer can be renamed, and the root too" {
  var t = Board.new()
  t.map.rename(t.americas, "The Americas")
  t.map.rename(t.board, "Head office")
  expect t.sees(t.mexico, "phone") == "200 from The Americas"
  expect t.sees(t.mexico, "greeting") == "Welcome from Head office"
  expect t.lists(t.board) == "The Americas, Europe"
}

test "a moved office and those below it inherit from the new chain" {
  var t = Board.new()
  t.map.move(t.canada, t.europe)
  expect t.sees(t.quebec, "greeting") == "Bienvenue from Quebec"
  expect t.sees(t.quebec, "phone") == "300 from Europe"
  expect t.sees(t.quebec, "privacy") == "GDPR from Europe"
  expect t.sees(t.quebec, "freephone") == "hidden by Canada"
  expect t.lists(t.americas) == "Mexico" and t.lists(t.europe) == "Canada"

  t.map.set(t.europe, "phone", "301")
  t.map.set(t.americas, "phone", "201")
  t.map.hide(t.americas, "privacy")
  expect t.sees(t.ontario, "phone") == "301 from Europe"
  expect t.sees(t.ontario, "privacy") == "GDPR from Europe"
  expect t.sees(t.mexico, "phone") == "201 from Americas"
}

test "a refused move changes nothing, and nor does one under the present parent" {
  var t = Board.new()
  t.merge_quebec_and_mexico()
  before = t.everything()
  expect t.map.move(t.americas, t.quebec) fails :cycle
  expect t.map.move(t.canada, t.canada) fails :cycle
  expect t.map.move(t.board, t.europe) fails :root
  expect t.map.move(t.board, t.board) fails :root
  t.map.move(t.canada, t.americas)
  expect t.lists(t.americas) == "Canada, Mexico" and t.everything() == before
}

test "a cycle is refused after a move under a layer that was made later" {
  var t = Board.new()
  t.map.move(t.americas, t.europe)
  expect t.map.move(t.europe, t.ontario) fails :cycle
  expect t.sees(t.ontario, "privacy") == "GDPR from Europe"
  expect t.sees(t.ontario, "phone") == "200 from Americas"
}

test "a move keeps the counts of lookups, and the other offices' tables" {
  var t = Board.new()
  t.merge_quebec_and_mexico()
  t.map.move(t.canada, t.europe)
  expect t.map.is_merged(t.mexico) and t.map.merged_bytes() <= 96
  expect t.map.lookups(t.quebec) == 1000
  expect t.sees(t.quebec, "phone") == "300 from Europe"
  expect t.sees(t.quebec, "privacy") == "GDPR from Europe"

  t.map.rebalance()
  expect t.map.is_merged(t.quebec)
  expect t.sees(t.quebec, "phone") == "300 from Europe"
  expect t.sees(t.quebec, "privacy") == "GDPR from Europe"
}

test "a preview gives the keys whose supplier would change, and changes nothing" {
  var t = Board.new()
  t.merge_quebec_and_mexico()
  before = t.everything()
  expect t.preview(t.canada, t.europe)
    == ["phone: 200 from Americas, 300 from Europe", "privacy: missing, GDPR from Europe"]

  expect t.preview(t.ontario, t.americas) == [
    "currency: CAD from Canada, missing",
    "freephone: hidden by Canada, 0800 from Board",
    "greeting: Hello from Canada, Welcome from Board",
  ]

  expect t.preview(t.canada, t.americas) == []
  expect t.everything() == before
}

test "a preview gives a key whose value would be equal, but come from another layer" {
  var t = Board.new()
  t.map.set(t.americas, "phone", "100")
  expect t.preview(t.mexico, t.board) == ["phone: 100 from Americas, 100 from Board"]
}

test "a preview is refused as the move would be" {
  t = Board.new()
  expect t.preview(t.americas, t.quebec) fails :cycle
  expect t.preview(t.canada, t.canada) fails :cycle
  expect t.preview(t.board, t.europe) fails :root
}
