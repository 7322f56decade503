import ./board { Board }

test "a layer lists its children in the order in which they were added" {
  t = Board.new()
  expect t.lists(t.board) == "Americas, Europe" and t.lists(t.canada) == "Quebec, Ontario"
  expect t.map.children(t.quebec) == []
}

test "any layer can be renamed, and the root too" {
  var t = Board.new()
  t.map.rename(t.americas, "The Americas")
  t.map.rename(t.board, "Head office")
  expect t.sees(t.mexico, "phone") == "200 from The Americas"
  expect t.sees(t.mexico, "greeting") == "Welcome from Head office"
  expect t.lists(t.board) == "The Americas, Europe"
}
