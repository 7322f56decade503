import layered { LayeredMap }
import sim
import tasks
import ./offices { Offices }

test "the nearest layer that mentions a key decides" {
  var t = Offices.new()
  t.map.set(t.canada, "phone", "200")
  t.map.set(t.quebec, "greeting", "Bienvenue")
  expect t.sees(t.quebec, "greeting") == "Bienvenue from quebec"
  expect t.sees(t.quebec, "phone") == "200 from canada"
  expect t.sees(t.canada, "greeting") == "Welcome from board"
  expect t.sees(t.japan, "phone") == "100 from board"
  expect t.sees(t.quebec, "fax") == "missing"
}

test "a hidden key stays hidden below until it's set again" {
  var t = Offices.new()
  t.map.hide(t.canada, "phone")
  t.map.set(t.board, "phone", "101")
  expect t.sees(t.quebec, "phone") == "hidden by canada"
  expect t.sees(t.japan, "phone") == "101 from board"

  t.map.set(t.quebec, "phone", "300")
  expect t.sees(t.quebec, "phone") == "300 from quebec"
  expect t.sees(t.canada, "phone") == "hidden by canada"
}

test "a key can be hidden before anyone above has set it" {
  var t = Offices.new()
  t.map.hide(t.canada, "fax")
  t.map.set(t.board, "fax", "109")
  expect t.sees(t.quebec, "fax") == "hidden by canada"
}

test "a change above is seen by the next lookup" {
  var t = Offices.new()
  expect t.map.set(t.board, "phone", "101") == "100"
  expect t.sees(t.quebec, "phone") == "101 from board"
  expect t.map.set(t.board, "fax", "109") is none
  expect t.sees(t.quebec, "fax") == "109 from board"
  expect t.map.inherit(t.board, "fax") == "109"
  expect t.sees(t.quebec, "fax") == "missing"
}

test "get's answer names its layer, and outlives a change" {
  var t = Offices.new()
  answer = t.map.get(t.quebec, "phone")
  t.map.hide(t.canada, "phone")
  expect answer == :found("100", t.board) and answer.supplier() == t.board
  expect t.map.get(t.quebec, "phone").supplier() == t.canada
  expect t.map.get(t.quebec, "phone").value() is none
  expect t.map.get(t.quebec, "fax").supplier() is none
}

test "an override stays one, even if it equals what it overrides" {
  var t = Offices.new()
  t.map.set(t.canada, "phone", "100")
  t.map.set(t.board, "phone", "101")
  expect t.sees(t.quebec, "phone") == "100 from canada"
}

test "inherit undoes only the layer's own entry" {
  var t = Offices.new()
  t.map.hide(t.canada, "phone")
  t.map.inherit(t.quebec, "phone")
  expect t.sees(t.quebec, "phone") == "hidden by canada"
  t.map.inherit(t.canada, "phone")
  expect t.sees(t.quebec, "phone") == "100 from board"
}

test "keys are compared byte for byte, and a key or a value may be empty" {
  var t = Offices.new()
  t.map.set(t.board, "", "")
  t.map.set(t.japan, "電話", "400")
  expect t.map.peek(t.japan, "").value() == ""
  expect t.sees(t.japan, "電話") == "400 from japan"
  expect t.sees(t.japan, "Phone") == "missing"
}

test "a value that's none isn't mistaken for a hidden key" {
  var map = LayeredMap<Int?>.new("board", 0)
  map.set(map.root(), "capacity", none)
  expect map.peek(map.root(), "capacity") is :found(none, _)
}

test "a layer knows its parent" {
  t = Offices.new()
  expect t.map.parent(t.quebec) == t.canada and t.map.parent(t.board) is none
}

test "a layer that this map doesn't have panics, whatever the key is" {
  t = Offices.new()
  var map = LayeredMap<Text>.new("board", 0)
  map.set(map.root(), "phone", "100")
  key = each("phone", "fax")
  sim.allow_panics(1)
  expect tasks.isolated(() => map.peek(t.japan, key).supplier()) fails tasks.StopReport { .. }
}

test "a change to a layer that this map doesn't have panics, whatever the key is" {
  t = Offices.new()
  (change, key) = (each("set", "hide", "inherit"), each("phone", "fax"))
  sim.allow_panics(1)
  expect tasks.isolated(() => {
    var map = LayeredMap<Text>.new("board", 0)
    map.set(map.root(), "phone", "100")
    match change {
      "set" => map.set(t.japan, key, "400")
      "hide" => map.hide(t.japan, key)
      else => map.inherit(t.japan, key)
    }
  }) fails tasks.StopReport { .. }
}

data Stopped {}

test "each stops at its closure's first failure" {
  t = Offices.new()
  var visits = 0
  expect t.map.each(t.quebec, (_, _) => {
    visits += 1
    fail Stopped {}
  }) fails Stopped {}

  expect visits == 1
}
