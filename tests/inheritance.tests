import layered { LayeredMap }
import sim
import tasks
import ./offices { Offices, one_table }

test "the nearest layer that mentions a key decides" {
  var t = Offices.sample()
  t.map.set(t.at("Canada"), "phone", "200")
  t.map.set(t.at("Quebec"), "greeting", "Bienvenue")
  expect t.sees("Quebec", "greeting") == "Bienvenue from Quebec"
  expect t.sees("Quebec", "phone") == "200 from Canada"
  expect t.sees("Canada", "greeting") == "Welcome from Board"
  expect t.sees("Japan", "phone") == "100 from Board"
  expect t.sees("Quebec", "fax") == "missing"
}

test "a hidden key stays hidden below until it's set again" {
  var t = Offices.sample()
  t.map.hide(t.at("Canada"), "phone")
  t.map.set(t.at("Board"), "phone", "101")
  expect t.sees("Quebec", "phone") == "hidden by Canada"
  expect t.sees("Japan", "phone") == "101 from Board"

  t.map.set(t.at("Quebec"), "phone", "300")
  expect t.sees("Quebec", "phone") == "300 from Quebec"
  expect t.sees("Canada", "phone") == "hidden by Canada"
}

test "a key can be hidden before anyone above has set it" {
  var t = Offices.sample()
  t.map.hide(t.at("Canada"), "fax")
  t.map.set(t.at("Board"), "fax", "109")
  expect t.sees("Quebec", "fax") == "hidden by Canada"
}

test "the root can hide a key, and then forget it, while an office keeps its own" {
  var t = Offices.new(one_table)
  for name in ["France", "Japan"] { t.add(name) }
  t.map.set(t.at("Board"), "phone", "100")
  t.map.set(t.at("Japan"), "phone", "200")
  expect t.sees("Japan", "phone") == "200 from Japan"

  expect t.map.hide(t.at("Board"), "phone") == "100"
  expect t.sees("France", "phone") == "hidden by Board"
  expect t.sees("Japan", "phone") == "200 from Japan"

  expect t.map.inherit(t.at("Board"), "phone") is none
  expect t.sees("France", "phone") == "missing"
  expect t.sees("Japan", "phone") == "200 from Japan"
}

test "a change above is seen by the next lookup" {
  var t = Offices.sample()
  expect t.map.set(t.at("Board"), "phone", "101") == "100"
  expect t.sees("Quebec", "phone") == "101 from Board"
  expect t.map.set(t.at("Board"), "fax", "109") is none
  expect t.sees("Quebec", "fax") == "109 from Board"
  expect t.map.inherit(t.at("Board"), "fax") == "109"
  expect t.sees("Quebec", "fax") == "missing"
}

test "get's answer names its layer, and outlives a change" {
  var t = Offices.sample()
  answer = t.map.get(t.at("Quebec"), "phone")
  t.map.hide(t.at("Canada"), "phone")
  expect answer == :found("100", t.at("Board")) and answer.supplier() == t.at("Board")
  expect t.map.get(t.at("Quebec"), "phone").supplier() == t.at("Canada")
  expect t.map.get(t.at("Quebec"), "phone").value() is none
  expect t.map.get(t.at("Quebec"), "fax").supplier() is none
}

test "an override stays one, even if it equals what it overrides" {
  var t = Offices.sample()
  t.map.set(t.at("Canada"), "phone", "100")
  t.map.set(t.at("Board"), "phone", "101")
  expect t.sees("Quebec", "phone") == "100 from Canada"
}

test "inherit undoes only the layer's own entry" {
  var t = Offices.sample()
  t.map.hide(t.at("Canada"), "phone")
  t.map.inherit(t.at("Quebec"), "phone")
  expect t.sees("Quebec", "phone") == "hidden by Canada"
  t.map.inherit(t.at("Canada"), "phone")
  expect t.sees("Quebec", "phone") == "100 from Board"
}

test "keys are compared byte for byte, and a key or a value may be empty" {
  var t = Offices.sample()
  t.map.set(t.at("Board"), "", "")
  t.map.set(t.at("Japan"), "電話", "400")
  expect t.map.peek(t.at("Japan"), "").value() == ""
  expect t.sees("Japan", "電話") == "400 from Japan"
  expect t.sees("Japan", "Phone") == "missing"
}

test "a value that's none isn't mistaken for a hidden key" {
  var map = LayeredMap<Int?>.new("Board", 0)
  map.set(map.root(), "capacity", none)
  expect map.peek(map.root(), "capacity") is :found(none, _)
}

test "a layer knows its parent" {
  t = Offices.sample()
  expect t.map.parent(t.at("Quebec")) == t.at("Canada") and t.map.parent(t.at("Board")) is none
}

test "a layer that this map doesn't have panics, whatever the key is" {
  stranger = Offices.sample().at("Japan")
  var map = LayeredMap<Text>.new("Board", 0)
  map.set(map.root(), "phone", "100")
  key = each("phone", "fax")
  sim.allow_panics(1)
  expect tasks.isolated(() => map.peek(stranger, key).supplier()) fails tasks.StopReport { .. }
}

test "a change to a layer that this map doesn't have panics, whatever the key is" {
  stranger = Offices.sample().at("Japan")
  (change, key) = (each("set", "hide", "inherit"), each("phone", "fax"))
  sim.allow_panics(1)
  expect tasks.isolated(() => {
    var map = LayeredMap<Text>.new("Board", 0)
    map.set(map.root(), "phone", "100")
    match change {
      "set" => map.set(stranger, key, "400")
      "hide" => map.hide(stranger, key)
      else => map.inherit(stranger, key)
    }
  }) fails tasks.StopReport { .. }
}

data Stopped {}

test "each stops at its closure's first failure" {
  t = Offices.sample()
  var visits = 0
  expect t.map.each(t.at("Quebec"), (_, _) => {
    visits += 1
    fail Stopped {}
  }) fails Stopped {}

  expect visits == 1
}
