#!/bin/sh
# Adds the package to a new project, as a user would, and releases a program that makes every
# call. The user mustn't be warned of guards in this package, or be left any of its proofs to do.
# They would be if a function with a `proved require` were `pub`, so those are all `internal`.
set -e
package=$PWD
project=$(mktemp -d)
trap 'rm -rf "$project"' EXIT
cd "$project"
stet new . tool empty >/dev/null 2>&1
stet add "$package" tourism/layered >/dev/null 2>&1

cat >src/main.stet <<'END'

import tourism/layered { LayeredMap }

data Contact { name: Text, phone: Text }

fn main() {
  var map = LayeredMap<Contact>.new("Board", allowance: 1000)
  office = map.add_layer(map.root(), "Canada")
  for argument in Env.args() {
    key = "{argument}"
    map.set(map.root(), key, Contact { name: key, phone: "100" })
    map.hide(office, key)
    if map.get(office, key).supplier() is some(layer) { Console.print(map.name(layer)) }
    map.inherit(office, key)
    if map.peek(office, key) is :found(contact, _) { Console.print(contact.phone) }
    map.count_lookups(office)
  }

  map.pin(office)
  if map.is_pinned(office) { map.unpin(office) }
  map.rebalance()
  map.set_allowance(map.allowance() / 2)
  map.each(office, (key, _) => Console.print("{key} {map.peek(map.root(), key) is :missing}"))
  Console.print("{map.parent(office) == map.root()} {map.is_merged(office)}")
  Console.print("{map.lookups(office)} {map.merged_bytes()}")

  region = map.add_layer(map.root(), "Americas")
  map.rename(region, "The Americas")
  for change in map.preview_move(office, region) { Console.print(change.key) }
  map.move(office, region) catch refusal { Console.print("{refusal is :cycle}") }
  for child in map.children(region) { map.close_discarding(child) }
  map.close_handing_down(region)
  Console.print("{map.is_open(region)}")
}
END

if ! stet prove -v >report 2>&1 || grep -q unproved report; then
  cat report
  exit 1
fi

if ! stet release -v >report 2>&1 || grep -q -E "^Proved +[0-9]+ claim" report; then
  cat report
  exit 1
fi
