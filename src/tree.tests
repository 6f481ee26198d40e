test "a tree of maximums finds the same items as testing each one" (items: List<u8>, least: u8) {
  highest = of(items.size, at => items[at], (a, b) => max(a, b))
  expect matching(items, node => highest.at(node, at => items[at]) >= least)
    == items.filter(item => item >= least)
}

test "nothing below a node that's ruled out is looked at" {
  highest = of(1024, at => at, (a, b) => max(a, b))
  var looks = 0
  found = matching(List.filled_by(1024, at => at), node => {
    looks += 1
    highest.at(node, at => at) == 1023
  })

  expect found == [1023] and looks == 21
}
