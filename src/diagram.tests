import ./helpers { every_divider, every_resistor, ideal, parallel, series }
import ./model
import ./reader { Bench }

fn drawn(circuit: Circuit) -> Text { draw(circuit, stock.parse("")).join("\n") }

test "parts in series share a line" {
  expect drawn(:resistor(series(ideal("1k"), ideal("22")))) == "o──[1k 0%]──[22 0%]──o"
}

test "parts in parallel hang from two rails" {
  network = parallel(parallel(ideal("1"), series(ideal("2"), ideal("3"))), ideal("4k7"))
  expect drawn(:resistor(network)) == """
    o──┬─[1 0%]─────────┬──o
       ├─[2 0%]──[3 0%]─┤
       └─[4.7k 0%]──────┘
    """
}

test "rails pass by a branch that's several lines high, and end at the last branch's wire" {
  tall = series(ideal("1"), parallel(ideal("2"), ideal("3")))
  expect drawn(:resistor(parallel(tall, ideal("4")))) == """
    o──┬─[1 0%]──┬─[2 0%]─┬─┬──o
       │         └─[3 0%]─┘ │
       └─[4 0%]─────────────┘
    """
  expect drawn(:resistor(parallel(ideal("4"), tall))) == """
    o──┬─[4 0%]─────────────┬──o
       └─[1 0%]──┬─[2 0%]─┬─┘
                 └─[3 0%]─┘
    """
}

test "a divider shows where its output is" {
  circuit = Circuit.divider(parallel(ideal("1"), ideal("2")), series(ideal("3"), ideal("4")))
  expect draw(circuit, stock.parse(""))
    == ["                out", "in ──┬─[1 0%]─┬──┴──[3 0%]──[4 0%]── gnd", "     └─[2 0%]─┘"]
  expect formula(circuit, stock.parse("")) == "(1 0% || 2 0%) over (3 0% + 4 0%)"
}

test "a formula has brackets only where the join changes" {
  network = series(series(ideal("1"), parallel(ideal("2"), ideal("3"))), ideal("4"))
  expect formula(:resistor(network), stock.parse("")) == "1 0% + (2 0% || 3 0%) + 4 0%"
}

test "every diagram and formula reads back as the circuit that it was made from" {
  set_time_limit(120s)

  // The names have different widths. Two of them are long, and one has a character of two bytes.
  drawer = stock.parse("470u 5% 0ppm 4\n1k 1% 50ppm 1/4W 4\n1k 1% 50ppm 4\n22M 0.25% 0ppm 4")
  bench = Bench { stock: drawer }
  parts = drawer.bins.map(bin => bin.part)
  size = each(1..=4)
  for circuit in every_resistor(parts, size) + every_divider(parts, size) {
    lines = draw(circuit, drawer)
    expect bench.read_diagram(lines.map(line => line[..])) == model.wiring_of(circuit)
    expect bench.read_formula(formula(circuit, drawer)) == model.wiring_of(circuit)
  }
}
