import ./filling
import ./fraction { Fraction }
import ./power { Load }

const temperatures = Temperatures { coldest: 0, hottest: 70 }

fn drawer() -> Stock {
  stock.parse("""
    10  5%   200ppm 1W   9
    22  0.1% 10ppm  1/8W 9
    47  20%  0ppm        9
    100 1%   50ppm  1/4W 9
    100 10%  50ppm  5W   9
    """)
}

test "the index finds the same blocks as testing each one" (low: u8, width: u8, volts: u8) {
  window = Span { low: F64(low), high: F64(low) + F64(width) }
  supply = Supply.voltage(F64(volts) / 16.0, 5.0)
  pairs = Catalogs.for_size(4, drawer(), temperatures).all_pairs()
  expect pairs.blocks.size == 30
  expect pairs.matching((each, _) => each.span.may_be_inside(window) and not each.overheats(supply))
    == pairs.blocks.filter(
      block => block.span().may_be_inside(window) and not block.prospect().overheats(supply)
    )
}

test "the index finds each block that fits with one part tightened" (low: u8, width: u8) {
  window = Span { low: F64(low), high: F64(low) + F64(width) }
  tightened =
    drawer().bins.map(bin => bin.part.ohms.to_float()).map(ohms => Span { low: ohms, high: ohms })
  pairs = Catalogs.for_size(4, drawer(), temperatures).all_pairs()
  narrowest = pairs.narrowest(tightened)
  found = pairs.matching((_, node) => narrowest.at(node, pairs).may_be_inside(window))
  expect found == pairs.blocks.filter(block => block.narrowest(tightened).may_be_inside(window))
}

test "a block's estimates agree with the exact rules" (choice: u8, level: u8, is_voltage: Bool) {
  stock = drawer()
  catalogs = Catalogs.for_size(4, stock, temperatures)
  blocks = catalogs.singles.blocks + catalogs.all_pairs().blocks
  block = blocks[Int(choice) % blocks.size]
  [only] = filling.all_for(block, :current(0.0), catalogs.families) else panic("no two are alike")
  network = only.network(stock)
  exact = Span.of(bounds.of_network(network, temperatures))
  expect block.span().may_be_inside(exact) and exact.may_be_inside(block.span())

  strength = Int(level) + 1
  load: Load = if is_voltage {
    :volts(Fraction(strength, 8))
  } else {
    :amps(Fraction(strength, 256))
  }

  is_safe = power.worst_heat(network, load, temperatures).all(heat => heat.is_within_rating())
  expect block.overheats(Supply.of(load)) == not is_safe
  expect filling.all_for(block, Supply.of(load), catalogs.families).is_empty() == not is_safe
  expect not (is_safe and block.prospect().overheats(Supply.of(load)))
}

test "an empty stock has no blocks" {
  expect Catalogs.for_size(4, stock.parse(""), temperatures)
    .all_pairs()
    .matching((_, _) => true)
    .is_empty()
}
