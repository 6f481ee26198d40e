// Short ways for tests to write parts and networks.
import ./bounds { Temperatures }
import ./fraction { Fraction }
import ./network { Circuit, Join, Network }
import ./request { Request, Target }
import ./stock { Part }

// Takes a line of a stock list without its count.
pub fn part(line: Str) -> Part { stock.parse("{line} 1").bins[0].part }

pub fn one(line: Str) -> Network { :part(part(line)) }
pub fn ideal(ohms: Str) -> Network { one("{ohms} 0% 0ppm") }
pub fn series(a: Network, b: Network) -> Network { :joined(:series, a, b) }
pub fn parallel(a: Network, b: Network) -> Network { :joined(:parallel, a, b) }

// Asks for `target` within 1%, at 25 °C and with no load.
pub fn request_for(target: Target) -> Request {
  Request {
    target,
    within: Fraction(1, 100),
    temperatures: Temperatures { coldest: 25, hottest: 25 },
    load: none,
  }
}

// Returns every way to bracket and join `size` parts, each of which may be any of `parts`.
pub fn every_network(parts: [Part], size: Int) -> List<Network> {
  if size == 1 { return parts.map(part => Network.part(part)) }
  var networks = List<Network>()
  for first_size in 1..size {
    seconds = every_network(parts, size - first_size)
    for first in every_network(parts, first_size) {
      for second in seconds {
        for join in Join.all { networks.push(:joined(join, first, second)) }
      }
    }
  }

  networks
}

pub fn every_resistor(parts: [Part], size: Int) -> List<Circuit> {
  every_network(parts, size).map(each => Circuit.resistor(each))
}

pub fn every_divider(parts: [Part], size: Int) -> List<Circuit> {
  var circuits = List<Circuit>()
  for top_size in 1..size {
    bottoms = every_network(parts, size - top_size)
    for top in every_network(parts, top_size) {
      for bottom in bottoms { circuits.push(:divider(top, bottom)) }
    }
  }

  circuits
}
