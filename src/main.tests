// These tests run the real main on a simulated machine, for one target. Its other features have a
// file each in end_to_end/, except for --spares, whose tests are in spares.tests.
import server/scenarios { CommandResult, run_command, start_command }
import ./helpers { Count, Drive, Kind, Wish, request_of, stock_list, stock_of }
import ./request { PartCount }
import ./shortlist { Length }

pub const drawer = """
  1k  1%   100ppm 1/4W x2
  2k2 5%   200ppm      x1
  10k 0.1% 25ppm  1/8W x1
  """

pub const example_drawer = """
  100  5%   250ppm 1W   x4
  220  5%   250ppm 1/4W x10
  470  1%   100ppm 1/4W x6
  1k   1%   100ppm 1/4W x20
  2k2  1%   100ppm 1/4W x3
  3k3  5%   250ppm 1/4W x8
  4k7  1%   100ppm 1/4W x12
  10k  1%   100ppm 1/4W x25
  10k  0.1% 25ppm  1/8W x1
  22k  5%   250ppm 1/4W x7
  100k 1%   100ppm 1/4W x15
  """

pub fn with_tool(scene: fn()) {
  scenarios.run(main, autostart: false, files: [("drawer", drawer)], scene)
}

pub fn refusal(message: Str) -> CommandResult {
  CommandResult { exit_code: 2, stderr: "respick: {message}\n" }
}

// Each 1k runs from 1000 × 0.99 × 0.9955 to 1000 × 1.01 × 1.0045 ohms.
test "a resistance" with scenarios {
  with_tool(() => {
    expect run_command("drawer --ohms 500 --parts 2 --top 1 --load 10V") == CommandResult {
      stdout: """
        Target: 500Ω within 2%, from 0 to 70 °C
        Load: 10V across it

        1. ±1.4545%, meets the target: 492.772Ω to 507.273Ω
           o──┬─[1k 1%]─┬──o
              └─[1k 1%]─┘
           1k 1% takes up to 101.467mW of its 250mW

        The best of each size:
           1 part   ±102.909%  misses  1k 1%
           2 parts  ±1.4545%   meets   1k 1% || 1k 1%

        A tighter part, or another part?
           From 1 part to 2: another part wins.
              No smaller network beats it with one part tightened, even to 0.01%.

        """,
    }
  })
}

test "five networks are drawn by default, even if most of them miss" with scenarios {
  with_tool(() => {
    input = "4k7 5% 250ppm 1/4W x2\n10k 0.1% 25ppm 1/8W x1\n100k 1% 100ppm 1/4W x1"
    arguments = "- --ohms 10k --parts 2"
    expect run_command(arguments, input: input) == CommandResult {
      stdout: """
        Target: 10kΩ within 2%, from 0 to 70 °C
        Load: none given, so power ratings aren't checked

        1. ±0.212613%, meets the target: 9.97876kΩ to 10.0213kΩ
           o──[10k 0.1%]──o

        2. ±9.38706%, misses the target: 9.06129kΩ to 9.12039kΩ
           o──┬─[10k 0.1%]─┬──o
              └─[100k 1%]──┘

        3. ±11.7047%, misses the target: 8.82953kΩ to 9.98104kΩ
           o──[4.7k 5%]──[4.7k 5%]──o

        4. ±50.1178%, misses the target: 14.3935kΩ to 15.0118kΩ
           o──[4.7k 5%]──[10k 0.1%]──o

        5. ±55.8524%, misses the target: 4.41476kΩ to 4.99052kΩ
           o──[4.7k 5%]──o

        The best of each size:
           1 part   ±0.212613%  meets   10k 0.1%
           2 parts  ±9.38706%   misses  10k 0.1% || 100k 1%

        A tighter part, or another part?
           From 1 part to 2: a tighter part from your stock wins, with ±0.212613% against ±9.38706%.

        """,
    }
  })
}

test "a divider that misses its target, with the stock on standard input" with scenarios {
  with_tool(() => {
    arguments = "- --ratio 2.5/5 --total 1k..3k --temp 25 --within 0.9% --parts 2"
    expect run_command(arguments, input: drawer) == CommandResult {
      exit_code: 1,
      stdout: """
        Target: a ratio of 0.5, totaling 1kΩ to 3kΩ, within 0.9%, at 25 °C
        Load: none given, so power ratings aren't checked

        Nothing meets the target. These come closest.

        1. ±1%, misses the target: 0.495 to 0.505
                        out
           in ──[1k 1%]──┴──[1k 1%]── gnd
           1.98kΩ to 2.02kΩ in total

        The best of each size:
           2 parts  ±1%  misses  1k 1% over 1k 1%

        """,
    }
  })
}

test "the heading gives the request in full" with scenarios {
  with_tool(() => {
    input = "1 1% 100ppm 1/4W x1\n1M 1% 100ppm 1/4W x1"
    arguments = "- --ratio 0.9999999 --total 1234.5678..2M --top 1"
    expect run_command(arguments, input: input) == CommandResult {
      stdout: """
        Target: a ratio of 0.9999999, totaling 1.2345678kΩ to 2MΩ, within 2%, from 0 to 70 °C
        Load: none given, so power ratings aren't checked

        1. ±0.0000929425%, meets the target: 0.999998 to 1
                       out
           in ──[1 1%]──┴──[1M 1%]── gnd
           985.545kΩ to 1.01455MΩ in total

        The best of each size:
           2 parts  ±0.0000929425%  meets  1 1% over 1M 1%

        """,
    }
  })
}

test "the heading says which figures it has rounded" with scenarios {
  with_tool(() => {
    input = "4k7 1% 100ppm 1/4W x1\n2k7 1% 100ppm 1/4W x1"
    expect run_command("- --ratio 1.2/3.3 --load 10/3V --top 1", input: input) == CommandResult {
      exit_code: 1,
      stdout: """
        Target: a ratio of about 0.363636 within 2%, from 0 to 70 °C
        Load: about 3.33333V across it

        Nothing meets the target. These come closest.

        1. ±2.19314%, misses the target: 0.35817 to 0.371612
                          out
           in ──[4.7k 1%]──┴──[2.7k 1%]── gnd
           7.29303kΩ to 7.50764kΩ in total
           4.7k 1% takes up to 967.644µW of its 250mW
           2.7k 1% takes up to 560.146µW of its 250mW

        The best of each size:
           2 parts  ±2.19314%  misses  4.7k 1% over 2.7k 1%

        """,
    }

    expect run_command("drawer --ohms 2/3k --within 1/3% --load 1/7mA").stdout.starts_with("""
      Target: about 666.667Ω within about 0.333333%, from 0 to 70 °C
      Load: about 142.857µA through it
      """)
  })
}

test "parts that differ only in their ratings each go where they're strong enough" with scenarios {
  with_tool(() => {
    input = "100 1% 100ppm 1/8W x2\n100 1% 100ppm 1W x1"
    arguments = "- --ohms 150 --load 7.5V --parts 3 --top 1"
    expect run_command(arguments, input: input) == CommandResult {
      stdout: """
        Target: 150Ω within 2%, from 0 to 70 °C
        Load: 7.5V across it

        1. ±1.4545%, meets the target: 147.831Ω to 152.182Ω
           o──[100 1% 100ppm 1W]──┬─[100 1% 100ppm 125mW]─┬──o
                                  └─[100 1% 100ppm 125mW]─┘
           100 1% 100ppm 1W takes up to 253.667mW of its 1W
           100 1% 100ppm 125mW takes up to 64.6427mW of its 125mW

        The best of each size:
           1 part   ±34.297%  misses  100 1% 100ppm 1W
           3 parts  ±1.4545%  meets   100 1% 100ppm 1W + (100 1% 100ppm 125mW || 100 1% 100ppm 125mW)

        A tighter part, or another part?
           From 1 part to 3: another part wins.
              No smaller network beats it with one part tightened, even to 0.01%.

        """,
    }
  })
}

test "a current through unrated shunts, from lines that end at CR and add up" with scenarios {
  with_tool(() => {
    input = "# shunts\r0R22 5% 300ppm 1\r220m 5% 300ppm x1 # found later\r"
    arguments = "- --ohms R11 --load 2A --temp 25 --within 5% --top 1"
    expect run_command(arguments, input: input) == CommandResult {
      stdout: """
        Target: 110mΩ within 5%, at 25 °C
        Load: 2A through it

        1. ±5%, meets the target: 104.5mΩ to 115.5mΩ
           o──┬─[220m 5%]─┬──o
              └─[220m 5%]─┘
           220m 5% takes up to 231mW, and has no stated rating

        The best of each size:
           1 part   ±110%  misses  220m 5%
           2 parts  ±5%    meets   220m 5% || 220m 5%

        A tighter part, or another part?
           From 1 part to 2: another part wins.
              No smaller network beats it with one part tightened, even to 0.01%.

        """,
    }
  })
}

test "a load that only the unrated part can take" with scenarios {
  with_tool(() => {
    result = run_command("drawer --ohms 1k --load 1A --temp 25")
    expect result.stdout.contains(
      "2.2k 5% takes up to 2.31kW, and has no stated rating\n\nThe best"
    )
  })
}

test "a part at its rating isn't shown to pass it" with scenarios {
  with_tool(() => {
    result = run_command("- --ohms 3 --load 1V", input: "3 0% 0ppm 1/3W 1")
    expect result.stdout.contains("3 0% takes up to 1/3W of its 1/3W\n")
  })
}

test "a load that no network can take" with scenarios {
  with_tool(() => {
    input = "1k 1% 100ppm 1/4W x10"
    arguments = "- --ohms 1k --load 100V"
    expect run_command(arguments, input: input) == CommandResult {
      exit_code: 1,
      stdout: """
        Target: 1kΩ within 2%, from 0 to 70 °C
        Load: 100V across it

        Nothing can be built from this stock within its counts and these limits.

        """,
    }
  })
}

test "a stock from which nothing can be built" with scenarios {
  with_tool(() => {
    result = run_command("- --ohms 1k --load 1A", input: each("", "1k 1% 0ppm 1W 9"))
    expect result.exit_code == 1 and result.stdout.contains("Nothing can be built")
  })
}

fn arguments_for(wish: Wish, drive: Drive) -> Text {
  target = match wish {
    :ohms(ohms) => "--ohms {ohms}"
    :ratio(share) => "--ratio {share}/256"
    :ratio_with_total(share, low, width) => "--ratio {share}/256 --total {low}..{low + width}"
  }

  match drive {
    :unloaded => target
    :volts(level) => "{target} --load {level * 100}mV"
    :amps(level) => "{target} --load {level * 2}mA"
  }
}

test "every option reaches the report, and the order of the stock's lines never matters" (
  bins: [(Kind, Count); 4],
  wish: Wish,
  drive: Drive,
  max_size: PartCount,
  length: Length,
) with scenarios {
  set_time_limit(120s)
  stock = stock_of(bins).without_empty_bins()
  request = request_of(wish, drive, max_size)
  with_tool(() => {
    arguments = "- {arguments_for(wish, drive)} --within 1% --parts {max_size} --top {length}"
    result = run_command(arguments, input: stock_list(bins.reversed()))
    if max_size == 1 and wish is not :ohms(_) {
      expect result.exit_code == 2 and result.stdout == ""
    } else {
      text = report.write(search.find(stock, request, length), stock, request)
      exit_code = if text.contains("meets the target: ") { 0 } else { 1 }
      expect result == CommandResult { exit_code, stdout: text }
    }
  })
}

test "a range of temperatures may begin below zero" with scenarios {
  with_tool(() => {
    result = run_command("- --ohms 1k --temp -75..30", input: "1k 0% 100ppm 1")
    expect result.stdout.contains("from -75 to 30 °C") and result.stdout.contains("990Ω to 1.01kΩ")
  })
}

test "a reader that goes away ends the tool with 141" with scenarios {
  with_tool(() => {
    process = start_command("drawer --ohms 1k")
    process.close_output()
    expect process.wait_for_exit(1m) == 141
  })
}
