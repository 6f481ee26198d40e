// Mistakes in the command line, the stock list and the board, each of which exits with 2.
// Those of --spares are in spares.tests.
import server/scenarios { run_command, write_file }
import ../main { refusal, with_tool }
import ../options { Mistake }

test "a mistake in the command line" with scenarios {
  (arguments, mistake) = each(
    ("", Mistake.target),
    ("--ohms 1k --ratio 0.5", Mistake.target),
    ("--ohms 0", Mistake.ohms),
    ("--ratio 0", Mistake.ratio),
    ("--ratio 5/5", Mistake.ratio),
    ("--ratio 0.5 --total 1k", Mistake.total),
    ("--ratio 0.5 --total 2k..1k", Mistake.total),
    ("--ohms 1k --total 1k..2k", Mistake.stray_total),
    ("--ohms 1k --within 1", Mistake.within),
    ("--ohms 1k --temp 70..0", Mistake.temp),
    ("--ohms 1k --temp -274..0", Mistake.temp),
    ("--ohms 1k --load 12", Mistake.load),
    ("--ohms 1k --load 0V", Mistake.load),
    ("--ratio 0.5 --parts 1", Mistake.parts),
  )
  with_tool(() => {
    result = run_command("drawer {arguments}")
    expect result.exit_code == 2 and result.stdout == ""
    expect result.stderr.contains("{mistake.message}")
  })
}

test "a second load doesn't replace the first" with scenarios {
  with_tool(() => {
    expect run_command("- --ohms 1k --load 100V --load 1mA", input: "1k 1% 100ppm 1/4W x10")
      == refusal("--load was given twice (see --help)")
  })
}

test "an option can't be repeated in another spelling, with the same value" with scenarios {
  with_tool(() => {
    expect run_command("drawer --board - --copies=2 --copies 2", input: "A --ohms 1k")
      == refusal("--copies was given twice (see --help)")
  })
}

// The options are taken from --help, so that a new one is tried too.
test "no option that takes a value may come twice" with scenarios {
  (first, second) = (each(" 2", "=2"), each(" 2", "=2", " 3"))
  with_tool(() => {
    help = run_command("--help").stdout
    options = help.lines().filter_map(line => line.words().first()?.strip_prefix("--"))
    expect options.has("ohms") and options.has("spares")
    for option in options {
      expect run_command("--{option}{first} drawer --{option}{second}")
        == refusal("--{option} was given twice (see --help)")
    }
  })
}

test "a mistake in the command line, to do with a board" with scenarios {
  (arguments, message) = each(
    ("drawer --ohms 1k --copies 2", "--copies only goes with --board"),
    ("drawer --copies 1", "--copies only goes with --board"),
    ("drawer --board - --copies 0", "--copies must be 1 to 1000000"),
    ("drawer --board - --copies 1000001", "--copies must be 1 to 1000000"),
    ("- --board -", "the stock list and --board can't both be -"),
    ("drawer --board - --within 1", "--within has to be a percentage, such as 0.5%"),
    ("drawer --board - --temp 9..1", "{Mistake.temp.message}"),
  )
  with_tool(() => {
    expect run_command(arguments, input: "A --ohms 1k --within 2% --temp 25")
      == refusal("{message} (see --help)")
  })
}

test "one target's options don't go with a board" with scenarios {
  option = each("--ohms 1k", "--ratio 0.5", "--total 1k..2k", "--load 5V", "--top 5")
  with_tool(() => {
    expect run_command("drawer --board - {option}", input: "A --ohms 1k")
      == refusal("--ohms, --ratio, --total, --load and --top don't go with --board (see --help)")
  })
}

test "a stock list that can't be used" with scenarios {
  with_tool(() => {
    expect run_command("missing --ohms 1k") == refusal("\"missing\": no such file or folder")
    expect run_command("- --ohms 1k", input: [0xff]) == refusal("the stock list isn't UTF-8 text")
    expect run_command("- --ohms 1k", input: "\n1k 1% 5 2")
      == refusal("line 2 of the stock list: the drift has to be in ppm for each °C, such as 100ppm")
    expect run_command("- --ohms 1k --temp 125", input: "1k 1% 10000ppm 2")
      == refusal("1k 1% would drift by 100% or more at these temperatures")
  })
}

test "a board that can't be used" with scenarios {
  with_tool(() => {
    command = "drawer --board -"
    expect run_command("drawer --board missing") == refusal("\"missing\": no such file or folder")
    expect run_command(command, input: [0xff]) == refusal("the board isn't UTF-8 text")
    expect run_command(command, input: each("", "# A\n\n")) == refusal("the board has no targets")
    expect run_command(command, input: "R1 --ohms 1k\n# again\nR1 --ohms 4k7\n")
      == refusal("line 3 of the board: the name R1 is already used")
  })
}

test "drift is only checked at the temperatures that a board's lines have" with scenarios {
  with_tool(() => {
    (command, input) = ("- --board board --temp 125", "1k 1% 10000ppm 2")
    write_file("board", "A --ohms 1k --temp 25")
    expect run_command(command, input: input).exit_code == 0
    write_file("board", "A --ohms 1k --temp 25\nB --ohms 1k")
    expect run_command(command, input: input)
      == refusal("line 2 of the board: 1k 1% would drift by 100% or more at these temperatures")
  })
}

test "an option can't be repeated on a board's line" with scenarios {
  with_tool(() => {
    input = "A --ohms 1k\n\nB --ohms 1k --load 100V --load=1mA\n"
    expect run_command("drawer --board -", input: input)
      == refusal("line 3 of the board: --load was given twice")
  })
}

test "a mistake in the command line is reported first, and then one in the stock list"
    with scenarios {
  with_tool(() => {
    write_file("stock", "1k 1% 100ppm 1/4W x10\n2k 1% 100 x1\n")
    expect run_command("stock --board - --temp 70..0", input: "A --ohms 1k --temp 25\n")
      == refusal("{Mistake.temp.message} (see --help)")
    expect run_command("stock --board -", input: "A --ohms 0\n")
      == refusal("line 2 of the stock list: the drift has to be in ppm for each °C, such as 100ppm")
  })
}

test "of two mistakes in a target's options, the same one is reported wherever they're given"
    with scenarios {
  (arguments, mistake) = each(
    ("--within 1 --ohms 0", Mistake.ohms),
    ("--temp 9..1 --within 1 --ohms 1k", Mistake.within),
    ("--load 12 --temp 9..1 --ohms 1k", Mistake.temp),
  )
  with_tool(() => {
    expect run_command("drawer {arguments}") == refusal("{mistake.message} (see --help)")
    expect run_command("drawer --board -", input: "A {arguments}")
      == refusal("line 1 of the board: {mistake.message}")
  })
}
