// The tests of --spares: its arithmetic, the plan's rows, and then the whole command. The tests
// that hold a whole plan or a board's report against a model draw a share of spares too.
import server/scenarios { CommandResult, run_command, write_file }
import ./main { refusal, with_tool }
import ./plan { plan_of }

type Count = Int where 0 <= it <= 4_000_000
type Tenths = Int where 0 <= it <= 1000

test "spares are the fewest whole parts that make up the share" (count: Count, tenths: Tenths) {
  spares = spares_for(count, Fraction(tenths, 1000))
  expect 1000 * (spares - 1) < count * tenths <= 1000 * spares
}

// In floats, 100 × 0.07 is just above 7.
expect spares_for(100, Fraction(7, 100)) == 7
expect spares_for(101, Fraction(7, 100)) == 8
expect spares_for(3, Fraction(1, 3)) == 1
expect spares_for(1, Fraction.power_of_ten(-32)) == 1
expect spares_for(0, Fraction(1)) == 0
expect spares_for(9, Fraction(0)) == 0
expect spares_for(Int.max_value(), Fraction(1)) == Int.max_value()

test "spares are rounded once for a row, and not for each target or copy" {
  plan = plan_of(
    "1k 0% 0ppm 9\n4k7 0% 0ppm 1",
    "A --ohms 1k\nB --ohms 1k\nC --ohms 4k7\nD --ohms 4k7",
    3,
    10,
  )
  expect plan.picks is [pick] and (pick.count, pick.spares, pick.left) == (6, 1, 2)
  expect plan.purchases is [purchase] and purchase.count == 6 + 1 - 1
}

test "a row gets only the spares that there are, and the rest aren't bought" {
  (count, spares, left) = each((10, 0, 0), (11, 1, 0), (13, 3, 0), (14, 3, 1))
  plan = plan_of("1k 0% 0ppm {count}", "A --ohms 1k\nB --ohms 1k", 5, 30)
  expect plan.picks is [pick] and (pick.count, pick.spares, pick.left) == (10, spares, left)
  expect plan.picks[0].lacking == 3 - spares
  expect plan.purchases.is_empty() and plan.is_complete()
}

test "a short target buys what the pick list's spares took, and spares of its own" {
  (count, missing) = each((10, 12), (11, 12), (12, 12), (13, 11), (19, 5))
  plan = plan_of("1k 0% 0ppm {count}", "A --ohms 1k\nB --ohms 1k", 10, 20)
  expect plan.purchases is [purchase] and purchase.count == missing and purchase.users == ["B"]
}

test "a board with spares" with scenarios {
  with_tool(() => {
    write_file("stock", "1k 1% 100ppm 1/4W x30\n10k 1% 100ppm 1/4W x25\n")
    write_file("board", "A --ohms 1k\nB --ohms 2k\nC --ohms 10k\n")
    expect run_command("stock --board board --copies 5 --spares 10%") == CommandResult {
      stdout: """
        Board: 3 targets, 5 copies

        A: 1kΩ within 2%, from 0 to 70 °C
        Load: none given, so power ratings aren't checked
        ±1.4545%, meets the target: 985.545Ω to 1.01455kΩ
           o──[1k 1%]──o

        B: 2kΩ within 2%, from 0 to 70 °C
        Load: none given, so power ratings aren't checked
        ±1.4545%, meets the target: 1.97109kΩ to 2.02909kΩ
           o──[1k 1%]──[1k 1%]──o

        C: 10kΩ within 2%, from 0 to 70 °C
        Load: none given, so power ratings aren't checked
        ±1.4545%, meets the target: 9.85545kΩ to 10.1455kΩ
           o──[10k 1%]──o

        Pick list:
           15 of 1k 1% and 2 spares, leaving 13: A, B
           5 of 10k 1% and 1 spare, leaving 19: C

        """,
    }
  })
}

test "a short target gets spares too" with scenarios {
  with_tool(() => {
    write_file("stock", "4k7 1% 100ppm 1/4W x5000\n10k 0.1% 25ppm 1/8W x40\n")
    write_file("board", "PULLUP --ohms 4k7\nREF --ohms 10k --within 0.5%\n")
    expect run_command("stock --board board --copies 100 --spares 7%") == CommandResult {
      exit_code: 1,
      stdout: """
        Board: 2 targets, 100 copies

        PULLUP: 4.7kΩ within 2%, from 0 to 70 °C
        Load: none given, so power ratings aren't checked
        ±1.4545%, meets the target: 4.63206kΩ to 4.76837kΩ
           o──[4.7k 1%]──o

        REF: 10kΩ within 0.5%, from 0 to 70 °C
        Load: none given, so power ratings aren't checked
        Short of parts. With more, this would give ±0.212613%: 10k 0.1%

        Pick list:
           100 of 4.7k 1% and 7 spares, leaving 4893: PULLUP

        To buy:
           67 of 10k 0.1%: REF

        """,
    }
  })
}

test "a part is bought because the spares took what was left" with scenarios {
  with_tool(() => {
    write_file("stock", "1k 1% 100ppm 1/4W x23\n4k7 1% 100ppm 1/4W x3\n")
    write_file("board", "A --ohms 1k\nB --ohms 5k7\n")
    expect run_command("stock --board board --copies 10 --spares 20%") == CommandResult {
      exit_code: 1,
      stdout: """
        Board: 2 targets, 10 copies

        A: 1kΩ within 2%, from 0 to 70 °C
        Load: none given, so power ratings aren't checked
        ±1.4545%, meets the target: 985.545Ω to 1.01455kΩ
           o──[1k 1%]──o

        B: 5.7kΩ within 2%, from 0 to 70 °C
        Load: none given, so power ratings aren't checked
        Short of parts. With more, this would give ±1.4545%: 1k 1% + 4.7k 1%

        Pick list:
           10 of 1k 1% and 2 spares, leaving 11: A

        To buy:
           1 of 1k 1%: B
           9 of 4.7k 1%: B

        """,
    }
  })
}

// Runs a board with spares and without, and expects the same exit code and the same report down to
// the pick list. Returns the lists that it has with spares.
fn lists_with_spares(command: Str, share: Str) -> Text {
  (plain, spared) = (run_command(command), run_command("{command} --spares {share}"))
  above = plain.stdout.cut_text("Pick list:").0
  expect spared.exit_code == plain.exit_code and spared.stderr == ""
  "{spared.stdout.strip_prefix(above) else panic("spares changed a target")}"
}

test "no spares is the default" with scenarios {
  with_tool(() => {
    write_file("stock", "1k 1% 100ppm 1/4W x30\n10k 1% 100ppm 1/4W x25\n")
    write_file("board", "A --ohms 1k\nB --ohms 2k\nC --ohms 10k\n")
    expect lists_with_spares("stock --board board --copies 5", "0%") == """
      Pick list:
         15 of 1k 1%, leaving 15: A, B
         5 of 10k 1%, leaving 20: C

      """
    command = "stock --board board --copies {each(5, 11, 31)}"
    expect run_command("{command} --spares 0%") == run_command(command)
  })
}

test "a share is written as for --within, and is rounded once for a row" with scenarios {
  with_tool(() => {
    write_file("stock", "1k 1% 100ppm 1/4W x30\n10k 1% 100ppm 1/4W x25\n")
    write_file("board", "SDA --ohms 10k\nSCL --ohms 10k\nHALF --ratio 0.5 --total 15k..25k\n")
    expect lists_with_spares("stock --board board", each("2.5%", "5/2%", "25%")) == """
      Pick list:
         4 of 10k 1% and 1 spare, leaving 20: SDA, SCL, HALF

      """
  })
}

test "as many spares as parts" with scenarios {
  with_tool(() => {
    write_file("stock", "1k 1% 100ppm 1/4W x50\n4k7 1% 100ppm 1/4W x3\n")
    write_file("board", "A --ohms 1k\nB --ohms 5k7\n")
    expect lists_with_spares("stock --board board --copies 10", "100%") == """
      Pick list:
         10 of 1k 1% and 10 spares, leaving 30: A

      To buy:
         17 of 4.7k 1%: B

      """
  })
}

test "the pick list never has more spares than the drawer does" with scenarios {
  with_tool(() => {
    write_file("stock", "1k 1% 100ppm x11\n4k7 1% 100ppm x10\n")
    write_file("board", "A --ohms 1k\nB --ohms 4k7\nC --ohms 1k\n")
    expect lists_with_spares("stock --board board --copies 10", "50%") == """
      Pick list:
         10 of 1k 1% and 1 spare, leaving 0 and lacking 4 spares: A
         10 of 4.7k 1%, leaving 0 and lacking 5 spares: B

      To buy:
         15 of 1k 1%: C

      """
  })
}

test "spares that are lacking are reported, but aren't bought or held against the board"
    with scenarios {
  with_tool(() => {
    write_file("stock", "1k 1% 100ppm 1/4W x10\n")
    result = run_command("stock --board - --copies 10 --spares 20%", input: "A --ohms 1k")
    expect result.exit_code == 0
    expect result.stdout.cut_text("Pick list:\n").1
      == "   10 of 1k 1%, leaving 0 and lacking 2 spares: A\n"
  })
}

test "only a row with less than its share says what it lacks" with scenarios {
  with_tool(() => {
    write_file("stock", "1k 1% 100ppm 1/4W x6\n10k 1% 100ppm 1/4W x7\n")
    write_file("board", "A --ohms 1k\nB --ohms 10k\nC --ohms 1k\n")
    expect lists_with_spares("stock --board board --copies 5", "30%") == """
      Pick list:
         5 of 1k 1% and 1 spare, leaving 0 and lacking 1 spare: A
         5 of 10k 1% and 2 spares, leaving 0: B

      To buy:
         7 of 1k 1%: C

      """
  })
}

test "a share of spares that can't be used is refused before any file is read" with scenarios {
  share = each("100.5%", "100.000000000000000000000000001%", "-1%", "10", "%", "1/0%", "ten%", "")
  with_tool(() => {
    expect run_command(
      "{each("drawer", "missing")} --board - --spares={share}",
      input: "A --ohms 1k",
    ) == refusal("--spares has to be a percentage from 0% to 100%, such as 10% (see --help)")
  })
}

test "spares only go with a board" with scenarios {
  arguments = each("--spares 10%", "--spares 0% --copies 2")
  with_tool(() => {
    expect run_command("drawer --ohms 1k {arguments}")
      == refusal("--spares only goes with --board (see --help)")
  })
}
