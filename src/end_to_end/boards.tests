// Whole reports for --board.
import server/scenarios { CommandResult, run_command, write_file }
import ../main { example_drawer, with_tool }

test "a board whose targets all get their parts" with scenarios {
  with_tool(() => {
    write_file("stock", example_drawer)
    write_file(
      "board",
      """
        PULLUP --ohms 10k --within 10%
        REF --ohms 10k --within 0.5%
        LED --ohms 320 --within 10% --load 20mA
        FB --ratio 3.3/5 --total 10k..100k --load 5V
        GAIN --ohms 4k3
        """,
    )
    expect run_command("stock --board board") == CommandResult {
      stdout: """
        Board: 5 targets, 1 copy

        PULLUP: 10kΩ within 10%, from 0 to 70 °C
        Load: none given, so power ratings aren't checked
        ±1.4545%, meets the target: 9.85545kΩ to 10.1455kΩ
           o──[10k 1%]──o

        REF: 10kΩ within 0.5%, from 0 to 70 °C
        Load: none given, so power ratings aren't checked
        ±0.212613%, meets the target: 9.97876kΩ to 10.0213kΩ
           o──[10k 0.1%]──o

        LED: 320Ω within 10%, from 0 to 70 °C
        Load: 20mA through it
        ±1.52931%, meets the target: 315.106Ω to 324.379Ω
           o──┬─[470 1%]─┬──o
              └─[1k 1%]──┘
           470 1% takes up to 88.2663mW of its 250mW
           1k 1% takes up to 41.9135mW of its 250mW

        FB: a ratio of 0.66, totaling 10kΩ to 100kΩ, within 2%, from 0 to 70 °C
        Load: 5V across it
        ±1.11352%, meets the target: 0.65265 to 0.665681
                                    out
           in ──[470 1%]──[4.7k 1%]──┴──[10k 1%]── gnd
           14.9507kΩ to 15.3907kΩ in total
           470 1% takes up to 53.2346µW of its 250mW
           4.7k 1% takes up to 523.724µW of its 250mW
           10k 1% takes up to 1.10229mW of its 250mW

        GAIN: 4.3kΩ within 2%, from 0 to 70 °C
        Load: none given, so power ratings aren't checked
        ±1.5335%, meets the target: 4.23405kΩ to 4.35865kΩ
           o──┬─[4.7k 1%]─┬──o
              ├─[100k 1%]─┤
              └─[100k 1%]─┘

        Pick list:
           2 of 470 1%, leaving 4: LED, FB
           1 of 1k 1%, leaving 19: LED
           2 of 4.7k 1%, leaving 10: FB, GAIN
           1 of 10k 0.1%, leaving 0: REF
           2 of 10k 1%, leaving 23: PULLUP, FB
           2 of 100k 1%, leaving 13: GAIN

        """,
    }
  })
}

test "a board's copies use up a part, and the next target does without" with scenarios {
  with_tool(() => {
    write_file("stock", "1k 1% 100ppm 1/4W x12\n2k 1% 100ppm 1/4W x9\n")
    write_file("board", "R2 --ohms 2k\nR1 --ohms 2k\n")
    expect run_command("stock --board board --copies 5") == CommandResult {
      stdout: """
        Board: 2 targets, 5 copies

        R2: 2kΩ within 2%, from 0 to 70 °C
        Load: none given, so power ratings aren't checked
        ±1.4545%, meets the target: 1.97109kΩ to 2.02909kΩ
           o──[2k 1%]──o

        R1: 2kΩ within 2%, from 0 to 70 °C
        Load: none given, so power ratings aren't checked
        ±1.4545%, meets the target: 1.97109kΩ to 2.02909kΩ
           o──[1k 1%]──[1k 1%]──o

        Pick list:
           10 of 1k 1%, leaving 2: R1
           5 of 2k 1%, leaving 4: R2

        """,
    }
  })
}

test "a million copies of a board" with scenarios {
  with_tool(() => {
    write_file("stock", example_drawer)
    write_file("board", "REF --ohms 10k --within 0.5%\n")
    expect run_command("stock --board board --copies 1000000") == CommandResult {
      exit_code: 1,
      stdout: """
        Board: 1 target, 1000000 copies

        REF: 10kΩ within 0.5%, from 0 to 70 °C
        Load: none given, so power ratings aren't checked
        Short of parts. With more, this would give ±0.212613%: 10k 0.1%

        To buy:
           999999 of 10k 0.1%: REF

        """,
    }
  })
}

test "a board that's short of parts" with scenarios {
  with_tool(() => {
    write_file("stock", "1k 1% 100ppm 1/4W x7\n4k7 1% 100ppm 1/4W x3\n2k 1% 100ppm 1/4W x0\n")
    write_file(
      "board",
      """
        A --ohms 2k
        B --ohms 5k7 --within 6%
        C --ohms 1k --within 5%
        D --ohms 1k --within 0.1%
        E --ratio 0.5 --total 1k..3k
        """,
    )
    expect run_command("stock --board board --copies 4") == CommandResult {
      exit_code: 1,
      stdout: """
        Board: 5 targets, 4 copies

        A: 2kΩ within 2%, from 0 to 70 °C
        Load: none given, so power ratings aren't checked
        Short of parts. With more, this would give ±1.4545%: 2k 1%

        B: 5.7kΩ within 6%, from 0 to 70 °C
        Load: none given, so power ratings aren't checked
        Short of parts. With more, this would give ±1.4545%: 1k 1% + 4.7k 1%

        C: 1kΩ within 5%, from 0 to 70 °C
        Load: none given, so power ratings aren't checked
        ±1.4545%, meets the target: 985.545Ω to 1.01455kΩ
           o──[1k 1%]──o

        D: 1kΩ within 0.1%, from 0 to 70 °C
        Load: none given, so power ratings aren't checked
        Nothing meets the target, even with more of these parts.

        E: a ratio of 0.5, totaling 1kΩ to 3kΩ, within 2%, from 0 to 70 °C
        Load: none given, so power ratings aren't checked
        Short of parts. With more, this would give ±1.44994%: 1k 1% over 1k 1%

        Pick list:
           4 of 1k 1%, leaving 3: C

        To buy:
           9 of 1k 1%: B, E
           4 of 2k 1%: A
           1 of 4.7k 1%: B

        """,
    }
  })
}

test "a part keeps its name after its twin runs out" with scenarios {
  with_tool(() => {
    write_file("stock", "100 1% 25ppm 1/8W x1\n100 1% 100ppm 1W x2\n")
    write_file("board", "SENSE --ohms 100 --load 5V\nR1 --ohms 100\nR2 --ohms 100\n")
    expect run_command("stock --board board") == CommandResult {
      stdout: """
        Board: 3 targets, 1 copy

        SENSE: 100Ω within 2%, from 0 to 70 °C
        Load: 5V across it
        ±1.4545%, meets the target: 98.5545Ω to 101.455Ω
           o──[100 1% 100ppm 1W]──o
           100 1% 100ppm 1W takes up to 253.667mW of its 1W

        R1: 100Ω within 2%, from 0 to 70 °C
        Load: none given, so power ratings aren't checked
        ±1.11363%, meets the target: 98.8886Ω to 101.114Ω
           o──[100 1% 25ppm 125mW]──o

        R2: 100Ω within 2%, from 0 to 70 °C
        Load: none given, so power ratings aren't checked
        ±1.4545%, meets the target: 98.5545Ω to 101.455Ω
           o──[100 1% 100ppm 1W]──o

        Pick list:
           1 of 100 1% 25ppm 125mW, leaving 0: R1
           2 of 100 1% 100ppm 1W, leaving 0: SENSE, R2

        """,
    }
  })
}

test "a board on standard input, with defaults on the command line" with scenarios {
  with_tool(() => {
    write_file("stock", example_drawer)
    input = [
      "# the front end",
      "",
      "R_1 --ohms 2k2  # takes the defaults",
      "R_2 --temp 25 --ohms 2k --parts 2 --within 1%",
      "R_3 --ohms 2k",
      "",
    ].join("\r\n")
    arguments = "stock --board - --within 3% --temp -40..85 --parts 1"
    expect run_command(arguments, input: input) == CommandResult {
      exit_code: 1,
      stdout: """
        Board: 3 targets, 1 copy

        R_1: 2.2kΩ within 3%, from -40 to 85 °C
        Load: none given, so power ratings aren't checked
        ±1.6565%, meets the target: 2.16384kΩ to 2.23645kΩ
           o──[2.2k 1%]──o

        R_2: 2kΩ within 1%, at 25 °C
        Load: none given, so power ratings aren't checked
        ±1%, meets the target: 1.98kΩ to 2.02kΩ
           o──[1k 1%]──[1k 1%]──o

        R_3: 2kΩ within 3%, from -40 to 85 °C
        Load: none given, so power ratings aren't checked
        Nothing meets the target, even with more of these parts.

        Pick list:
           2 of 1k 1%, leaving 18: R_2
           1 of 2.2k 1%, leaving 2: R_1

        """,
    }
  })
}
