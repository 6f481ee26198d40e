// A part with a count of zero is ignored for one target, but a board may buy it.
import server/scenarios { CommandResult, run_command, write_file }
import ../main { refusal, with_tool }

const one_twin_is_out = "10k 1% 100ppm 1/4W x25\n10k 1% 25ppm 1/4W x0\n"

test "without a board, a part whose bin is empty is ignored" with scenarios {
  with_tool(() => {
    write_file("stock", one_twin_is_out)
    expect run_command("stock --ohms 10k --within 1.2% --parts 1") == CommandResult {
      exit_code: 1,
      stdout: """
        Target: 10kΩ within 1.2%, from 0 to 70 °C
        Load: none given, so power ratings aren't checked

        Nothing meets the target. These come closest.

        1. ±1.4545%, misses the target: 9.85545kΩ to 10.1455kΩ
           o──[10k 1%]──o

        The best of each size:
           1 part  ±1.4545%  misses  10k 1%

        """,
    }
  })
}

test "a part whose bin is empty may be bought" with scenarios {
  with_tool(() => {
    write_file("stock", "10k 1% 100ppm x25\n10k 0.1% 25ppm x0\n")
    expect run_command("stock --board -", input: "A --ohms 10k --within 0.5%") == CommandResult {
      exit_code: 1,
      stdout: """
        Board: 1 target, 1 copy

        A: 10kΩ within 0.5%, from 0 to 70 °C
        Load: none given, so power ratings aren't checked
        Short of parts. With more, this would give ±0.212613%: 10k 0.1%

        To buy:
           1 of 10k 0.1%: A

        """,
    }
  })
}

test "on a board, a part whose bin is empty is a twin" with scenarios {
  with_tool(() => {
    write_file("stock", one_twin_is_out)
    input = "PULLUP --ohms 10k\nREF --ohms 10k --within 1.2%\nFINE --ohms 10k --within 0.5%\n"
    expect run_command("stock --board - --copies 5 --spares 10%", input: input) == CommandResult {
      exit_code: 1,
      stdout: """
        Board: 3 targets, 5 copies

        PULLUP: 10kΩ within 2%, from 0 to 70 °C
        Load: none given, so power ratings aren't checked
        ±1.4545%, meets the target: 9.85545kΩ to 10.1455kΩ
           o──[10k 1% 100ppm 250mW]──o

        REF: 10kΩ within 1.2%, from 0 to 70 °C
        Load: none given, so power ratings aren't checked
        Short of parts. With more, this would give ±1.11363%: 10k 1% 25ppm 250mW

        FINE: 10kΩ within 0.5%, from 0 to 70 °C
        Load: none given, so power ratings aren't checked
        Nothing meets the target, even with more of these parts.

        Pick list:
           5 of 10k 1% 100ppm 250mW and 1 spare, leaving 19: PULLUP

        To buy:
           6 of 10k 1% 25ppm 250mW: REF

        """,
    }
  })
}

test "the drift of a part whose bin is empty is only checked on a board" with scenarios {
  with_tool(() => {
    write_file("stock", "1k 1% 10ppm x1\n2k 1% 10000ppm x0\n")
    expect run_command("stock --ohms 1k --temp 125").exit_code == 0
    expect run_command("stock --board -", input: "A --ohms 1k --temp 125")
      == refusal("line 1 of the board: 2k 1% would drift by 100% or more at these temperatures")
  })
}
