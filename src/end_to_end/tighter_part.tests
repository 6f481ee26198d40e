// The section of the report that's headed "A tighter part, or another part?"
import server/scenarios { CommandResult, run_command }
import ../main { example_drawer, with_tool }

test "a tighter part, in stock or to buy" with scenarios {
  with_tool(() => {
    expect run_command("drawer --ohms 10k --temp 25 --parts 2").stdout.ends_with(
      "From 1 part to 2: a tighter part from your stock wins, with ±0.1% against ±10.2%.\n"
    )
    input = "1k 1% 0ppm 1\n1k2 1% 0ppm 1\n2k2 5% 0ppm 1"
    expect run_command("- --ohms 2k2 --parts 3", input: input).stdout.ends_with("""
      A tighter part, or another part?
         From 1 part to 2: a tighter part wins, with ±0.5% against ±1%.
            Replace one 2.2k 5% with a 0.5% part: 2.2k 0.5%
         From 2 parts to 3: a tighter part from your stock wins, with ±1% against ±15.4643%.

      """)
  })
}

test "the part to buy may go in a network that isn't the best of its size" with scenarios {
  with_tool(() => {
    input = "500 1% 0ppm 2\n1k 5% 0ppm 1\n1k02 1% 0ppm 1"
    expect run_command("- --ohms 1k --parts 2", input: input).stdout.ends_with("""
      A tighter part, or another part?
         From 1 part to 2: a tighter part wins, with ±0.5% against ±1%.
            Replace one 1k 5% with a 0.5% part: 1k 0.5%

      """)

    expect run_command("- --ohms 4k3 --parts 3 --top 1", input: example_drawer) == CommandResult {
      stdout: """
        Target: 4.3kΩ within 2%, from 0 to 70 °C
        Load: none given, so power ratings aren't checked

        1. ±1.5335%, meets the target: 4.23405kΩ to 4.35865kΩ
           o──┬─[4.7k 1%]─┬──o
              ├─[100k 1%]─┤
              └─[100k 1%]─┘

        The best of each size:
           1 part   ±10.8922%  misses  4.7k 1%
           2 parts  ±3.81391%  misses  2.2k 1% + 2.2k 1%
           3 parts  ±1.5335%   meets   4.7k 1% || 100k 1% || 100k 1%

        A tighter part, or another part?
           From 1 part to 2: another part wins.
              No smaller network beats it with one part tightened, even to 0.01%.
           From 2 parts to 3: a tighter part wins, with ±1.39565% against ±1.5335%.
              Replace one 3.3k 5% with a 0.25% part: 1k 1% + 3.3k 0.25%

        """,
    }
  })
}

test "the part to buy may go in a network that's two parts smaller" with scenarios {
  with_tool(() => {
    expect run_command("- --ohms 3k3 --load 12V --parts 3 --top 1", input: example_drawer)
      == CommandResult {
        stdout: """
          Target: 3.3kΩ within 2%, from 0 to 70 °C
          Load: 12V across it

          1. ±1.2543%, meets the target: 3.2586kΩ to 3.33657kΩ
             o──┬─[10k 0.1%]──────────┬──o
                └─[220 5%]──[4.7k 1%]─┘
             10k 0.1% takes up to 14.4307mW of its 125mW
             220 5% takes up to 1.42086mW of its 250mW
             4.7k 1% takes up to 28.4891mW of its 250mW

          The best of each size:
             1 part   ±6.18125%  misses  3.3k 5%
             2 parts  ±4.13451%  misses  4.7k 1% || 10k 0.1%
             3 parts  ±1.2543%   meets   10k 0.1% || (220 5% + 4.7k 1%)

          A tighter part, or another part?
             From 1 part to 2: a tighter part wins, with ±3.1475% against ±4.13451%.
                Replace one 3.3k 5% with a 2% part: 3.3k 2%
             From 2 parts to 3: a tighter part wins, with ±1.22613% against ±1.2543%.
                Replace one 3.3k 5% with a 0.1% part: 3.3k 0.1%

          """,
      }
  })
}

test "the part to buy may go in a divider's leg" with scenarios {
  with_tool(() => {
    expect run_command("- --ratio 0.199 --total 10k..100k --top 1", input: example_drawer)
      == CommandResult {
        stdout: """
          Target: a ratio of 0.199, totaling 10kΩ to 100kΩ, within 2%, from 0 to 70 °C
          Load: none given, so power ratings aren't checked

          1. ±1.78968%, meets the target: 0.195438 to 0.20072
                             out
             in ──[10k 0.1%]──┴──[470 1%]──[1k 1%]──[1k 1%]── gnd
             12.413kΩ to 12.5272kΩ in total

          The best of each size:
             2 parts  ±10.6157%  misses  10k 0.1% over 2.2k 1%
             3 parts  ±3.4824%   misses  (10k 0.1% || 100k 1%) over 2.2k 1%
             4 parts  ±1.78968%  meets   10k 0.1% over (470 1% + 1k 1% + 1k 1%)

          A tighter part, or another part?
             From 2 parts to 3: another part wins.
                No smaller network beats it with one part tightened, even to 0.01%.
             From 3 parts to 4: a tighter part wins, with ±1.53678% against ±1.78968%.
                Replace one 3.3k 5% with a 0.5% part: 10k 0.1% over (3.3k 0.5% || 10k 1%)

          """,
      }
  })
}

test "the part to buy keeps the place of the one that it replaces" with scenarios {
  with_tool(() => {
    input = "1k 1% 0ppm 1\n1k 5% 0ppm 1\n500 1% 0ppm 2"
    expect run_command("- --ohms 2k --parts 3", input: input).stdout
      .ends_with("Replace one 1k 5% with a 0.5% part: 1k 1% + 1k 0.5%\n")
  })
}

test "a network that passes a rating as stocked isn't tightened" with scenarios {
  with_tool(() => {
    input = """
      100 1% 100ppm 1/4W x1
      1k  1% 100ppm 1/4W x3
      2k2 1% 100ppm 1/4W x1
      3k3 5% 250ppm 1/8W x1
      """
    expect run_command("- --ohms 3k3 --load 24V --parts 3 --top 1", input: input) == CommandResult {
      stdout: """
        Target: 3.3kΩ within 2%, from 0 to 70 °C
        Load: 24V across it

        1. ±1.4545%, meets the target: 3.25229kΩ to 3.348kΩ
           o──[100 1%]──[1k 1%]──[2.2k 1%]──o
           100 1% takes up to 5.51492mW of its 250mW
           1k 1% takes up to 54.2754mW of its 250mW
           2.2k 1% takes up to 118.071mW of its 250mW

        The best of each size:
           2 parts  ±4.432%   misses  1k 1% + 2.2k 1%
           3 parts  ±1.4545%  meets   100 1% + 1k 1% + 2.2k 1%

        A tighter part, or another part?
           From 2 parts to 3: another part wins.
              No smaller network beats it with one part tightened, even to 0.01%.

        """,
    }
  })
}

test "another part doesn't help if any smaller size does as well" with scenarios {
  with_tool(() => {
    expect run_command("- --ohms 1k --top 1", input: "1k 5% 100ppm 1/4W x3") == CommandResult {
      exit_code: 1,
      stdout: """
        Target: 1kΩ within 2%, from 0 to 70 °C
        Load: none given, so power ratings aren't checked

        Nothing meets the target. These come closest.

        1. ±5.4725%, misses the target: 945.725Ω to 1.05473kΩ
           o──[1k 5%]──o

        The best of each size:
           1 part   ±5.4725%   misses  1k 5%
           2 parts  ±52.7138%  misses  1k 5% || 1k 5%
           3 parts  ±36.9517%  misses  1k 5% || (1k 5% + 1k 5%)

        A tighter part, or another part?
           From 1 part to 2: another part doesn't help.
           From 1 part to 3: another part doesn't help.

        """,
    }

    expect run_command("- --ratio 0.5", input: example_drawer).stdout.ends_with("""
      A tighter part, or another part?
         From 2 parts to 3: a tighter part from your stock wins, with ±0.834199% against ±1.34882%.
         From 2 parts to 4: another part doesn't help.

      """)
  })
}

test "a part to buy is held against a size that beats all the smaller ones" with scenarios {
  with_tool(() => {
    expect run_command("- --ohms 21644 --parts 3 --top 1", input: example_drawer) == CommandResult {
      exit_code: 1,
      stdout: """
        Target: 21.644kΩ within 2%, from 0 to 70 °C
        Load: none given, so power ratings aren't checked

        Nothing meets the target. These come closest.

        1. ±3.48693%, misses the target: 22.0024kΩ to 22.3988kΩ
           o──[2.2k 1%]──[10k 0.1%]──[10k 1%]──o

        The best of each size:
           1 part   ±7.92772%  misses  22k 5%
           2 parts  ±8.36162%  misses  10k 0.1% + 10k 1%
           3 parts  ±3.48693%  misses  2.2k 1% + 10k 0.1% + 10k 1%

        A tighter part, or another part?
           From 1 part to 2: another part doesn't help.
           From 1 part to 3: a tighter part wins, with ±3.30225% against ±3.48693%.
              Replace one 22k 5% with a 0.5% part: 22k 0.5%

        """,
    }
  })
}
