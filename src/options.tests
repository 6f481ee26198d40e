import server/scenarios { run_command }
import ./main { with_tool }

test "the help gives each default" with scenarios {
  (option, value) = each(
    ("--within", "{default_within}"),
    ("--temp", "{default_temp}"),
    ("--parts", "{default_parts}"),
    ("--top", "{default_top}"),
    ("--copies", "{default_copies}"),
    ("--spares", "{default_spares}"),
  )
  with_tool(() => {
    help = run_command("--help").stdout
    expect help.lines().filter(line => line.starts_with("  {option} ")) is [line]
      and (line.contains("({value} by default)") or line.contains(", {value} by default"))
  })
}
