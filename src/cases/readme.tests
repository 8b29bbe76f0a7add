// The examples in README.md have to run as they're shown.
import server/scenarios { run_command }
import ../main { with_tool }

const readme: [u8] = embed "../../README.md"
const examples = embed "../../examples/"

// Whether README.md has these lines, indented as a block of code.
fn shows(text: Str) -> Bool {
  block = text.lines().map(line => "    {line}".trim_end() + "\n").join("")
  readme.contains("\n{block}\n")
}

test "README shows its example files as they are" {
  name = each("one-table.csv", "targets.csv")
  file = examples.first_where(file => file.0 == name) else panic("there's such an example")
  expect shows(file.1.utf8_lossy())
}

test "README's commands print what it shows" with scenarios {
  arguments = each(
    "examples/one-table.csv --table 12",
    "examples/evening.csv --table 12",
    `examples/evening.csv --from "2027-01-06 19:10:00" --to "2027-01-06 19:30:00" --totals`,
  )
  expect readme.contains("    tmp/waited {arguments}")
  with_tool(() => {
    for (name, bytes) in examples { scenarios.write_file("examples/{name}", bytes) }
    result = run_command(arguments)
    expect result.exit_code == 0 and not result.stdout.is_empty() and shows(result.stdout)
  })
}
