import hypercube { Value }
import system { FakeLog, FakeStdout }
import ../test/samples { furnace }

test "the demo prints eighty runs, and the scores of both plans" {
  set_time_limit(120s)
  var stdout = FakeStdout.new()
  code = with Console = edit stdout, Log = FakeLog.new() { main() }
  text = stdout.out.utf8_lossy()
  expect code == 0
  expect text.count("steel") + text.count("brass") + text.count("bronze") == 80
  expect text.contains("40 runs: spacing 0.2") and text.contains("80 runs: spacing 0.1")
}

fn printed_lines() -> List<Text> {
  var stdout = FakeStdout.new()
  _ = with Console = edit stdout, Log = FakeLog.new() { main() }
  stdout.out.utf8_lossy().lines().map(line => "{line}")
}

// Reads a row of the table, as someone who ran its trial would.
fn typed_in(line: Str) -> Run? {
  [_, temperature, rate, alloy] = line.words().list() else return none
  Run {
    values: Map.of_pairs([
      ("temperature", Value.number(try temperature.to_float())),
      ("cooling rate", Value.number(try rate.to_float())),
      ("alloy", Value.category(alloy)),
    ]),
  }
}

test "the printed runs fill every slice, are short, and have the printed scores" {
  set_time_limit(120s)
  lines = printed_lines()
  runs = lines.filter_map(line => typed_in(line))
  expect runs.size == 80

  for count in [40, 80] {
    plan = Plan.from_runs(furnace(), runs[..count])
    expect plan.rounded(3).runs() == plan.runs()
    expect lines.has(
      "{count} runs: spacing {shown(plan.spacing())}, correlation {shown(plan.correlation())}"
    )

    // Loading would also take the legacy edges, so the slices are counted by hand too.
    temperatures = plan.runs().map(run => (run.number("temperature") - 600.0) * F64(count) / 300.0)
    rates = plan.runs().map(run => (run.number("cooling rate").log10() + 2.0) * F64(count) / 4.0)
    for places in [temperatures, rates] {
      expect places.map(place => place.floor()).sorted()
        == List.filled_by(count, slice => F64(slice))
    }
  }
}
