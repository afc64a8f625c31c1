import ./audit/ordeals { haggle }
import ./parser
import ./simulator { Outcome }

fn traced(scenario: Scenario, seed: Int) -> (Text, Outcome) {
  var text = ""
  outcome = simulator.run(scenario, seed, step => text.add(trace_line(scenario, step) else ""))
  (text, outcome)
}

// It doesn't matter what the line would have done, or why it was skipped.
test "a run is traced just as if its skipped lines had never been written, in 2,000 scenarios" {
  set_time_limit(120s)
  var skipped = List<Action>()
  for seed in 0..2000 {
    scenario = parser.parse(haggle(seed, chooses_numbers: true))
    (text, outcome) = traced(scenario, seed)
    script = scenario.script.filter(cue => not outcome.ledger.skipped.any(it => it.cue == cue))
    expect text == traced(Scenario { ..scenario, script }, seed).0
    skipped += outcome.ledger.skipped.map(it => it.cue.action)
  }

  // These two send nothing, so they're the likeliest to be traced wrongly.
  expect skipped.has(:decide(:refuse)) and skipped.has(:cheat(:withhold))
}
