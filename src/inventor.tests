import ./parser
import ./simulator

test "an invented scenario can be read, and ends with a closed record" (seed: Int) {
  expect invent(seed) == invent(seed)
  outcome = simulator.run(parser.parse(invent(seed)), seed, _ => {})
  expect outcome.referee.final_version() is not none
}
