// Runs the real main on a simulated machine. The tests here are of the command line itself, and
// those in src/command/ use the same helpers to test what it prints under each rule.
import server/scenarios { CommandResult, run_command }

with scenarios

const vanished: [u8] = embed "../scenarios/vanished.loan"
const stale: [u8] = embed "../scenarios/stale.loan"

fn command(arguments: Str, input: [u8] = []) -> CommandResult {
  var result = CommandResult {}
  scenarios.run(main, autostart: false, files: [("vanished.loan", vanished)], () => {
    result = run_command(arguments, input)
  })

  result
}

pub fn play(scenario: [u8]) -> CommandResult { command("run -", scenario) }

pub fn play_traced(scenario: [u8]) -> CommandResult { command("run - --trace", scenario) }

pub fn printed(text: Str) -> CommandResult { CommandResult { stdout: "{text}\n" } }

pub fn complaint(message: Str) -> CommandResult {
  CommandResult { exit_code: 2, stderr: "loan-record: {message}\n" }
}

// The lines that open a scenario. There's one for each museum and three more, so a script that
// follows two museums begins at line 6. Every message takes two ticks.
fn opening(museums: [Str]) -> Text {
  members = museums.map(museum => "museum {museum}\n").join("")
  "artwork \"The Blue Heron\"\n{members}record Oslo 2027-03-01 2027-06-28\ndelay 2 2\n"
}

pub const two_museums: Text = opening(["Oslo", "Lima"])
pub const three_museums: Text = opening(["Oslo", "Lima", "Cairo"])
pub const one_and_a_cheat: Text = opening(["Oslo", "Cairo dishonest"])
pub const two_and_a_cheat: Text = opening(["Oslo", "Lima", "Cairo dishonest"])

test "a vanished museum's loan is closed" {
  expect command("run vanished.loan").stdout
    .ends_with("Final record: version 2 (Lima, 2027-07-01 to 2027-10-31)\n")
}

test "README.md's example, in which a deputy answers an old version" {
  expect play(stale) == printed("""
    Loan of The Blue Heron, shared by Oslo, Lima, Cairo (dishonest)

    Tick  Filed by         Version  Custody                          Ruling
      27  Cairo                  3  Cairo, 2027-11-01 to 2028-02-29  refused: lacks Oslo's endorsement
      31  Cairo                  1  Cairo, 2027-03-01 to 2027-06-30  opens the dispute
      33  Notary for Lima        3  Lima, 2027-11-01 to 2028-02-29   challenge upheld
      63  Oslo                   3  Lima, 2027-11-01 to 2028-02-29   refused: too late

    The record closed at tick 51.
    Final record: version 3 (Lima, 2027-11-01 to 2028-02-29)
    """)
}

// Zero, each bit alone, and each of those negated.
fn telling_seeds() -> List<Int> {
  var seeds: List<Int> = [0, Int.min_value(), Int.max_value()]
  for bit in 0..63 { seeds += [1 << bit, -(1 << bit)] }
  seeds
}

// The report shows two delays of up to a billion ticks, which won't be the same by chance.
const wide_delays: Str = """
  link Oslo referee 1 1000000000
  link Lima referee 1 1000000000
  at 0 Oslo files
  at 0 Lima files
  """

test "every bit of --seed changes the run, and the default is 0" {
  input = two_museums + wide_delays
  reports = telling_seeds().map(seed => command("run - --seed {seed}", input).stdout)
  expect reports.all(text => text.contains("Final record: "))
  expect Set.of(reports).size == reports.size
  expect play(input).stdout == reports[0]
}

test "every bit of invent's seed changes the scenario, beyond its title" {
  stories = telling_seeds().map(seed => command("invent {seed}").stdout.lines()[1..].join("\n"))
  expect Set.of(stories).size == stories.size
}

test "the command gives the same runs for a seed as the audit sees" (seed: Int) {
  text = invent(seed)
  scenario = parser.parse(text)
  expect command("invent {seed}") == CommandResult { stdout: text }
  expect command("run - --seed {seed}", text)
    == CommandResult { stdout: report(scenario, simulator.run(scenario, seed, _ => {})) }
}

test "what invent prints can be run" {
  expect play(command("invent 7").stdout).stdout.contains("Final record: ")
}

test "bad input is refused with exit code 2" {
  expect command("run nowhere") == complaint("\"nowhere\": no such file or folder")
  expect play([255]) == complaint("the scenario isn't UTF-8")
  expect play("\nmuseum") == complaint("line 2: expected 'museum NAME [dishonest]'")
  expect command("run vanished.loan --seed x").exit_code == 2
}
