// Reads a scenario from its text. README.md describes the format.
import shlex
import time
import ./cheat { Trick }
import ./conditions { Condition, Days }
import ./museum { Decision }
import ./protocol { Node }
import ./record { Number, Party, Terms, Version }
import ./referee { Period }
import ./scenario { Action, Cue, Delay, Deputy, Member, Scenario }

// This keeps sums of ticks far from overflow.
const max_ticks = 1_000_000_000

// `line` is none if the mistake is something that's missing.
pub data Mistake { line: Size?, message: Text }

pub Mistake is Shown {
  fn text(self) -> Text {
    if @line is some(line) { "line {line}: {@message}" } else { @message }
  }
}

type Draft {
  line: Size = 0,
  nodes: Map<Text, Node> = Map.of_pairs([("referee", Node.referee)]),
  settings_seen: Set<Text> = Set(),
  artwork: Text? = none,
  museums: List<Member> = [],
  deputies: List<Deputy> = [],
  first_terms: Terms? = none,
  unchecked: List<(Size, Condition)> = [],  // Conditions that await version 1, with their lines.
  period: Period = 20,
  patience: Size = 20,
  delay: Delay = Delay { least: 1, most: 3 },
  links: Map<(Node, Node), Delay> = Map(),
  script: List<Cue> = [],
}

pub fn parse(text: Str) -> Scenario {
  var draft = Draft {}
  for index, line in text.trim_prefix("\u{feff}").lines() {
    draft.line = index + 1
    words = shlex.split(line, skip_comments: true) else fail draft.mistake("a quote is left open")
    if words.any(word => word.chars.any(char => char.is_unsafe_to_print())) {
      fail draft.mistake("a word has a control character in it")
    }

    draft.read(words)
    draft.check_conditions()
  }

  artwork = draft.artwork else fail missing("an artwork line")
  if draft.museums.size < 2 { fail missing("at least two museums") }
  Scenario {
    artwork,
    museums: draft.museums,
    deputies: draft.deputies,
    first_terms: draft.first_terms else fail missing("a record line"),
    period: draft.period,
    patience: draft.patience,
    delay: draft.delay,
    links: draft.links,
    script: draft.script,
  }
}

fn missing(what: Str) -> Mistake { Mistake { line: none, message: "a scenario needs {what}" } }

fn Draft.mistake(self, message: Str) -> Mistake { Mistake { line: @line, message } }

// The form of each kind of line, by its first word.
table form_of(keyword: Str) -> Str? {
  "artwork"   => "artwork TITLE"
  "museum"    => "museum NAME [dishonest]"
  "deputy"    => "deputy NAME for MUSEUM"
  "record"    => "record CUSTODIAN FROM UNTIL"
  "condition" => "condition MUSEUM within FROM UNTIL | days N | bars CUSTODIAN"
  "period"    => "period TICKS"
  "patience"  => "patience TICKS"
  "delay"     => "delay LEAST MOST"
  "link"      => "link SENDER RECEIVER LEAST MOST"
  "at"        => "at TICK NAME ACTION"
  else        => none
}

fn Draft.read(edit self, words: [Text]) {
  keyword = words.first() else return
  form = form_of(keyword) else fail @mistake("a line can't begin with '{keyword}'")
  is_setting = keyword is "artwork" | "record" | "period" | "patience" | "delay"
  if is_setting and not @settings_seen.add(keyword) {
    fail @mistake("there can only be one {keyword} line")
  }

  match words {
    ["artwork", title] => @artwork = title
    ["museum", name] | ["museum", name, "dishonest"] => {
      @declare(name, :museum(@museums.size))
      @museums.push(Member { name, is_honest: words.size == 2 })
    }
    ["deputy", name, "for", principal] => {
      museum = @party(principal)
      @declare(name, :deputy(@deputies.size))
      @deputies.push(Deputy { name, museum })
    }
    ["record", custodian, from, until] => @first_terms = @terms(custodian, from, until)
    ["condition", name, "within", first_day, last_day] => {
      (from, until) = (@date(first_day), @date(last_day))
      if until < from { fail @mistake("the condition's dates end before they begin") }
      @impose(name, :within(from, until))
    }
    ["condition", name, "days", most] => @impose(name, :days(@days(most)))
    ["condition", name, "bars", custodian] => @impose(name, :bars(@party(custodian)))
    ["period", ticks] => @period = @ticks(ticks, least: 1)
    ["patience", ticks] => @patience = @ticks(ticks, least: 1)
    ["delay", least, most] => @delay = @delay_of(least, most)
    ["link", sender, receiver, least, most] => {
      link = (@node(sender), @node(receiver))
      if link.0 == link.1 { fail @mistake("a link joins two different nodes") }
      if @links.has(link) { fail @mistake("this link already has a delay") }
      @links[link] = @delay_of(least, most)
    }
    ["at", tick, name, _, ..] => {
      at = @ticks(tick, least: 0)
      actor = @node(name)
      @script.push(Cue { at, actor, action: @action(actor, words[3..]), line: @line })
    }
    else => fail @mistake("expected '{form}'")
  }
}

fn Draft.impose(edit self, name: Str, condition: Condition) {
  party = @party(name)
  if not @museums[party].is_honest { fail @mistake("a dishonest museum can't have a condition") }
  @museums[party].conditions.push(condition)
  @unchecked.push((@line, condition))
}

// The record line may come before a condition or after it. Either way the condition is blamed.
fn Draft.check_conditions(edit self) {
  first_terms = @first_terms else return
  for (line, condition) in @unchecked {
    if not condition.allows(first_terms) {
      fail Mistake { line, message: "version 1 breaks this condition" }
    }
  }

  @unchecked.clear()
}

fn Draft.action(self, actor: Node, words: [Text]) -> Action {
  if actor is :referee { fail @mistake("the referee takes no orders") }
  match words {
    ["goes", "offline"] => :go_offline
    ["comes", "online"] => :come_online
    else => {
      :museum(party) = actor else fail @mistake("a deputy only 'goes offline' or 'comes online'")
      if @museums[party].is_honest { :decide(@decision(words)) } else { :cheat(@trick(words)) }
    }
  }
}

fn Draft.decision(self, words: [Text]) -> Decision {
  match words {
    ["proposes", custodian, from, until] => :propose(@terms(custodian, from, until))
    ["proposes", "version", number, custodian, from, until] =>
      :propose_version(@version(number, custodian, from, until))
    ["files"] => :file
    ["refuses"] => :refuse
    else => fail @mistake("'{words.join(" ")}' isn't something that an honest museum does")
  }
}

fn Draft.trick(self, words: [Text]) -> Trick {
  match words {
    ["proposes", custodian, from, until] => :propose(@terms(custodian, from, until))
    ["offers", "version", number, custodian, from, until, "to", _, ..] =>
      :offer(@version(number, custodian, from, until), words[7..].map(name => @party(name)))
    ["withholds"] => :withhold
    ["declines", "version", number] => :decline(@number(number))
    ["files"] => :file_latest
    ["files", "version", number] => :file(@number(number))
    ["forges", "version", number, custodian, from, until] =>
      :forge(@version(number, custodian, from, until))
    else => fail @mistake("'{words.join(" ")}' isn't something that a dishonest museum does")
  }
}

fn Draft.declare(edit self, name: Str, node: Node) {
  if name.is_blank() { fail @mistake("a name can't be blank") }
  if @nodes.has(name) { fail @mistake("the name '{name}' is taken") }
  @nodes[name] = node
}

fn Draft.node(self, name: Str) -> Node {
  @nodes.get(name) else fail @mistake("no earlier line declares '{name}'")
}

fn Draft.party(self, name: Str) -> Party {
  :museum(party) = @node(name) else fail @mistake("'{name}' isn't a museum")
  party
}

fn Draft.version(self, number: Str, custodian: Str, from: Str, until: Str) -> Version {
  Version { number: @number(number), terms: @terms(custodian, from, until) }
}

fn Draft.number(self, word: Str) -> Number {
  if word.to_int() is some(number) and number >= 1 { return number }
  fail @mistake("'{word}' isn't a version number")
}

fn Draft.days(self, word: Str) -> Days {
  if word.to_int() is some(days) and days >= 1 { return days }
  fail @mistake("'{word}' isn't a number of days from 1 up")
}

fn Draft.terms(self, custodian: Str, first_day: Str, last_day: Str) -> Terms {
  from = @date(first_day)
  until = @date(last_day)
  if until < from { fail @mistake("the custody ends before it begins") }
  Terms { custodian: @party(custodian), from, until }
}

fn Draft.date(self, word: Str) -> time.Date {
  time.Date.parse(word) else fail @mistake("'{word}' isn't a date like 2027-03-01")
}

fn Draft.delay_of(self, shortest: Str, longest: Str) -> Delay {
  least = @ticks(shortest, least: 1)
  Delay { least, most: @ticks(longest, least) }
}

fn Draft.ticks(self, word: Str, least: Size) -> Size {
  if word.to_int() is some(ticks) and least <= ticks <= max_ticks { return ticks }
  fail @mistake("'{word}' isn't a number of ticks from {least} to {max_ticks.with_commas()}")
}
