// Makes up a scenario from a seed. It writes text, so that a user can read and edit it.
import random
import time
import ./protocol { Tick }

const cities: List<Text> = ["Oslo", "Lima", "Cairo", "Kyoto", "Accra"]

type Inventor {
  rng: random.Rng,
  museums: List<Text> = [],
  cheats: Set<Text> = Set(),
  deputies: List<Text> = [],
  offline: Set<Text> = Set(),
  now: Tick = 0,
  highest: Int = 1,  // A guess at the highest version number so far.
  text: Text = "",
}

pub fn invent(seed: Int) -> Text {
  var inventor = Inventor { rng: random.new(seed), text: "artwork \"Untitled no. {seed}\"\n" }
  inventor.write_members()
  inventor.write_settings()
  inventor.write_script()
  inventor.text
}

fn Inventor.write_members(edit self) {
  @museums = copy cities[..@rng.between(2, cities.size)]
  for party, name in @museums {
    is_dishonest = party > 0 and @rng.chance(0.4)
    @text.add("museum {name}{if is_dishonest { " dishonest" } else { "" }}\n")
    if is_dishonest {
      @cheats.add(name)
    } else if @rng.chance(0.5) {
      @deputies.push("{name}-notary")
      @text.add("deputy {name}-notary for {name}\n")
    }
  }
}

fn Inventor.write_settings(edit self) {
  terms = @terms()
  @text.add("record {terms}\n")
  @text.add("period {@rng.between(6, 30)}\npatience {@rng.between(12, 40)}\n")
  @text.add("delay 1 {@rng.between(1, 5)}\n")
  if @rng.chance(0.25) {
    slow = @any_museum()
    @text.add("link {slow} referee 5 {@rng.between(5, 30)}\n")
  }

  @text.add("\n")
}

// A spell of cooperation, then trouble, and then a filing so that the record is sure to close.
fn Inventor.write_script(edit self) {
  for _ in 0..@rng.between(1, 4) {
    @write_proposal(@any_museum())
    @now += @rng.below(12)
  }

  for _ in 0..@rng.between(2, 10) {
    if @rng.chance(0.4) { @write_outage() } else { @write_move() }
    @now += @rng.below(8)
  }

  last = @rng.choice(@cheats.keys()) else @any_museum()
  if @offline.has(last) { @write(last, "comes online") }
  @write(last, if @cheats.has(last) { "files version 1" } else { "files" })
}

fn Inventor.write_outage(edit self) {
  name = @rng.choice(@museums + @museums + @deputies) else panic("there are museums")
  if @offline.add(name) { return @write(name, "goes offline") }
  @offline.swap_remove(name)
  @write(name, "comes online")
}

fn Inventor.write_move(edit self) {
  name = @rng.choice(@museums.filter(name => not @offline.has(name))) else return
  if @cheats.has(name) { return @write_trick(name) }
  match @rng.below(8) {
    0 => @write(name, "refuses")
    1 => @write(name, "files")
    else => @write_proposal(name)
  }
}

fn Inventor.write_trick(edit self, name: Str) {
  number = @rng.between(1, @highest)
  match @rng.below(6) {
    0 => @write(name, "withholds")
    1 => @write(name, "files")
    2 => @write(name, "files version {number}")
    3 => @write(name, "forges version {number + 1} {@terms()}")
    4 => @write_proposal(name)
    else => {
      // Everyone is offered both of two rival versions, and the network decides which comes first.
      @highest += 1
      others = @museums.filter(other => other != name).join(" ")
      for _ in 0..2 {
        @write(name, "offers version {@highest} {@terms()} to {others}")
      }
    }
  }
}

fn Inventor.write_proposal(edit self, name: Str) {
  @highest += 1
  @write(name, "proposes {@terms()}")
}

fn Inventor.write(edit self, name: Str, action: Str) { @text.add("at {@now} {name} {action}\n") }

fn Inventor.any_museum(edit self) -> Text { @rng.choice(@museums) else panic("there are museums") }

fn Inventor.terms(edit self) -> Text {
  start = time.Date { year: 2027, month: 3, day: 1 }.day_number() + @rng.below(365)
  end = start + @rng.between(30, 120)
  "{@any_museum()} {time.Date.from_day_number(start)} {time.Date.from_day_number(end)}"
}
