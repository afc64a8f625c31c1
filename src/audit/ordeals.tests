// Makes up scenarios for the audit that are harsher and odder than the inventor's. A museum may
// have several deputies, any link may be slow, a cheat offers each museum what it likes, and the
// script is out of order.
import random
import ../protocol { Tick }

type Ordeal {
  rng: random.Rng,
  museums: List<Text> = [],
  cheats: List<Text> = [],
  deputies: List<Text> = [],
  lines: List<Text> = [],
}

const last_tick = 60

pub fn ordeal(seed: Int, fewest_museums: Size = 2, most_museums: Size = 4) -> Text {
  var it = Ordeal { rng: random.new(seed), lines: ["artwork Heron"] }
  museums = it.rng.between(fewest_museums, most_museums)
  it.write_members(museums, cheat_chance: 0.4)
  first_terms = it.terms()
  it.write_settings(first_terms)
  it.write_moves()
  it.write_outages()
  it.write_last_filing()
  it.lines.join("\n")
}

// An ordeal with conditions, false declines and bursts of proposals. In half, everyone is honest.
pub fn haggle(seed: Int, most_museums: Size = 4, chooses_numbers: Bool = false) -> Text {
  var it = Ordeal { rng: random.new(seed), lines: ["artwork Heron"] }
  museums = it.rng.between(2, most_museums)
  cheat_chance = if it.rng.chance(0.5) { 0.0 } else { 0.4 }
  it.write_members(museums, cheat_chance)
  it.write_settings("M0 2027-03-01 2027-03-29")
  it.write_conditions()
  it.write_moves()
  it.write_bursts()
  if chooses_numbers { it.write_choices() }
  it.write_outages()
  it.write_last_filing()
  it.lines.join("\n")
}

fn Ordeal.write_conditions(edit self) {
  for _ in 0..@rng.between(1, 4) {
    name = @rng.choice(@museums.filter(name => not @cheats.has(name))) else return
    condition = match @rng.below(3) {
      0 => "within 2027-03-01 2027-03-{@rng.between(29, 30)}"
      1 => "days {@rng.between(29, 30)}"
      else => "bars M{@rng.between(1, @museums.size - 1)}"
    }

    @lines.push("condition {name} {condition}")
  }
}

fn Ordeal.write_bursts(edit self) {
  for _ in 0..@rng.below(8) { @write(@rng.below(20), @any_museum(), "proposes {@terms()}") }
  for name in copy @cheats {
    for _ in 0..@rng.below(8) {
      at = @rng.below(30)
      @write(at, name, "declines version {@rng.between(1, 6)}")
    }

    // By offering a restatement to itself, it can decline that before anyone has made it.
    for number in 3..@rng.between(3, 7) {
      @write(0, name, "offers version {number} M0 2027-03-01 2027-03-29 to {name}")
      @write(0, name, "declines version {number}")
    }
  }
}

// The numbers climb about as fast as the loan's own, and terms recur, so that they often meet.
fn Ordeal.write_choices(edit self) {
  favorite = @terms()
  for _ in 0..@rng.between(1, 12) {
    name = @rng.choice(@museums.filter(name => not @cheats.has(name))) else return
    at = @rng.below(30)
    number = at / 3 + @rng.between(1, 5)
    terms = if @rng.chance(0.5) { favorite } else { @terms() }
    @write(at, name, "proposes version {number} {terms}")
  }
}

fn Ordeal.write_members(edit self, museums: Int, cheat_chance: F64) {
  for party in 0..museums {
    name = "M{party}"
    @museums.push(name)
    if @rng.chance(cheat_chance) { @cheats.push(name) }
    @lines.push("museum {name}{if @cheats.has(name) { " dishonest" } else { "" }}")
  }

  for deputy in 0..@rng.below(7) {
    principal = @any_museum()
    @deputies.push("D{deputy}")
    @lines.push("deputy D{deputy} for {principal}")
  }
}

fn Ordeal.write_settings(edit self, first_terms: Str) {
  @lines.push("record {first_terms}")
  @lines.push("period {@rng.between(1, 16)}")
  @lines.push("patience {@rng.between(1, 60)}")
  @lines.push("delay 1 {@rng.between(1, 3)}")
  nodes = @museums + @deputies + ["referee"]
  for from in nodes {
    for to in nodes {
      if from == to or @rng.chance(0.8) { continue }

      // A fixed delay makes the worst case happen, so half of them are fixed.
      least = @rng.between(1, 16)
      most = if @rng.chance(0.5) { least } else { least + @rng.below(10) }
      @lines.push("link {from} {to} {least} {most}")
    }
  }
}

// Proposals come early, so that there's usually a version to defend.
fn Ordeal.write_moves(edit self) {
  for round in 0..@rng.between(1, 3) { @write(round * 8, @any_museum(), "proposes {@terms()}") }
  for _ in 0..@rng.below(7) {
    at = @rng.below(last_tick)
    name = @any_museum()
    if @cheats.has(name) {
      @write_trick(at, name)
    } else {
      @write(at, name, match @rng.below(6) {
        0 => "refuses"
        1 => "files"
        else => "proposes {@terms()}"
      })
    }
  }
}

fn Ordeal.write_trick(edit self, at: Tick, name: Str) {
  number = @rng.between(1, 6)
  match @rng.below(8) {
    0 => @write(at, name, "withholds")
    1 => @write(at, name, "files")
    2 => @write(at, name, "files version {number}")
    3 => @write(at, name, "forges version {number} {@terms()}")
    4 => @write(at, name, "proposes {@terms()}")
    else => {
      // Each museum is offered one of two rival versions, or both, or neither.
      // Mostly a number that's still free.
      offered = if @rng.chance(0.3) { number } else { 5 + at }
      for rival in [@terms(), @terms()] {
        chosen = @rng.sample(@museums, @rng.between(1, @museums.size)).join(" ")
        @write(at, name, "offers version {offered} {rival} to {chosen}")
      }

      // It may file that number before all the answers are in.
      if @rng.chance(0.5) { @write(at + @rng.below(4), name, "files version {offered}") }
    }
  }
}

fn Ordeal.write_outages(edit self) {
  for name in @museums + @deputies {
    for _ in 0..@rng.below(3) {
      at = @rng.between(10, last_tick + 10)
      @write(at, name, "goes offline")
      if @rng.chance(0.6) { @write(at + @rng.below(40), name, "comes online") }
    }
  }
}

// This makes sure that the record closes.
fn Ordeal.write_last_filing(edit self) {
  name = @rng.choice(@cheats) else @any_museum()
  @write(last_tick, name, "comes online")
  @write(last_tick, name, if @cheats.has(name) { "files version 1" } else { "files" })
}

fn Ordeal.write(edit self, at: Tick, name: Str, action: Str) {
  @lines.push("at {at} {name} {action}")
}

fn Ordeal.any_museum(edit self) -> Text { @museums[@rng.below(@museums.size)] }

fn Ordeal.terms(edit self) -> Text { "{@any_museum()} 2027-03-01 2027-03-{@rng.between(29, 31)}" }
