// What a simulation starts from: the loan, the network, and who does what when.
import ./cheat { Trick }
import ./conditions { Condition }
import ./museum { Decision }
import ./protocol { Node, Roster, Tick }
import ./record { Party, Terms }
import ./referee { Period }

pub data Member { name: Text, is_honest: Bool = true, conditions: List<Condition> = [] }
pub data Deputy { name: Text, museum: Party }

// How many ticks a message takes.
pub data Delay { least: Int, most: Int } where 1 <= least <= most

pub type Action = go_offline | come_online | decide(Decision) | cheat(Trick)

pub data Cue { at: Tick, actor: Node, action: Action, line: Size }

pub data Scenario {
  artwork: Text,
  museums: List<Member>,
  deputies: List<Deputy>,
  first_terms: Terms,
  period: Period,
  patience: Size,
  delay: Delay,
  links: Map<(Node, Node), Delay>,  // The one-way links that have a delay of their own.
  script: List<Cue>,
}

pub fn Scenario.roster(self) -> Roster {
  Roster { museums: @museums.size, deputies: @deputies.map(deputy => deputy.museum) }
}

pub fn Scenario.name_of(self, node: Node) -> Str {
  match node {
    :museum(party) => @museums[party].name
    :deputy(deputy) => @deputies[deputy].name
    :referee => "referee"
  }
}
