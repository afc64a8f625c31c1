import ./samples { terms }

const opening: Str = """
  artwork "The Blue Heron"  # A comment.
  museum Oslo
  museum "San Juan"
  deputy Notary for "San Juan"
  record Oslo 2027-03-01 2027-03-31

  """

test "every kind of line is read" {
  rest = """
    period 7
    patience 9
    delay 2 4
    link Notary referee 5 6

    at 8 Notary goes offline
    at 0 Oslo proposes "San Juan" 2027-03-01 2027-03-01
    """

  expect parse(opening + rest) == Scenario {
    artwork: "The Blue Heron",
    museums: [Member { name: "Oslo" }, Member { name: "San Juan" }],
    deputies: [Deputy { name: "Notary", museum: 1 }],
    first_terms: terms(),
    period: 7,
    patience: 9,
    delay: Delay { least: 2, most: 4 },
    links: Map.of_pairs([((Node.deputy(0), Node.referee), Delay { least: 5, most: 6 })]),
    script: [
      Cue { at: 8, actor: :deputy(0), action: :go_offline, line: 11 },
      Cue { at: 0, actor: :museum(0), action: :decide(:propose(terms(1, last_day: 1))), line: 12 },
    ],
  }
}

fn name_in(line: Str) -> Text { parse(opening + line).museums[2].name }

test name_in {
  "museum Kyoto # dishonest" => "Kyoto"
  "museum Gallery#5"         => "Gallery#5"
  `museum "Gallery #5"`      => "Gallery #5"
  `museum "Musée d'Orsay"`   => "Musée d'Orsay"
  `museum 'The "Met"'`       => `The "Met"`
  `museum La\ Paz`           => "La Paz"
}

fn complaint(line: Str) -> Text {
  _ = parse(opening + line) catch mistake {
    expect mistake.line == 5 + line.lines().size
    return mistake.message
  }

  "accepted"
}

test complaint {
  "musem Lima"                                    => "a line can't begin with 'musem'"
  "museum"                                        => "expected 'museum NAME [dishonest]'"
  "museum 'Lima"                                  => "a quote is left open"
  "museum ''"                                     => "a name can't be blank"
  `museum $'\e[2J'`                               => "a word has a control character in it"
  "museum Notary"                                 => "the name 'Notary' is taken"
  "museum referee"                                => "the name 'referee' is taken"
  "deputy Clerk for Notary"                       => "'Notary' isn't a museum"
  "artwork Another"                               => "there can only be one artwork line"
  "period 0"                                      => "'0' isn't a number of ticks from 1 to 1,000,000,000"
  "period 1000000001"                             => "'1000000001' isn't a number of ticks from 1 to 1,000,000,000"
  "delay 3 2"                                     => "'2' isn't a number of ticks from 3 to 1,000,000,000"
  "link Oslo Oslo 1 1"                            => "a link joins two different nodes"
  "link Oslo Notary 1 1\nlink Oslo Notary 2 2"    => "this link already has a delay"
  "at 1 Lima files"                               => "no earlier line declares 'Lima'"
  "at 1 referee goes offline"                     => "the referee takes no orders"
  "at 1 Notary files"                             => "a deputy only 'goes offline' or 'comes online'"
  "museum X dishonest\nat 1 X refuses"            => "'refuses' isn't something that a dishonest museum does"
  "museum X dishonest\nat 1 X files version 0"    => "'0' isn't a version number"
  "at 1 Oslo files version 1"                     => "'files version 1' isn't something that an honest museum does"
  "at 1 Oslo proposes Oslo 2027-02-30 2027-03-01" => "'2027-02-30' isn't a date like 2027-03-01"
  "at 1 Oslo proposes Oslo 2027-03-02 2027-03-01" => "the custody ends before it begins"
  "at 1 Oslo declines version 1"                  => "'declines version 1' isn't something that an honest museum does"
  "condition Oslo"                                => "expected 'condition MUSEUM within FROM UNTIL | days N | bars CUSTODIAN'"
  "condition Notary days 31"                      => "'Notary' isn't a museum"
  "condition Oslo bars Notary"                    => "'Notary' isn't a museum"
  "museum X dishonest\ncondition X days 31"       => "a dishonest museum can't have a condition"
  "condition Oslo days 0"                         => "'0' isn't a number of days from 1 up"
  "condition Oslo days 30"                        => "version 1 breaks this condition"
  "condition Oslo days 31"                        => "accepted"
  "condition Oslo bars Oslo"                      => "version 1 breaks this condition"
  "condition Oslo within 2027-03-02 2027-03-01"   => "the condition's dates end before they begin"
  "condition Oslo within 2027-03-01 2027-03-01"   => "version 1 breaks this condition"
}

test "each museum's conditions are kept in the order written" {
  rest = """
    condition "San Juan" days 40
    condition Oslo bars "San Juan"
    condition "San Juan" within 2027-03-01 2027-03-31
    """

  expect parse(opening + rest).museums.map(museum => museum.conditions)
    == [[:bars(1)], [:days(40), :within(terms().from, terms().until)]]
}

test "a scenario needs an artwork, two museums and a record" {
  expect parse("") fails Mistake { line: none, message: "a scenario needs an artwork line" }
  expect parse("artwork A\nmuseum B") fails Mistake {
    line: none,
    message: "a scenario needs at least two museums",
  }

  expect parse("artwork A\nmuseum B\nmuseum C") fails Mistake {
    line: none,
    message: "a scenario needs a record line",
  }
}

test "a custodian named 'version' isn't taken for a chosen number" {
  rest = """
    museum version
    at 0 Oslo proposes version 2027-03-01 2027-03-31
    at 0 Oslo proposes version 9223372036854775807 version 2027-03-01 2027-03-31
    """

  expect parse(opening + rest).script.map(cue => cue.action) == [
    :decide(:propose(terms(2))),
    :decide(:propose_version(Version { number: Int.max_value(), terms: terms(2) })),
  ]
}
