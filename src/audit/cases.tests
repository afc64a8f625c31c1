// The hard cases that a batch of runs has to reach, or it would show little.

// Each batch is made to reach the cases of one or two of these.
pub type Subject = disputes | amendments | chosen_numbers

// The first five are ways in which a newer version than the first one filed had to be defended.
pub table Case                             | subject: Subject {
  by_museum                                | :disputes
  by_deputy_alone                          | :disputes
  by_later_deputy_alone                    | :disputes
  with_no_tick_to_spare                    | :disputes
  despite_slow_link                        | :disputes
  rivals_split_honest_museums              | :disputes
  gave_up_waiting                          | :disputes
  final_version_once_refused_as_incomplete | :disputes
  kept_silent                              | :amendments
  declined_and_tried_again                 | :amendments
  tried_again_against_earlier_restater     | :amendments
  restated_with_no_decline_in_the_mail     | :amendments
  restated_twice_at_once                   | :amendments
  agreed_to_restate_a_change               | :amendments
  lost_a_proposal                          | :amendments
  renumbered_a_proposal                    | :amendments
  had_a_later_try_declined                 | :amendments
  had_a_declined_proposal_go_through       | :amendments
  chose_its_last_proposal                  | :chosen_numbers
  chose_a_declined_number                  | :chosen_numbers
  chose_an_endorsed_version                | :chosen_numbers
  chose_an_endorsed_number_for_other_terms | :chosen_numbers
  chose_a_held_version                     | :chosen_numbers
  chose_below_a_decline                    | :chosen_numbers
}

// The cases that one run reached.
pub type Reached = Set<Case>

// How many of a batch's runs reached each case.
pub type Coverage = Map<Case, Int>

// The cases on these subjects that fewer than `least` runs reached.
pub fn rare_cases(coverage: Coverage, subjects: [Subject], least: Int) -> List<Case> {
  Case.all.filter(case => subjects.has(case.subject) and (coverage.get(case) else 0) < least)
}
