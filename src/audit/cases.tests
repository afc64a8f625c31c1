// The cases that a set of runs has to reach, or it would show little. The first five are ways in
// which a newer version than the first one filed had to be defended.
pub type Case =
  | by_museum
  | by_deputy_alone
  | by_later_deputy_alone
  | with_no_tick_to_spare
  | despite_slow_link
  | rivals_split_honest_museums
  | gave_up_waiting
  | final_version_once_refused_as_incomplete

pub type Reached = Map<Case, Int>

// The turns that a set of runs has to reach, or it would show little.
pub type Turn =
  | kept_silent
  | declined_and_tried_again
  | tried_again_against_earlier_restater
  | restated_with_no_decline_in_the_mail
  | restated_twice_at_once
  | agreed_to_restate_a_change
  | lost_a_proposal
  | renumbered_a_proposal
  | had_a_later_try_declined
  | had_a_declined_proposal_go_through
  | chose_its_last_proposal
  | chose_a_declined_number
  | chose_an_endorsed_version
  | chose_an_endorsed_number_for_other_terms
  | chose_a_held_version
  | chose_below_a_decline

// Only a scenario with chosen numbers can reach these.
pub fn Turn.is_a_choice(self) -> Bool { @name.starts_with("chose_") }
