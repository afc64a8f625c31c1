// Why a line of the script can't be carried out. src/report.stet has the words for each reason.
import ./conditions { Condition }
import ./record { Number }

pub type Obstacle =
  | offline
  | in_dispute           // The museum has filed, or has heard from the referee.
  | refusing             // It has been told to endorse nothing more.
  | no_such_museum       // The custodian isn't a party to the loan.
  | out_of_numbers       // There's no next number.
  | out_of_date(Number)  // It can no longer propose under the number that it chose.
  | breach(Condition)    // Its own proposal breaks this condition of its own.
  | unknown_version      // A cheat has seen no version with the number that it was given.
