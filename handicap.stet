// Adjusts masters rowing times by age and boat-class handicaps, and ranks the crews.

pub module

must be proved
must not panic
