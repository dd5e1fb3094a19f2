# handicap
A Stet package that adjusts masters rowing times by age and boat-class handicaps, and ranks the crews.
