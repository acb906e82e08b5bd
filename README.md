# strata
Steers each wave of a survey or simulation toward the groups where more samples shrink the error
most.
