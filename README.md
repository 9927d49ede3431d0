# Lion Dance on Poles

A timing game for the terminal, in which each hand dances one half of a lion.
