# Suspenseful Scoreboard Reveal

Checks the ballots of a song contest. examples/village.txt shows the format.
