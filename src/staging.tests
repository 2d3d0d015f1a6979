// Stages a contest without the search, so that a test can choose the order of the judges.
import ./contest { Ballot, Contest }
import ./lineup
import ./script
import ./show
import ./timeline { Timeline }

// The fixed judges are in their slots, and the others in the order that the file lists them.
pub fn file_order(contest: Contest) -> List<Size> {
  lineup.around_fixed(contest.ballots, lineup.free_judges(contest.ballots))
}

pub fn ballots_in_file_order(contest: Contest) -> List<Ballot> {
  file_order(contest).map(judge => contest.ballots[judge])
}

// The pace is a second.
pub fn script_in_file_order(contest: Contest) -> Text {
  script.write(contest, show.play(contest, file_order(contest)), Timeline {
    pace: 1s,
    marks_per_turn: contest.scale.size,
    turn_count: contest.ballots.size,
  })
}
