// scoreboard CONTEST
//
// Exits with 1 if the contest file has mistakes, and with 2 if the command line is wrong or the
// file can't be read.
import cli
import io
import system
import ./contest_file

// Checks a contest's ballots.
data Options { contest: cli.File }

Options is cli.Cli { contest as "CONTEST" }

fn report(exit_code: u8, message: Str) -> u8 {
  io.report(exit_code, "scoreboard: {system.unquoted_line(message)}")
}

fn report_problems(problems: [contest_file.Problem]) -> u8 {
  for problem in problems {
    place = if problem.line is some(line) { "line {line}: " } else { "" }
    _ = report(1, place + problem.message)
  }

  1
}

fn main() -> u8 {
  options = cli.read<Options>("scoreboard") catch e { return cli.report(e) }
  source = io.read_text(options.contest.path()) catch e { return report(2, "{e}") }
  contest = contest_file.parse(source) catch e { return report_problems(e.problems) }
  Console.print("{contest.ballots.size.with_noun("ballot", "ballots")} checked")
  0
}
