// scoreboard CONTEST [--svg FILE] [--script FILE] [--pace TIME] [--live]
//
// Exits with 1 if the contest file has mistakes, with 2 if the command line is wrong or the file
// can't be read, and with 3 if an output couldn't be written.
import cli
import io
import system
import ./animation
import ./contest_file
import ./lateness
import ./script
import ./search
import ./show
import ./timeline { Pace, Timeline }

// Checks a contest's ballots, and orders the judges to keep the result open for as long as it can.
data Options {
  contest: cli.File,
  svg: cli.File?,     // save the animation here
  script: cli.File?,  // save the host's private script here, and don't print it
  pace: Pace = 2s,    // the time to read out one mark
  live: Bool,         // wait for the host's press at each cue
}

Options is cli.Cli { contest as "CONTEST", pace as "--pace TIME" }

type Failure = unusable(Text) | spoiled(List<contest_file.Problem>) | not_written(Text)

// Nothing is made unless the contest file was sound and the order passed its check.
claim before io.save(_, _, _) {
  contest_file.parse returned _ and lateness.is_latest returned true
}

claim before write_script(_, _) {
  contest_file.parse returned _ and lateness.is_latest returned true
}

claim never uses files except [io.read_text, is_same_place, io.save, write_script]

// What's checked is the show of the contest that was read.
claim before lateness.is_latest(contest, played) {
  (last contest_file.parse returned parsed and identical(parsed, contest))
    and (last show.play(staged, _) returned shown and identical((staged, shown), (contest, played)))
}

// The animation and the script are both made from that show, with the same times.
claim before animation.draw(contest, played, _) {
  last lateness.is_latest(checked, shown) returned true
    and identical((checked, shown), (contest, played))
}

claim before script.write(contest, played, timeline) {
  (last lateness.is_latest(checked, shown) returned true
      and identical((checked, shown), (contest, played)))
    and every animation.draw(_, _, times) returned _ { times == timeline }
}

// Sets `is_animation_new` once that is saved, since a later failure doesn't undo it.
fn run(options: Options, edit is_animation_new: Bool) {
  claim if contest_file.parse failed _ { fails :spoiled(_) }

  source = io.read_text(options.contest.path()) catch e { fail Failure.unusable("{e}") }
  refuse_overlaps(options.contest.path(), options.svg, options.script)
  contest = contest_file.parse(source) catch e { fail Failure.spoiled(e.problems) }

  played = show.play(contest, search.choose_order(contest))
  if not lateness.is_latest(contest, played) { panic("another order is decided later") }

  timeline = Timeline {
    pace: options.pace,
    marks_per_turn: contest.scale.size,
    turn_count: played.turns.size,
    is_live: options.live,
  }

  if options.svg is some(file) {
    io.save(file.path(), animation.draw(contest, played, timeline)) catch e {
      fail Failure.not_written("the animation wasn't written: {e}")
    }

    is_animation_new = true

    // A link to a file that wasn't there before only shows where it leads now.
    refuse_overlaps(options.contest.path(), options.svg, options.script)
  }

  write_script(options.script, script.write(contest, played, timeline)) catch e {
    fail Failure.not_written("the script wasn't written: {e}")
  }
}

fn refuse_overlaps(contest: Path, svg_file: cli.File?, script_file: cli.File?) {
  script_path: Path = if script_file is some(file) { file.path() } else { "/dev/stdout" }
  script_name = if script_file is none { "standard output" } else { "--script" }
  refuse_overlap(script_path, contest, "{script_name} is the contest file")

  svg = svg_file else return
  refuse_overlap(svg.path(), contest, "--svg is the contest file")
  refuse_overlap(script_path, svg.path(), "{script_name} and --svg are the same file")
}

fn refuse_overlap(a: Path, b: Path, message: Str) {
  is_same = is_same_place(a, b) catch e { fail Failure.unusable("{e}") }
  if is_same { fail Failure.unusable(message) }
}

fn is_same_place(a: Path, b: Path) -> Bool {
  // A terminal keeps nothing, so the ballots may be typed where the script is printed.
  if io.stat(a)?.kind == :char_device { return false }

  // `is_within` also catches two spellings of a file that doesn't exist yet.
  io.is_same_file(a, b) or (io.is_within(a, b) and io.is_within(b, a))
}

fn write_script(output: cli.File?, text: Str) {
  if output is some(file) { io.save_private(file.path(), text) } else { io.write_stdout(text) }
}

fn report(exit_code: u8, message: Str) -> u8 {
  io.report(exit_code, "scoreboard: {system.unquoted_line(message)}")
}

fn report_problems(problems: [contest_file.Problem]) -> u8 {
  for problem in problems {
    place = if problem.line is some(line) { "line {line}: " } else { "" }
    _ = report(1, place + problem.message)
  }

  1
}

fn main() -> u8 {
  claim after contest_file.parse(_) failed _ { result == 1 and report_problems called }

  options = cli.read<Options>("scoreboard") catch e { return cli.report(e) }
  var is_animation_new = false
  run(options, edit is_animation_new) catch failure {
    exit_code = match failure {
      :spoiled(problems) => report_problems(problems)
      :unusable(message) => report(2, message)
      :not_written(message) => report(3, message)
    }

    if not is_animation_new { return exit_code }
    return report(exit_code, "the animation is new, so an older script may not match it")
  }

  0
}
