// These read a live show from the files that the real main makes.
import html
import server/scenarios { read_file, run_command }
import ./main
import ./player
import ./samples { Sample }

fn with_show(contest: Contest, options: Str, check: fn(Str, [html.Token])) {
  source = samples.file_lines(contest).join("\n")
  scenarios.run(main.main, autostart: false, files: [("contest", source)], () => {
    printed = run_command("contest --svg show {options}")
    svg = read_file("show") else panic("the animation was saved")
    check(printed.stdout, html.tokens(svg))
  })
}

test "a viewer that takes no presses stays on the opening board" (sample: Sample) with scenarios {
  contest = sample.contest()
  with_show(contest, "--live --pace 1s", (_, svg) => {
    opening = player.labels_at(svg, none)
    expect player.board_at(svg, none) == samples.model_rows(contest, [], [])
    expect player.panel_at(svg, none).ends_with(" voted Cue 0")
    for second in 0..90 by 3 { expect player.labels_at(svg, 1s * second) == opening }
  })
}
