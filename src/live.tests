// These read a live show from the files that the real main makes.
import html
import json
import server/scenarios { read_file, run_command }
import ./command { with_contest }
import ./player
import ./samples { Award, Sample, model_rows }
import ./timeline { Pace }

fn with_show(contest: Contest, options: Str, check: fn(Str, [html.Token])) {
  source = samples.file_text(contest)
  with_contest(source, () => {
    printed = run_command("contest --svg show {options}")
    svg = read_file("show") else panic("the animation was saved")
    check(printed.stdout, html.tokens(svg))
  })
}

test "a viewer that takes no presses stays on the opening board" (sample: Sample) with scenarios {
  contest = sample.contest()
  with_show(contest, "--live --pace 1s", (_, svg) => {
    opening = player.labels_at(svg, none)
    expect player.board_at(svg, none) == model_rows(contest, [], [])
    expect player.panel_at(svg, none).ends_with(" voted Cue 0")
    for second in 0..90 by 3 { expect player.labels_at(svg, 1s * second) == opening }
  })
}

fn find_element(svg: [html.Token], id: Str) -> Size {
  svg.find_where(token => token is :start(tag) and tag.get("id") == id) else panic("no {id}")
}

fn read_clips(svg: [html.Token]) -> List<Clip> {
  :text(times) = svg[find_element(svg, "clips") + 1] else panic("the clips are listed")
  json.decode<List<List<Int>>>(times).map(it => Clip { start: 1ms * it[0], rest: 1ms * it[1] })
}

// What's inside the group that a browser puts in the still's place.
fn read_action(svg: [html.Token]) -> List<html.Token> {
  inside = svg[find_element(svg, "action") + 1..find_element(svg, "counter") - 2]
  html.tokens("<g>") + inside
}

// Returns the number and the words of each line of a script that has a number.
fn read_cues(script: Str) -> List<(Int, Text)> {
  script.lines().filter_map(line => {
    number = try line.first_bytes(6).trim().to_int()
    (number, Text(line[6..].trim()))
  })
}

test "each cue rests on what the script has read out by its number, and no more" (
  sample: Sample,
  pace: Pace,
) with scenarios {
  contest = sample.contest()
  with_show(contest, "--live --pace {pace.micros()}us", (script, svg) => {
    (action, times, cues) = (read_action(svg), read_clips(svg), read_cues(script))
    expect times.size == cues.size + 1
    expect player.labels_at(action, times[0].rest)
      == player.labels_at(svg, none).filter(it => 150.0 < it.y < 1000.0)

    var slot = -1, heading = "", heard = List<Award>()
    for (number, words) in cues {
      Clip { start, rest } = times[number]
      if words.starts_with("JUDGE") {
        slot += 1
        name = words.cut_text(": ").1?.trim_suffix(" (fixed slot)") else panic("it has a name")
        heading = "Judge {slot + 1} of {sample.judges} {name}"
        expect player.panel_at(action, start).starts_with(heading)
      } else if words.starts_with("THE WINNER") {
        caption = words.cut_text(" with ").0.replace(":", "")
        expect player.panel_at(action, rest).starts_with(caption)
        expect player.board_at(action, rest) == model_rows(contest, heard, [])
        return
      } else {
        // The mark is in the air from the very start, and isn't counted until it lands.
        counted = copy heard
        heard.append(samples.awards_in_cue(slot, words))
        expect player.board_at(action, start)
          == model_rows(contest, counted, heard.filter(it => it.slot == slot))
      }

      given = heard.filter(it => it.slot == slot)
      rack = sample.marks().sorted()[given.size..].map(mark => " {mark}").join("")
      expect player.board_at(action, rest) == model_rows(contest, heard, given)
      expect player.panel_at(action, rest) == heading + rack
    }

    panic("the script never names the winner")
  })
}

fn time_in(tag: html.Tag, attribute: Str) -> Duration? {
  1ms * (try tag.get(attribute)?.trim_suffix("ms").to_int())
}

test "nothing is moving, fading or about to change where a cue rests" (sample: Sample, pace: Pace)
    with scenarios {
  with_show(sample.contest(), "--live --pace {pace.micros()}us", (_, svg) => {
    rests = read_clips(svg).map(it => it.rest)
    for token in svg {
      :start(tag) = token else continue
      begin = time_in(tag, "begin") else continue
      end = begin + (time_in(tag, "dur") else 0s)
      expect not rests.any(rest => begin - 5ms < rest < end + 5ms)
      expect (time_in(tag, "end") else end) < rests[rests.size - 1]
    }
  })
}
