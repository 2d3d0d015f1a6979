#!/usr/bin/env python3
# Runs live shows in a real browser, with real keys and clicks.
import os
import random
import re
import subprocess
import time
from contextlib import contextmanager
from pathlib import Path

from browser import Browser, alt, chromium, command, ctrl, shift

if not chromium:
    Path(os.environ["SKIP_FILE"]).write_text("Chromium isn't installed")
    raise SystemExit

harvest = """title: Harvest </script> ]]> Songs
points: 3 1
ties: countback, performed first
entry: Ash\nentry: Birch\nentry: Cedar
judge: North\nslot: 1\n1 Ash\n3 Birch
judge: East\nslot: 2\n1 Ash\n3 Cedar
judge: South\nslot: 3\n3 Ash\n1 Cedar
"""
village = (Path(__file__).parent / "../examples/village.txt").read_text()
forward_keys = [" ", "Enter", "ArrowRight", "ArrowDown", "PageDown"]
back_keys = ["ArrowLeft", "ArrowUp", "PageUp", "Backspace"]

# The page's time passes only by `elapse`, so that a test can look at any moment of a movement.
# `shapes` lists all that's drawn, and where it is in the show's own units.
page_helpers = """{
  let now = 0, frames = new Map(), count = 0;
  performance.now = () => now;
  requestAnimationFrame = draw => (frames.set(++count, draw), count);
  cancelAnimationFrame = id => frames.delete(id);
  window.elapse = ms => { now += ms; const due = frames; frames = new Map(); due.forEach(draw => draw(now)); };
  const visit = (node, opacity) => {
    const style = getComputedStyle(node);
    if (style.display == "none") return [];
    opacity *= style.opacity;
    if (!node.matches("text, rect, circle")) return [...node.children].flatMap(it => visit(it, opacity));
    const box = node.getBoundingClientRect();
    const place = [box.x - 20, box.y, box.width, box.height].map(it => Math.round(it * 2));
    return [[node.textContent.trim(), ...place, Math.round(opacity * 100), style.fill]];
  };
  window.shapes = () => visit(document.documentElement, 1);
}"""


# Returns the show's address and its script.
def make(name, contest, *options):
    Path(name).write_text(contest)
    script = subprocess.check_output([os.environ["PROGRAM"], name, "--svg", f"{name}.svg", *options], text=True)
    return Path(f"{name}.svg").resolve().as_uri(), script


def shapes(after_ms=0):
    return browser.run(f"elapse({after_ms}), shapes()")


def at_rest():
    return shapes(after_ms=3_600_000)


def add_page_helpers():
    global helpers_id
    helpers_id = browser.call("Page.addScriptToEvaluateOnNewDocument", source=page_helpers)["identifier"]


# A test that's marked with this opens its pages without the helpers, so their time passes by itself.
@contextmanager
def real_clock():
    browser.call("Page.removeScriptToEvaluateOnNewDocument", identifier=helpers_id)
    yield
    add_page_helpers()


# This is for the tests that use the real clock.
def wait_for_rest():
    browser.wait_for("Math.abs(document.documentElement.getCurrentTime() * 1000 - clips[cue][1]) < 0.1")


def cue():
    return int(browser.run("document.querySelector('#counter').textContent").removeprefix("Cue "))


# Returns the board's rows from the top, and the panel's words.
def read(screen):
    labels = [(y + height / 2, x, text) for text, x, y, _, height, *_ in screen if text and 150 < y < 1000]
    board = [it for it in labels if it[1] < 1400]
    rows = [[text for y, _, text in sorted(board, key=lambda it: it[1]) if abs(y - row) < 20] for row, x, _ in sorted(board) if x < 140]
    return [" ".join(row) for row in rows], " ".join(text for _, x, text in sorted(labels) if x >= 1400)


def test_five_presses_reach_the_second_judges_first_mark():
    browser.open(make("harvest", harvest, "--live")[0])
    assert (cue(), read(at_rest())) == (0, (["1 Ash 0", "2 Birch 0", "3 Cedar 0"], "3 judges have voted"))
    for _ in range(5):
        browser.press(" ")
    assert (cue(), read(at_rest())) == (5, (["1 Birch 3", "2 Ash 1 2", "3 Cedar 0"], "Judge 2 of 3 East 3"))


def test_each_press_is_one_cue():
    browser.open(make("village", village, "--live")[0])
    for keys, step in [(forward_keys, 1), (back_keys, -1)]:
        for key in keys:
            before = cue()
            browser.press(key, repeats=3)
            assert cue() == before + step, key

    browser.run("addEventListener('keydown', event => window.isTaken = event.defaultPrevented)")
    others = [(key, 0) for key in ["a", "End", "Escape", "F11", "Shift"]]
    for key, modifiers in others + [(key, it) for key in forward_keys + back_keys + ["Home"] for it in [alt, ctrl, command]]:
        browser.press(key, modifiers)
        assert (cue(), browser.run("isTaken")) == (1, False), (key, modifiers)
    browser.press(" ", shift, repeats=1)
    assert (cue(), browser.run("isTaken")) == (2, True)

    browser.click(5, 270)  # This is in the margin.
    for count in [1, 2, 3]:
        browser.click(500, 40, count)
    browser.click(500, 40, button="middle")
    assert (cue(), browser.run("String(getSelection())")) == (6, "")

    for key in ["Home", "ArrowLeft"]:
        browser.press(key)
        assert cue() == 0


def test_a_mark_moves_as_in_a_timed_show():
    for pace in [0.1, 2, 60]:
        flight, slide = min(pace * 450, 1200), min(pace * 350, 800)
        moments = [0, flight / 2, flight + slide / 2, flight + slide + 1]
        browser.open(make("harvest", harvest, "--live", "--pace", f"{pace}s")[0])
        for _ in range(3):
            browser.press(" ")
        live = [shapes(after_ms=now - before) for before, now in zip([0] + moments, moments)]
        assert live[-1] == at_rest() and all(live.count(it) == 1 for it in live)

        # Cue 3 is a top mark, which the timed show launches after its drumroll.
        browser.open(make("timed", harvest, "--pace", f"{pace}s")[0])
        browser.run("document.documentElement.pauseAnimations()")
        for moment, screen in zip(moments, live):
            browser.run(f"document.documentElement.setCurrentTime({6 * pace + moment / 1000})")
            timed, shown = ([it[:5] for it in each if 150 < it[2] < 1000] for each in [shapes(), screen])
            assert shown == timed, (pace, moment)


def test_the_confetti_falls_to_its_end():
    browser.open(make("harvest", harvest, "--live")[0])
    for _ in range(9):
        browser.press(" ")
    last_mark = at_rest()
    browser.press(" ")
    falling = shapes(after_ms=3000)
    browser.press(" ")
    assert (cue(), shapes()) == (10, falling)
    ending = at_rest()
    assert len(ending) < len(falling) - 50 and read(ending)[1] == "THE WINNER Ash 5 points"
    browser.press(" ")
    assert shapes(after_ms=3000) == ending

    for key in ["ArrowLeft", " "]:
        browser.press(key)
    assert shapes(after_ms=3000) == falling
    browser.press("ArrowLeft")
    assert (cue(), shapes()) == (9, last_mark)


def test_a_cue_looks_the_same_however_it_was_reached():
    address, script = make("village", village, "--live")
    browser.open(address)
    rests, totals = [at_rest()], {}
    for number, words in re.findall(r"^ *(\d+)  +(.*)", script, re.MULTILINE):
        browser.press(" ")
        rests.append(at_rest())
        rows, panel = read(rests[-1])
        if mark := re.fullmatch(r"(\d+) points? to (.*)", words):
            totals[mark[2]] = totals.get(mark[2], 0) + int(mark[1])
        assert cue() == int(number) and ("WINNER" in panel) == ("WINNER" in words)
        for row in rows:
            assert int(row.split()[-1]) == sum(points for name, points in totals.items() if name in row), words
    assert len(rests) == 65

    for number in reversed(range(64)):
        browser.press("ArrowLeft")
        assert shapes() == rests[number], number

    # Many of these presses come during a movement.
    rng, number = random.Random(0), 0
    for _ in range(150):
        key = rng.choices([" ", "ArrowLeft"], [3, 1])[0]
        browser.press(key)
        number = min(number + 1, 64) if key == " " else max(number - 1, 0)
        if key != " " or rng.random() < 0.3:
            assert (at_rest() if key == " " else shapes()) == rests[number], number
        browser.run(f"elapse({rng.choice([0, 400, 1200])})")
    browser.press("Home")
    assert shapes() == rests[0] == at_rest()


def test_the_address_follows_the_show():
    address, _ = make("harvest", harvest, "--live")
    browser.open(address)
    rests, history = [at_rest()], browser.run("history.length")
    for number in range(1, 11):
        browser.press(" ")
        assert browser.run("location.href") == f"{address}#{number}"
        rests.append(at_rest())
    assert browser.run("history.length") == history

    # A reload in the middle of a movement.
    for key in ["ArrowLeft", "ArrowLeft", " "]:
        browser.press(key)
    browser.run("window.isOld = true")
    browser.call("Page.reload")
    browser.wait_for("!window.isOld && document.readyState == 'complete'")
    assert shapes() == rests[9]

    no_cues = ["", "#", "#11", "#999", "#-1", "#2.5", "#end", "#1e1", "#0x5", "#+5", "#5x", "#action", "#" + "9" * 400]
    for ending, number in [(f"#{it}", it) for it in range(11)] + [("#05", 5)] + [(it, 0) for it in no_cues]:
        browser.open(address + ending)
        assert shapes() == rests[number] == at_rest(), ending

        # The same address is typed in, during a movement.
        browser.open(address + "#7")
        browser.press(" ")
        browser.call("Page.navigate", url=address + ending)
        browser.wait_for(f"location.hash == '#{number}' && document.querySelector('#counter')?.textContent == 'Cue {number}'")
        assert shapes() == rests[number] == at_rest(), ending
        browser.press(" ")
        assert at_rest() == rests[min(number + 1, 10)], ending


# Chromium ignores changes to the address once there have been 200 in ten seconds.
def test_the_address_catches_up_after_a_flurry_of_presses():
    browser.open(make("harvest", harvest, "--live")[0])
    browser.run("for (const key of [...Array(300).fill('Home'), ' ', ' ']) dispatchEvent(new KeyboardEvent('keydown', { key }))")
    assert cue() == 2
    browser.wait_for("location.hash == '#2'")


def test_the_cues_number_is_clear_of_everything_else():
    contest = harvest.replace("ties: ", "ties: " + "countback, most judges, " * 8).replace("Harvest", "Harvest " * 40)
    browser.open(make("wordy", contest, "--live")[0] + "#10")
    browser.run("document.querySelector('#counter text').textContent = 'Cue 888888'")
    _backdrop, *others, (text, left, top, width, height, *_) = shapes()
    assert text == "Cue 888888" and 1700 < left < 1920 - width and 1000 < top < 1080 - height
    assert all(x + w < left or y + h < top for _, x, y, w, h, *_ in others)


@real_clock()
def test_a_cue_has_the_same_pixels_however_it_was_reached():
    address, _ = make("harvest", harvest, "--live", "--pace", "100ms")
    browser.open(address)
    pictures = [browser.screenshot()]
    for number in range(1, 10):
        browser.press(" ")
        wait_for_rest()
        pictures.append(browser.screenshot())
    browser.press(" ")
    for number in reversed(range(10)):
        browser.press("ArrowLeft")
        assert browser.screenshot() == pictures[number], number
    for number in range(10):
        browser.open(f"{address}#{number}")
        assert browser.screenshot() == pictures[number], number


# At this pace, a timed show would have named the winner in two seconds.
@real_clock()
def test_the_show_waits():
    address, _ = make("harvest", harvest, "--live", "--pace", "100ms")
    Path("picture.html").write_text("<body style='margin:0'><img src='harvest.svg' width='1000' height='540'>")
    for page, presses in [(Path("picture.html").resolve().as_uri(), 0), (address, 0), (address, 9)]:
        browser.open(page)
        for _ in range(presses):
            browser.press(" ")
        if presses:
            wait_for_rest()
        before = browser.screenshot()
        time.sleep(2.5)
        assert browser.screenshot() == before, (page, presses)


with Browser() as browser:
    add_page_helpers()
    for name, test in list(globals().items()):
        if name.startswith("test_"):
            test()
