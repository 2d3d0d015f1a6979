#!/usr/bin/env python3
# Aims the animation and the script at each of three files, by every route. Either each ends up
# whole in a file of its own, or the run is refused. The ballots never change, and the script is
# never anywhere but in its own file. A run that's refused says so if it has saved the animation.
import itertools
import os
import pty
import subprocess
import tempfile
from pathlib import Path

ballots = (Path(__file__).parent / "../examples/village.txt").read_bytes()
files = ["contest", "a", "b"]
named_routes = ["{}", "./{}", "link-to-{}", "link-to-link-to-{}", "here/{}"]
stdout_routes = ["/dev/stdout", "printed"]
warning = b"scoreboard: the animation is new, so an older script may not match it"


# Each output is a route and a file. Returns the exit code, what's in each file afterward, and the errors.
def run(svg, script, files_exist):
    with tempfile.TemporaryDirectory(dir=".") as name:
        folder = Path(name)
        (folder / "here").symlink_to(".")
        for file in files:
            (folder / f"link-to-{file}").symlink_to(file)
            (folder / f"link-to-link-to-{file}").symlink_to(f"link-to-{file}")
            if files_exist:
                (folder / file).touch()
        (folder / "contest").write_bytes(ballots)

        command, stdout = [os.environ["PROGRAM"], "contest"], "unused"
        for option, (route, file) in [("--svg", svg), ("--script", script)]:
            if route in stdout_routes:
                stdout = file
            if route != "printed":
                command += [option, route.format(file)]
        with open(folder / stdout, "ab") as output:
            done = subprocess.run(command, cwd=folder, stdout=output, stderr=subprocess.PIPE)
        contents = {file: (folder / file).read_bytes() for file in files if (folder / file).exists()}
        return done.returncode, contents, done.stderr.splitlines()


_, plain, _ = run(("{}", "a"), ("{}", "b"), False)
animation, private = plain["a"], plain["b"]
assert animation.startswith(b"<svg") and private.startswith(b"PRIVATE")

svgs = itertools.product(named_routes + ["/dev/stdout"], files)
scripts = itertools.product(named_routes + stdout_routes, files)
for case in itertools.product(svgs, scripts, [False, True]):
    (svg_route, svg_file), (script_route, script_file), _ = case
    if svg_route in stdout_routes and script_route in stdout_routes and svg_file != script_file:
        continue  # There's only one standard output.

    code, contents, errors = run(*case)
    if len({"contest", svg_file, script_file}) == 3:
        assert (code, contents) == (0, {"contest": ballots, svg_file: animation, script_file: private}), case
        assert not errors, case
    else:
        assert code == 2 and contents["contest"] == ballots, (case, code)
        assert not any(b"PRIVATE" in it for it in contents.values()), case
        assert errors[1:] == ([warning] if animation in contents.values() else []), case

# A printed script is lost too, if nothing is reading it.
reader, writer = os.pipe()
os.close(reader)
Path("contest").write_bytes(ballots)
lost = subprocess.run([os.environ["PROGRAM"], "contest", "--svg", "a"], stdout=writer, stderr=subprocess.PIPE)
assert (lost.returncode, lost.stderr.splitlines()[1:]) == (3, [warning]), lost

# A terminal isn't a file that could be spoiled, so it may be both the input and the output.
keyboard, terminal = pty.openpty()
os.write(keyboard, b"title: T\npoints: 1\nties: shared place\nentry: A\nentry: B\njudge: J\n1 A\n\x04\x04")
subprocess.run([os.environ["PROGRAM"], "/dev/stdin"], stdin=terminal, stdout=terminal, check=True, timeout=60)
