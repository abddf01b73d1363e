#!/usr/bin/env python3
"""Starts the built program on sheets that are links, of many shapes, and compares all that it prints
with where each link really leads. Only the built program shows the runtime's own messages."""
import itertools, os, pathlib, random, subprocess

SHEETS = {
    "supervisors.csv": "supervisor,limit\nW,1\n",
    "projects.csv": "project,supervisor,limit\nA,W,1\n",
    "students.csv": "student\nAnn,A\n",
    "by-hand.csv": "student,project\n",
}
LOADED = "missed: can't use the terminal"

rng = random.Random(1)
for case, (sheet, hops, is_outside) in enumerate(list(itertools.product(SHEETS, (1, 2, 3), (False, True))) * 12):
    top = pathlib.Path(f"{case}").resolve()
    term = top / "term"
    for folder in "term/sub/deep", "term-2", "backup/term":
        (top / folder).mkdir(parents=True)
    (top / "alias").symlink_to("term")
    (term / "down").symlink_to("sub/deep")
    (term / "away").symlink_to("../backup")
    for name, text in SHEETS.items():
        if name != sheet:
            (term / name).write_text(text)
    typed = rng.choice(["term", "term/", "./term", "alias", "alias/", f"{term}", f"{top}/alias"])

    # Each link leads to the next, by a relative path or by either of the folder's absolute ones.
    places = ["term", "term/sub", "term/down", "term/down/.."]
    ends = [".", "term-2", "backup/term", "term/away"] if is_outside else places
    link = term / sheet
    for hop in reversed(range(hops)):
        place = rng.choice(places if hop else ends)
        target = top / place / (sheet if is_outside and not hop else f"{hop}.csv")
        spellings = [f"{target}", os.path.relpath(target.parent.resolve() / target.name, link.parent.resolve())]
        if target.is_relative_to(term):
            below = target.relative_to(term)
            spellings += [f"{top / typed / below}", f"{os.path.relpath(term, link.parent.resolve())}/{below}"]
        link.symlink_to(rng.choice(spellings))
        link = target
    link.write_text(SHEETS[sheet])
    assert (term / sheet).resolve(strict=True).is_relative_to(term) != is_outside

    run = subprocess.run([os.environ["PROGRAM"], typed], cwd=top, stdin=subprocess.DEVNULL,
                         capture_output=True, text=True, start_new_session=True, timeout=60)
    about = typed, os.readlink(term / sheet), run
    assert run.returncode == 1 and run.stdout == "", about
    if is_outside:
        line = f"missed: {sheet} is a link to a file outside the folder. Put a copy of that file in its place.\n"
        assert run.stderr == line, about
    else:
        assert run.stderr.startswith(LOADED) and run.stderr.count("\n") == 1, about
