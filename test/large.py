#!/usr/bin/env python3
"""Drives the built program through a course far larger than a real one, and checks the saved
allocation against the sheets, using nothing of the program's own."""
import collections, csv, fcntl, os, pathlib, pty, random, re, select, stat, struct, sys, termios, time

STUDENTS = int(sys.argv[1]) if len(sys.argv) > 1 else 3000
WISHES = 10

rng = random.Random(1)
students = [f"Student {n}x" for n in range(STUDENTS)]
supervisor_limit = {f"Dr {n}": rng.randint(3, 7) for n in range(STUDENTS // 5)}
supervisor_of = {f"Topic {n}": rng.choice(list(supervisor_limit)) for n in range(STUDENTS // 2)}
projects = list(supervisor_of)
project_limit = {project: rng.randint(0, 4) for project in projects}

# Earlier projects are more popular, so that there's a real contest.
wishes = {
    student: list(dict.fromkeys(projects[int(len(projects) * rng.random() ** 2)] for _ in range(WISHES)))
    for student in students
}

# Nobody asks for these, so that there's room to give by hand.
for n in range(STUDENTS // 10):
    supervisor_limit[f"Dr Spare {n // 2}"] = 3
    supervisor_of[f"Spare {n}"], project_limit[f"Spare {n}"] = f"Dr Spare {n // 2}", 2
projects = list(supervisor_of)

applicants = collections.defaultdict(dict)
for student in students:
    for project in wishes[student]:
        applicants[supervisor_of[project]].setdefault(student, rng.random())
ranking = {name: sorted(applicants[name], key=applicants[name].get) for name in supervisor_limit}


def write(name, header, rows):
    with open(f"term/{name}.csv", "w", newline="") as file:
        csv.writer(file).writerows([header, *rows])


def read(name, save=1):
    with open(f"term/allocation-{save}/{name}.csv", encoding="utf-8-sig", newline="") as file:
        return list(csv.DictReader(file))


os.mkdir("term")
write("students", ["student"], ([name, *wishes[name]] for name in students))
write("projects", ["project", "supervisor", "limit"],
      ([name, supervisor_of[name], project_limit[name]] for name in projects))
write("supervisors", ["supervisor", "limit"],
      ([name, limit, *ranking[name]] for name, limit in supervisor_limit.items()))


def start():
    pid, terminal = pty.fork()
    if pid == 0:
        fcntl.ioctl(0, termios.TIOCSWINSZ, struct.pack("HHHH", 30, 120, 0, 0))
        os.execve(os.environ["PROGRAM"], ["missed", "term"], {**os.environ, "TERM": "xterm"})
    return pid, terminal


def press(keys, expected):
    # Only changed cells are sent, so Ctrl-L asks for the whole screen.
    started, output = time.monotonic(), b""
    os.write(terminal, keys.encode())
    while expected.encode() not in output:
        assert time.monotonic() - started < 120, f"{keys!r} didn't show {expected!r}"
        if select.select([terminal], [], [], 1)[0]:
            output += os.read(terminal, 1 << 16)
    print(f"{keys!r}: {time.monotonic() - started:.3f} s")


def finish():
    os.write(terminal, b"q")
    try:
        while os.read(terminal, 1 << 16):
            pass
    except OSError:
        pass  # Linux reports the terminal's closing as an error.
    _, status, usage = os.wait4(pid, 0)
    assert status == 0, status
    print(f"peak memory: {usage.ru_maxrss // 1024} MB")


redraw = "\x0c"
pid, terminal = start()
press("", "Nobody has applied yet")
press("]" + redraw, f"application {STUDENTS} of")
press("e" + redraw, "Finished")
press("\x1b[D" + redraw, "· application")
press("/student 77x\r" + redraw, "Student 77x's wishes")
press("2+" + redraw, "With Dr 0 +1")
press("4" + redraw, "Added: Dr 0 +1")
press("3u" + redraw, "as they were loaded")
press("s", "Saved")
finish()

allocation = read("allocation")
assert [row["student"] for row in allocation] == students
assert stat.S_IMODE(os.stat("term/allocation-1").st_mode) == 0o700


def rank(student, project):
    return applicants[supervisor_of[project]][student]


# Replays the saved log. Each loss has to name a limit that's full of better students.
holders, limits, place, lost = collections.defaultdict(dict), project_limit | supervisor_limit, {}, {}
turned_away, round_number, latest = collections.Counter(), 1, -1
turn = {student: at for at, student in enumerate(students)}


def is_shut_out(student, project, owner):
    return sum(held < rank(student, project) for held in holders[owner].values()) >= limits[owner]


for row in read("applications"):
    student, project = row["student"], row["project"]
    owners = project, supervisor_of[project]
    assert student not in place
    round_number += turn[student] <= latest
    latest = turn[student]
    assert int(row["round"]) == round_number, row
    place[student] = project
    for owner in owners:
        holders[owner][student] = rank(student, project)
    if row["limit"]:
        loser = row["displaced student"] or student
        missed = place.pop(loser)
        del holders[missed][loser], holders[supervisor_of[missed]][loser]
        assert row["limit of"] == (missed if row["limit"] == "project" else supervisor_of[missed])
        assert is_shut_out(loser, missed, row["limit of"]), row
        how = "You were refused" if loser == student else "You held a place, but were displaced"
        lost[loser, missed] = f"{how} in round {round_number} by the {row['limit']} limit ({row['limit of']}, "
        turned_away[row["limit of"]] += 1
    assert all(len(holders[owner]) <= limits[owner] for owner in owners), row

# Those who are left out are pointed to the first 200 projects with room. Places by hand don't change it.
vacant = [f"- {project}, with {supervisor_of[project]}" for project in projects
          if all(len(holders[owner]) < limits[owner] for owner in (project, supervisor_of[project]))]
where_to_go = "\n".join([
    "These projects had room left at the end of the matching. Tell the coordinator which you'd like.",
    *vacant[:200],
    *["There are more. Ask the coordinator."] * (len(vacant) > 200),
]) + "\n\n"

for row in allocation:
    student = row["student"]
    assert row["project"] == place.get(student, "")
    higher = wishes[student][: wishes[student].index(row["project"]) if row["project"] else None]
    path = f"term/allocation-1/{row['explanation']}"
    assert stat.S_IMODE(os.stat(path).st_mode) == 0o600
    with open(path) as file:
        letter = file.read()
    assert letter.count("Student ") == 1 and f"Private to {student}\n" in letter
    assert letter.count(" limit (") == len(higher)
    assert "room left" not in letter if student in place else f"\n\n{where_to_go}How the places" in letter
    for project in higher:
        assert f"choice: {project}, with {supervisor_of[project]}\n{lost[student, project]}" in letter
        assert any(is_shut_out(student, project, owner) for owner in (project, supervisor_of[project]))

assert {row["name"]: int(row["taken"]) for row in read("limits")} == {owner: len(holders[owner]) for owner in limits}

# A supervisor's letter has their own figures and then each project's, and just their own students.
offered = collections.defaultdict(list)
for project in projects:
    offered[supervisor_of[project]].append(project)
for number, supervisor in enumerate(supervisor_limit, 1):
    with open(f"term/allocation-1/supervisors/{number:03}-{supervisor.replace(' ', '-')}.txt") as file:
        letter = file.read()
    figures = re.findall(r"(\d+) students?, with a limit of (\d+)\. That limit turned away ([\d,]+)", letter)
    assert figures == [
        (f"{len(holders[owner])}", f"{limits[owner]}", f"{turned_away[owner]:,}")
        for owner in [supervisor, *offered[supervisor]]
    ], letter
    assert re.findall(r"Student \d+x", letter) == [
        student for project in offered[supervisor] for student in sorted(holders[project], key=holders[project].get)
    ], letter

# Another day, with a place by hand for everyone but one student, who's then given one at the keys.
left_out = [student for student in students if student not in place]
taken, standing = collections.Counter({owner: len(holders[owner]) for owner in limits}), {}


def room(project):
    return min(limits[owner] - taken[owner] for owner in (project, supervisor_of[project]))


def give(student, project):
    if student not in place and room(project) > 0:
        standing[student] = project
        taken.update([project, supervisor_of[project]])


# Half are on projects that have room. One supervisor gets none, so that there's something to offer.
with_room = [project for project in projects if room(project) > 0]
pools = [[project for project in pool if supervisor_of[project] != supervisor_of[with_room[-1]]]
         for pool in (projects, with_room)]
given = [(student, rng.choice(rng.choice(pools))) for student in rng.sample(students, STUDENTS) if student != left_out[0]]
write("by-hand", ["student", "project"], given)
for student, project in given:
    give(student, project)
set_aside = f"{len(given) - len(standing):,} places by hand are set aside"
offered_first = next(project for project in projects if room(project) > 0)

pid, terminal = start()
press("", set_aside)
press("4" + redraw, next(f"{student}, {project}: the" for student, project in given if student not in standing))
press("2e" + redraw, f"{len(place) + len(standing)} of {STUDENTS} placed")
press("o" + redraw, f"Left out: {len(left_out)}")
press("l" + redraw, f"Private to {left_out[0]}")
press("lg" + redraw, f"{offered_first}, with {supervisor_of[offered_first]}, can take {room(offered_first)} more")
press("\rx" + redraw, "is taken back")
press("g\r" + redraw, f"{left_out[0]} has {offered_first}, by hand")
give(left_out[0], offered_first)
press("s" + redraw, "Save without what's set aside?")
press("y", "Saved")
finish()

assert [(row["student"], row["project"]) for row in read("by-hand", 2)] == list(standing.items())
assert {row["name"]: int(row["taken"]) for row in read("limits", 2)} == {owner: taken[owner] for owner in limits}
assert read("applications", 2) == read("applications")
for before, after in zip(allocation, read("allocation", 2), strict=True):
    letters = [pathlib.Path(f"term/allocation-{save}/{before['explanation']}").read_text() for save in (1, 2)]
    if project := standing.get(before["student"]):
        assert after == before | {"project": project, "supervisor": supervisor_of[project], "choice": "by hand"}
        told = f"You have {project}, with {supervisor_of[project]}. The coordinator gave it to you after the matching,"
        assert letters[1] == letters[0].replace("You don't have a project,", told).replace(where_to_go, "") != letters[0]
    else:
        assert after == before and letters[0] == letters[1]
