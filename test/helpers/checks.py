"""Runs the built program on one scene, and checks the rules against the files that it writes."""
from xml.etree import ElementTree

from helpers.drawing import SIDES, check_drawing
from helpers.model import Model
from helpers.program import footfalls, landings, run_program, shown_on_failure


def check_list(model, fps, rows):
    front = model.start
    for index, row in enumerate(rows):
        heel = int(row["x"])
        assert row["foot"] == SIDES[index % 2], f"footfall {index} is out of turn"
        assert model.is_foothold(heel), f"a foot is on a spot or an edge at {heel}"
        if index == len(rows) - 1:
            assert heel == front, "the feet end apart"
        else:
            assert model.can_step(front, heel), f"the step to {heel} is out of reach"
        assert row["style"] == model.style_at(heel) and int(row["height"]) == model.heights[heel], row
        assert abs(float(row["seconds"]) - int(row["frame"]) / fps) < 0.000501, row
        front = heel

    heels = [int(row["x"]) for row in rows]
    assert [int(row["frame"]) for row in rows] == model.footfall_frames(heels, fps), "a footfall is mistimed"
    for at, mark in model.marks.items():
        if at <= front:
            frame = int(rows[heels.index(at)]["frame"])
            assert frame == mark.get("frame", frame), f"the mark at {at} is missed"
    return front


def check(scene, fps):
    """Returns 1 for each notable case that this walk met, and 0 for the others."""
    run = run_program(scene, fps)
    model = Model(scene)
    end = model.furthest()
    gap = model.gap_after(end)
    in_the_way = model.in_the_way(gap[0]) if gap else []
    with shown_on_failure(scene, fps):
        assert run.returncode == (1 if gap else 0), run.stderr
        rows = footfalls(run)
        skipped = model.skipped_styles([int(row["x"]) for row in rows])
        messages = run.stderr.splitlines()
        if gap:
            assert f"gap from {gap[0]} to {gap[1]}:" in messages.pop(0), run.stderr
        assert messages == [f"footsteps: {line}" for line in in_the_way + skipped], run.stderr
        assert check_list(model, fps, rows) == end, "the figure stops short"
        check_drawing(model, ElementTree.parse("walk.svg").getroot(), fps, landings(rows), gap)

    crossed = [range(s["from"], s["to"]) for s in model.spots if model.start < s["from"] < end]
    cases = {
        "got across": not gap,
        "stopped at a gap": gap,
        "was told of a spot": any(": tread" not in line for line in in_the_way),
        "was told of a tread": any(": tread" in line for line in in_the_way),
        "was told of several things": len(in_the_way) > 1,
        "was told of a skipped style": skipped,
        "started late": model.start > 0 and rows,
        "crossed overlapping spots": len(set().union(*crossed)) < sum(map(len, crossed)),
        "crossed a spot on an edge": any(len({model.heights[x] for x in s}) > 1 for s in crossed),
        "had several names": sum(bool(spot.get("name")) for spot in model.spots) > 1,
        "walked on the shortest legs": model.leg == 5 and rows,
        "walked on the longest legs": model.leg == 500 and rows,
    }
    return {name: int(bool(is_met)) for name, is_met in cases.items()}
