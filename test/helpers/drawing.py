"""Checks what a saved SVG shows on every frame, against the model and the list."""
import math

from helpers.svg import SVG, animations, by_id, clockwise, joints, numbers, points, segments

SIDES = ("left", "right")
BALL_SHARE = 0.66
SHOE_ROUNDING = 0.0005
ROUNDING = 0.015  # of the distance between two points that are written to two places
TIME_ROUNDING = 0.001  # a listed time's half millisecond, and as much again for the player
MAX_LEAD = 0.005  # how long before its time a frame may appear


def soles(model, svg, side):
    """(heel, ball, toe) on each frame."""
    for at, [heel_pitch], [toe_pitch] in zip(*animations(by_id(svg, f"{side}-shoe"))):
        [ball] = points(at)
        heel = ball - model.foot * BALL_SHARE * clockwise(heel_pitch)
        yield heel, ball, ball + model.foot * (1 - BALL_SHARE) * clockwise(toe_pitch)


def foothold(model, sole):
    """Where the heel belongs if the sole touches the floor, or else None."""
    heel, _, toe = sole
    flat_heel = heel if heel.imag < toe.imag else toe - model.foot
    x = round(flat_heel.real)
    if abs(flat_heel.imag - model.heights[x]) >= SHOE_ROUNDING:
        return None
    assert abs(flat_heel.real - x) < SHOE_ROUNDING, f"a planted foot slides at {x}"
    return x


def is_buried(model, a, b):
    """Whether any of the line from a to b, which runs forward, is inside the floor or a toy."""
    for cell in range(math.floor(a.real + SHOE_ROUNDING), math.ceil(b.real - SHOE_ROUNDING)):
        for x in (max(cell, a.real), min(cell + 1, b.real)):
            height = a.imag + (b - a).imag * (x - a.real) / (b - a).real
            if height < model.tops[cell] - SHOE_ROUNDING:
                return True
    return False


def check_clock(svg, fps):
    """A value's place in its list is only a frame number if all the lists play at this rate."""
    frame_count = len(joints(svg, "left-leg"))
    for animation in svg.iterfind(".//*[@values]"):
        assert animation.get("values").count(";") + 1 == frame_count, "the parts are out of step"
        [begin], [duration] = numbers(animation.get("begin", "0s")), numbers(animation.get("dur"))
        assert abs(duration - frame_count / fps) < 1e-6, "the speed is wrong"
        for frame in (0, frame_count - 1):  # The frames between these are evenly spaced.
            appears = begin + duration * frame / frame_count
            assert appears <= frame / fps - TIME_ROUNDING, "at its time, a frame may not be showing yet"
            assert appears >= frame / fps - MAX_LEAD, "a frame appears early"
        assert animation.get("calcMode") == "discrete", "a blend could cut the corner of a toy"


def check_feet(model, svg, listed):
    drawn = {}
    for side in SIDES:
        frames = list(soles(model, svg, side))
        drawn[side] = [foothold(model, sole) for sole in frames]
        for heel, ball, toe in set(frames):
            assert not is_buried(model, heel, ball), f"a heel is inside something at {heel}"
            assert not is_buried(model, ball, toe), f"a toe is inside something at {toe}"

        # Both halves are drawn for a foot of 24 cm.
        transforms = [group.get("transform", "") for group in by_id(svg, f"{side}-shoe").iter()]
        scales = [numbers(text)[0] for text in transforms if text.startswith("scale")]
        assert scales == [round(model.foot / 24, 4)] * 2, "the shoe isn't the foot's length"

    assert (None, None) not in zip(drawn["left"], drawn["right"]), "both feet are in the air"
    assert drawn["left"][0] == drawn["right"][0] == model.start, "the feet aren't at the start"
    assert drawn["left"][-1] == drawn["right"][-1], "the feet end apart"
    landings = sorted(
        (frame, side, heels[frame])
        for side, heels in drawn.items()
        for frame in range(1, len(heels))
        if heels[frame] not in (None, heels[frame - 1])
    )
    assert landings == listed, "the picture and the list disagree"


def is_solid(model, point):
    left, right = math.floor(point.real - SHOE_ROUNDING), math.floor(point.real + SHOE_ROUNDING)
    height = point.imag + SHOE_ROUNDING
    return 0 <= left and right < model.length and height < model.tops[left] and height < model.tops[right]


def check_uppers(model, svg):
    """The rest of each shoe has to miss things too, as it rolls above the sole."""
    for side in SIDES:
        shoe = by_id(svg, f"{side}-shoe")
        balls, *pitches = animations(shoe)
        for half, half_pitches in zip(shoe.iterfind(f".//{SVG}path/.."), pitches, strict=True):
            across, up = numbers(half.get("transform"))
            corners = [controls[-1] for _, controls in segments(half.find(SVG + "path").get("d"))]
            outline = [complex(at.real * across, at.imag * up) for at in corners]
            for x, y, pitch in {(*ball, *pitch) for ball, pitch in zip(balls, half_pitches)}:
                ball, turn = complex(x, -y), clockwise(pitch)
                for corner in outline:
                    point = ball + corner * turn
                    assert not is_solid(model, point), f"a shoe is inside something at {point}"


def check_limbs(model, svg):
    _, _, width, height = numbers(svg.get("viewBox"))
    shifts = joints(svg, "camera")
    for side in SIDES:
        for limb, length in (("leg", model.leg), ("arm", model.arm)):
            for [shift], (root, middle, end) in zip(shifts, joints(svg, f"{side}-{limb}")):
                for half in (middle - root, end - middle):
                    assert abs(abs(half) - length / 2) < ROUNDING, f"the {side} {limb} stretches"
                for seen in (root + shift, middle + shift, end + shift):
                    assert 0 < seen.real < width and 0 < -seen.imag < height, "a limb is out of view"

    balls = {side: [ball for _, ball, _ in soles(model, svg, side)] for side in SIDES}
    for side in SIDES:
        insteps = [abs(leg[2] - ball) for leg, ball in zip(joints(svg, f"{side}-leg"), balls[side])]
        assert max(insteps) - min(insteps) < ROUNDING, "a leg comes out of its shoe"

    arms = zip(joints(svg, "left-arm"), joints(svg, "right-arm"))
    for left, right, (left_arm, right_arm) in zip(balls["left"], balls["right"], arms):
        lead = (left - right).real
        for joint in (1, 2):
            opposition = (right_arm[joint] - left_arm[joint]).real * lead
            # As the feet pass, rounding can hide which arm leads.
            assert opposition > 0 or opposition == 0 and abs(lead) < model.leg / 10, "an arm follows its leg"


def outline_heights(path):
    """The height of each cell under a path that follows the floor."""
    heights = {}
    for command, (begin, *_, end) in segments(path.get("d")):
        assert command in "MHV" and end.real.is_integer() and end.imag.is_integer(), "an outline is off the grid"
        if command == "H":
            heights.update(dict.fromkeys(range(int(begin.real), int(end.real)), end.imag))
    return heights


def check_layers(svg, toys, in_scene_order):
    """What's drawn later is in front. A toy is (x, y, width, height)."""
    for area in {width * height for _, _, width, height in toys}:
        drawn, listed = ([toy for toy in order if toy[2] * toy[3] == area] for order in (toys, in_scene_order))
        assert drawn == listed, "at a tie, the later toy isn't in front"
    for behind, in_front in zip(toys, toys[1:]):
        assert behind[2] * behind[3] >= in_front[2] * in_front[3], "a larger toy is in front of a smaller one"
    kinds = [shape.get("class") for shape in svg.iter() if shape.get("class") in ("board", "toy")]
    assert kinds == sorted(kinds), "a board is in front of a toy"


def check_room(model, svg, listed):
    floor = outline_heights(by_id(svg, "floor"))
    assert [floor[x] for x in range(model.length)] == model.heights, "the floor is misdrawn"
    toys = [
        tuple(int(toy.get(name)) for name in ("x", "y", "width", "height"))
        for toy in svg.iterfind(".//*[@class='toy']")
    ]
    expected = [(left, -top, right - left, top - bottom) for left, right, bottom, top in model.toys]
    assert sorted(toys) == sorted(expected), "a toy is misdrawn"
    check_layers(svg, toys, expected)
    assert [outline_heights(board) for board in svg.iterfind(".//*[@class='board']")] == [
        {x: model.heights[x] for x in range(spot["from"], spot["to"])}
        for spot in model.spots
        if not spot.get("height")
    ], "a board is misdrawn"
    footprints = svg.findall(".//*[@class='footprint']")
    assert [(numbers(each.get("transform"))[:2], each.findtext(SVG + "text")) for each in footprints] == [
        ([heel + model.foot / 2, -model.heights[heel]], f"{side[0].upper()} {frame}")
        for frame, side, heel in listed
    ], "the footprints and the list disagree"


def check_names(model, svg):
    names = [text for text in svg.iterfind(f".//{SVG}text[@transform]") if text.text]
    drawn = [(numbers(text.get("transform"))[0], int(text.get("y")), text.text) for text in names]
    named = sorted(((spot["from"] + spot["to"]) / 2, spot["name"]) for spot in model.spots if spot.get("name"))
    assert sorted((x, y) for x, y, _ in drawn) == sorted(
        (middle, (36, 48)[turn % 2]) for turn, (middle, _) in enumerate(named)
    ), "the names don't take turns along the floor"
    written = {(x, text) for x, _, text in drawn}
    assert all((x, name) in written for x, name in named if name.isprintable()), "a name isn't at its spot"


def check_gap(model, svg, gap):
    sign = by_id(svg, "gap")
    assert (sign is None) == (gap is None), "a gap is drawn exactly when there is one"
    if not gap:
        return
    x, y, scale = numbers(sign.get("transform"))
    assert (x, -y) == (gap[0], model.heights[gap[0] - 1]), "the band doesn't begin at the toes"

    # It's never under 6 units wide, so that it shows at a wall.
    band_width = float(sign.find(SVG + "rect").get("width")) * scale
    assert math.isclose(band_width, max(gap[1] - gap[0], 6 * scale), rel_tol=0.002), "the band's width is wrong"
    _, _, width, height = numbers(svg.get("viewBox"))
    [shift] = joints(svg, "camera")[-1]
    assert 0 < x + shift.real < width and 0 < y - shift.imag < height, "the band is out of view"

    heading, reason, *lines = sign.iter(SVG + "text")
    assert [line.text for line in lines] == model.in_the_way(gap[0])[:3], "the caption lists the wrong things"
    limbs = [joints(svg, f"{side}-{limb}") for side in SIDES for limb in ("leg", "arm")]
    for above, line in zip([reason] + lines, lines):
        assert float(line.get("y")) - float(line.get("font-size")) > float(above.get("y")), "lines overlap"
    front = max(joint.real for limb in limbs for frame in limb for joint in frame)
    for line in [heading, reason] + lines:
        assert x + float(line.get("x")) * scale > front, "a limb covers a line"


def check_flags(model, svg):
    flags = svg.findall(".//*[@class='mark']")
    assert [(numbers(flag.get("transform"))[:2], flag.findtext(SVG + "text")) for flag in flags] == [
        ([at, -model.heights[at]], f"hold {mark['hold']}" if mark.get("hold") else None)
        for at, mark in sorted(model.marks.items())
    ], "a mark's flag is wrong"
    ends = [numbers(flag.get("transform"))[:2] for flag in svg.iterfind(".//*[@id='end']")]
    assert ends == ([] if model.end is None else [[model.end, -model.heights[model.end]]]), "the end's flag is wrong"


def check_holds(model, svg, listed):
    holds = [(frame, model.marks[heel].get("hold", 0)) for frame, _, heel in listed[:-1] if heel in model.marks]
    if not holds:
        return
    parts = [animation.get("values").split(";") for animation in svg.iterfind(".//*[@values]")]
    for frame, hold in holds:
        assert all(len(set(values[frame:frame + hold + 1])) == 1 for values in parts), "something moves in a hold"


def check_drawing(model, svg, fps, listed, gap):
    check_clock(svg, fps)
    check_feet(model, svg, listed)
    check_uppers(model, svg)
    check_limbs(model, svg)
    check_room(model, svg, listed)
    check_names(model, svg)
    check_flags(model, svg)
    check_holds(model, svg, listed)
    check_gap(model, svg, gap)
