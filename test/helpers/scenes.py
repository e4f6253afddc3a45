"""The scenes, styles and bodies that the scripts share."""
import itertools

from helpers.model import DEFAULT_BODY, Model

STYLES = ("stride", "trudge", "tiptoe")
STYLE_NAMES = STYLES + ("walk", "sneak")
NAMES = (None, "", "ball", "creaky board", 'Zoë\'s "<b>"', "a\r\nb\x85c\u2028\x1b[31m", "very " * 300 + "long")

# The longest room there can be, with clutter and changes of style all along it.
LONGEST = {
    "floor": [
        {"to": end, "height": 80 * (end // 5000 % 2), "steps": 5} for end in range(5000, 100001, 5000)
    ],
    "forbidden": [{"from": x, "to": x + 20, "height": x % 23} for x in range(100, 99900, 110)],
    "styles": [{"from": x, "style": STYLES[x % 3]} for x in range(0, 100000, 700)],
}


def extreme_bodies(smallest):
    """Every body whose parts are each this small, or as large as can be."""
    return [dict(zip(DEFAULT_BODY, parts)) for parts in itertools.product((smallest, 500), repeat=5)]


def tiny_trudge(foot):
    """The shortest legs, in the style that lifts them least."""
    return {"floor": [{"to": foot + 9}], "body": {"leg": 5, "foot": foot}, "styles": [{"from": 0, "style": "trudge"}]}


def random_fps(rng):
    return rng.choice((1, 24, 120, rng.randint(1, 120)))


def random_scene(rng):
    """A room of a few strides, whose stairs and toys are near the limits of a random body."""
    body = {
        part: rng.choice((5, usual, 500, rng.randint(5, 60), rng.randint(5, 500)))
        for part, usual in DEFAULT_BODY.items()
    }
    leg = body["leg"]
    if rng.random() < 0.7:  # A long foot can cross very little.
        body["foot"] = rng.randint(5, max(leg // 3, 5))

    floor, end, height = [], 0, rng.choice((0, 0, -90000, 90000))
    for _ in range(rng.randint(1, 5)):
        steps = rng.choice((1, 1, 2, 4)) if floor else 1
        run = rng.randint(steps, steps * leg)
        end += run + (body["foot"] if not floor or rng.random() < 0.7 else 0)
        floor.append({"to": end, "height": height, "steps": steps})
        height += rng.choice((-1, 1)) * rng.choice((0, leg // 2, rng.randint(1, leg // 2 + 1)))

    scene = {"floor": floor, "body": body, "forbidden": []}
    footholds = list(filter(Model(scene).is_foothold, range(end)))
    start = scene["start"] = rng.choice(footholds[:len(footholds) // 4 + 1])
    for _ in range(rng.randint(0, 5)):
        edges = [item["to"] for item in floor[:-1] + scene["forbidden"]]
        middle = rng.choice(edges + [rng.randint(0, end)])
        left = max(middle - rng.randint(0, leg // 4), 0)
        right = min(middle + rng.randint(0, leg // 4), end)
        tall = rng.choice((0, 0, leg // 2, rng.randint(1, leg // 4), rng.randint(1, leg // 2 + 1)))
        if left < right and (right <= start or start + body["foot"] <= left):
            scene["forbidden"].append({"from": left, "to": right, "height": tall})

    scene["styles"] = [
        {"from": x, "style": rng.choice(STYLE_NAMES)} for x in rng.sample(range(end), rng.randint(0, 4))
    ]
    for spot in scene["forbidden"]:
        if (name := rng.choice(NAMES)) is not None:
            spot["name"] = name
    return scene
