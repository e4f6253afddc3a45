# Reviews

## 2027-01-08, after `--twos` (c351545)
One small bug, in the picture. I found none in the footholds, the list, the timing or `--twos`.

### What I tried
- 6,835 new random scenes at 1 to 120 fps, with and without `--twos`, read back by test/checks.py. They
  had treads just as long as the foot, toys at the lift's limit, marks against edges and toys, short
  holds and the earliest frames. One failed, which led to the bug below.
- 800 everyday staircases and toys, measuring the knees and hips, and about 20 frames seen in Chromium.
- The 23 given cases. Scenes that are empty, cut short or given twice, or that repeat a member. Names
  with markup, control characters, emoji and right-to-left text. Bad options.
- Outputs that can't be saved, four runs saving one picture at once, and the output fed back as a scene.
- The limits: a kilometer at 120 fps (1.4 s, and Chromium loads it), the latest frame with the longest
  hold (1.2 s), 100,000 toys (0.3 s), and a kilometer on the shortest legs (8 s and 720 MB).

### Bugs
1. **A very long-legged figure's knee leaves the picture at the far wall.** Run this at 24 fps:

       {"floor": [{"to": 3000}, {"to": 3010, "height": 500, "steps": 2}],
        "body": {"leg": 500, "foot": 5, "torso": 5, "arm": 5, "head": 5},
        "styles": [{"from": 0, "style": "sneak"}]}

   The whole figure should show. README.md says that the limbs stay in view, and NOTES.md that the
   picture "takes in more wall or floor for a figure that needs it". But the right edge cuts off a knee
   on frames 254 to 263 and 274 to 286. On frame 282 the right knee is at 2079, in a view 2060 wide.
   I only saw it with legs of 200 or more, on a figure that's nearly all leg, climbing at the room's end.

### For the owner to decide
README.md or NOTES.md already gives each of these, so they aren't counted as bugs.
- **On twos, the jester can be off the other characters' beat for most of a walk.** In
  examples/nursery.json at 24 fps, 197 of its 259 changes of drawing are on odd frames, and nothing
  warns of it. This is the open question in NOTES.md.
- **Legs and heads go through toys in ordinary scenes.** With the default body and one toy on a level
  floor, 10 to 60 wide and 10 to 40 tall, a shin went into the toy in 90 of 300 scenes. Sneaking over
  `{"from": 169, "to": 227, "height": 38}` in a room of 450, it's 10 cm inside on frame 108. A figure
  that trudges up to a toy 200 tall arrives with its head inside it.
