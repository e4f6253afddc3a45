# Reviews

## 2027-01-08, after `--twos` (c351545)
One small bug, in the picture. I found none in the footholds, the list, the timing or `--twos`.

### What I tried
- 6,835 new random scenes at 1 to 120 fps, with and without `--twos`, read back by test/checks.py. They
  had treads just as long as the foot, toys at the lift's limit, marks against edges and toys, short
  holds and the earliest frames. One failed, which led to the bug below.
- 800 everyday staircases and toys, measuring the knees and hips, and about 20 frames seen in Chromium.
- The 23 given cases. Scenes that are empty, cut short or given twice, or that repeat a member. Names
  with markup, control characters, emoji and right-to-left text. Bad options.
- Outputs that can't be saved, four runs saving one picture at once, and the output fed back as a scene.
- The limits: a kilometer at 120 fps (1.4 s, and Chromium loads it), the latest frame with the longest
  hold (1.2 s), 100,000 toys (0.3 s), and a kilometer on the shortest legs (8 s and 720 MB).

### Bugs
1. **A very long-legged figure's knee leaves the picture at the far wall.** Run this at 24 fps:

       {"floor": [{"to": 3000}, {"to": 3010, "height": 500, "steps": 2}],
        "body": {"leg": 500, "foot": 5, "torso": 5, "arm": 5, "head": 5},
        "styles": [{"from": 0, "style": "sneak"}]}

   The whole figure should show. README.md says that the limbs stay in view, and NOTES.md that the
   picture "takes in more wall or floor for a figure that needs it". But the right edge cuts off a knee
   on frames 254 to 263 and 274 to 286. On frame 282 the right knee is at 2079, in a view 2060 wide.
   I only saw it with legs of 200 or more, on a figure that's nearly all leg, climbing at the room's end.

### For the owner to decide
README.md or NOTES.md already gives each of these, so they aren't counted as bugs.
- **On twos, the jester can be off the other characters' beat for most of a walk.** In
  examples/nursery.json at 24 fps, 197 of its 259 changes of drawing are on odd frames, and nothing
  warns of it. This is the open question in NOTES.md.
- **Legs and heads go through toys in ordinary scenes.** With the default body and one toy on a level
  floor, 10 to 60 wide and 10 to 40 tall, a shin went into the toy in 90 of 300 scenes. Sneaking over
  `{"from": 169, "to": 227, "height": 38}` in a room of 450, it's 10 cm inside on frame 108. A figure
  that trudges up to a toy 200 tall arrives with its head inside it.

## 2027-01-08, a second look (6362fbb)
One more small bug, in the picture's lettering. I found none in the footholds, the list, the timing or
`--twos`. The code hasn't changed since the review above, so its bug is still open.

### What I tried
- The words and flags in Chromium: marks on stairs, gaps on stairs and at pits, big heads, long names
  at the walls, and the far end of a kilometer. I held them against the two earlier tickets too.
- 1,186 scenes with runs of marks a centimeter apart, short holds, and the quickest steps beside very
  slow ones, on ones and twos, read back by test/checks.py. None failed.
- 5,793 walks over stairs and toys, some hurried or slowed, measured for jerks, collapsing hips and
  folded legs. Step lengths on a clear floor, 90 regular staircases, and short stretches of a style.
- Seeking in Chromium to each of a film's last 500 frames, on its first, second and fourth loop, in
  films of up to 103,000 frames. The right drawing showed every time.
- JSON with a byte-order mark, nulls, fractions, huge numbers, deep nesting and characters that XML
  forbids. `-` and odd file names, a named pipe, a hard link, and full or closed output streams.

### Bugs
1. **On stairs, the next mark's pennant hides a hold's length.** The jester pauses on the way down:

       {"floor": [{"to": 100, "height": 60}, {"to": 220, "steps": 4}, {"to": 400}],
        "marks": [{"at": 100, "hold": 12}, {"at": 135}]}

   The picture should show "hold 12". README.md says that each mark has its hold's length, and warns
   only that words may touch where three marks are close together. Here there are two, and on every
   frame the second pennant, in the same purple, covers the "d", the "1" and part of the "2". I saw
   the like on treads of 28 and 30 with rises of 15 and 17, and going up when an earlier mark comes
   first. Two marks as close on a level floor can be read. The hold itself and the list are right.

### For the owner to decide
No rule forbids these, so they aren't counted as bugs.
- **A short stretch of sneaking can be skipped, with no warning.** A step has the style of the place
  where its heel lands, and no heel has to land in the stretch. Here the jester takes a long stride
  over the board, from 268 to 348, and never tiptoes, though the picture has a "tiptoe" sign:

      {"floor": [{"to": 700}], "forbidden": [{"from": 300, "to": 340}],
       "styles": [{"from": 275, "style": "sneak"}, {"from": 345, "style": "walk"}]}

  On a clear floor, a stretch of 60 was skipped in 11 of 25 places, and one of 75 in none.
- **At a bare wall, the hat can cover the gap's reason.** The words only keep clear of the figure when
  there's an "in the way" line. Trudging up to `{"floor": [{"to": 200}, {"to": 400, "height": 60}]}`,
  the default hat just touches them. With a `head` of 60 it's over them on frames 106 to 135, and hides
  the start of "too high to step". With one of 120 it's still over them when the film ends.
