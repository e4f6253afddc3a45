# Footsteps With Character

Plans a jester's footsteps over stairs and clutter, and animates it striding, trudging or tiptoeing.
It writes a looping SVG, which plays in a browser, and a list of footfall frames for adding sound.

    stet build -o tmp/footsteps
    tmp/footsteps examples/nursery.json -o tmp/nursery.svg
    tmp/footsteps examples/blocked.json -o tmp/blocked.svg --footfalls tmp/blocked.csv --fps 30
    tmp/footsteps examples/cradle.json -o tmp/cradle.svg --twos

The list is printed, unless `--footfalls` names a file. Frames count from 0, at 24 a second unless
`--fps` gives another rate from 1 to 120. `x` is where the heel lands.

    frame,seconds,foot,style,x,height
    24,1.000,left,stride,75,0
    36,1.500,right,stride,149,0

The exit code is 0 if the figure got across, and 1 if it stopped at a gap, which is marked in red.
Both outputs are written either way. It's 2 for bad input, when nothing is written, and 3 if an output
couldn't be saved.

## The scene
A scene is JSON, in whole centimeters. The figure goes from left to right. Only `floor` is required.

```json
{
  "floor": [{"to": 300}, {"to": 420, "height": 68, "steps": 4}, {"to": 800, "height": 68}],
  "forbidden": [
    {"name": "drum", "from": 150, "to": 178, "height": 20},
    {"name": "creaky board", "from": 600, "to": 640}
  ],
  "body": {"leg": 80, "foot": 24, "torso": 50, "arm": 56, "head": 30},
  "styles": [{"from": 300, "style": "trudge"}, {"from": 500, "style": "sneak"}],
  "start": 0
}
```

- `floor`: each section runs on from the one before, at its `height` (0 if left out). With `steps`,
  it's a flight of equal stairs up or down to that height, from 0 if it's the first section. Each
  tread has to hold the whole foot, or it's no foothold. The room can be a kilometer long.
- `forbidden`: where no foot may land. One with a `height` is a toy, and the feet are lifted over it.
  Where toys overlap, the one with the smaller area is in front, and at a tie the later one is.
  Names are written beneath the floor, and take turns on two lines in order of their spots' middles.
  Three long names close together may still touch, and so may two on stairs of different heights.
- `body`: each part is from 5 to 500, and the defaults are above. From heel to heel, a step can span
  1.2 legs, less its rise or drop. It can climb, descend or pass over half a leg, measured from the
  lower foot.
- `styles`: `stride` (or `walk`), `trudge` or `tiptoe` (or `sneak`). The figure strides until the first.
- `start`: where the heels begin.
- `end`: where both heels finish, which counts as getting across, whatever lies beyond. It needs clear,
  level floor, and can't be before the start. Without it, the toes go to the floor's end.
- `marks`: see below.

## Directing the walk
    "marks": [{"at": 204, "frame": 96, "hold": 30}],
    "end": 340

A heel lands exactly `at` each mark, with whichever foot's turn it is. Marks may be listed in any order.
Each needs clear, level floor of its own, after the start and no further than the end. If no way leads
through them, the figure goes as far as it can without passing one, and stops at a gap.

- `hold`: after the mark's footfall, the figure freezes in that frame's pose for this many more frames.
  A mark at the last foothold belongs to the first foot to land there. Holds can add up to 100,000.
- `frame`: the mark's footfall is on exactly this frame, up to 100,000. The steps since the last mark
  with a `frame`, or since the opening half second, share the time that the holds leave, in proportion
  to their usual lengths. Each footfall's exact time is rounded down. Later steps are as usual.

Both count frames at the run's rate, and neither moves a foothold. No step's share can be under five
frames, so the first mark along the floor that's too early is refused, unless it's beyond a gap:

    footsteps: scene.json: marks[0]: frame 53 is too early, and the earliest is 54

The picture has a purple pennant at each mark, with its hold's length, and a checkered flag at the end.
However close two marks are, and at whatever heights, each hold's words are clear of the other's
pennant and words. Where three or more are close together, words may still touch a pole, or the flag
of a mark that isn't their neighbor. examples/cradle.json is a directed scene.

## Shooting on twos
With `--twos`, at any frame rate, each drawing stays for two frames: frames 0 and 1 show what frame 0
does without it, frames 2 and 3 show what frame 2 does, and so on. The figure, its hat and the camera
all change together. The film keeps its rate and its length, and the list, the messages and the exit
code are the same.

A foot still lands on its listed frame, so each footfall begins a new drawing. If one is on frame 51,
the drawing at 50 stays for a single frame, and the pairs go on with 51 and 52. That happens wherever a
footfall is an odd number of frames after the one before, or after frame 0, except that a step which
begins with a hold has its odd frame in the hold. A hold can look one frame longer, but never shorter.
The film's last frame may be single too.

So the jester changes on odd frames for part of some walks. If every footfall in the list is on an even
frame, which marks with a `frame` can arrange, it changes only on even ones.

## At a gap
Standard error says where the figure stopped, and then has a line for each thing in the way.

    footsteps: stopped at a gap from 200 to 464: too high to step
    footsteps: in the way: tread from 200 to 222, shorter than the foot of 24
    footsteps: in the way: creaky board from 230 to 330

This lists what's near, and no more: it doesn't say which thing, if any, is the cause.

- It covers whatever begins from the toes to just short of one reach (1.2 legs, rounded down) beyond
  them. With toes at 200 and the default body, that's from 200 to 295.
- Every forbidden spot there is listed. One with no name, or an empty one, is `forbidden[N]`,
  counting from 0 in the scene's order.
- So is the first tread there that's shorter than the foot. A tread is level floor from a stair edge
  to the next edge, or to the floor's end.
- The lines are in order of where things begin. At a tie, spots come first, in the scene's order.

In the picture, the gap's mark shows the first three of these lines beneath its reason. All of its
words are clear of the figure, and in view once it has stopped.

## A skipped style
A step has the style of the place where its heel lands, so a short stretch can be stepped over whole.
The walk and the exit code stay as they are, and standard error says so:

    footsteps: no heel lands in the tiptoe from 275 to 345

A mark in the stretch cures it, since a heel has to land there.

- Each entry in `styles` has a stretch, from its `from` to just short of the next one along the floor,
  even if both have the same style. The last has no end, so it never gets a line.
- A stretch gets a line if no footfall's `x` is in it, and its end is after the start and no further
  than the last footfall.
- The style is named as in the list. The lines are in floor order, after any gap's lines.

## What's proved, and what's tested
Most proofs are about the plan, which says where each foot is on each frame. Turning the plan into the
list, the picture, the messages and the exit code is only tested.

Proved of the plan, for every room, body and frame rate:
- Planning never panics, and always ends. Once a scene has been read, it can only be refused if some
  mark has a `frame`.
- No foot lands on a forbidden spot or straddles a stair edge.
- Left and right strictly alternate, the left goes first, and on every frame at least one is planted.
- The feet are together on the first frame and on the last.
- A foot is in the air only during its own step, and lands at least four frames after it lifts.
  Otherwise it's where it last landed, or at the start.
- Every step keeps to the limits under `body`, and has the style of the place where its heel lands.
- No heel passes the end. Unless the figure stops short of a mark, a heel lands exactly on it, and on
  its frame if it has one.
- No other walk that only steps forward, and keeps to these rules, gets further.
- The figure stands still for each hold's length, from the first footfall on its mark. Without
  `--twos`, no other frame is repeated or skipped.
- There's a gap exactly when the heels fall short of the end or, if there's none, the toes fall short
  of the floor's end. It runs from the toes to the next foothold, or to the floor's end if there's
  none. Its reason, such as "too far to step", is true of the step to that foothold, though something
  further on may be the thing to move.
- The things found in the way are every spot and the first short tread that begin within a reach of
  the gap's start, and nothing else. Each is found once, in the order given under "At a gap".
- The stretches found to be skipped are just those that "A skipped style" describes, in floor order.

Proved of the frames that `--twos` chooses, for every plan:
- The film keeps its rate and length. Each frame shows the pose that it, or the frame before, has
  without the option.
- A foot is in the air on the frame before its footfall, and down on the listed one.
- No hold is cut short.
- Each drawing stays for two frames, except where "Shooting on twos" says that it's single.
- If every footfall is on an even frame, only the even frames' drawings are shown.

Proved of the scene, once its JSON is decoded: the spots, the body, the start, the marks and the end
are the file's. The floor ends with its last section, each section ends at its height, and one without
`steps` is level.

Only tested, in reading and planning:
- Decoding the JSON, spacing a flight's stairs, reading the styles, and which scenes are refused.
- How long a step takes, how steps share the time before a mark, and the earliest frame in a refusal.
- That a step is near its style's natural stride, and that a `frame` or a `hold` moves no foothold.

Only tested, in what's written:
- The shoes are drawn on the listed footholds, land on the listed frames, and don't slide.
- A shoe never passes through a toy or a stair.
- The floor, the spots, the footprints, the flags and the gap are drawn where they are.
- No mark hides its neighbor's hold.
- Nothing moves during a hold.
- With `--twos`, everything that moves changes together, and the list, the messages and the exit code
  are the same.
- The nursery and blocked examples give what they did before marks and `end` were added, and the
  cradle gives what it did before `--twos` was.
- Names take turns on their two lines, however the spots are listed, and smaller toys are in front.
- The lines at a gap are printed, and the first three are drawn. Every word at the gap's mark is clear
  of the figure on every frame, and in view from the last footfall on.
- A line is printed for each skipped stretch.
- The limbs never stretch, the arms oppose the legs, and the whole figure is in view on every frame.
- No output overwrites the scene or the other output, even through a link or a redirection.

The tests generate scene files with any body, start and frame rate, and with spots that overlap or
cross a stair edge. test/walks.py runs the built command on the examples, the longest room and 300
random scenes. It reads each saved SVG back frame by frame, and compares it with the list and with a
plain model of the rules. test/directed.py does the same for 150 scenes with marks, whose figures are
hurried, slowed and held. It runs each again with `--twos`, and compares the two pictures on every
frame. test/in_view.py traces every shape of the jester, for odd bodies on steep stairs, and checks
that it's in view. test/browser.py goes to each footfall of the nursery and the cradle in Chromium,
and checks that the listed frame is showing. test/captions.py has it measure the words at a gap, for
figures of every extreme shape. No other browser has been tried. The viewer chooses the font, so the
room for words is a generous guess, which a long name in unusually wide letters could still overrun.

The drawing isn't proved free of panics. It checks at run time that the animation's numbers are
finite and its keyframes are in order, and panics if they aren't.

Only the feet are steered around things. In a tight spot, a leg, an arm or the head is drawn in front
of a toy, a stair or a wall that it overlaps.
