# Footsteps With Character

This command is for an animator who needs a jester to cross a room without treading on the toys or the
creaky boards. She describes the room in a small JSON file. The command plans the footsteps, and
animates the jester striding, trudging or tiptoeing. It writes a looping SVG, which plays in a browser,
and a list of the frames on which the feet land, for adding sound.

## A first walk
Build the command from the top of this folder, and run it on examples/cradle.json:

    stet build -o tmp/footsteps
    tmp/footsteps examples/cradle.json -o tmp/cradle.svg

The second line prints this list:

    frame,seconds,foot,style,x,height
    22,0.917,left,stride,68,0
    48,2.000,right,stride,146,0
    96,4.000,left,tiptoe,204,0
    148,6.167,right,tiptoe,250,0
    170,7.083,left,tiptoe,295,0
    192,8.000,right,tiptoe,340,0
    214,8.917,left,tiptoe,340,0

Each row is a footfall. Frames count from 0, `x` is where the heel lands, and `height` is the floor's
height there. Open tmp/cradle.svg in a browser to see the jester step over a rattle, pause, and tiptoe
up to a toy box. examples/nursery.json is a longer walk with stairs, and examples/blocked.json is a
room that can't be crossed.

## Running it
    footsteps SCENE -o PICTURE [--footfalls LIST] [--fps N] [--twos]

- `-o` or `--out` names the file for the picture.
- `--footfalls` names a file for the list, which is then saved and not printed.
- `--fps` sets the frame rate, from 1 to 120. Without it, there are 24 frames a second.
- `--twos` shows each drawing for two frames, as "Shooting on twos" explains.

The exit code is 0 if the figure got across, and 1 if it stopped at a gap that it couldn't cross. Both
outputs are written either way. The code is 2 for bad input, when nothing is written, and 3 if an output
couldn't be saved.

## The scene
A scene is a JSON file, whose lengths are whole centimeters. The figure goes from left to right. Only
`floor` is required.

```json
{
  "floor": [{"to": 300}, {"to": 420, "height": 68, "steps": 4}, {"to": 800, "height": 68}],
  "forbidden": [
    {"name": "drum", "from": 150, "to": 178, "height": 20},
    {"name": "creaky board", "from": 600, "to": 640}
  ],
  "body": {"leg": 80, "foot": 24, "torso": 50, "arm": 56, "head": 30},
  "styles": [{"from": 300, "style": "trudge"}, {"from": 500, "style": "sneak"}],
  "start": 0
}
```

- `floor` lists the floor's sections. Each runs on from the one before, at its `height`, which is 0 if
  it's left out. With `steps`, it's a flight of equal stairs up or down to that height, from 0 if it's
  the first section. The room can be a kilometer long.
- `forbidden` lists the spots where no foot may land. One with a `height` is a toy, and the feet are
  lifted over it.
- `body` gives the figure's proportions. Each part is from 5 to 500, and the defaults are those above.
- `styles` says where the figure changes to `stride` (or `walk`), `trudge` or `tiptoe` (or `sneak`).
  It strides until the first change.
- `start` is where the heels begin, and is 0 if it's left out.
- `end` is where both heels finish, which counts as getting across, whatever lies beyond. It needs
  clear, level floor, and can't be before the start. Without it, the toes go to the floor's end.
- `marks` lists places where a heel has to land, as "Directing the walk" explains.

In the picture, where toys overlap, the one with the smaller area is in front, and at a tie the later
one is. The spots' names are written beneath the floor, and take turns on two lines in order of their
spots' middles. Three long names close together may still touch, and so may two on stairs of different
heights.

## How the figure steps
The figure starts and ends with its feet together. The feet take turns, and the left goes first.

- A foothold is clear, level floor for the whole foot, so a tread that's shorter than the foot has none.
- From heel to heel, a step can span 1.2 legs, less its rise or drop.
- A step can climb, descend or pass over half a leg, measured from the lower foot.
- A step has the style of the place where its heel lands, and the figure prefers steps that are near
  that style's natural stride.

Only the feet are steered around things. In a tight spot, a leg, an arm or the head is drawn in front
of a toy, a stair or a wall that it overlaps.

## Directing the walk
A mark is a place where the animator wants a heel to land. These two members direct a scene:

    "marks": [{"at": 204, "frame": 96, "hold": 30}],
    "end": 340

A heel lands exactly `at` each mark, with whichever foot's turn it is. Marks may be listed in any order.
Each needs clear, level floor of its own, after the start and no further than the end. If no way leads
through them, the figure goes as far as it can without passing one, and stops at a gap.

- `hold` freezes the figure in the pose of the mark's footfall for this many more frames, along with its
  hat and the camera. A mark at the last foothold belongs to the first foot to land there. Holds can
  add up to 100,000.
- `frame` puts the mark's footfall on exactly this frame, up to 100,000. The steps since the last mark
  with a `frame`, or since the opening half second, share the time that the holds leave, in proportion
  to their usual lengths. Each footfall's exact time is rounded down. Later steps are as usual.

Both count frames at the run's rate, and neither moves a foothold. No step's share can be under five
frames, so the first mark along the floor that's too early is refused, unless it's beyond a gap:

    footsteps: scene.json: marks[0]: frame 53 is too early, and the earliest is 54

The picture has a purple pennant at each mark, with its hold's length, and a checkered flag at the end.
However close two marks are, and at whatever heights, each hold's words are clear of the other's
pennant and words. Where three or more are close together, words may still touch a pole, or the flag
of a mark that isn't their neighbor.

## Shooting on twos
With `--twos`, at any frame rate, each drawing stays for two frames: frames 0 and 1 show what frame 0
does without it, frames 2 and 3 show what frame 2 does, and so on. The figure, its hat and the camera
all change together. The film keeps its rate and its length, and the list, the messages and the exit
code are the same.

A foot still lands on its listed frame, so each footfall begins a new drawing. If one is on frame 51,
the drawing at 50 stays for a single frame, and the pairs go on with 51 and 52. That happens wherever a
footfall is an odd number of frames after the one before, or after frame 0, except that a step which
begins with a hold has its odd frame in the hold. A hold can look one frame longer, but never shorter.
The film's last frame may be single too.

So the jester changes on odd frames for part of some walks. If every footfall in the list is on an even
frame, which marks with a `frame` can arrange, it changes only on even ones.

## At a gap
If no foothold within reach leads onward, the figure stops. Standard error says where, and then has a
line for each thing in the way:

    footsteps: stopped at a gap from 200 to 464: too high to step
    footsteps: in the way: tread from 200 to 222, shorter than the foot of 24
    footsteps: in the way: creaky board from 230 to 330

This lists what's near, and no more: it doesn't say which thing, if any, is the cause.

- It covers whatever begins from the toes to just short of one reach (1.2 legs, rounded down) beyond
  them. With toes at 200 and the default body, that's from 200 to 295.
- Every forbidden spot there is listed. One with no name, or an empty one, is `forbidden[N]`,
  counting from 0 in the scene's order.
- So is the first tread there that's shorter than the foot. A tread is level floor from a stair edge
  to the next edge, or to the floor's end.
- The lines are in order of where things begin. At a tie, spots come first, in the scene's order.

In the picture, a gap is a red band with a caption, which shows the first three of these lines beneath
the gap's reason. All of its words are clear of the figure, and in view once it has stopped. The viewer
chooses the font, so the room for words is a generous guess, which a long name in unusually wide
letters could still overrun.

## A skipped style
A step has the style of the place where its heel lands, so a short stretch can be stepped over whole.
Standard error then has a line for it, which doesn't affect the exit code:

    footsteps: no heel lands in the tiptoe from 275 to 345

A mark in the stretch cures it, since a heel has to land there.

- Each entry in `styles` has a stretch, from its `from` to just short of the next one along the floor,
  even if both have the same style. The last has no end, so it never gets a line.
- A stretch gets a line if no footfall's `x` is in it, and its end is after the start and no further
  than the last footfall.
- The style is named as in the list. The lines are in floor order, after any gap's lines.

## What's proved, and what's tested
Most proofs are about the plan, which says where each foot is on each frame. Turning the plan into the
list, the picture, the messages and the exit code is only tested.

These things are proved of the plan, for every room, body and frame rate:
- Planning never panics, and always ends. Once a scene has been read, it can only be refused if some
  mark has a `frame`.
- No foot lands on a forbidden spot or straddles a stair edge.
- Left and right strictly alternate, the left goes first, and on every frame at least one is planted.
- The feet are together on the first frame and on the last.
- A foot is in the air only during its own step, and lands at least four frames after it lifts.
  Otherwise it's where it last landed, or at the start.
- Every step keeps to the limits of span and height under "How the figure steps", and has the style of
  the place where its heel lands.
- No heel passes the end. Unless the figure stops short of a mark, a heel lands exactly on it, and on
  its frame if it has one.
- No other walk that only steps forward, and keeps to these rules, gets further.
- The figure stands still for each hold's length, from the first footfall on its mark. Without
  `--twos`, no other frame is repeated or skipped.
- There's a gap exactly when the heels fall short of the end or, if there's none, the toes fall short
  of the floor's end. It runs from the toes to the next foothold, or to the floor's end if there's
  none. Its reason, such as "too far to step", is true of the step to that foothold, though something
  further on may be the thing to move.
- The things found in the way are every spot and the first short tread that begin within a reach of
  the gap's start, and nothing else. Each is found once, in the order given under "At a gap".
- The stretches found to be skipped are just those that "A skipped style" describes, in floor order.

These are proved of the frames that `--twos` chooses, for every plan:
- The film keeps its rate and length. Each frame shows the pose that it, or the frame before, has
  without the option.
- A foot is in the air on the frame before its footfall, and down on the listed one.
- No hold is cut short.
- Each drawing stays for two frames, except where "Shooting on twos" says that it's single.
- If every footfall is on an even frame, only the even frames' drawings are shown.

Once a scene's JSON is decoded, it's proved that the spots, the body, the start, the marks and the end
are the file's. It's also proved that the floor ends with its last section, that each section ends at
its height, and that one without `steps` is level.

In reading and planning, these things are only tested:
- The JSON is decoded, a flight's stairs are evenly spaced, the styles are read, and the right scenes
  are refused.
- Each step takes the right time, steps share the time before a mark, and a refusal gives the earliest
  frame.
- A step is near its style's natural stride, and a `frame` or a `hold` moves no foothold.

In what's written, these things are only tested:
- The shoes are drawn on the listed footholds, land on the listed frames, and don't slide.
- A shoe never passes through a toy or a stair.
- The floor, the spots, the footprints, the flags and the gap are drawn where they are.
- No mark hides its neighbor's hold.
- Nothing moves during a hold.
- With `--twos`, everything that moves changes together, and the list, the messages and the exit code
  are the same.
- Each of the three examples gives its recorded list and picture, byte for byte.
- Names take turns on their two lines, however the spots are listed, and smaller toys are in front.
- The lines at a gap are printed, and the first three are drawn. Every word of a gap's caption is clear
  of the figure on every frame, and in view from the last footfall on.
- A line is printed for each skipped stretch.
- The limbs never stretch, the arms oppose the legs, and the whole figure is in view on every frame.
- No output overwrites the scene or the other output, even through a link or a redirection.

The drawing isn't proved free of panics. It checks at run time that the animation's numbers are
finite and its keyframes are in order, and panics if they aren't.

## Running the checks
`stet prove --thorough` proves the claims, and `stet test --thorough --scripts` runs all the tests.

The tests in src/ sit beside the modules that they check. Some generate scene files with any body,
start and frame rate, and with spots that overlap or cross a stair edge.

Each file that's directly in test/ is a script that runs the built command. The files in test/helpers/
are only imported. One of them, model.py, is a plain model of the rules that shares no code with the
program.

- walks.py runs two of the examples, the longest room and 300 random scenes. It reads each saved SVG
  back frame by frame, and compares it with the list and with the model.
- directed.py does the same for the cradle and for 150 scenes with marks, whose figures are hurried,
  slowed and held.
- twos.py runs those with and without `--twos`, and compares the two pictures on every frame.
- in_view.py traces every shape of the jester, for odd bodies on steep stairs, and checks that it's in
  view.
- digests.py compares each example's list and picture with a recorded digest.
- outputs.py sends the outputs through real links, redirections and pipes.
- browser.py goes to each footfall of the nursery and the cradle in Chromium, and checks that the
  listed frame is showing.
- captions.py has Chromium measure the words at a gap, for figures of every extreme shape.

The last two are skipped if Chromium isn't installed. No other browser has been tried.

## Finding your way in the code
src/main.stet is the command, and it goes through three stages.

1. scene_file.stet reads the JSON, and scene.stet makes a checked `Scene` of it.
2. route.stet searches for footholds, and plan.stet times them to make a `Plan`.
3. footfalls.stet writes the list. picture.stet puts the SVG together from the scenery, the jester's
   poses and the camera.

The code has two clocks. A *frame* is what the animator sees and counts. A *tick* is as long, but ticks
leave out the holds, and the figure is animated by them. The top of plan.stet says more.
