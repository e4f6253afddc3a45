# Notes

## Rules that must always hold
1. No foot lands on a forbidden spot or straddles a stair edge.
2. Left and right feet strictly alternate, and at least one is always planted.
3. A foot never passes through a toy or a stair, and a planted foot never slides.
4. No step is beyond the figure's reach, and its limbs never stretch.
5. Each arm swings against the leg on its own side.
6. The figure never passes a mark without landing on it, and never passes the end. It stops short of
   the end only if no way through the marks leads further, and then the picture shows the gap.
7. Each foot lands in the picture on the very frame that's listed, which at a mark with a `frame` is
   that one.
8. A `frame` or a `hold` never changes a foothold, and these rules hold at any pace.
9. `--twos` changes only the picture. It invents no pose, and the figure and the camera never change
   on different beats.
10. At a gap, the animator is told of every spot and the first short tread within a reach of the toes,
    and of nothing else.
11. If the figure passes a style's stretch without a footfall in it, the animator is told, and of no
    other stretch.
12. One mark never hides its neighbor's hold.
13. The figure never hides a gap's words, and they're all in view from its last footfall on.
14. The whole figure is in view on every frame, whatever its body.

## Other rules that a user would notice
These are the ones that neither SPEC.md nor README.md gives.

### The scene and the command
- A scene whose start isn't clear, level floor is refused, and so is one with an unknown member.
- An `end` at the start is allowed, and the figure just stands there.
- Of two marks at one place, the later in the scene is refused. When holds add up to too much, it's the
  one that takes the total over, in the scene's order. Marks beyond a gap count toward that total.
- The earliest frame that a refusal gives can be over 100,000. Then an earlier mark has to give way.
- An output is refused if it leads to the scene or the other output, by any name. A printed list
  counts, so `-o /dev/stdout` needs `--footfalls`. A terminal or /dev/null can take both.
- There's no WAV, and frame rates are whole numbers.

### Footholds
- The closing step, which brings the feet together, is a footfall too.
- The whole sole needs clear, level floor in every style, so a heel never overhangs a stair. It may
  touch the side of a spot or a stair edge, though the search prefers to leave some space.
- The natural stride is 85% of the leg when striding, 62% on tiptoe and 48% when trudging. The style
  never limits the reach: a trudge takes a long step if it must.
- The figure only goes forward, never jumps, and never stands on a toy. A narrow pit is stepped over.
- A toy that overhangs a stair edge rests on the highest floor beneath it.

### Timing and motion
- A step takes about 0.5 s striding, 0.8 s trudging and 0.9 s on tiptoe, and longer over a toy. At low
  frame rates the walk is slower, to give each swing its four frames.
- A hurried or slowed step keeps the proportion of its pause to its swing, as far as it can with one
  frame for the pause and four for the swing.
- However slow a swing is, the foot stays a hair above the floor until its listed frame.
- A stride lands on its heel, but flatter on a stair or just past a toy.
- Each frame appears 4 ms before its time, so that a player that's set to a listed time shows it.

### Gaps
- At a stair that's too tall or too deep, a gap has no width.
- With no `end`, a toy against the far wall is a gap.
- A gap that a mark causes reads like any other gap, and the mark isn't named.
- In a gap's lines, each line break or other control character in a name is shown as U+FFFD.
- A line beside a gap that would run out of view is set in smaller type, and isn't cut short.

### The picture
- The picture shows the room's whole length if it fits, and otherwise pans to follow the figure. It
  always follows it up and down stairs, so a lower floor can go out of view. It takes in more wall or
  floor for a figure that needs it, and on steep stairs it rises or dips with a hat or a foot that
  would leave it. A gap's words count as part of the room's length.
- A toy is drawn in front of any board, and names are in front of both.
- The two lines of names are measured from the floor at each spot's middle, even on stairs. Spots
  without names take no turn on them. Where middles tie, the names decide the order, so that the
  scene's order never matters.
- The marks' poles take turns at two heights. One that's in the way of the hold before it is short, and
  if that isn't enough, the earlier pole grows to lift its words over it, but not past about hip height.
- A hold of 0 is no hold, and its flag shows no length.
- Marks and an end that lie beyond a gap are flagged too.
