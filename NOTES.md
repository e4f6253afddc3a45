# Notes

## Open questions about the spec
- Should names on stairs do more to avoid each other? Here the two lines are measured from the floor
  at each spot's middle, so across a rise of about 12 cm, one name's second line meets the next one's
  first.

## Rules that must always hold
1. No foot lands on a forbidden spot or straddles a stair edge.
2. Left and right feet strictly alternate, and at least one is always planted.
3. The figure stops short only if no way leads further, and then the gap is marked.
4. A foot never passes through a toy or a stair, and a planted foot never slides.
5. The listed frames are the very frames on which the feet land in the picture.
6. No step is beyond the figure's reach, and its limbs never stretch.
7. Each arm swings against the leg on its own side.
8. At a gap, the animator is told of every spot and the first short tread within a reach of the toes,
   and of nothing else.

## Other rules that a user would notice
- The figure starts with its feet together, steps off with the left, and ends with them together.
  That closing step is a footfall too.
- A scene whose start isn't clear, level floor is refused, and so is one with an unknown member.
- `walk` and `sneak` are other names for `stride` and `tiptoe`.
- The whole sole needs clear, level floor in every style, so a heel never overhangs a stair.
- Only the feet keep clear of things.
- A toy against the far wall is a gap: the figure has only got across when its toes reach the end.
- There's no WAV, and frame rates are whole numbers.
- A sole may touch the side of a spot or a stair edge, though the search prefers to leave some space.
- The natural stride is 85% of the leg when striding, 62% on tiptoe and 48% when trudging. The style
  never limits the reach: a trudge takes a long step if it must.
- A stride lands on its heel, but flatter on a stair or just past a toy.
- A step has the style of the place where its heel lands.
- A step takes about 0.5 s striding, 0.8 s trudging and 0.9 s on tiptoe, and longer over a toy. A
  foot takes at least four frames to swing, so at low frame rates the walk is slower.
- Each frame appears 4 ms before its time, so that a player that's set to a listed time shows it.
- The figure only goes forward, never jumps, and never stands on a toy. A narrow pit is stepped over.
- A toy that overhangs a stair edge rests on the highest floor beneath it.
- A toy is drawn in front of any board, and names are in front of both.
- Spots without names take no turn on the two lines of names. Where middles tie, the names decide the
  order, so that the scene's order never matters.
- A gap runs from the toes to the next foothold, or to the floor's end if there's none. At a stair
  that's too tall or too deep, it has no width.
- In a gap's lines, each line break or other control character in a name is shown as U+FFFD.
- The picture shows the room's whole length if it fits, and otherwise pans to follow the figure. It
  always follows it up and down stairs, so a lower floor can go out of view. It takes in more wall or
  floor for a figure that needs it. The lines at a gap's mark count as part of the room's length.
- A line at a gap's mark that would run out of view is set in smaller type, and isn't cut short.
- An output is refused if it leads to the scene or the other output, by any name. A printed list
  counts, so `-o /dev/stdout` needs `--footfalls`. A terminal or /dev/null can take both.
