# Notes

## Open questions about the spec
- The spec names three ways of moving (striding, trudging, tiptoeing), and also speaks of walking
  and sneaking. Here `walk` is another name for `stride`, and `sneak` for `tiptoe`.
- Does a figure on tiptoe need less floor? Here it doesn't: the whole sole has to be clear and level
  in every style, so a raised heel never hangs over a toy.
- The spec's last line gives WAV as the format for sound, but what it asks for is a list of frames
  "for adding sound". So the command writes that list, and makes no sound itself.
- Should more than the feet keep clear of things? Here a shin or a knee can overlap a tall toy, a
  trudge that stops at a wall leans its head into it, and very long arms hang in front of the floor.
  Steering them too would take new poses, or would turn some tight rooms into gaps.
- May a heel overhang a stair? Here that counts as straddling its edge, so a flight whose treads are
  shorter than the foot (24 cm by default) is a gap, unless one step passes over it.
- Should a gap's reason name the cause? Here it describes the step to the nearest foothold. So a
  flight of short treads is "too high to step", and a narrow pit with boards beyond it is "too far
  down to step", though it's the treads or the boards that need changing.
- Is a toy against the far wall a gap? Here the figure has only got across when its toes reach the
  floor's end, so a spot or a stair edge within the last foot's length is one, and the exit code is 1.
  The alternative is to let the scene say where the walk ends.
- Are rates such as 29.97 needed? Here `--fps` is a whole number, and others are refused.

## Rules that must always hold
1. No foot lands on a forbidden spot or straddles a stair edge.
2. Left and right feet strictly alternate, and at least one is always planted.
3. The figure stops short only if no way leads further, and then the gap is marked.
4. A foot never passes through a toy or a stair, and a planted foot never slides.
5. The listed frames are the very frames on which the feet land in the picture.
6. No step is beyond the figure's reach, and its limbs never stretch.
7. Each arm swings against the leg on its own side.

## Other rules that a user would notice
- The figure starts with its feet together, steps off with the left, and ends with them together.
  That closing step is a footfall too.
- A scene whose start isn't clear, level floor is refused, and so is one with an unknown member.
- A sole may touch the side of a spot or a stair edge, though the search prefers to leave some space.
- The natural stride is 85% of the leg when striding, 62% on tiptoe and 48% when trudging. The style
  never limits the reach: a trudge takes a long step if it must.
- A stride lands on its heel, but flatter on a stair or just past a toy.
- A step has the style of the place where its heel lands.
- A step takes about 0.5 s striding, 0.8 s trudging and 0.9 s on tiptoe, and longer over a toy. A
  foot takes at least four frames to swing, so at low frame rates the walk is slower.
- Each frame appears 4 ms before its time, so that a player that's set to a listed time shows it.
- The figure only goes forward, never jumps, and never stands on a toy. A narrow pit is stepped over.
- A toy that overhangs a stair edge rests on the highest floor beneath it.
- A gap runs from the toes to the next foothold, or to the floor's end if there's none. At a stair
  that's too tall or too deep, it has no width.
- The picture shows the room's whole length if it fits, and otherwise pans to follow the figure. It
  always follows it up and down stairs, so a lower floor can go out of view. It takes in more wall or
  floor for a figure that needs it.
- An output is refused if it leads to the scene or the other output, by any name. A printed list
  counts, so `-o /dev/stdout` needs `--footfalls`. A terminal or /dev/null can take both.
