# Notes

## Open questions about the spec
None.

## Rules that must always hold
1. No foot lands on a forbidden spot or straddles a stair edge.
2. Left and right feet strictly alternate, and at least one is always planted.
3. The figure stops short of the end only if no way through the marks leads further, and then the gap
   is marked.
4. A foot never passes through a toy or a stair, and a planted foot never slides.
5. The listed frames are the very frames on which the feet land in the picture.
6. No step is beyond the figure's reach, and its limbs never stretch.
7. Each arm swings against the leg on its own side.
8. At a gap, the animator is told of every spot and the first short tread within a reach of the toes,
   and of nothing else.
9. The figure never passes a mark without landing on it, and never passes the end.
10. Every mark that's reached has its footfall on its frame, if it has one, in the list and the picture.
11. A `frame` or a `hold` never changes a foothold, and the rules above hold at any pace.
12. A scene with no marks and no end gives the list and the picture that it did before there were any,
    except that a gap's words and the view may move for rules 17 and 18.
13. With `--twos`, the figure and the camera never change on different beats, and no pose is invented.
14. `--twos` changes only the picture. Without it, the list and the picture are as they were before,
    except that the marks' flags and words, a gap's words and the view may move for rules 16 to 18.
15. If the figure passes a style's stretch without a footfall in it, the animator is told, and of no
    other stretch.
16. One mark never hides its neighbor's hold.
17. The figure never hides a gap's words, and they're all in view from its last footfall on.
18. The whole figure is in view on every frame, whatever its body.

## Other rules that a user would notice
- The figure starts with its feet together, steps off with the left, and ends with them together.
  That closing step is a footfall too.
- A scene whose start isn't clear, level floor is refused, and so is one with an unknown member.
- `walk` and `sneak` are other names for `stride` and `tiptoe`.
- The whole sole needs clear, level floor in every style, so a heel never overhangs a stair.
- Only the feet keep clear of things.
- With no `end`, a toy against the far wall is a gap: the figure has only got across when its toes
  reach the floor's end.
- An `end` at the start is allowed, and the figure just stands there.
- Of two marks at one place, the later in the scene is refused. When holds add up to too much, it's the
  one that takes the total over, in the scene's order. Marks beyond a gap count toward that total.
- The earliest frame that a refusal gives can be over 100,000. Then an earlier mark has to give way.
- A hurried or slowed step keeps the proportion of its pause to its swing, as far as it can with one
  frame for the pause and four for the swing.
- However slow a swing is, the foot stays a hair above the floor until its listed frame.
- A hold freezes the camera and the hat too. A hold of 0 is no hold, and its flag shows no length.
- The marks' poles take turns at two heights. One that's in the way of the hold before it is short, and
  if that isn't enough, the earlier pole grows to lift its words over it, but not past about hip height.
- Marks and an end that lie beyond a gap are flagged too.
- A gap that a mark causes reads like any other gap, and the mark isn't named.
- There's no WAV, and frame rates are whole numbers.
- A sole may touch the side of a spot or a stair edge, though the search prefers to leave some space.
- The natural stride is 85% of the leg when striding, 62% on tiptoe and 48% when trudging. The style
  never limits the reach: a trudge takes a long step if it must.
- A stride lands on its heel, but flatter on a stair or just past a toy.
- A step has the style of the place where its heel lands.
- A step takes about 0.5 s striding, 0.8 s trudging and 0.9 s on tiptoe, and longer over a toy. A
  foot takes at least four frames to swing, so at low frame rates the walk is slower.
- Each frame appears 4 ms before its time, so that a player that's set to a listed time shows it.
- The figure only goes forward, never jumps, and never stands on a toy. A narrow pit is stepped over.
- A toy that overhangs a stair edge rests on the highest floor beneath it.
- A toy is drawn in front of any board, and names are in front of both.
- The two lines of names are measured from the floor at each spot's middle, even on stairs.
- Spots without names take no turn on the two lines of names. Where middles tie, the names decide the
  order, so that the scene's order never matters.
- A gap runs from the toes to the next foothold, or to the floor's end if there's none. At a stair
  that's too tall or too deep, it has no width.
- In a gap's lines, each line break or other control character in a name is shown as U+FFFD.
- The picture shows the room's whole length if it fits, and otherwise pans to follow the figure. It
  always follows it up and down stairs, so a lower floor can go out of view. It takes in more wall or
  floor for a figure that needs it, and on steep stairs it rises or dips with a hat or a foot that
  would leave it. The words at a gap's mark count as part of the room's length.
- A line at a gap's mark that would run out of view is set in smaller type, and isn't cut short.
- An output is refused if it leads to the scene or the other output, by any name. A printed list
  counts, so `-o /dev/stdout` needs `--footfalls`. A terminal or /dev/null can take both.
