# Notes

## Open questions about the spec
- The spec names three ways of moving (striding, trudging, tiptoeing), and also speaks of walking
  and sneaking. Here `walk` is another name for `stride`, and `sneak` for `tiptoe`.
- Does a figure on tiptoe need less floor? Here it doesn't: the whole sole has to be clear and level
  in every style, so a raised heel never hangs over a toy.
- The spec's last line gives WAV as the format for sound, but what it asks for is a list of frames
  "for adding sound". So the command writes that list, and makes no sound itself.

## Rules that must always hold
1. No foot lands on a forbidden spot or straddles a stair edge.
2. Left and right feet strictly alternate, and at least one is always planted.
3. The figure stops short only if no way leads further, and then the gap is marked.
4. A foot never passes through a toy or a stair, and a planted foot never slides.
5. The listed frames are the very frames on which the feet land in the picture.
6. No step is beyond the figure's reach, and its limbs never stretch.
7. Each arm swings against the leg on its own side.
