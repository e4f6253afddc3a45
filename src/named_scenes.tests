// Scene files that the tests of several modules share.

// The next mark is one stair down, where its pennant could hide the hold.
pub const hold_going_downstairs = `{"floor": [{"to": 100, "height": 60}, {"to": 220, "steps": 4}, {"to": 400}], "marks": [{"at": 100, "hold": 12}, {"at": 135}]}`

// The first mark makes the second one's pole the taller kind.
pub const holds_going_upstairs = `{"floor": [{"to": 200}, {"to": 320, "height": 60, "steps": 4}, {"to": 500, "height": 60}], "marks": [{"at": 68}, {"at": 200, "hold": 12}, {"at": 235, "hold": 120}]}`

// The knees reach further past the room's end than the wall that usually shows.
pub const long_legs_at_the_far_wall = `{"floor": [{"to": 3000}, {"to": 3010, "height": 500, "steps": 2}], "body": {"leg": 500, "foot": 5, "torso": 5, "arm": 5, "head": 5}, "styles": [{"from": 0, "style": "sneak"}]}`

// A stride, a hold and then a tiptoe, whose last mark is listed first and is due on this frame.
pub fn sneak_due_on(frame: Int) -> Text {
  """
    \{
      "floor": [\{"to": 600}],
      "styles": [\{"from": 150, "style": "sneak"}],
      "marks": [\{"at": 234, "frame": {frame}}, \{"at": 68, "frame": 20}, \{"at": 136, "hold": 10}],
      "end": 234
    }
    """
}
