// The size of the picture, and how much of the room it takes in. The camera and a gap's caption
// both go by these.

// In pixels.
pub const picture_width = 1200
pub const picture_height = 540

const height_in_statures = 1.8

// The share of the view's width that's behind the heels, while the camera is panning.
pub const share_behind = 0.36

// These are in the same units as the figure's stature.
pub fn view_height(stature: F64) -> F64 { stature * height_in_statures }

pub fn view_width(stature: F64) -> F64 {
  view_height(stature) * F64(picture_width) / F64(picture_height)
}

// How far the view reaches past the heels while the camera is panning, rounded down.
pub fn view_ahead(stature: F64) -> F64 { (view_width(stature) * (1.0 - share_behind)).floor() }

expect view_height(190.0) == 342.0 and view_width(190.0) == 760.0 and view_ahead(190.0) == 486.0
