// The shape of the frame that the map is drawn in.

// Its width over its height, or 0 until it has been measured.
pub var shape = 0.0

// It's rounded, so that the map isn't laid out again for every pixel of a resize.
pub fn set_size(width: F64, height: F64) {
  if height > 0.0 { @shape = (width / height * 20.0).round() / 20.0 }
}
