// Which channel a point of the chart belongs to.
import ./chart { Stream }
import ./course { Point }

// How far past its bank a channel can still be grabbed.
pub const reach = 6.0

// `offset` is how far the point is from the channel's middle, toward its lower bank. A lagoon's or
// a shortfall's channel has no line.
pub data Aim { line: Size?, width: F64, offset: F64 }

fn Aim.past_bank(self) -> F64 { @offset.abs() - @width / 2.0 }
pub fn Aim.is_on_water(self) -> Bool { @past_bank() < 0.0 }

// The streams are in the order that they're drawn.
pub fn aim_at(point: Point, streams: [Stream]) -> Aim? {
  choose_among(streams.filter_map(stream => Aim {
    line: stream.channel.line,
    width: stream.width,
    offset: try stream.course.offset_of(point),
  }))
}

// It's the water that's on top, and from the land it's the nearest bank that can be dragged.
fn choose_among(aims: [Aim]) -> Aim? {
  // Pointing at water never picks a neighbor, or a channel that passes underneath.
  claim every i in 0..aims.size {
    if aims[i].is_on_water() {
      any top in i..aims.size {
        aims[top].is_on_water() and identical(result, some(aims[top]))
      }
    }
  }

  if aims.last_where(it => it.is_on_water()) is some(top) { return top }
  near = aims.filter(it => it.line is not none and it.past_bank() <= reach)
  near.min_by(it => it.past_bank())
}
