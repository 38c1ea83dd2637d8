part of shares

// What `split` promises in grains holds in cents too.
proof fn in_grains(amount: Int, grains: [Int], rooms: [Int], grain: Int, limit: Int) {
  require 1 <= grain <= limit and amount >= 0 and amount % grain == 0
  require grains.size == rooms.size and grains.sum() == amount / grain
  require if amount / grain > 0 {
    every i in 0..rooms.size {
      is_near_fraction(1, grains[i], amount / grain * rooms[i], rooms.sum())
    }
  }

  claim grains.sum(count => count * grain) == amount
  claim every i in 0..rooms.size {
    if amount > 0 {
      is_near_fraction(limit, grains[i] * grain, amount * rooms[i], rooms.sum())
    }
  }
}
