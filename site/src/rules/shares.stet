// Dividing money in proportion, without losing a cent.

// Divides an amount among some rooms, in proportion to their sizes. What's rounded off one share
// is carried to the next.
pub fn split(amount: Int, rooms: [Int]) -> List<Int> {
  require rooms.all(room => room >= 0) and 0 <= amount <= rooms.sum()
  claim result.size == rooms.size and result.sum() == amount
  claim every i in 0..rooms.size { 0 <= result[i] <= rooms[i] }
  claim if amount > 0 {
    every i in 0..rooms.size { is_within(1, result[i], amount * rooms[i], rooms.sum()) }
  }

  if amount == 0 { return List.filled(rooms.size, 0) }
  whole = rooms.sum()

  // Starting with half a cent rounds each running total to the nearest cent, and not down.
  half = whole / 2
  var shares = List<Int>(), carry: i128 = half
  for at, room in rooms {
    invariant 0 <= carry < whole
      and shares.sum() * whole + carry == amount * rooms[..at].sum() + half

    due = i128(amount) * room + carry
    prove 0 <= due < whole * (room + 1)
    shares.push(Int(due / whole))
    carry = due % whole
  }

  shares
}

// The share is less than this many cents away from numerator / denominator.
pub spec fn is_within(cents: Int, share: Int, numerator: Int, denominator: Int) -> Bool {
  (share - cents) * denominator < numerator < (share + cents) * denominator
}
