// Dividing money in proportion, without losing a cent.
import ./line { Flow }

part proofs/shares

// Divides an amount among a budget's lines, in proportion to the room that each has for it.
pub fn share_out(amount: Int, rooms: [Int], flows: [Flow]) -> List<Int> {
  proved require rooms.size == flows.size
  proved require rooms.all(room => room >= 0) and 0 <= amount <= rooms.sum()
  claim is_shared_out(amount, result, rooms, flows)

  grain = grain_for(flows, rooms, amount)
  grains = split(amount / grain, rooms)
  shares = grains.map(count => count * grain)
  proof in_grains(amount, grains, rooms, grain, rounding(flows, rooms))

  // A room that's only part of a line may be too small for its last grain.
  for i, share in shares {
    if share > rooms[i] { return split(amount, rooms) }
  }

  shares
}

// Where the sums allow it, a monthly line's share goes by twelve cents at a time, so that it can
// still be written by the month. The same goes for the other periods. If they're mixed, the most
// frequent one that the sums allow is kept, and a line in another may have to be written by the
// year.
fn grain_for(flows: [Flow], rooms: [Int], amount: Int) -> Int {
  proved require rooms.size == flows.size
  claim 1 <= result <= rounding(flows, rooms) and amount % result == 0

  sharing = List.filled_by(flows.size, i => if rooms[i] > 0 { flows[i].cents } else { 0 })
  var grain = 1
  for i, flow in flows {
    times = flow.period.times_a_year
    if rooms[i] > 0 and amount % times == 0 and sharing.all(cents => cents % times == 0) {
      grain = max(grain, times)
    }
  }

  grain
}

// Divides an amount among some rooms, in proportion to their sizes. What's rounded off one share
// is carried to the next.
pub fn split(amount: Int, rooms: [Int]) -> List<Int> {
  require rooms.all(room => room >= 0) and 0 <= amount <= rooms.sum()
  claim result.size == rooms.size and result.sum() == amount
  claim every i in 0..rooms.size { 0 <= result[i] <= rooms[i] }
  claim if amount > 0 {
    every i in 0..rooms.size {
      is_near_fraction(1, result[i], amount * rooms[i], rooms.sum())
    }
  }

  if amount == 0 { return List.filled(rooms.size, 0) }
  whole = rooms.sum()

  // Starting with half a cent rounds each running total to the nearest cent, and not down.
  half = whole / 2
  var shares = List<Int>(), carry: i128 = half
  for at, room in rooms {
    invariant 0 <= carry < whole
      and shares.sum() * whole + carry == amount * rooms[..at].sum() + half

    due = i128(amount) * room + carry
    prove 0 <= due < whole * (room + 1)
    shares.push(Int(due / whole))
    carry = due % whole
  }

  shares
}

// What the claims above say.

pub spec fn is_shared_out(amount: Int, shares: [Int], rooms: [Int], flows: [Flow]) -> Bool {
  if shares.size != flows.size or rooms.size != flows.size { return false }
  shares.sum() == amount and every i in 0..rooms.size {
    0 <= shares[i] <= rooms[i]
      and if amount == 0 {
        shares[i] == 0
      } else {
        is_near_fraction(rounding(flows, rooms), shares[i], amount * rooms[i], rooms.sum())
      }
  }
}

// A cent for each payment of the line with room that's paid most often, so 52 at the most.
spec fn rounding(flows: [Flow], rooms: [Int]) -> Int {
  require flows.size <= rooms.size
  claim 1 <= result <= 52
  claim every i in 0..flows.size {
    if rooms[i] > 0 { flows[i].period.times_a_year <= result }
  }

  last = flows.last() else return 1
  payments = if rooms[flows.size - 1] > 0 { last.period.times_a_year } else { 1 }
  max(rounding(flows[..flows.size - 1], rooms), payments)
}

// The share is less than this many cents away from numerator / denominator.
pub spec fn is_near_fraction(cents: Int, share: Int, numerator: Int, denominator: Int) -> Bool {
  (share - cents) * denominator < numerator < (share + cents) * denominator
}
