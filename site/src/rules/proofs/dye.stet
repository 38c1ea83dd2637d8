part of dye

// If the clear water is within some cents of the delta's proportions, a dye that's followed through
// it is within one more, and so is the water that it leaves.
proof fn rounding_adds_a_cent(
  whole: [Channel],
  clear: [Channel],
  dyed: [Channel],
  left: [Channel],
  cents: Int,
) {
  require cents >= 0 and fits(clear, whole) and fits(dyed, clear) and fits(left, clear)
  require every i in 0..clear.size { left[i].cents == clear[i].cents - dyed[i].cents }
  require is_in_proportion(clear, whole, cents) and is_in_proportion(dyed, clear, 1)
  claim is_in_proportion(dyed, whole, cents + 1) and is_in_proportion(left, whole, cents + 1)

  prove every i in 0..whole.size {
    if whole[i].from.kind == :fork {
      takes_its_share(dyed, whole, i, cents + 1) and takes_its_share(left, whole, i, cents + 1)
    }
  } by {
    from = whole[i].from
    leaving_adds_up(clear, dyed, left, from)
    one_branch(
      whole[i].cents,
      channels_out(whole, from),
      clear[i].cents,
      channels_out(clear, from),
      dyed[i].cents,
      channels_out(dyed, from),
      cents,
    )
  }
}

proof fn leaving_adds_up(clear: [Channel], dyed: [Channel], left: [Channel], site: Site) {
  require fits(dyed, clear) and fits(left, clear)
  require every i in 0..clear.size { left[i].cents == clear[i].cents - dyed[i].cents }
  claim channels_out(left, site) == channels_out(clear, site) - channels_out(dyed, site)
}

// A branch has `width` of its fork's `total`, `clear` of its `all_clear`, and `dye` of its
// `all_dye`.
proof fn one_branch(
  width: Int,
  total: Int,
  clear: Int,
  all_clear: Int,
  dye: Int,
  all_dye: Int,
  cents: Int,
) {
  require total >= 0 and cents >= 0 and 0 <= dye <= clear <= all_clear and 0 <= all_dye <= all_clear
  require is_about(clear, all_clear, width, total, cents)
  require is_about(dye, all_dye, clear, all_clear, 1)
  claim is_about(dye, all_dye, width, total, cents + 1)
  claim is_about(clear - dye, all_clear - all_dye, width, total, cents + 1)

  drift = clear * total - all_clear * width
  rounding = dye * all_clear - all_dye * clear
  error = dye * total - all_dye * width

  // The dye takes its part of the drift so far, and the water that stays clear keeps the rest.
  blend(error, drift, rounding, all_dye, all_clear, total, cents * total)
  blend(drift - error, drift, -rounding, all_clear - all_dye, all_clear, total, cents * total)
}

// An error is a part of the drift so far, and one new rounding.
proof fn blend(
  error: Int,
  drift: Int,
  rounding: Int,
  part: Int,
  whole: Int,
  total: Int,
  limit: Int,
) {
  require total >= 0 and 0 <= part <= whole
  require -limit <= drift <= limit and -whole <= rounding <= whole
  require error * whole == part * drift + total * rounding
  claim if whole > 0 { -(limit + total) <= error <= limit + total }
}
