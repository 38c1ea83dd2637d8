// Follows each income through the delta. Money mixes completely at a fork, so every channel that
// leaves one takes the same proportion of dye. A shortfall brings no dye, and so dilutes it.
import ./delta { Delta, are_distinct, is_upstream_first, touches }
import ./parts { Channel, Site, feeds, fork, income }
import ./shares { split }
import ./sums { channels_in, channels_out, inflow, volume }

part proofs/dye

// These are the delta's own channels, in the same order, each with just this income's part of it.
pub data Dye { income: Text, channels: List<Channel> }

pub fn Dye.at(self, site: Site) -> Int { volume(@channels, site) }

// Each income is followed through the water that those before it left clear. That way the rounding
// can never put more dye in a channel than there is money.
pub fn follow_all(delta: Delta) -> List<Dye> {
  // Each income has just one dye, which starts as all of that income and none of anything else.
  claim every channel in delta.channels {
    if channel.from.kind == :income { result.any(dye => dye.income == channel.from.name) }
  }

  claim every dye in result { touches(delta.channels, income(dye.income)) }
  claim are_distinct(result.map(dye => dye.income))
  claim every dye in result {
    starts_whole(dye.channels, delta.channels, income(dye.income))
  }

  claim every dye in result { is_conserved(dye.channels, delta.forks) }
  claim every dye in result { fits(dye.channels, delta.channels) }

  // At each fork, the first dye is shared in proportion to within a cent. Each later one also takes
  // up the rounding of those before it, so the second is within two cents, and so on.
  claim every k in 0..result.size { is_in_proportion(result[k].channels, delta.channels, k + 1) }

  // No cent is credited to two incomes.
  claim every i in 0..delta.channels.size { dye_in(result, i) <= delta.channels[i].cents }

  var clear = copy delta.channels, dyes = List<Dye>()
  sources = delta.sites(:income)
  for at, source in sources {
    invariant fits(clear, delta.channels)
    invariant dyes.size == at and every k in 0..at { income(dyes[k].income) == sources[k] }

    invariant every i in 0..clear.size {
      clear[i].cents == delta.channels[i].cents - dye_in(dyes, i)
    }

    invariant every k in at..sources.size {
      every i in 0..clear.size {
        if clear[i].from == sources[k] { clear[i].cents == delta.channels[i].cents }
      }
    }

    invariant every k in 0..at { is_in_proportion(dyes[k].channels, delta.channels, k + 1) }

    // Each dye so far has put the clear water up to a cent further out of proportion.
    invariant is_in_proportion(clear, delta.channels, at)

    dyed = follow(source, clear, delta.forks)
    spec before = clear
    clear = without(clear, dyed)
    proof rounding_adds_a_cent(delta.channels, before, dyed, clear, at)
    dyes.push(Dye { income: source.name, channels: dyed })
  }

  dyes
}

fn follow(source: Site, water: [Channel], forks: [Text]) -> List<Channel> {
  proved require is_upstream_first(forks, water)
  proved require every it in water {
    if it.from.kind == :fork { forks.has(it.from.name) }
  }

  claim fits(result, water) and is_conserved(result, forks)
  claim starts_whole(result, water, source) and is_in_proportion(result, water, 1)

  var dyed = water.map(it => Channel { ..it, cents: if it.from == source { it.cents } else { 0 } })
  for at, name in forks {
    // A fork that has been poured stays balanced, since no later one feeds it.
    invariant every i in 0..at {
      channels_in(dyed, fork(forks[i])) == channels_out(dyed, fork(forks[i]))
    }

    invariant every j in 0..at {
      every i in 0..water.size {
        if water[i].from == fork(forks[j]) { takes_its_share(dyed, water, i, 1) }
      }
    }

    dyed = pour(dyed, water, fork(name))
  }

  dyed
}

// Shares the dye that has reached a fork among the channels that leave it.
fn pour(dyed: [Channel], water: [Channel], site: Site) -> List<Channel> {
  proved require fits(dyed, water)
  claim fits(result, water)
  claim channels_out(result, site) == channels_in(dyed, site)
  claim every i in 0..water.size { water[i].from == site or result[i] == dyed[i] }
  claim every i in 0..water.size {
    if water[i].from == site {
      is_about(
        result[i].cents,
        channels_in(dyed, site),
        water[i].cents,
        channels_out(water, site),
        1,
      )
    }
  }

  claim every other: Site {
    other == site or channels_out(result, other) == channels_out(dyed, other)
  }

  claim every other: Site {
    feeds(water, site, other) or channels_in(result, other) == channels_in(dyed, other)
  }

  shares = split(inflow(dyed, site), water.map(it => if it.from == site { it.cents } else { 0 }))
  var poured = List<Channel>()
  for at, channel in dyed {
    invariant channels_out(poured, site) == shares[..at].sum()

    invariant every other: Site {
      feeds(water, site, other) or channels_in(poured, other) == channels_in(dyed[..at], other)
    }

    poured.push(Channel {
      ..channel,
      cents: if channel.from == site { shares[at] } else { channel.cents },
    })
  }

  poured
}

fn without(water: [Channel], dyed: [Channel]) -> List<Channel> {
  proved require fits(dyed, water)
  claim fits(result, water)
  claim every i in 0..water.size { result[i].cents == water[i].cents - dyed[i].cents }

  List.filled_by(water.size, i => Channel { ..water[i], cents: water[i].cents - dyed[i].cents })
}

// What the claims above say.

spec fn starts_whole(dyed: [Channel], water: [Channel], source: Site) -> Bool {
  dyed.size == water.size and every i in 0..water.size {
    if water[i].from.kind != :fork {
      dyed[i].cents == (if water[i].from == source { water[i].cents } else { 0 })
    }
  }
}

// Each channel that leaves a fork has the same share of the part as it has of the whole.
spec fn is_in_proportion(part: [Channel], whole: [Channel], cents: Int) -> Bool {
  every i in 0..whole.size {
    if whole[i].from.kind == :fork { takes_its_share(part, whole, i, cents) }
  }
}

spec fn takes_its_share(part: [Channel], whole: [Channel], i: Int, cents: Int) -> Bool {
  if not (0 <= i < whole.size and part.size == whole.size) { return false }
  from = whole[i].from
  is_about(
    part[i].cents,
    channels_out(part, from),
    whole[i].cents,
    channels_out(whole, from),
    cents,
  )
}

// The share is at most this many cents away from amount × width / total.
spec fn is_about(share: Int, amount: Int, width: Int, total: Int, cents: Int) -> Bool {
  opaque

  -cents * total <= share * total - amount * width <= cents * total
}

spec fn dye_in(dyes: [Dye], channel: Int) -> Int {
  dyes.sum(dye => dye.channels.get(channel)?.cents else 0)
}

spec fn is_conserved(dyed: [Channel], forks: [Text]) -> Bool {
  every name in forks {
    channels_in(dyed, fork(name)) == channels_out(dyed, fork(name))
  }
}

spec fn fits(part: [Channel], whole: [Channel]) -> Bool {
  part.size == whole.size and every i in 0..whole.size {
    part[i].from == whole[i].from and part[i].to == whole[i].to and part[i].cents <= whole[i].cents
  }
}
