// Follows each income through the delta. Money mixes completely at a fork, so every channel that
// leaves one takes the same proportion of dye. A shortfall brings no dye, and so dilutes it.
import ./delta { Delta, is_upstream_first }
import ./parts { Channel, Site, arriving, feeds, fork, inflow, leaving, volume }
import ./shares { split }

// These are the delta's own channels, in the same order, each with just this income's part of it.
pub data Dye { income: Text, channels: List<Channel> }

pub fn Dye.at(self, site: Site) -> Int { volume(@channels, site) }

// Each income is followed through the water that those before it left clear. That way the rounding
// can never put more dye in a channel than there is money.
pub fn follow_all(delta: Delta) -> List<Dye> {
  claim every dye in result { is_conserved(dye.channels, delta.forks) }
  claim every dye in result { fits(dye.channels, delta.channels) }

  var clear = copy delta.channels, dyes = List<Dye>()
  for source in delta.sites(:income) {
    invariant fits(clear, delta.channels)

    dyed = follow(source, clear, delta.forks)
    clear = without(clear, dyed)
    dyes.push(Dye { income: source.name, channels: dyed })
  }

  dyes
}

fn follow(source: Site, water: [Channel], forks: [Text]) -> List<Channel> {
  proved require is_upstream_first(forks, water)
  claim fits(result, water) and is_conserved(result, forks)

  var dyed = water.map(it => Channel { ..it, cents: if it.from == source { it.cents } else { 0 } })
  for at, name in forks {
    // A fork that has been poured stays balanced, since no later one feeds it.
    invariant every i in 0..at {
      arriving(dyed, fork(forks[i])) == leaving(dyed, fork(forks[i]))
    }

    dyed = pour(dyed, water, fork(name))
  }

  dyed
}

// Shares the dye that has reached a fork among the channels that leave it.
fn pour(dyed: [Channel], water: [Channel], site: Site) -> List<Channel> {
  proved require fits(dyed, water)
  claim fits(result, water)
  claim leaving(result, site) == arriving(dyed, site)
  claim every other: Site {
    other == site or leaving(result, other) == leaving(dyed, other)
  }

  claim every other: Site {
    feeds(water, site, other) or arriving(result, other) == arriving(dyed, other)
  }

  shares = split(inflow(dyed, site), water.map(it => if it.from == site { it.cents } else { 0 }))
  var poured = List<Channel>()
  for at, channel in dyed {
    invariant leaving(poured, site) == shares[..at].sum()

    invariant every other: Site {
      feeds(water, site, other) or arriving(poured, other) == arriving(dyed[..at], other)
    }

    poured.push(Channel {
      ..channel,
      cents: if channel.from == site { shares[at] } else { channel.cents },
    })
  }

  poured
}

fn without(water: [Channel], dyed: [Channel]) -> List<Channel> {
  proved require fits(dyed, water)
  claim fits(result, water)

  List.filled_by(water.size, i => Channel { ..water[i], cents: water[i].cents - dyed[i].cents })
}

// What the claims above say.

spec fn is_conserved(dyed: [Channel], forks: [Text]) -> Bool {
  every name in forks { arriving(dyed, fork(name)) == leaving(dyed, fork(name)) }
}

spec fn fits(part: [Channel], whole: [Channel]) -> Bool {
  part.size == whole.size and every i in 0..whole.size {
    part[i].from == whole[i].from and part[i].to == whole[i].to and part[i].cents <= whole[i].cents
  }
}
