// The parts that a delta is made of, and the sums over them.

pub type Kind = income | fork | spending | lagoon | shortfall

// A lagoon or a shortfall has the name of its fork.
pub data Site { kind: Kind, name: Text }

// A channel to a lagoon or from a shortfall has no line.
pub data Channel { from: Site, to: Site, cents: Int, line: Size? = none } where cents >= 0

pub fn income(name: Str) -> Site { Site { kind: :income, name } }
pub fn fork(name: Str) -> Site { Site { kind: :fork, name } }
pub fn spending(name: Str) -> Site { Site { kind: :spending, name } }
pub fn lagoon(name: Str) -> Site { Site { kind: :lagoon, name } }
pub fn shortfall(name: Str) -> Site { Site { kind: :shortfall, name } }

pub fn Site.id(self) -> Text { "{@kind.name} {@name}" }

pub fn Site.title(self) -> Text {
  match @kind {
    :lagoon => "{@name} lagoon"
    :shortfall => "{@name} shortfall"
    :income | :fork | :spending => @name
  }
}

pub spec fn feeds(channels: [Channel], from: Site, to: Site) -> Bool {
  any i in 0..channels.size { channels[i].from == from and channels[i].to == to }
}

// Claims use these in place of `inflow`, `outflow` and `volume`, since they can't overflow.
pub spec fn arriving(channels: [Channel], site: Site) -> Int {
  channels.sum(channel => if channel.to == site { channel.cents } else { 0 })
}

pub spec fn leaving(channels: [Channel], site: Site) -> Int {
  channels.sum(channel => if channel.from == site { channel.cents } else { 0 })
}

pub spec fn passing(channels: [Channel], site: Site) -> Int {
  max(arriving(channels, site), leaving(channels, site))
}

pub fn inflow(channels: [Channel], site: Site) -> Int {
  claim result == arriving(channels, site)

  channels.sum(channel => if channel.to == site { channel.cents } else { 0 })
}

pub fn outflow(channels: [Channel], site: Site) -> Int {
  claim result == leaving(channels, site)

  channels.sum(channel => if channel.from == site { channel.cents } else { 0 })
}

// All that starts at a site, passes it or ends there.
pub fn volume(channels: [Channel], site: Site) -> Int {
  claim result == passing(channels, site)

  max(inflow(channels, site), outflow(channels, site))
}

pub fn Channel.title(self) -> Text { "{@from.title()} → {@to.title()}" }
