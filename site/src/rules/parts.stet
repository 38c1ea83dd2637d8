// The parts that a delta is made of.

pub type Kind = income | fork | spending | lagoon | shortfall

// A lagoon or a shortfall has the name of its fork.
pub data Site { kind: Kind, name: Text }

// A channel to a lagoon or from a shortfall has no line.
pub data Channel { from: Site, to: Site, cents: Int, line: Size? = none } where cents >= 0

pub fn income(name: Str) -> Site { Site { kind: :income, name } }
pub fn fork(name: Str) -> Site { Site { kind: :fork, name } }
pub fn spending(name: Str) -> Site { Site { kind: :spending, name } }
pub fn lagoon(name: Str) -> Site { Site { kind: :lagoon, name } }
pub fn shortfall(name: Str) -> Site { Site { kind: :shortfall, name } }

pub fn Site.id(self) -> Text { "{@kind.name} {@name}" }

pub fn Site.title(self) -> Text {
  match @kind {
    :lagoon => "{@name} lagoon"
    :shortfall => "{@name} shortfall"
    :income | :fork | :spending => @name
  }
}

pub spec fn feeds(channels: [Channel], from: Site, to: Site) -> Bool {
  any i in 0..channels.size { channels[i].from == from and channels[i].to == to }
}

pub fn Channel.title(self) -> Text { "{@from.title()} → {@to.title()}" }
