// The money that a preview takes from an income, beyond what that brings in now.
import ./delta { Delta }
import ./parts { income }
import ./sums { passing }

pub data Raise { key income: Text, cents: Int }

pub fn between(typed: Delta, tried: Delta) -> List<Raise> {
  // Each income that grows is listed with the exact sum, and no other is.
  claim every name: Text {
    if growth(typed, tried, name) > 0 { result.any(raise => raise.income == name) }
  }

  claim every raise in result { 0 < raise.cents == growth(typed, tried, raise.income) }

  var raises = List<Raise>()
  for site in tried.sites(:income) {
    cents = tried.volume(site) - typed.volume(site)
    if cents > 0 { raises.push(Raise { income: site.name, cents }) }
  }

  raises
}

spec fn growth(typed: Delta, tried: Delta, name: Str) -> Int {
  passing(tried.channels, income(name)) - passing(typed.channels, income(name))
}
