// A budget's figures by the month, rounded so that they add up just as the year's do.
import ./delta { Delta }
import ./money { Cents }
import ./network { Network }
import ./parts { Kind, Site, fork }
import ./twelfths { Leg, is_within }

// A fork's lines arrive at its inlet and leave from its outlet, and its pools join in the middle.
type Junction = outside | total(Kind) | inlet(Site) | middle(Site) | outlet(Site)

// The same lines, each with a month's money. As in any delta, each fork balances to the cent.
pub fn delta_of(river: Network) -> Delta {
  cents = twelfths.balanced(legs_of(river), Map(), max_leeway: 11)
  Delta(river.with_amounts(List<Cents>.filled_by(river.flows.size, i => cents[i])))
}

// Every figure that the page shows is a leg, so that none strays a whole cent from its twelfth. The
// lines come first, in order.
fn legs_of(river: Network) -> List<Leg<Junction>> {
  year = Delta(river)
  var legs = year.channels.map(channel => match (channel.from.kind, channel.to.kind) {
    (_, :lagoon) => leg(:middle(channel.from), :total(:lagoon), channel.cents)
    (:shortfall, _) => leg(:total(:shortfall), :middle(channel.to), channel.cents)
    else => leg(:outlet(channel.from), :inlet(channel.to), channel.cents)
  })

  for name in year.forks {
    balance = year.balance(name)
    legs.push(leg(:inlet(fork(name)), :middle(fork(name)), balance.money_in))
    legs.push(leg(:middle(fork(name)), :outlet(fork(name)), balance.money_out))
  }

  for site in year.sites(:income) {
    legs.push(leg(:total(:income), :outlet(site), year.volume(site)))
  }

  for site in year.sites(:spending) {
    legs.push(leg(:inlet(site), :total(:spending), year.volume(site)))
  }

  for kind in [Kind.income, Kind.shortfall] {
    legs.push(leg(:outside, :total(kind), year.total(kind)))
  }

  for kind in [Kind.spending, Kind.lagoon] {
    legs.push(leg(:total(kind), :outside, year.total(kind)))
  }

  legs
}

fn leg(from: Junction, to: Junction, yearly: Int) -> Leg<Junction> { Leg { from, to, yearly } }
