import ./helpers { Sketch, strict_river, write_downhill }
import ./parts { income, lagoon, spending }

test "dye divides at each fork, and adds up where its branches meet again" {
  text = "Ann -> Bank 60\nBob -> Bank 40\nBank -> Card 50\nBank -> Food 30\nBob -> Card 50\nCard -> Food 100"
  ann = follow_all(Delta(strict_river(text)))[0]
  expect ann.at(fork("Card")) == 3000
  expect ann.at(spending("Food")) == 1800 + 3000
  expect ann.at(lagoon("Bank")) == 1200
}

test "an income isn't credited with what a shortfall leaves unpaid" {
  pay = follow_all(Delta(strict_river("Pay -> Card 50\nCard -> Shoes 80\nCard -> Hat 20")))[0]
  expect (pay.at(spending("Shoes")), pay.at(spending("Hat"))) == (4000, 1000)
}

test "three single cents end in three different places" {
  text = "A -> Jar .01\nB -> Jar .01\nC -> Jar .01\nJar -> X .01\nJar -> Y .01\nJar -> Z .01"
  dyes = follow_all(Delta(strict_river(text)))
  for name in ["X", "Y", "Z"] { expect dyes.sum(dye => dye.at(spending(name))) == 1 }
}

test "every cent of an income ends in spending or a lagoon" (sketches: List<Sketch>) {
  delta = Delta(strict_river(write_downhill(sketches)))
  ends = delta.sites(:spending) + delta.sites(:lagoon)
  for dye in follow_all(delta) {
    expect ends.sum(site => dye.at(site)) == delta.volume(income(dye.income))
  }
}

test "together the dyes fill each channel, unless there's a shortfall" (sketches: List<Sketch>) {
  delta = Delta(strict_river(write_downhill(sketches)))
  (dyes, missing) = (follow_all(delta), delta.total(:shortfall))
  for i, channel in delta.channels {
    expect channel.cents - missing <= dyes.sum(dye => dye.channels[i].cents) <= channel.cents
  }
}

// The part of a site's water that came from an income, with no rounding to cents.
fn strength(delta: Delta, source: Site, site: Site) -> F64 {
  if site == source { return 1.0 }
  feeders = delta.channels.filter(it => it.to == site and it.cents > 0)
  dye = feeders.map(it => F64(it.cents) * strength(delta, source, it.from)).sum()
  dye / F64(max(delta.volume(site), 1))
}

test "each share is within a few cents of the exact proportion" (sketches: [Sketch; 14]) {
  delta = Delta(strict_river(write_downhill(sketches)))
  dyes = follow_all(delta)
  for dye in dyes {
    for i, channel in delta.channels {
      exact = F64(channel.cents) * strength(delta, income(dye.income), channel.from)
      expect (F64(dye.channels[i].cents) - exact).abs() <= F64(dyes.size * delta.forks.size)
    }
  }
}

test "each income has one dye, however many lines it has and even if it's dry" {
  text = "Bank -> Rent 9\nAnn -> Bank 3\nBob -> Bank 0\nann -> Bank 4\nAnn -> Tax 1"
  dyes = follow_all(Delta(strict_river(text)))
  expect dyes.map(dye => "{dye.income} {dye.at(income(dye.income))}") == ["Ann 800", "Bob 0"]
}

// Each tip is split as 33, 34 and 33 cents, and the pay would be $3,000 to each if it were exact.
test "the last of many incomes takes up the rounding of the others" {
  var text = ""
  for i in 0..99 { text.add("Tip {i} -> Jar: 1\n") }
  text.add("Pay -> Jar 9000\nJar -> X 3033\nJar -> Y 3033\nJar -> Z 3033")
  pay = follow_all(Delta(strict_river(text)))[99]
  expect ["X", "Y", "Z"].map(name => pay.at(spending(name))) == [300_033, 299_934, 300_033]
}
