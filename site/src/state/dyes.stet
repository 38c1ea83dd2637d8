// Which incomes have had dye dropped into them.
import ../rules/dye { Dye }
import ./document
import ./preview

// style.css has a class for each of these, from dye-0 on.
pub const color_count = 6

// This outlasts the animations in the map's style sheets.
const spreading_time = 4s

var dyed_incomes: List<Text> = []

// `number` is its place among all the tints.
pub data Tint {
  key income: Text,
  number: Size,
  color: Int,
  is_dropped: Bool,
  is_spreading: Bool,
  dye: Dye,
}

// Every income has one, whether or not it has been dropped.
pub live all = tints_for(dye.follow_all(preview.shown_delta))
pub live dropped = @all.filter(tint => tint.is_dropped)

fn tints_for(dyes: [Dye]) -> List<Tint> {
  var tints = List<Tint>()
  for i, traced in dyes {
    tints.push(Tint {
      income: traced.income,
      number: i,
      color: i % color_count,
      is_dropped: @dyed_incomes.has(traced.income),
      is_spreading: spread.running_for(traced.income),
      dye: traced,
    })
  }

  tints
}

action spread(income: Text) {
  restart if running for income

  await sleep(spreading_time)
}

pub fn toggle(income: Str) {
  if @dyed_incomes.has(income) {
    @dyed_incomes.retain(other => other != income)
  } else {
    @dyed_incomes.push(income)
    spread(income)
  }
}

pub fn dye_only_the_first() {
  @dyed_incomes.clear()
  if document.typed_delta.sites(:income).first() is some(first) { toggle(first.name) }
}

task welcome { dye_only_the_first() }
