// Learns how long a dish needs to rest, by comparing its scores with the gaps before them. It lines
// the scores up by gap, and looks for the place where they step up.
import ../share/rest { Finding, full_rest, Rest, usual_rest }
import ../share/scores { Score }
import ./tally { Tally }

// One rating, and the days since its author had last had the dish. That's none the first time.
pub data Tasting { gap: Int?, score: Score }

// The ratings whose gaps were from `shortest` to `longest` days.
pub data Band { shortest: Int, longest: Int, tally: Tally }

pub fn Band.joined(self, later: Band) -> Band {
  Band { shortest: @shortest, longest: later.longest, tally: @tally.plus(later.tally) }
}

pub fn learn(tastings: [Tasting]) -> Rest {
  splits = splits_of(bands_of(tastings))
  if splits.filter(split => split.is_convincing()).max_by(split => split.weight()) is some(best) {
    return :suffers(best.finding())
  }

  harmless = splits.first_where(split => holds_up(split.soon, splits))
  if harmless is some(split) { :holds_up(split.soon.longest) } else { :unknown }
}

// Quick repeats have to stand up to each longer wait. If they were only compared with all the other
// ratings together, more quick repeats among those would hide a drop.
fn holds_up(soon: Band, splits: [Split]) -> Bool {
  soon.longest <= usual_rest
    and not splits.any(
      later => later.rested.shortest > soon.longest
        and Split { soon, rested: later.rested }.has_drop()
    )
}

// Returns a band for each gap that has been tried, shortest first.
pub fn bands_of(tastings: [Tasting]) -> List<Band> {
  var scores = Map<Int, List<Score>>()
  for tasting in tastings {
    scores.get_or_insert(min(tasting.gap else full_rest, full_rest), []).push(tasting.score)
  }

  bands = scores.map((gap, given) => Band { shortest: gap, longest: gap, tally: Tally.of(given) })
  bands.sorted_by(band => band.shortest)
}

// One way to divide all the ratings into those that came soon and those that came after a rest.
data Split { soon: Band, rested: Band }

fn splits_of(bands: [Band]) -> List<Split> {
  var splits = List<Split>()
  for at in 1..bands.size {
    split = Split { soon: join_all(bands[..at]), rested: join_all(bands[at..]) }
    if split.soon.tally.is_enough() and split.rested.tally.is_enough() { splits.push(split) }
  }

  splits
}

fn join_all(bands: [Band]) -> Band {
  require not bands.is_empty()

  var whole = bands[0]
  for band in bands[1..] { whole = whole.joined(band) }
  whole
}

// How much lower the quick repeats scored, in thousandths of a point.
fn Split.drop(self) -> Int {
  (soon, rested) = (@soon.tally, @rested.tally)
  1000 * (rested.total * soon.count - soon.total * rested.count) / (soon.count * rested.count)
}

fn Split.has_drop(self) -> Bool { @drop() >= 500 }

// How much of the variation in the scores the split explains: the sum of squares between its sides.
fn Split.weight(self) -> Int {
  (soon, rested) = (@soon.tally.count, @rested.tally.count)
  @drop() * @drop() * soon * rested / (soon + rested)
}

// The fewer the ratings, the larger the drop has to be, so that chance seldom accuses a dish. This
// takes over 1.4 points with three ratings on each side, one with six, and half a point with 24.
fn Split.is_convincing(self) -> Bool { @has_drop() and @weight() >= 3_000_000 }

// The dish recovers somewhere between the two sides. Advising the middle means that each repeat
// which follows the advice halves the doubt.
fn Split.finding(self) -> Finding {
  Finding {
    days: (@soon.longest + @rested.shortest).ceil_div(2),
    too_soon: @soon.tally.average() else panic("each side has enough ratings"),
    rested: @rested.tally.average() else panic("each side has enough ratings"),
  }
}
