// A survey together with all that follows from it. The views read their figures from one of these.
import ./balance { Balance, Coverage }
import ./fit { Line }
import ./format
import ./least_squares
import ./means
import ./melt { Melt, Point, Season }
import ./method
import ./ranking { Influence }
import ./readings
import ./survey { Assumptions, Bands, Method, Stake, Survey, stakes_differ }

part proofs/working

// Only `Working.new` can make one, so its figures always belong to its survey.
pub type Working {
  pub readonly survey: Survey,
  pub readonly usable: List<Point>,  // The stakes that aren't left out, whether they're on or off.
  pub readonly in_use: List<Point>,
  pub readonly method_in_use: Method,
  pub readonly line: Line?,  // This is there whichever method is chosen.
  pub readonly coverage: Coverage?,
  pub readonly balance: Balance?,
  pub readonly other_balance: Balance?,  // By the method that isn't in use.
  pub readonly ranking: List<Influence>,
  pub readonly all_on_mm: Int?,  // What the loss would be if no stake were switched off.
}
  claim @usable == melt.usable_points(@survey)
  claim @in_use == melt.points_in_use(@survey)
  claim (@method_in_use == :line) == method.is_by_line(@in_use, @survey.chosen_method)
  claim (@line is not none) == least_squares.makes_line(@in_use)
  claim if @line is some(line) { line.points == @in_use }

pub fn Working.new(survey: Survey) -> Working {
  claim result.survey == survey

  // The bands and the answer come from just the stakes that are on and aren't left out.
  claim result.coverage
    == balance.coverage_of(melt.points_in_use(survey), survey.bands, survey.chosen_method)
  claim result.balance
    == balance.balance_of(melt.points_in_use(survey), survey.bands, survey.chosen_method)
  claim result.balance?.loss_mm == answer(survey)
  claim result.all_on_mm == method.glacier_mm(
    melt.points_of(survey.stakes, survey.assumed()),
    survey.bands,
    survey.chosen_method,
  )

  // The nearest stake's answer is never passed off as the line's.
  claim result.other_balance?.loss_mm == other_answer(survey)

  // While an area is missing, there's no figure that could be published as the glacier's.
  claim if any area in survey.bands.areas { area is none } {
    result.balance is none
      and result.other_balance is none
      and result.all_on_mm is none
      and result.ranking.is_empty()
  }

  // A stake's two figures are the answers with its switch on and off, and the others as they are.
  claim every influence in result.ranking { is_switching(influence, survey) }

  // Given the areas, each stake that isn't left out is ranked once, and no other is.
  claim every stake in survey.stakes {
    (any influence in result.ranking { influence.stake == stake.id })
      == (melt.is_usable(stake, survey.reading_error) and method.has_areas(survey.bands))
  }

  claim result.ranking.all_distinct(influence => influence.stake)
  claim ranking.is_ranked(result.ranking)

  (bands, chosen) = (survey.bands, survey.chosen_method)
  usable = melt.usable_points(survey)
  in_use = melt.points_in_use(survey)
  influences = usable.filter_map(point => ranking.influence_of(point, in_use, bands, chosen))
  proof influences_are_right(survey, usable, in_use, influences)

  line = fit.line_through(in_use)
  own = balance.balance_of(in_use, bands, chosen)
  other = if line is none { none } else { balance.balance_of(in_use, bands, chosen.other()) }

  // A band's loss needs no area, so there can be a coverage while there's no balance.
  coverage = if own is some(found) {
    found.coverage
  } else {
    balance.coverage_of(in_use, bands, chosen)
  }

  Working {
    survey,
    usable,
    in_use,
    method_in_use: fit.method_for(in_use, chosen),
    line,
    coverage,
    balance: own,
    other_balance: other,
    ranking: ranking.ranked(influences),
    all_on_mm: balance.balance_of(usable, bands, chosen)?.loss_mm,
  }
}

// By either method, no band of any survey gains ice.
pub proof fn no_band_gains(survey: Survey, points: [Point], coverage: Coverage) {
  require melt.points_in_use(survey) == points
  require balance.coverage_of(points, survey.bands, survey.chosen_method) == some(coverage)
  claim every band in coverage.bands { band.loss_mm >= 0 }

  method.never_gains(points, survey.bands, survey.chosen_method)
}

pub spec fn answer(survey: Survey) -> Int? {
  on = survey.stakes.filter(stake => stake.is_on)
  method.glacier_mm(melt.points_of(on, survey.assumed()), survey.bands, survey.chosen_method)
}

spec fn other_answer(survey: Survey) -> Int? {
  points = melt.points_of(survey.stakes.filter(stake => stake.is_on), survey.assumed())
  if not least_squares.makes_line(points) { return none }
  match survey.chosen_method {
    :nearest => method.glacier_mm(points, survey.bands, :line)
    :line => method.glacier_mm(points, survey.bands, :nearest)
  }
}

pub spec fn answer_if_switched(survey: Survey, id: Int, is_on: Bool) -> Int? {
  method.glacier_mm(
    melt.points_of(on_if_switched(survey.stakes, id, is_on), survey.assumed()),
    survey.bands,
    survey.chosen_method,
  )
}

pub spec fn on_if_switched(stakes: [Stake], id: Int, is_on: Bool) -> List<Stake> {
  stakes.filter(stake => if stake.id == id { is_on } else { stake.is_on })
}

pub spec fn is_switching(influence: Influence, survey: Survey) -> Bool {
  (any stake in survey.stakes { stake.id == influence.stake })
    and answer_if_switched(survey, influence.stake, true) == some(influence.with_mm)
    and answer_if_switched(survey, influence.stake, false) == influence.without_mm
}

pub fn Working.season(self, stake: Stake) -> Season { melt.season_of(stake, @survey.assumed()) }

pub fn Working.melt(self, id: Int) -> Melt? {
  // The lowering and the water that are shown for a stake are its own, and those that go into
  // the mean once it has an elevation.
  claim every stake in @survey.stakes {
    if stake.id == id {
      (result is not none) == readings.is_whole_season(stake.readings, @survey.reading_error)
        and if result is some(shown) {
          shown.lowering_cm == readings.melted_cm(stake.readings)
            and means.is_nearest(shown.water_mm, 10 * shown.lowering_cm * @survey.density, 1000)
            and (stake.elevation is none
              or melt.point_of(stake, @survey.assumed())?.water_mm == shown.water_mm)
        }
    }
  }

  :known(known) = @season(try @survey.stake(id)) else return none
  known
}

pub fn Working.influence(self, id: Int) -> Influence? {
  // The shift that's shown beside a stake is its own.
  claim if result is some(own) {
    own.stake == id and @ranking.has(own)
  } else {
    every other in @ranking { other.stake != id }
  }

  @ranking.first_where(it => it.stake == id)
}

// A stake as the mean would take it, whether it's on or off. One that's left out has no point.
pub fn Working.point(self, id: Int) -> Point? {
  claim every stake in @survey.stakes {
    if stake.id == id { result == melt.point_of(stake, @survey.assumed()) }
  }

  melt.point_of(try @survey.stake(id), @survey.assumed())
}

pub fn Working.others_in_use(self, id: Int) -> List<Point> {
  @in_use.filter(point => point.id != id)
}

pub fn Working.misfit_mm(self, id: Int) -> Int? {
  // A stake is judged by the line that there'd be with it off, so it can't pull that toward itself.
  spec others = melt.points_of(on_if_switched(@survey.stakes, id, false), @survey.assumed())
  claim every stake in @survey.stakes {
    if stake.id == id {
      if melt.point_of(stake, @survey.assumed()) is some(point) {
        result == least_squares.misfit_mm(point, others)
      } else {
        result is none
      }
    }
  }

  proof off_leaves_the_others(@survey.stakes, @survey.assumed(), id)
  point = try @point(id)
  rest = @others_in_use(id)
  fit.misfit_mm(point, rest)
}

// Each stake that has an elevation, with it, from the lowest to the highest.
pub fn Working.stakes_uphill(self) -> List<(Stake, Int)> {
  @survey.stakes.filter_map(stake => (stake, Int(try stake.elevation))).sorted_by(it => it.1)
}

pub fn Working.names(self, ids: [Int]) -> Text {
  format.list(ids.filter_map(id => @survey.stake(id)?.name))
}
