// A survey together with all that follows from it. The views read their figures from one of these.
import ./balance { Balance }
import ./format
import ./melt { Melt, Season }
import ./ranking { Influence }
import ./survey { Stake, Survey }

pub data Working {
  survey: Survey,
  balance: Balance?,
  ranking: List<Influence>,
  all_on_mm: Int?,  // What the loss would be if no stake were switched off.
}

pub fn Working.new(survey: Survey) -> Working {
  usable = survey.stakes.filter_map(stake => melt.point_of(stake, survey.density))
  in_use = melt.points_in_use(survey)
  influences = usable.filter_map(point => ranking.influence_of(point, in_use, survey.bands))
  Working {
    survey,
    balance: balance.balance_of(in_use, survey.bands),
    ranking: ranking.ranked(influences),
    all_on_mm: balance.balance_of(usable, survey.bands)?.loss_mm,
  }
}

pub fn Working.season(self, stake: Stake) -> Season { melt.season_of(stake, @survey.density) }

pub fn Working.melt(self, id: Int) -> Melt? {
  :known(known) = @season(try @survey.stake(id)) else return none
  known
}

pub fn Working.influence(self, id: Int) -> Influence? { @ranking.first_where(it => it.stake == id) }

// The stakes from the lowest to the highest.
pub fn Working.stakes_uphill(self) -> List<Stake> { @survey.stakes.sorted_by(it => it.elevation) }

pub fn Working.names(self, ids: [Int]) -> Text {
  format.list(ids.filter_map(id => @survey.stake(id)?.name))
}
