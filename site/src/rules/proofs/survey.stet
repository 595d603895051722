part of survey

pub proof fn stakes_differ(stakes: [Stake]) {
  require every stake in stakes { stakes.count(other => other.id == stake.id) <= 1 }
  require every stake in stakes { stakes.count(other => other.name == stake.name) <= 1 }
  claim stakes.all_distinct(stake => stake.id) and stakes.all_distinct(stake => stake.name)

  if stakes.size > 0 { stakes_differ(stakes[..stakes.size - 1]) }
}

pub proof fn earlier_visits_come_first(visits: [Date], date: Date) {
  require every i in 1..visits.size { visits[i - 1] < visits[i] }
  claim every i, visit in visits { (visit < date) == (i < visits.count(it => it < date)) }

  if visits.size > 0 { earlier_visits_come_first(visits[..visits.size - 1], date) }
}
