// Dividing a cost among the cups that were drunk.
import ../share/money { Money, Value }

// One person's part of a period.
pub data Share { member_id: Text, cups: Int, charge: Money }

// `drinkers` has a member's id for each cup.
pub fn divide(cost: Value, drinkers: [Text]) -> List<Share> {
  // The whole cost is charged, unless there are no cups.
  claim result.is_empty() == drinkers.is_empty()
  claim drinkers.is_empty() or result.sum(share => share.charge) == cost

  // Every cup is in one share, which is its drinker's.
  claim result.sum(share => share.cups) == drinkers.size
  claim every share in result { share.cups == drinkers.count(id => id == share.member_id) }

  // Each charge is less than a cent from the exact share.
  claim every share in result {
    -drinkers.size < share.charge.units * drinkers.size - cost.units * share.cups < drinkers.size
  }

  // Nobody is paid for drinking, charged without drinking, or charged twice.
  claim every share in result { share.charge >= 0 and share.cups >= 1 }
  claim every i in 0..result.size {
    every j in 0..i { result[i].member_id != result[j].member_id }
  }

  cups_by_member = tally(drinkers)
  (ids, cups) = (cups_by_member.keys(), cups_by_member.values())
  charges = Money(cost).split_by_weights(cups) else return []
  List.filled_by(ids.size, i => Share { member_id: ids[i], cups: cups[i], charge: charges[i] })
}

// Counts each member's cups. They're in the order of their first.
fn tally(drinkers: [Text]) -> Map<Text, Int> {
  claim result.values().sum() == drinkers.size
  claim every member_id, cups in result {
    cups >= 1 and cups == drinkers.count(id => id == member_id)
  }

  var counts = Map<Text, Int>()
  for drinker in drinkers { counts.get_or_insert(drinker, 0) += 1 }
  counts
}
