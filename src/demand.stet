// What a period holds for all of the parts in service, under one policy.
//
// Following each of a million parts would take too long, so parts whose outlooks are nearly the
// same form a group, and share the outlook of their mean age.
import math
import ./records { Age }
import ./renewal { Outlook, Renewals }
import ./spares { Batch }
import ./weibull { Life }

// Across a group, a number may change by the first of these and stray from a straight line by the
// second. Both are shares of the scales in `are_alike`.
const max_change = 0.01
const max_bend = 1e-6

// The expected number of each kind of replacement, and the spares that cover both.
pub data Demand { breakdowns: F64, planned: F64, spares: Int }

data Group { ages: List<Age>, outlook: Outlook }

// For claims: the groups have each of these parts once, and no other.
spec fn have_each_part(groups: [Group], ages: [Age]) -> Bool {
  is_permutation(groups.flat_map(group => group.ages), ages)
}

// With no `replace_at`, parts run to failure.
pub fn of(life: Life, replace_at: F64?, period: F64, ages: [Age]) -> Demand {
  claim any add_up(groups) returned total {
    have_each_part(groups, ages) and identical(total, result)
  }

  // Every outlook is for this life, policy and period.
  claim before grouped(renewals, _) {
    any Renewals.new(given_life, given_age, given_period) returned made {
      identical(made, renewals)
        and identical(given_life, life)
        and identical(given_age, replace_at)
        and identical(given_period, period)
    }
  }

  add_up(grouped(Renewals(life, replace_at, period), ages.sorted_by(age => F64(age))))
}

// Cuts sorted ages in half until each piece's parts are alike.
fn grouped(renewals: Renewals, ages: [Age]) -> List<Group> {
  claim identical(result.flat_map(group => group.ages), ages)

  if ages.is_empty() { return [] }
  (youngest, oldest) = (ages[0], ages[ages.size - 1])
  if youngest == oldest { return [Group { ages, outlook: renewals.outlook(youngest) }] }

  // A plain sum of the ages might overflow.
  share = math.sum_of(ages, age => (age - youngest) / (oldest - youngest)) / F64(ages.size)
  outlook = renewals.outlook(youngest + share * (oldest - youngest))
  if are_alike(renewals.outlook(youngest), outlook, renewals.outlook(oldest), share) {
    return [Group { ages, outlook }]
  }

  grouped(renewals, ages[..ages.size / 2]) + grouped(renewals, ages[ages.size / 2..])
}

// Whether an outlook that's this share of the way between two others can stand for all between.
fn are_alike(first: Outlook, middle: Outlook, last: Outlook, share: F64) -> Bool {
  // An expected number only has to be right as a share of itself. But a million parts' total varies
  // by just a thousand times one part's, so chances are held to much less: a share of their spread.
  is_straight(first.breakdowns, middle.breakdowns, last.breakdowns, share, 30.0 * middle.breakdowns)
    and is_straight(first.planned, middle.planned, last.planned, share, 30.0 * middle.planned)
    and every n in 0..max(first.chances.size, last.chances.size) {
      spread = (middle.chance_of(n).abs() + 1e-10).sqrt()
      is_straight(first.chance_of(n), middle.chance_of(n), last.chance_of(n), share, spread)
    }
}

fn is_straight(first: F64, middle: F64, last: F64, share: F64, scale: F64) -> Bool {
  (last - first).abs() <= max_change * scale
    and (first + share * (last - first) - middle).abs() <= max_bend * scale
}

fn add_up(groups: [Group]) -> Demand {
  Demand {
    breakdowns: math.sum_of(groups, group => F64(group.ages.size) * group.outlook.breakdowns),
    planned: math.sum_of(groups, group => F64(group.ages.size) * group.outlook.planned),
    spares: spares.needed(groups.map(group => {
      Batch { size: group.ages.size, chances: group.outlook.chances }
    })),
  }
}
