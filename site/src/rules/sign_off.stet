// Being signed off on a kind of river, which takes three good blind tries in a row.
import ./entry { Entry }
import ./logbook { Logbook }
import ./reach { Reach }

pub const stars_to_sign_off = 8

// The three entries that earned it, oldest first.
pub data SignOff { first: Entry, second: Entry, third: Entry }

// The entries that count toward a sign-off, oldest first.
pub fn blind_tries(logbook: Logbook, reach: Reach) -> List<Entry> {
  claim every entry: Entry { result.has(entry) == counts_toward(logbook, reach, entry) }
  claim every later in 0..result.size {
    every earlier in 0..later { result[earlier].number < result[later].number }
  }

  logbook.entries.filter(entry => entry.reach == reach and logbook.is_blind(entry))
}

pub fn sign_off(logbook: Logbook, reach: Reach) -> SignOff? {
  claim if result is some(earned) { earns(logbook, reach, earned) }

  // If any three earn it, she's signed off, and by the earliest such three.
  claim every run: SignOff {
    if earns(logbook, reach, run) {
      result is some(earned) and earned.third.number <= run.third.number
    }
  }

  tries = blind_tries(logbook, reach)
  for last in 2..tries.size {
    invariant every run: SignOff {
      if earns(logbook, reach, run) { tries[last - 1].number < run.third.number }
    }

    (first, second, third) = (tries[last - 2], tries[last - 1], tries[last])
    if first.stars() + second.stars() + third.stars() >= stars_to_sign_off
        and logbook.is_readable_between(first.number, third.number) {
      return SignOff { first, second, third }
    }
  }

  none
}

// The sign-off that this entry completed, if it did.
pub fn earned_by(logbook: Logbook, entry: Entry) -> SignOff? {
  earned = try sign_off(logbook, entry.reach)
  if earned.third.number == entry.number { earned } else { none }
}

// These two give README.md's rule in its own words and numbers.
spec fn counts_toward(logbook: Logbook, reach: Reach, entry: Entry) -> Bool {
  logbook.entries.has(entry) and entry.reach == reach and logbook.is_first_there(entry)
}

spec fn earns(logbook: Logbook, reach: Reach, run: SignOff) -> Bool {
  counts_toward(logbook, reach, run.first)
    and counts_toward(logbook, reach, run.second)
    and counts_toward(logbook, reach, run.third)
    and run.first.number < run.second.number < run.third.number
    and run.first.stars() + run.second.stars() + run.third.stars() >= 8
    and (every number in run.first.number..run.third.number { logbook.has_number(number) })
    and every other in logbook.entries {
      if counts_toward(logbook, reach, other)
          and run.first.number < other.number < run.third.number {
        other.number == run.second.number
      }
    }
}

// Nobody is signed off for going over one river, or with a try that went badly or was abandoned.
pub proof fn it_takes_three_good_rivers(logbook: Logbook, reach: Reach) {
  claim if sign_off(logbook, reach) returns some(earned) {
    earned.first.river_number != earned.second.river_number
      and earned.first.river_number != earned.third.river_number
      and earned.second.river_number != earned.third.river_number
      and every entry in [earned.first, earned.second, earned.third] {
        entry.reach == reach and entry.outcome is some(outcome) and outcome.stars >= 2
      }
  }
}

// An entry that can't be read may have been a try that went badly, so nobody is signed off across
// one.
pub proof fn no_entry_is_passed_over(logbook: Logbook, reach: Reach, number: Int) {
  claim if sign_off(logbook, reach) returns some(earned) {
    if earned.first.number < number < earned.third.number {
      any entry in logbook.entries { entry.number == number }
    }
  }
}

// No later entry takes a sign-off away, changes who earned it, or makes a blind entry a repeat.
pub proof fn what_is_earned_stays(before: Logbook, after: Logbook, made: Entry, reach: Reach) {
  require every entry: Entry {
    after.entries.has(entry) == (entry == made or before.entries.has(entry))
  }

  require every entry in before.entries { entry.number < made.number }
  claim every entry in before.entries { after.is_blind(entry) == before.is_blind(entry) }
  claim if sign_off(before, reach) returns some(earned) and sign_off(after, reach) returns now {
    now == earned
  }
}
