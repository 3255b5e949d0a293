// Compares the map with the spec's meaning, in a world so small that every rising curve can be
// listed. Nothing here knows how bounds are worked out.

import rising { Bounds, Bracket, Observation, Relation, RisingMap }

const key_count = 5

// Curves can also take these two values, which are never observed and so stand for "no limit".
const bottom = 0
const top = 5

type Position = Int where 0 <= it < key_count
type Level = Int where bottom < it < top
type Step = record(Position, Relation, Level) | withdraw(u8) | put_back(u8)
type Curve = List<Int>

fn all_curves() -> List<Curve> {
  var shorter: List<Curve> = [[]]
  for _ in 0..key_count {
    var longer = List<Curve>()
    for curve in shorter {
      for value in (curve.last() else bottom)..=top { longer.push(curve + [value]) }
    }

    shorter = longer
  }

  shorter
}

const curves = all_curves()

expect curves.size == 252

fn fits(curve: Curve, seen: Observation<Int, Int>) -> Bool {
  match seen.relation {
    :exactly => curve[seen.key] == seen.value
    :at_least => curve[seen.key] >= seen.value
    :at_most => curve[seen.key] <= seen.value
  }
}

fn curves_that_fit(observations: [Observation<Int, Int>]) -> List<Curve> {
  curves.filter(curve => observations.all(seen => fits(curve, seen)))
}

// Expects the map's answers to span exactly what the possible curves do.
fn expect_answers(map: RisingMap<Int, Int>, possible: [Curve]) {
  for key in 0..key_count {
    values = possible.map(curve => curve[key])
    bounds = map.bounds(key)
    expect values.min() == (bounds.lower else bottom) and values.max() == (bounds.upper else top)
  }

  for target in bottom + 1..top {
    firsts = possible.map(curve => curve.find_where(value => value >= target) else key_count)
    bracket = map.bracket(target)
    expect firsts.min() == (bracket.after else -1) + 1
    expect firsts.max() == (bracket.no_later_than else key_count)

    // No other measurement leaves fewer answers open, however each turns out.
    keys = List.filled_by(key_count, key => key)
    answers = Set.of(firsts)
    if map.propose(target, keys) is some(proposed) {
      expect worst_case(answers, proposed) < answers.size
      expect keys.all(key => worst_case(answers, proposed) <= worst_case(answers, key))
    } else {
      expect answers.size == 1
    }
  }
}

fn worst_case(answers: Set<Int>, measured: Int) -> Int {
  max(answers.count(first => first <= measured), answers.count(first => first > measured))
}

test "the map says all that the possible curves agree on, and no more" (steps: List<Step>) {
  var map = RisingMap<Int, Int>.new()
  var ever = List<Observation<Int, Int>>(), current = List<Observation<Int, Int>>()
  for step in steps {
    match step {
      :record(key, relation, value) => {
        offered = Observation<Int, Int> { id: ever.size + 1, key, relation, value }
        opponents = map.opponents(key, relation, value)
        possible = curves_that_fit([offered])
        expect opponents
          == map.observations().filter(seen => not possible.any(curve => fits(curve, seen)))
        accepted = map.record(key, relation, value) catch e {
          expect opponents.has(e.opposing)
          expect current.has(e.opposing) and curves_that_fit([offered, e.opposing]).is_empty()
          continue
        }

        expect accepted == offered and opponents.is_empty()
        ever.push(accepted)
        current.push(accepted)
      }
      :withdraw(pick) => if not ever.is_empty() {
        withdrawn = ever[Int(pick) % ever.size]
        expect map.withdraw(withdrawn) == current.has(withdrawn)
        current.retain(seen => seen != withdrawn)
      }
      :put_back(pick) => if not ever.is_empty() {
        restored = ever[Int(pick) % ever.size]
        was_added = map.put_back(restored) catch e {
          expect e is :opposed(opposing)
            and current.has(opposing)
            and curves_that_fit([restored, opposing]).is_empty()
          continue
        }

        expect was_added == not current.has(restored)
        if was_added { current.push(restored) }
        current.sort_by(seen => seen.id)
      }
    }

    expect map.observations() == current.sorted_by(seen => seen.key) and map.size == current.size
    expect_answers(map, curves_that_fit(current))
  }
}
