// The rules in this folder about a voter's histories are proved. These tests show that such
// histories can happen.
import ../sensorvote { Exclusion, Health, LeftOut, Policy, Quantity, Reading, Voter }
import ./calls { Call, Service }
import ./catching_up { Goal, Setting, catch_up }
import ./movement { play_from_new }
import ./recovery { Round, Sweep, recover }
import ./stuck { play_after_sticking, vote_while_stuck }
import ./trial { vote_on_trial }

const policy = Policy { quorum: 2, max_age: 500ms, movement: 0.25 }

fn reading_at(second: Int, value: Quantity) -> Reading {
  Reading { at: Moment.epoch() + 1s * second, value, tolerance: 1 }
}

// A round a second, in which a stays at 20 and b gives each of these values.
fn calls_as_b_reads(values: [Quantity]) -> List<Call> {
  var calls = List<Call>()
  for second, value in values {
    a = reading_at(second, 20)
    calls.extend([
      :record("a", a, a.at),
      :record("b", reading_at(second, value), a.at),
      :vote(a.at),
    ])
  }

  calls
}

// None of the sensors is corrected.
fn a_holds_20(names: [Text]) -> Goal {
  Goal { holder: "a", raw: 20, settings: names.map(name => Setting { name, correction: 0 }) }
}

test "it takes more than the policy's movement to make a sensor stuck" {
  still = play_from_new(["a", "b"], policy, calls_as_b_reads([20, 20.25, 20.25, 20.25]))
  expect still.health("a") == Health {}
  moved = play_from_new(["a", "b"], policy, calls_as_b_reads([20, 20.250001, 20.250001, 20.250001]))
  expect moved.health("a")?.exclusion == Exclusion { cause: :stuck }
}

test "good rounds bring back a stuck sensor and a silent one, though there is no value" {
  calls = calls_as_b_reads([20, 21, 21, 21]) + [:vote(Moment.epoch() + 5s)]
  var voter = play_from_new(["a", "b"], policy, calls)
  expect voter.health("a")?.exclusion?.cause == :stuck
  expect voter.health("b")?.exclusion?.cause == :silent
  sweeps = List.filled_by(6, n => {
    reading = reading_at(10 + n, Quantity(30 + 5 * n))
    Sweep { now: reading.at, truth: reading.value, readings: [reading, reading] }
  })

  rounds = [
    Round { earlier: [sweeps[0]], last: sweeps[1] },
    Round { last: sweeps[2] },
    Round { earlier: [sweeps[3], sweeps[4]], last: sweeps[5] },
  ]

  recover(edit voter, rounds)
  expect voter.vote(sweeps[5].now).supporters == ["a", "b"]
}

test "good rounds bring back a sensor that was put back, while another is out of service" {
  var voter = Voter.new(["a", "b", "c"], policy)
  for name in ["a", "c"] { voter.take_out(name) }
  voter.put_back("a")
  rounds = List.filled_by(3, n => {
    reading = reading_at(n, Quantity(20 + n))
    readings = List.filled(3, reading)
    Round { last: Sweep { now: reading.at, truth: reading.value, readings } }
  })

  recover(edit voter, rounds)
  expect voter.vote(rounds[2].last.now).supporters == ["a", "b"]
}

test "a sensor isn't stuck while another closes in on it from both sides" {
  var voter = play_from_new(["a", "b"], policy, [:record("a", reading_at(-1, 20), Moment.epoch())])
  calls = calls_as_b_reads([18.5, 19, 19, 20.5, 20, 20])
  _ = catch_up(edit voter, 0, a_holds_20(["a", "b"]), calls)
  expect voter.health("a") == Health {}
}

test "a sensor isn't stuck while another closes in on it, and a third is removed" {
  var voter =
    play_from_new(["z", "a", "b"], policy, [:record("a", reading_at(-1, 20), Moment.epoch())])
  var calls = calls_as_b_reads([18.5, 19, 19.5, 20, 20])
  calls.insert(6, :serve("z", :remove))
  expect catch_up(edit voter, 1, a_holds_20(["z", "a", "b"]), calls) == 0
  expect voter.health("a") == Health {}
}

test "values on either side of a replacement don't make a sensor stuck" {
  var calls = calls_as_b_reads([20, 21, 21, 21, 21, 21, 21])
  calls.insert(3, :serve("b", :replace))
  voter = play_from_new(["a", "b"], policy, calls)
  expect voter.health("a") == Health {} and voter.health("b") == Health {}
}

test "a sensor that is put back or replaced has a say after a whole run, and no sooner" {
  service = each(Service.put_back, :replace)
  start: List<Call> = if service == :put_back { [:serve("b", :take_out)] } else { [] }
  rounds = each(2, 3)
  var voter = play_from_new(["a", "b"], policy, start)
  calls = calls_as_b_reads(List.filled(rounds, 20))
  last = vote_on_trial(edit voter, "b", service, calls, Moment.epoch() + 1s * (rounds - 1))
  expect last.supporters.has("b") == (rounds == 3)
}

test "a correction alone doesn't make a sensor stuck" {
  var calls = calls_as_b_reads([20, 20, 20, 20, 20])
  calls.insert(3, :correct("b", 1))
  expect play_from_new(["a", "b"], policy, calls).health("a") == Health {}
}

test "a sensor isn't stuck while another closes in on it, and both are corrected" {
  var voter = play_from_new(["a", "b"], policy, [:record("a", reading_at(-1, 20), Moment.epoch())])
  var calls = calls_as_b_reads([18.5, 19, 19.5, 20, 20]), goal = a_holds_20(["a", "b"])
  for each in [Setting { name: "a", correction: 0.4 }, Setting { name: "b", correction: -0.5 }] {
    calls.insert(6, :correct(each.name, each.correction))
    goal.settings.push(each)
  }

  _ = catch_up(edit voter, 0, goal, calls)
  expect voter.health("a") == Health { correction: 0.4 }
}

test "good rounds bring back a sensor whose readings are right once they're corrected" {
  var voter = play_from_new(["a", "b"], policy, [:serve("b", :replace), :correct("b", -5)])
  rounds = List.filled_by(3, n => {
    truth = Quantity(20 + n)
    readings: List<Reading> = [reading_at(n, truth), reading_at(n, truth + 5)]
    Round { last: Sweep { now: readings[0].at, truth, readings } }
  })

  recover(edit voter, rounds)
  expect voter.vote(rounds[2].last.now).supporters == ["a", "b"]
}

test "a stuck sensor stays stuck though it's corrected to agree, and is taken out and put back" {
  calls = calls_as_b_reads([20, 21, 21, 21, 21, 21, 21, 21])
  var voter = play_from_new(["a", "b"], policy, calls[..12])
  var later: List<Call> = [:correct("a", 1), :serve("a", :take_out), :serve("a", :put_back)]
  later.extend(calls[12..])
  last = vote_while_stuck(edit voter, "a", 20, later, Moment.epoch() + 7s)
  expect last.left_out[0] == LeftOut { sensor: "a", reason: :set_aside(:stuck, 3) }
}

test "a stuck sensor that leaves its value and goes back only returns if the other one agreed" {
  other = each(Quantity(20.5), 85)
  calls = calls_as_b_reads([20, 21, 21, 21, 21, 21, 21, 21])
  var voter = play_from_new(["a", "b"], policy, calls[..12]), later = copy calls[12..]
  later[0] = :record("a", reading_at(4, other), Moment.epoch() + 4s)
  _ = play_after_sticking(edit voter, "a", 20, later)
  expect (voter.health("a")?.exclusion is none) == (other == 20.5)
}

test "good rounds take one more to bring back a sensor if the first is at its stuck value" {
  first = each(20, 21)
  count = each(3, 4)
  var voter = play_from_new(["a", "b"], policy, calls_as_b_reads([20, 21, 21, 21]))
  voter.record("a", reading_at(4, 85), Moment.epoch() + 4s)
  voter.record("b", reading_at(4, 85), Moment.epoch() + 4s)
  rounds = List.filled_by(count, n => {
    reading = reading_at(5 + n, Quantity(first + n))
    Round { last: Sweep { now: reading.at, truth: reading.value, readings: [reading, reading] } }
  })

  recover(edit voter, rounds)
  expect (voter.health("a")?.exclusion is none) == (first == 21 or count == 4)
}
