// Three thermometers watch a tank as it warms. One sticks, one gives a wild reading, and one falls
// silent for a moment.
import sensorvote { Policy, Quantity, Reading, Verdict, Voter }

const names: List<Text> = ["left", "middle", "right"]

// A row for each second, and a column for each thermometer.
const log: List<List<Quantity?>> = [
  [20.0, 20.1, 19.9],
  [20.3, 20.4, 19.9],
  [20.5, 20.6, 19.9],
  [20.7, 20.8, 19.9],
  [20.9, 85.0, 19.9],
  [21.1, 21.2, 21.0],
  [21.3, 21.4, 21.2],
  [21.5, 21.6, 21.4],
  [85.0, 21.8, 21.6],
  [21.9, none, 21.8],
]

fn describe(verdict: Verdict) -> Text {
  match verdict.outcome {
    :fused(value, range) => {
      "{value.text().without_trailing_zeros()} ({range}) from {verdict.supporters.join(", ")}"
    }
    :conflict(camps) => {
      sides = camps.map(camp => "{camp.sensors.join(", ")} ({camp.range})")
      "conflict between {sides.join(" and ")}"
    }
    :no_quorum => "no quorum"
  }
}

fn main() {
  var voter = Voter.new(names, Policy { quorum: 2, max_age: 500ms, movement: 0.2 })
  for second, row in log {
    // A live program would use Clock.now().
    now = Moment.epoch() + 1s * second
    for column, name in names {
      value = row[column] else continue

      // One sensor's bad reading shouldn't stop the others from voting.
      voter.record(name, Reading { at: now, value, tolerance: 0.5 }, now) catch problem {
        Log.line("{name}: {problem}")
      }
    }

    verdict = voter.vote(now)
    Console.print("{second}s: {describe(verdict)}")
    for each in verdict.left_out { Console.print("      {each.sensor}: {each.reason}") }
  }
}
