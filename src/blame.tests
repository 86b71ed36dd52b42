import sim
import tasks
import ./machine
import ./mechanics { Target }

test "a plan is refused if only the accompaniment is in a melody note's way" {
  sim.allow_panics(1)
  mechanics = Mechanics(machine.parse("rail r length 9\narm a width 1 speed 1 delay 5").rails[0])
  requests = [
    Request { target: Target { tick: 0, position: 0 } },
    Request { target: Target { tick: 1, position: 0 } },
  ]

  ranks = [Rank.melody, each(Rank.marked, Rank.unmarked)]
  expect Played(mechanics, requests, [some(0), none], ranks).nearest_miss(1)
    == Miss { arm: 0, other: 0, shortfall: 4 }
  expect tasks.isolated(
    () => Played(mechanics, requests, [none, some(0)], ranks).nearest_miss(0)
  ) fails tasks.StopReport { .. }
}
