import ./bells { Bell }
import ./links
import ./pegs { pegs_for }

fn strike(edit takes: Takes, bell: Bell, at: Time) {
  expect takes.strike(Strike { bell, force: :medium, at })
}

fn spans(takes: Takes) -> List<(Time, Time)> {
  takes.all.map(each_take => (each_take.from, each_take.to))
}

test "a new take begins once the last has died away" {
  var takes = Takes()
  for at in [500, 14_499, 28_499] { strike(edit takes, 0, at) }
  expect spans(takes) == [(500, 14_499), (28_499, 28_499)]
}

test "a cut leaves no empty take, however often it's made" {
  var takes = Takes()
  takes.cut()
  strike(edit takes, 0, 0)
  takes.cut("Rounds")
  takes.cut("Quarters")
  strike(edit takes, 1, 100)
  expect takes.all.map(made => "{made.number} {made.title}") == ["1 Your playing", "2 Quarters"]
}

test "a full take runs on into another, even in the middle of a chord" {
  var takes = Takes()
  for i in 0..240 { strike(edit takes, 0, 1000 * i) }
  strike(edit takes, 7, 239_000)
  expect spans(takes) == [(0, 239_000), (239_000, 239_000)]
  expect takes.all.map(made => made.strikes(takes.tower).size) == [240, 1]
  expect takes.all[1].strikes(takes.tower)[0].bell == 7
}

type Pause = no_time | a_second | just_short_of_silence | silence
type Step = play(Bell) | replay(Bell) | wait(Pause) | cut

table milliseconds(pause: Pause) -> Int {
  :no_time               => 0
  :a_second              => 1000
  :just_short_of_silence => 13_999
  :silence               => 14_000
}

test "the takes agree with plain lists of strikes, and each fits in a link" (steps: List<Step>) {
  var takes = Takes(), now: Time = 0, lists = List<List<Strike>>(), is_cut = true
  for step in steps[..min(steps.size, 240)] {
    match step {
      :wait(pause) => now += milliseconds(pause)
      :cut => {
        takes.cut()
        is_cut = true
      }
      :play(bell) | :replay(bell) => {
        stroke = Strike { bell, force: :medium, at: now }
        is_replay = step is :replay(_)
        if not takes.strike(stroke, is_replay: is_replay) or (is_replay and is_cut) { continue }
        if is_cut or lists[lists.size - 1].all(strike => now - strike.at >= 14_000) {
          lists.push([])
        }

        lists[lists.size - 1].push(stroke)
        is_cut = false
      }
    }
  }

  expect takes.all.map(made => made.strikes(takes.tower)) == lists
  for strikes in lists {
    pegs = pegs_for(strikes)
    expect links.parse(links.write(pegs)) == pegs
  }
}
