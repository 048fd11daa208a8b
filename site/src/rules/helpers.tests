// What several files' tests share.
import ./bells { Bell, Partial }
import ./draft { Change, Draft }
import ./links
import ./overtones { loudness }
import ./pegs { pegs_for }
import ./saving
import ./square { Place }
import ./tempo { Nudge, Tempo }
import ./tower { Force, Strike, Time, Tower }

// A tower that has had a medium stroke of each of these bells, at each of these times.
pub fn tower_after(notes: [(Bell, Time)]) -> Tower {
  var tower = Tower()
  for (bell, at) in notes {
    if not tower.strike(Strike { bell, force: :medium, at }) { panic("the tower refused a note") }
  }

  tower
}

type Gap = Int where 0 <= it <= 3000
pub data Attempt { gap: Gap, bell: Bell, force: Force }

// The tower after someone has tried each of these, and the time of the last.
pub fn play(attempts: [Attempt]) -> (Tower, Time) {
  var tower = Tower(), now: Time = 0
  for attempt in attempts {
    now += attempt.gap
    _ = tower.strike(Strike { bell: attempt.bell, force: attempt.force, at: now })
  }

  (tower, now)
}

// The mud at one time, worked out the slow way from every strike that there has been.
pub fn plain_mud(strikes: [Strike], place: Place, at: Time) -> Int {
  var tones = List<(Int, Int)>()
  for bell in 0..25 {
    for partial in Partial.all {
      levels = strikes.filter(s => s.bell == bell).map(s => loudness(s, partial, place, at))
      if levels.max() is some(level) { tones.push((bell + partial.interval, level)) }
    }
  }

  var total = 0
  for (pitch, level) in tones {
    for (other_pitch, other_level) in tones {
      if other_pitch == pitch + 1 { total += (min(level, other_level).pow(2) + 9999) / 10_000 }
    }
  }

  total
}

pub type Attempts = List<Attempt> where it.size <= 16

// A draft of the strikes in a link, such as "0.0.2-500.4.1".
pub fn draft_of(link: Str) -> Draft {
  Draft("Test", saving.parse_score(link) else panic("the link can't be played"), [])
}

pub fn go_to(edit draft: Draft, tempo: Tempo) {
  while draft.tempo != tempo {
    draft.change_tempo(if tempo < draft.tempo { :slower } else { :faster })
  }
}

// A change to one of a draft's strikes, or to its tempo.
pub type Press = strike(u8, Change) | tempo(Nudge)

pub fn press(edit draft: Draft, pressed: Press) {
  match pressed {
    :strike(number, change) => draft.change(Int(number) % draft.origins.size, change)
    :tempo(nudge) => draft.change_tempo(nudge)
  }
}

pub fn link_of(draft: Draft) -> Text { links.write(pegs_for(draft.score.strikes())) }

// A hard C4, a medium E4, a medium G4 and a soft B4, half a second apart.
pub const arpeggio = "0.0.2-500.4.1-500.7.1-500.11.0"
