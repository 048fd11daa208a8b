// Writes a draft as text for the browser to keep, and reads it back.
import json { Json }
import ./draft { Draft }
import ./links
import ./score { Score }
import ./tower { Strike, Time }
import ./tunes

// `first` and `now` are written as in a link. The limit leaves room to number the next draft.
data Saved { number: Int, title: Text, first: Text, now: Text, origins: List<Size> }
  where 1 <= number <= 1 << 50

Saved is Json { is_saved = true }

pub fn write(draft: Draft) -> Text {
  json.encode(Saved {
    number: draft.number,
    title: draft.title,
    first: write_score(draft.first),
    now: write_score(draft.score),
    origins: draft.origins,
  })
}

// Gives none for text that's damaged, which includes a draft that couldn't be played.
pub fn parse(text: Str) -> Draft? {
  saved = try json.try_decode<Saved>(text)
  (first, now) = (try parse_score(saved.first), try parse_score(saved.now))
  Draft.restore(saved.number, saved.title, first, now, saved.origins)
}

fn write_score(score: Score) -> Text { links.write(tunes.pegs_for(score.strikes())) }

pub fn parse_score(text: Str) -> Score? {
  var strikes = List<Strike>(), at: Time = 0
  for peg in try links.parse(text) {
    at += peg.gap
    strikes.push(Strike { bell: peg.bell, force: peg.force, at })
  }

  Score.of(strikes) catch _ { return none }
}
