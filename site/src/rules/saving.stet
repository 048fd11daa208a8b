// Writes a draft as text for the browser to keep, and reads it back.
import json { Json }
import ./draft { Draft }
import ./links
import ./pegs { pegs_for, strikes_for }
import ./score { Score }
import ./tempo { Tempo, written_gap_limit }
import ./tower { Strike }

// `first` and `now` are in a link's form, and `now` has the written times. A draft from before
// there were tempos has none. The limit leaves room to number the next draft.
data Saved {
  number: Int,
  title: Text,
  first: Text,
  now: Text,
  origins: List<Size>,
  tempo: Tempo = 100,
} where 1 <= number <= 1 << 50

Saved is Json { is_saved = true }

pub fn write(draft: Draft) -> Text {
  json.encode(Saved {
    number: draft.number,
    title: draft.title,
    first: write_strikes(draft.first.strikes()),
    now: write_strikes(draft.written),
    origins: draft.origins,
    tempo: draft.tempo,
  })
}

// Gives none for text that's damaged, which includes a draft that couldn't be played.
pub fn parse(text: Str) -> Draft? {
  saved = try json.try_decode<Saved>(text)
  (first, now) = (try parse_score(saved.first), try parse_strikes(saved.now))
  Draft.restore(saved.number, saved.title, first, now, saved.tempo, saved.origins)
}

fn write_strikes(strikes: [Strike]) -> Text { links.write(pegs_for(strikes)) }

pub fn parse_score(text: Str) -> Score? {
  Score.of(try parse_strikes(text)) catch _ { return none }
}

fn parse_strikes(text: Str) -> List<Strike>? {
  strikes_for(try links.parse(text, gap_limit: written_gap_limit))
}
