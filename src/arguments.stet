// The names and numbers that a command takes, and how each is read from what was typed.
import unicode
import ./meets { RoundNumber }
import ./names
import ./sheets { Difficulty, Score, Tenths }

// A name without the invisible direction marks that pasted text often has.
pub data TypedName { text: Text }

pub TypedName is Shown {
  fn text(self) -> Text { @text }
}

pub TypedName is FromText {
  fn read(typed: Str) -> TypedName? {
    TypedName { text: typed.replace("\u{200e}", "").replace("\u{200f}", "").replace("\u{61c}", "") }
  }
}

pub type Name = NameShowing<1>

// Invisible names were once accepted, and what was saved under one can be withdrawn or renamed.
pub type SavedName = NameShowing<0>

// A name with at least n characters that can be seen.
type NameShowing<n> = TypedName
  where is_name(it.text) and names.visible_count(it.text) >= n,
    "can't be blank or have control characters"

fn is_name(text: Str) -> Bool {
  not unicode.trim(text).is_empty() and not text.chars.any(char => char.is_unsafe_to_print())
}

pub type Judges = List<Name>
  where not it.is_empty(), "needs at least one name",
    names.are_distinct(it.map(judge => copy unicode.trim(judge.text))),
    "can't have two names that match"

// Higher marks were once accepted, and one that was saved still has to load and count.
pub type TypedScore = Score where it <= 10

pub data TypedDifficulty { value: Difficulty? }

pub TypedDifficulty is Shown {
  fn text(self) -> Text { @value.map(value => value.text()) else "none" }
}

pub TypedDifficulty is FromText {
  misfit = "must be a number from 1 to 9.9, with at most 1 decimal place, or `none`"

  fn read(text: Str) -> TypedDifficulty? {
    if text == "none" { return TypedDifficulty { value: none } }
    TypedDifficulty { value: try Difficulty.of(try Tenths.read(text)) }
  }
}

pub data TypedRound { number: RoundNumber }

pub TypedRound is Shown {
  fn text(self) -> Text { "{@number}" }
}

pub TypedRound is FromText {
  misfit = "must be a whole number from 1 up"

  fn read(text: Str) -> TypedRound? {
    digits = text.trim_prefix("+")
    if digits.is_empty() or not digits.bytes.all(byte => byte.is_digit()) { return none }

    // A number that's too large for an Int is well formed, and is past any event's last round.
    TypedRound { number: try RoundNumber.of(digits.to_int() else Int.max_value()) }
  }
}
