// Phrases that several screens use.

pub fn entry_count(count: Int) -> Text { count.with_noun("entry", "entries") }

pub fn number_range(first: Int, last: Int) -> Text {
  if first == last { "#{first}" } else { "#{first}–{last}" }
}

// What the pickup desk asks to see. The number alone won't do, since every guest is shown that.
pub fn winners_proof(entry: Int) -> Text { "Your #{entry} won" }
