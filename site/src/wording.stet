// Phrases that several screens use.

pub fn entry_count(count: Int) -> Text { count.with_noun("entry", "entries") }

pub fn number_range(first: Int, last: Int) -> Text {
  if first == last { "#{first}" } else { "#{first}–{last}" }
}
