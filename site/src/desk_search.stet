// How the desk reads what a volunteer types, to find a prize or a guest to give one away to. A
// number has to match exactly, so that a search for 12 doesn't bring up 120.
import text_search

// "#12" can only mean an entry, while "12" may also be part of a prize's name.
type Kind = hash_number | bare_number | words

// `digits` is the text without any "#". `number` is their value, and is none for words, or if it's
// too large for any entry to have.
pub type Search { kind: Kind, text: Text, digits: Text, number: Int? }

pub fn Search.new(typed: Str) -> Search {
  text = typed.trim()
  digits = text.replace("#", "")
  number = digits.to_int()
  is_number = number is not none or (not digits.is_empty() and digits.bytes.all(c => c.is_digit()))
  kind: Kind = if not is_number {
    :words
  } else if text.starts_with("#") {
    :hash_number
  } else {
    :bare_number
  }

  Search { kind, text, digits, number }
}

// `guest` is the name of whoever holds the prize or was given it.
pub fn Search.finds_prize(self, name: Str, guest: Str, winning_entry: Int?) -> Bool {
  match @kind {
    :hash_number => @is_for(winning_entry)
    :bare_number => @is_for(winning_entry) or has_number(name, @digits)
    :words => text_search.contains("{name} {guest}", @text)
  }
}

// Either kind of number finds only the slip that has it. One that's too large for a slip is looked
// for as words are.
pub fn Search.finds_guest(self, label: Str, slip_number: Int?) -> Bool {
  if @number is none { text_search.contains(label, @text) } else { @is_for(slip_number) }
}

fn Search.is_for(self, entry: Int?) -> Bool { entry is not none and entry == @number }

// Whether a name has these digits, with no other digit next to them.
fn has_number(name: Str, digits: Str) -> Bool {
  text_search.find_all(name, digits).any(span => {
    neighbors = [name.bytes[..span.start].last(), name.bytes.get(span.end)]
    not neighbors.any(byte => byte is some('0'..='9'))
  })
}
