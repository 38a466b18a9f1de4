// Entries, drawn as paper tickets.
import ./wording { number_range }

// Beyond this many, each run of consecutive numbers shares a ticket.
const most_shown_singly = 20

pub view Ticket(number: Int) { <span class="ticket">"#{number}"</span> }

pub view Tickets(numbers: List<Int>) {
  <div class="tickets">
    if numbers.size <= most_shown_singly {
      for number in numbers { <Ticket number={number}/> }
    } else {
      for (first, last) in runs(numbers) key first {
        <span class="ticket">{number_range(first, last)}</span>
      }
    }
  </div>
}

fn runs(numbers: [Int]) -> List<(Int, Int)> {
  var found = List<(Int, Int)>()
  for number in numbers {
    if found.last() is some((_, last)) and last + 1 == number {
      found[found.size - 1].1 = number
    } else {
      found.push((number, number))
    }
  }

  found
}

expect runs([]).is_empty()
expect runs([1, 2, 3, 5, 8, 9]) == [(1, 3), (5, 5), (8, 9)]
