// Closing a drawing, which shuffles every basket once.
import calls { Seen }
import server/backend { After, Staff, Tx }
import server/private_rows { Private }
import ./access
import ./drawings { Settings }
import ./outcome { Outcome }
import ./records { WinLimit }
import ./shuffle
import ./state { State }

// A transaction can't ask for random numbers, so the seed is drawn first. It's never saved or sent.
export mutation close(
  _staff: Staff,
  drawing_id: Text,
  settings: Seen<Settings>,
) -> After<Draw, ()> {
  // Nobody can choose or foresee the seed. One from the clock would pass every test of the odds.
  claim if succeeds {
    any Random.bytes(_) returned bytes {
      bytes.le64(0) is some(seed)
        and identical(result, After<Draw, ()>(Draw { drawing_id, settings, seed }))
    }
  }

  After(Draw { drawing_id, settings, seed: Random.bytes(8).load_le64(0) })
}

data Draw { drawing_id: Text, settings: Seen<Settings>, seed: u64 }

Draw is backend.Change {
  fn save(self, _staff: Staff, edit db: State, edit _tx: Tx) {
    access.check_not_drawn(db, @drawing_id)
    drawing = access.drawing(db, @drawing_id)
    @settings.check_unchanged(
      drawing.settings,
      message: "The settings have just been changed. Check them, and then close the drawing.",
    )
    if db.prizes.count_under(@drawing_id) == 0 or drawing.last_number == 0 {
      fail calls.invalid(
        "There's nothing to draw yet. List a prize and give out some entries first."
      )
    }

    draw(edit db, @drawing_id, drawing.settings.win_limit, @seed)
  }
}

// This reads every guest's picks, so main.stet lets only `Draw.save` call it. A query could
// otherwise draw on a copy of the data, and show who is in each basket.
pub fn draw(edit db: State, drawing_id: Str, win_limit: WinLimit, seed: u64) {
  baskets = shuffle.shuffled_baskets(db.prize_ids(drawing_id), db.entrants(drawing_id), seed)
  drawn = Outcome(baskets, win_limit)

  // Settling the winners changes no list.
  prove every i, basket in drawn.baskets {
    basket.prize_id == baskets[i].prize_id
      and basket.entry_count == baskets[i].entry_count
      and identical(basket.line, baskets[i].line)
  }

  prove shuffle.all_match_picks(drawn.baskets, db.prize_ids(drawing_id), db.entrants(drawing_id))
  db.outcomes.insert(drawing_id, Private(drawing_id, drawn))
}
