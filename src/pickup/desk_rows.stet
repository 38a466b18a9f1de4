// What the desk shows volunteers about each prize.
part of pickup

pub data Drawn { key entry: Int, name: Text, is_slip: Bool }

// `passed_by` is a volunteer's name, or none if it was the win limit that moved the prize on.
pub data Skipped { guest: Drawn, passed_by: Text? }

// `given_to` is the guest's name, if the prize was given away.
pub data Handover { volunteer: Text, at: Moment, given_to: Text? }

// The last two fields say whether the volunteer who asked may act on the holder.
pub data DeskRow {
  key prize_id: Text,
  prize: Prize,
  entry_count: Int,
  skipped: List<Skipped>,
  holder: Drawn?,
  alternates: List<Drawn>,
  handover: Handover?,
  may_pass: Bool,
  may_hand_over: Bool,
}

// The rest of a list stays private, since it says who wanted the prize.
const alternates_shown = 3

// This is empty until the draw.
export query desk(staff: Staff, db: State, drawing_id: Text) -> List<DeskRow> {
  drawn = access.whole_outcome(db, staff, drawing_id) else return []
  powers = access.powers(db, staff.id, drawing_id)
  drawn.baskets.map(basket => desk_row(db, drawing_id, basket, powers))
}

// All that the desk says about a basket. privacy.stet's proof fails if this leaves out a field.
pub spec fn DeskRow.shows(
  self,
  db: State,
  drawing_id: Str,
  basket: Basket,
  powers: Powers,
) -> Bool {
  Basket { prize_id, entry_count, line, exits, pickup } = basket
  @prize_id == prize_id
    and db.prizes.row((drawing_id, prize_id)) == @prize
    and @entry_count == entry_count
    and @holder == named_at(db, line, exits.size)
    and @handover?.at == pickup?.at
    and @handover?.volunteer == pickup.map(it => account.name_of(db, it.volunteer_id))
    and @handover?.given_to == pickup?.given_to.map(id => account.name_of(db, id))
    and @may_pass == (line.get(exits.size) is some(place) and powers.allows(:pass(place.guest_id)))
    and @may_hand_over
      == (line.get(exits.size) is some(place) and powers.allows(:hand_over(place.guest_id)))
    and @alternates.size <= 3
    and @skipped.size == exits.size
    and (every i in 0..3 { @alternates.get(i) == named_at(db, line, exits.size + 1 + i) })
    and every i, skipped in @skipped {
      skipped.guest == named_at(db, line, i) and match exits[i] {
        :passed(id) => skipped.passed_by == account.name_of(db, id)
        :at_limit => skipped.passed_by is none
      }
    }
}

spec fn named_at(db: State, line: [Place], position: Int) -> Drawn? {
  named(db, try line.get(position))
}

fn desk_row(db: State, drawing_id: Str, basket: Basket, powers: Powers) -> DeskRow {
  claim succeeds == (db.prizes.row((drawing_id, basket.prize_id)) is not none)
  claim if succeeds { result.shows(db, drawing_id, basket, powers) }

  Basket { prize_id, entry_count, line, exits, pickup } = basket
  waiting = line[min(exits.size + 1, line.size)..]
  DeskRow {
    prize_id,
    prize: access.prize(db, drawing_id, prize_id),
    entry_count,
    skipped: List.filled_by(exits.size, i => Skipped {
      guest: named(db, line[i]),
      passed_by: if exits[i] is :passed(id) { account.name_of(db, id) } else { none },
    }),
    holder: basket.holder().map(place => named(db, place)),
    alternates: waiting[..min(alternates_shown, waiting.size)].map(place => named(db, place)),
    handover: pickup.map(it => Handover {
      volunteer: account.name_of(db, it.volunteer_id),
      at: it.at,
      given_to: it.given_to.map(id => account.name_of(db, id)),
    }),
    may_pass: basket.holder() is some(place) and powers.allows(:pass(place.guest_id)),
    may_hand_over: basket.holder() is some(place) and powers.allows(:hand_over(place.guest_id)),
  }
}

fn named(db: State, place: Place) -> Drawn {
  Drawn {
    entry: place.entry,
    name: account.name_of(db, place.guest_id),
    is_slip: db.slips.has(place.guest_id),
  }
}
