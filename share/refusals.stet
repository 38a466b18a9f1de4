// Why a volunteer is refused, and what to do instead. The server replies with these, and the
// screens show them in place of a button.

pub const cannot_void =
  "You have entries in this drawing, so a volunteer with no entries has to void anyone else's."

pub const cannot_pass =
  "You have entries in this drawing, so a volunteer with no entries has to pass this prize on."

pub const cannot_give_away =
  "You have entries in this drawing, so a volunteer with no entries has to give this prize away."

pub const cannot_set_terms =
  "You have entries in this drawing, so a volunteer with no entries has to change its prizes or "
    + "its win limit."

pub const cannot_hand_over = "This is your own prize, so another volunteer has to hand it over."

pub const terms_are_locked =
  "The baskets are locked, so the prizes and the win limit can't change. "
    + "Reopen the baskets first, by moving or clearing the lock time in Settings."

pub const cannot_replace =
  "You have entries in this drawing, so a volunteer with no entries has to replace a slip."

pub const already_replaced = "That slip has already been replaced."
