// The results of a draw, as any guest may see them.
import server/backend { User }
import ./access
import ./prizes { Prize }
import ./standing { Standing }
import ./state { State }

pub data PrizeResult { prize: Prize, standing: Standing }

// This is empty until the draw.
export query list(user: User, db: State, drawing_id: Text) -> List<PrizeResult> {
  // Nobody is kept waiting for a prize that they can't take, or sent home while they still have
  // room.
  claim if succeeds and db.drawings.row(drawing_id) is some(drawing) {
    collected = result.count(it => it.standing.luck is :won | :given and it.standing.is_collected)
    every it in result {
      match it.standing.luck {
        :alternate(_) => it.standing.is_collected or collected < drawing.settings.win_limit
        :no_room => collected >= drawing.settings.win_limit
        else => true
      }
    }
  }

  win_limit = access.drawing(db, drawing_id).settings.win_limit
  standings = access.standings(db, user, drawing_id)
  is_full = standings.count(it => it.luck is :won | :given and it.is_collected) >= win_limit
  standings.map(standing => PrizeResult {
    prize: access.prize(db, drawing_id, standing.prize_id),
    standing: if is_full { standing.with_no_room() } else { standing },
  })
}
