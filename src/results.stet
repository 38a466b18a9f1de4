// The results of a draw, as any guest may see them.
import server/backend { User }
import ./access
import ./prizes { Prize }
import ./standing { Standing }
import ./state { State }

pub data PrizeResult { prize: Prize, standing: Standing }

// This is empty until the draw.
export query list(user: User, db: State, drawing_id: Text) -> List<PrizeResult> {
  // Nobody is kept waiting for a prize that they can't take.
  claim if succeeds and db.drawings.row(drawing_id) is some(drawing) {
    collected = result.count(it => it.standing.luck is :won and it.standing.is_collected)
    every it in result {
      match it.standing.luck {
        :alternate(_) => it.standing.is_collected or collected < drawing.settings.win_limit
        else => true
      }
    }
  }

  access.standings(db, user, drawing_id).map(standing => PrizeResult {
    prize: access.prize(db, drawing_id, standing.prize_id),
    standing,
  })
}
