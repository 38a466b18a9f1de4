// The results of a draw, as any guest may see them.
import server/backend { User }
import ./access
import ./prizes { Prize }
import ./standing { Standing }
import ./state { State }

pub data PrizeResult { prize: Prize, standing: Standing }

// This is empty until the draw.
export query list(user: User, db: State, drawing_id: Text) -> List<PrizeResult> {
  access.standings(db, user, drawing_id).map(standing => PrizeResult {
    prize: access.prize(db, drawing_id, standing.prize_id),
    standing,
  })
}
