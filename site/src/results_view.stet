// After the draw, a guest sees what they've won, and where they stand for the other prizes.
import ../../src/results { PrizeResult }
import ../../src/standing { Standing }
import ./prize_parts { Picture, PrizeCard }
import ./tickets { Ticket }
import ./wording { entry_count, winners_proof }

pub view Results(drawn: List<PrizeResult>) {
  live won = drawn.filter(it => it.standing.luck is :won | :given)
  live hopes = drawn.count(it => it.standing.luck is :alternate(_) and not it.standing.is_collected)

  <div class="card stack verdict" class.lucky={not @won.is_empty()} role="status">
    <h2>
      if not @won.is_empty() {
        "You won {@won.size.with_noun("prize", "prizes")}!"
      } else if drawn.all(it => it.standing.luck is :not_entered) {
        "You had no entries in the baskets"
      } else if @hopes > 0 {
        "No prize yet"
      } else {
        "No prize this time. Thank you for taking part!"
      }
    </h2>
    if not @won.is_empty() {
      <div class="columns">
        for win in @won key win.standing.prize_id { <Win win={win}/> }
      </div>
    }
    if @hopes > 0 {
      <p>
        "You're an alternate for {@hopes.with_noun("prize", "prizes")} that nobody has collected yet."
      </p>
    }
  </div>
  <div class="tiles">
    for it in drawn key it.standing.prize_id {
      <PrizeCard prize={it.prize}>
        <LuckBadge standing={it.standing}/>
        if it.standing.luck is not :given { <WinningNumber standing={it.standing}/> }
      </PrizeCard>
    }
  </div>
}

view Win(win: PrizeResult) {
  <div class="card beside win">
    <Picture theme={win.prize.theme}/>
    <div>
      <h3>{win.prize.name}</h3>
      <small class="muted">
        match win.standing.winning_entry {
          none => "Given to you"
          some(_) if win.standing.is_collected => "Collected. Enjoy!"
          some(number) => "{winners_proof(number)}. Show this at the pickup desk."
        }
      </small>
    </div>
    if win.standing.winning_entry is some(number) { <Ticket number={number}/> }
  </div>
}

view LuckBadge(standing: Standing) {
  match standing.luck {
    :not_entered => return
    :won => <span class="badge success">"You won"</span>
    :given => <span class="badge success">"Given to you"</span>
    :alternate(_) if standing.is_collected => <span class="badge">"Not this time"</span>
    :alternate(1) => <span class="badge warning">"You're next in line"</span>
    :alternate(place) => <span class="badge warning">"You're alternate {place}"</span>
    :no_room => <span class="badge">"You've reached the win limit"</span>
    :at_limit => <span class="badge">"You were at the win limit"</span>
    :passed => <span class="badge">"Passed on from you"</span>
  }
}

pub view WinningNumber(standing: Standing) {
  <p class="beside winning">
    if standing.winning_entry is some(number) {
      <Ticket number={number}/>
      <small class="muted">
        if standing.is_collected {
          "Collected"
        } else {
          "Winning number, out of {entry_count(standing.entry_count)}"
        }
      </small>
    } else {
      <small class="muted">
        {if standing.is_collected { "Given away" } else { "No winner" }}
      </small>
    }
  </p>
}
