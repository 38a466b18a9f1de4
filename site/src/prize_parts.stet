// How a prize is pictured, on every screen that has one.
import icons { Icon }
import ../../share/themes { Theme }
import ../../src/prizes { Prize }

// The children go at the bottom of the card.
pub view PrizeCard(prize: Prize, children: view()) {
  <article class="card prize">
    <Picture theme={prize.theme}/>
    <div class="about">
      <h3>{prize.name}</h3>
      if not prize.description.is_blank() { <p>{prize.description}</p> }
      if not prize.donor.is_blank() { <small class="muted">"Donated by {prize.donor}"</small> }
    </div>
    <div class="controls">children()</div>
  </article>
}

pub view Picture(theme: Theme) {
  <span class="picture" style.--hue={theme.hue}>
    match theme {
      :surprise => <Icon name={icons.gift}/>
      :sweets => <Icon name={icons.cake_slice}/>
      :coffee => <Icon name={icons.coffee}/>
      :dining => <Icon name={icons.chef_hat}/>
      :books => <Icon name={icons.book_open}/>
      :games => <Icon name={icons.dices}/>
      :art => <Icon name={icons.palette}/>
      :movies => <Icon name={icons.popcorn}/>
      :garden => <Icon name={icons.sprout}/>
      :outdoors => <Icon name={icons.tent_tree}/>
      :sports => <Icon name={icons.bike}/>
      :spa => <Icon name={icons.bath}/>
    }
  </span>
}
