// The pieces that show or edit a drawing's settings, on several screens.
import editing { Draft }
import icons { Icon }
import locale
import ../../share/refusals
import ../../src/drawings { Overview, Phase, Settings }
import ./layout { Field }

pub view PhaseBadge(phase: Phase) {
  match phase {
    :open => <span class="badge success">"Open"</span>
    :locked => <span class="badge warning">"Baskets locked"</span>
    :drawn => <span class="badge primary">"Winners drawn"</span>
  }
}

pub view DrawingFacts(drawing: Overview) {
  <ul class="facts">
    <li>
      <Icon name={icons.trophy}/>
      "Up to {drawing.settings.win_limit.with_noun("win", "wins")} per guest"
    </li>
    if drawing.phase is :open and drawing.settings.locks_at is some(time) {
      <li><Icon name={icons.clock}/>"Baskets lock {locale.date_time(time)}"</li>
    }
  </ul>
}

// Tells a volunteer why they can't change the prizes or the win limit, and goes wherever they could
// begin to. After the draw nobody can, so there's nothing to explain.
pub view TermsRefusals(drawing: Overview) {
  if drawing.viewer is :guest or drawing.phase is :drawn { return }

  if drawing.viewer is :playing_volunteer { <p class="alert">{refusals.cannot_set_terms}</p> }
  if drawing.phase is :locked { <p class="alert">{refusals.terms_are_locked}</p> }
}

pub view SettingsFields(edit settings: Draft<Settings>) {
  <Field label="Name" value={edit @settings.name} required placeholder="Spring Fair"/>
  <label>
    "Note for guests"
    <textarea
      value={edit @settings.note}
      placeholder="What it's for, and where to get entries and collect prizes"
    ></textarea>
  </label>
  <Field
    label="Most prizes one guest can win"
    type="number"
    value={edit @settings.win_limit}
    required
  />
  <Field
    label="Lock the baskets at (optional)"
    type="datetime-local"
    value={edit @settings.locks_at}
  />
}
