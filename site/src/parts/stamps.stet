// The marks that say how a mailing or a rental stands. Each has a word as well as a color.
import ../rules/state { State }

pub type Tone = good | bad | warning | doubt | quiet

table state_tone(state: State) -> Tone {
  :in_breach                  => :bad
  :missing_mail               => :warning
  :unconfirmed                => :doubt
  :fulfilled                  => :good
  :awaiting_mail or :canceled => :quiet
}

pub view Tag(label: Str, tone: Tone) { <span class="tag" data-tone={tone}>{label}</span> }

pub view StateTag(state: State) { <Tag label={state.label} tone={state_tone(state)}/> }
