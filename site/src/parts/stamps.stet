// The marks that say how a mailing or a rental stands. Each has a word as well as a color.
import ../rules/audit { Standing }
import ../rules/review { Case, Review }
import ../rules/state { State }

pub type Tone = good | bad | warning | doubt | quiet

table state_tone(state: State) -> Tone {
  :in_breach                  => :bad
  :missing_mail               => :warning
  :unconfirmed                => :doubt
  :fulfilled                  => :good
  :awaiting_mail or :canceled => :quiet
}

table standing_tone(standing: Standing) -> Tone {
  :allowed                           => :good
  :late or :extra or :late_and_extra => :bad
  :missing                           => :warning
  :unconfirmed                       => :doubt
  :awaited                           => :quiet
}

pub data Mark { label: Text, tone: Tone }

pub fn of_state(state: State) -> Mark { Mark { label: state.label, tone: state_tone(state) } }

pub fn of_standing(standing: Standing) -> Mark {
  Mark { label: standing.label, tone: standing_tone(standing) }
}

pub fn of_case(review: Review, case: Case) -> Mark {
  if review.entry_of(case) is some(entry) { return of_standing(entry.standing) }
  Mark {
    label: if case.verdict is :unexplained { "Unexplained" } else { "Undecided" },
    tone: :doubt,
  }
}

pub view Tag(mark: Mark) {
  <span class="tag" data-tone={mark.tone}>{mark.label}</span>
}

pub view Stamp(mark: Mark) {
  <span class="stamp" data-tone={mark.tone}>{mark.label}</span>
}
