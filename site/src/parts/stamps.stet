// The marks that say how a mailing or a rental stands. Each has a word as well as a color.
import ../rules/audit { Standing }
import ../rules/review { Case, Review }
import ../rules/state { State }
import ../rules/subject { Subject }

pub type Tone = good | bad | warning | doubt | quiet

table state_tone(state: State) -> Tone {
  :in_breach                  => :bad
  :missing_mail               => :warning
  :unconfirmed                => :doubt
  :fulfilled                  => :good
  :awaiting_mail or :canceled => :quiet
}

table standing_tone(standing: Standing) -> Tone {
  :allowed                           => :good
  :late or :extra or :late_and_extra => :bad
  :missing                           => :warning
  :unconfirmed                       => :doubt
  :awaited                           => :quiet
}

pub data Mark { label: Text, tone: Tone }

pub const archived = Mark { label: "Archived", tone: :quiet }

pub fn of_state(state: State) -> Mark { Mark { label: state.label, tone: state_tone(state) } }

pub fn of_standing(standing: Standing) -> Mark {
  Mark { label: standing.label, tone: standing_tone(standing) }
}

pub fn of_case(review: Review, case: Case) -> Mark {
  if review.entry_of(case) is some(entry) { return of_standing(entry.standing) }
  of_subject(:untraced(case.id, case.verdict.candidates()))
}

pub fn of_subject(subject: Subject) -> Mark {
  match subject {
    :late(_) => of_standing(:late)
    :extra(_) => of_standing(:extra)
    :late_and_extra(_) => of_standing(:late_and_extra)
    :missing(_) => of_standing(:missing)
    :unconfirmed(_) => of_standing(:unconfirmed)
    :other_sender(_, _) => Mark { label: "Other sender", tone: :doubt }
    :untraced(_, []) => Mark { label: "Unexplained", tone: :doubt }
    :untraced(_, _) => Mark { label: "Undecided", tone: :doubt }
    :bill(_, _) => Mark { label: "Check the bill", tone: :doubt }
  }
}

pub view Tag(mark: Mark) {
  <span class="tag" data-tone={mark.tone}>{mark.label}</span>
}

pub view Stamp(mark: Mark) {
  <span class="stamp" data-tone={mark.tone}>{mark.label}</span>
}
