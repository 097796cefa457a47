// The form that follows up a finding.
import time { Date }
import widgets/toasts
import ../calendar
import ../changes
import ../parts/forms { FormDialog }
import ../parts/stamps { Tag }
import ../report { WordedFinding }
import ../rules/follow_ups { Step, read_amount }
import ../rules/refusal { Refusal }

// The amount has a field of its own, so the one in `step` only stands in for it.
table StepOption | label: Str   | step: Step {
  written_to     | "Written to" | :written_to
  billed         | "Billed"     | :billed(0)
  closed         | "Closed"     | :closed
}

// `worded` is the finding as it was when the form opened, since another tab may change it.
pub view FollowUpForm(worded: WordedFinding, on.close) {
  live options = StepOption.all.filter(it => it.step.suits(worded.finding.subject))
  var selected = @options[0]
  var date: Date? = some(calendar.today)
  var amount = ""
  var note = ""
  var problem: Refusal? = none

  fn save() {
    step: Step = if @selected == :billed {
      :billed(read_amount(@amount) else fail Refusal.bad_amount)
    } else {
      @selected.step
    }

    changes.follow_up([worded.finding], @date else fail Refusal.no_date, step, @note.trim())
    toasts.show("The follow-up is recorded.", kind: :success)
    on.close()
  }

  <FormDialog
    title="Follow up"
    refusal={@problem}
    on.save={save() catch refusal { @problem = refusal }}
    on.close={on.close()}
  >
    <p><Tag mark={worded.mark}/> " " <b>{worded.headline}</b><br/>{worded.detail}</p>
    <div class="pair">
      <label>
        "Step"
        <select value={edit @selected}>
          for each in @options { <option value={each.name}>{each.label}</option> }
        </select>
      </label>
      <label>"Date" <input type="date" value={edit @date}/></label>
    </div>
    if @selected == :billed {
      <label>"Amount, in dollars" <input inputmode="decimal" value={edit @amount}/></label>
    }
    <label>"Note" <textarea value={edit @note}></textarea></label>
  </FormDialog>
}
