// The question that's asked before an amendment changes which rentals explain a mailing.
import locale
import widgets/dialog
import ../books
import ../rules/records { Agreement, RentalId, RenterId }
import ../rules/register { Shift }
import ../rules/tracing { Verdict }
import ../wording

// It's worded once, and doesn't follow other tabs, so that a yes is to just what the person read.
pub type Question { lines: List<Line>, is_asked_again: Bool }

data Line { shift: Shift, before: Text, after: Text }

pub fn Question.new(id: RentalId, agreement: Agreement, is_asked_again: Bool) -> Question {
  renter = books.register.rentals[id].agreement.renter
  lines = books.register.shifts(id, agreement).map(shift => Line {
    shift,
    before: verdict_text(shift.before, id, renter),
    after: verdict_text(shift.after, id, agreement.renter),
  })

  Question { lines: lines.sorted_by(line => line.shift.first_arrival), is_asked_again }
}

// The amendment may change the rental's renter too.
fn verdict_text(verdict: Verdict, amended: RentalId, renter: RenterId) -> Text {
  if verdict is :unexplained { return "Unexplained" }
  names = verdict.candidates().map(id => {
    wording.name_and_code(books.register, id, renter: if id == amended { renter } else { none })
  })

  locale.list(names, list_type: :disjunction)
}

pub view AmendmentQuestion(question: Question, on.agree: List<Shift>, on.close) {
  title = "Change the verdict on {question.lines.size.with_noun("mailing", "mailings")}?"

  <dialog.AlertDialog class="confirm" aria-label={title} on.close={on.close()}>
    <h2>{title}</h2>
    <p>"A rental only explains mail that went out on or after its handover."</p>
    if question.is_asked_again {
      <p class="alert warning" role="alert">
        "Another tab has changed what this would do, so it wasn't saved. Look again."
      </p>
    }
    <ul class="shifts">
      for line in question.lines key line.shift.mailing {
        <li>
          <div class="two-lines">
            <b>{line.shift.title}</b>
            <small>
              "From {line.shift.sender}, first arrived {locale.date(line.shift.first_arrival)}"
            </small>
          </div>
          <dl>
            <dt>"Now"</dt><dd>{line.before}</dd>
            <dt>"Afterwards"</dt><dd>{line.after}</dd>
          </dl>
        </li>
      }
    </ul>
    <div class="confirm-buttons">
      <button autofocus on.click={on.close()}>"Go back"</button>
      <button class="primary" on.click={on.agree(question.lines.map(line => line.shift))}>
        "Amend it anyway"
      </button>
    </div>
  </dialog.AlertDialog>
}
