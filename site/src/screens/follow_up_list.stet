// The follow-ups of a rental or a mailing, whether or not their findings are still there.
import fields
import icons { Icon }
import locale
import time { Date }
import extra/data_table
import widgets/dialog
import widgets/toasts
import ../books
import ../changes
import ../parts/stamps
import ../rules/follow_ups { Filed, FollowUp }
import ../rules/records { FollowUpId }
import ../wording

data FollowUpRow {
  id: FollowUpId,
  date: Date,
  step: Text,
  finding: Text,
  about: Text,
  has_gone: Bool,
  note: Text,
}

FollowUpRow is fields.Fields

pub view FollowUpList(filed: [Filed]) {
  if not filed.is_empty() {
    <section class="follow-ups">
      <h2>"Follow-ups"</h2>
      <div class="sheet"><FollowUpTable filed={filed}/></div>
    </section>
  }
}

view FollowUpTable(filed: [Filed]) {
  live counting = Set.of(books.docket.flat_map(finding => finding.history.map(it => it.id)))
  live rows = filed
    .sorted_by(it => (it.follow_up.date, it.id))
    .reversed()
    .map(it => row_for(it, has_gone: not @counting.has(it.id)))
  live columns = [
    data_table.column("date", "Date"),
    data_table.column("step", "Step"),
    data_table.column("finding", "Finding", cell_class: "wrap"),
    data_table.column("note", "Note", sortable: false, cell_class: "wrap"),
    data_table.actions_column("Remove"),
  ]
  live table = data_table.table(@rows, row => "{row.id}", @columns)

  <data_table.Table table={@table} label="Follow-ups">
    view cell(row, field) {
      match field {
        "date" => "{locale.date(row.date)}"
        "finding" => <div class="two-lines">
          <span>
            "{row.finding}" if row.has_gone { " (no longer a finding)" }
          </span>
          <small>{row.about}</small>
        </div>
        "actions" => <button
          class="ghost icon"
          aria-label="Remove {row.step}, {locale.date(row.date)}"
          data-tip="Remove"
          on.click={if filed.first_where(it => it.id == row.id) is some(it) { await remove(it) }}
        >
          <Icon name={icons.eraser}/>
        </button>
        else => "{@table.cell_text(row, field)}"
      }
    }
  </data_table.Table>
  if @table.page_count > 1 { <data_table.Footer table={@table}/> }
}

fn row_for(filed: Filed, has_gone: Bool = false) -> FollowUpRow {
  follow_up = filed.follow_up
  FollowUpRow {
    id: filed.id,
    date: follow_up.date,
    step: wording.step(follow_up.step),
    finding: stamps.of_subject(follow_up.subject).label,
    about: about(follow_up),
    has_gone,
    note: follow_up.note,
  }
}

// Describes the finding as it stood.
fn about(follow_up: FollowUp) -> Text {
  what = match follow_up.subject {
    :missing(gap) | :unconfirmed(gap) => "Agreed for {locale.date(gap.agreed)}"
    :other_sender(_, sender) => "“{follow_up.title}” from {sender}"
    else => "“{follow_up.title}”"
  }

  (rental, renter) =
    follow_up.subject.party() else return "{what} · {wording.any_of(follow_up.subject.rentals())}"
  "{what} · {wording.name_and_code(books.register, rental, renter: renter)}"
}

fn remove(filed: Filed) {
  follow_up = filed.follow_up
  if not await dialog.confirm(
    "Remove this follow-up?",
    detail: "{wording.step(follow_up.step)} on {locale.date(follow_up.date)}: {about(follow_up)}.",
    accept: "Remove it",
    is_destructive: true,
  ) {
    return
  }

  changes.remove_follow_up(filed) catch refusal { toasts.show(refusal.message, kind: :error) }
}
