// The form that records a rental, or amends one.
import icons { Icon }
import locale
import router
import time { Date }
import widgets/toasts
import ../books
import ../calendar
import ../changes
import ../parts/forms { FormDialog }
import ../rules/choices { Chosen, Terms }
import ../rules/records { Rental, RentalId }
import ../rules/refusal { Refusal }
import ../rules/register { Shift }
import ../wording
import ./amendment { AmendmentQuestion, Question }

const usual_term_days = 90

data MailDate { key row: Int, date: Date? }

pub view RentalForm(id: RentalId?, on.close) {
  var was: Rental? = id.map(saved => books.register.rentals[saved])
  var list: Chosen? = none
  var renter: Chosen? = id.map(saved => Chosen {
    id: books.register.rentals[saved].agreement.renter,
    name: wording.renter_name(saved),
  })

  var starts: Date? = some(@was?.agreement.starts else calendar.today)
  var ends: Date? = if @was?.agreement is some(agreement) {
    agreement.ends
  } else {
    calendar.today.plus_days(usual_term_days)
  }

  var mail_dates = first_rows(@was)
  var problem: Refusal? = none
  var question: Question? = none

  fn save(agreed: [Shift]) {
    (@problem, @question) = (none, none)
    if id is some(saved) {
      terms = terms_from(@renter, @starts, @ends, @mail_dates)
      changes.amend(saved, terms, @was, agreed) catch :not_agreed {
        @question = Question(saved, terms.agreement(), is_asked_again: not agreed.is_empty())
        return
      }
    } else {
      chosen = @list else fail Refusal.no_parties
      added = changes.add_rental(chosen, terms_from(@renter, @starts, @ends, @mail_dates))
      toasts.show("{wording.rental_code(added)} has its decoys.", kind: :success)
      router.push(wording.rental_address(added))
    }

    on.close()
  }

  <FormDialog
    title={if id is none { "New rental" } else { "Amend the rental" }}
    accept={if id is none { "Plant the decoys" } else { "Save" }}
    refusal={@problem}
    on.save={save([]) catch refusal { @problem = refusal }}
    on.close={on.close()}
  >
    <div class="pair">
      if id is some(saved) {
        <label>"List" <select disabled><option>{wording.list_name(saved)}</option></select></label>
      } else {
        <NameSelect
          label="List"
          names={books.register.lists.map(it => it.name)}
          chosen={edit @list}
        />
      }
      <NameSelect
        label="Renter"
        names={books.register.renters.map(it => it.name)}
        chosen={edit @renter}
      />
      <label>"Handed over on" <input type="date" value={edit @starts}/></label>
      <label>"Last day to mail" <input type="date" value={edit @ends}/></label>
    </div>
    <MailDates rows={edit @mail_dates} can_be_empty={id is not none}/>
    if id is none {
      <small class="muted">
        "A rental stays in the register for good, since its copy of the list may turn up at any time."
      </small>
    }
  </FormDialog>
  if @question is some(asked) {
    // Each list gets a dialog of its own, so a press that was meant for the last can't agree to it.
    <AmendmentQuestion
      key={asked}
      question={asked}
      on.agree={save(value) catch refusal { @problem = refusal }}
      on.close={@question = none}
    />
  }
}

view NameSelect(label: Str, names: [Text], edit chosen: Chosen?) {
  live order = locale.ranks(names)

  // Another tab can replace the register with one that has other records.
  task drop_a_choice_that_has_gone {
    run while @chosen is some(it) and not it.is_still_in(names)

    @chosen = none
  }

  <label>
    {label}
    <select
      value={@chosen?.id}
      on.change={@chosen = value.map(id => Chosen { id, name: names[id] })}
    >
      <option value="">
        if names.is_empty() { "None added yet" } else { "Choose…" }
      </option>
      for id in List.filled_by(names.size, id => id).sorted_by(id => @order[id]) {
        <option value="{id}">{names[id]}</option>
      }
    </select>
  </label>
}

view MailDates(edit rows: List<MailDate>, can_be_empty: Bool) {
  <fieldset tabindex="-1">
    <legend>"Agreed mailings: {@rows.size.with_noun("use", "uses")}"</legend>
    for position, each in @rows {
      <div class="row">
        <input type="date" aria-label="Mail date {position + 1}" value={edit @rows[position].date}/>
        <button
          type="button"
          class="ghost icon"
          aria-label="Remove mail date {position + 1}"
          disabled={@rows.size == 1 and not can_be_empty}
          on.click={@rows.retain(other => other.row != each.row)}
        >
          <Icon name={icons.x}/>
        </button>
      </div>
    }
    if @rows.is_empty() {
      <small class="muted">
        "With no mailings the rental is canceled, and any use of it is extra."
      </small>
    }
    <div>
      <button
        type="button"
        class="small"
        on.click={@rows.push(MailDate { row: (@rows.last()?.row else 0) + 1, date: none })}
      >
        <Icon name={icons.plus}/>"Add a mailing"
      </button>
    </div>
  </fieldset>
}

fn first_rows(rental: Rental?) -> List<MailDate> {
  dates = rental?.agreement.mail_dates else return [MailDate { row: 0, date: none }]
  List.filled_by(dates.size, row => MailDate { row, date: dates[row] })
}

fn terms_from(renter: Chosen?, starts: Date?, ends: Date?, rows: [MailDate]) -> Terms {
  Terms {
    renter: renter else fail Refusal.no_parties,
    starts: starts else fail Refusal.no_term,
    ends: ends else fail Refusal.no_term,
    mail_dates: rows.map(row => row.date else fail Refusal.no_mail_date).sorted(),
  }
}
