// Draws rentals against the calendar: a bar for the term, and a mark for each entry of the account.
import icons { Icon }
import locale
import ../books
import ../calendar
import ../rules/audit { Entry, Standing }
import ../rules/records { RentalId }
import ../rules/span { Span }
import ../wording
import ./stamps

pub view Timeline(rentals: [RentalId], shown: Span) {
  <div class="timeline">
    <div class="axis" aria-hidden="true">
      for tick in shown.ticks() key tick {
        <span style.left="{shown.percent(tick)}%">
          {locale.date(tick, :short_month)}
          <small>"{tick.year}"</small>
        </span>
      }
    </div>
    for id in rentals { <Lane id={id} shown={shown}/> }
  </div>
  <ul class="legend" aria-label="Key">
    for (standing, label) in key_to_marks key label {
      <li>
        <span
          class="mark"
          class.solid={standing.is_use}
          data-tone={stamps.of_standing(standing).tone}
        >
          <Sign standing={standing}/>
        </span>
        {label}
      </li>
    }
    <li><span class="today-sample"></span>"Today"</li>
  </ul>
}

const key_to_marks: List<(Standing, Text)> = [
  (:allowed, "Allowed"),
  (:extra, "Extra"),
  (:late, "Late"),
  (:missing, "Never arrived"),
  (:unconfirmed, "Unconfirmed"),
  (:awaited, "Awaited"),
]

view Lane(id: RentalId, shown: Span) {
  agreement = books.register.rentals[id].agreement
  (from, to) = (shown.percent(agreement.starts), shown.percent(agreement.ends))

  <div class="lane">
    <div class="two-lines">
      <a href={wording.rental_address(id)}>{wording.renter_name(id)}</a>
      <small>"{wording.rental_code(id)} · {wording.list_name(id)}"</small>
    </div>
    <div class="track">
      for tick in shown.ticks() key tick {
        <i class="rule" style.left="{shown.percent(tick)}%"></i>
      }
      if agreement.ends >= shown.first {
        <i class="term" style.left="{from}%" style.width="{to - from}%"></i>
      }
      if shown.has(calendar.today) {
        <i class="today" style.left="{shown.percent(calendar.today)}%"></i>
      }
      for position, entry in books.review.accounts[id] if shown.has(entry.date()) key position {
        <Pin id={id} entry={entry} at={shown.percent(entry.date())}/>
      }
    </div>
  </div>
}

view Pin(id: RentalId, entry: Entry, at: F64) {
  label = "{entry.standing.label}, {locale.date(entry.date())}"

  <a
    class="mark"
    href={wording.entry_address(id, entry)}
    aria-label={label}
    data-tip={label}
    data-tone={stamps.of_standing(entry.standing).tone}
    class.solid={entry.standing.is_use}
    style.left="{at}%"
  >
    <Sign standing={entry.standing}/>
  </a>
}

view Sign(standing: Standing) {
  match standing {
    :allowed => <Icon name={icons.check}/>
    :extra | :late_and_extra => <Icon name={icons.plus}/>
    :late => <Icon name={icons.clock}/>
    :missing => <Icon name={icons.x}/>
    :unconfirmed => <b aria-hidden="true">"?"</b>
    :awaited => <Icon name={icons.ellipsis}/>
  }
}
