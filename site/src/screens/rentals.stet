import fields
import icons { Icon }
import locale
import time { Date }
import extra/data_table { DataTable }
import ../books
import ../parts/stamps { Tag }
import ../rules/records { RentalId }
import ../rules/review { use_count }
import ../rules/state { state_of }
import ../wording
import ./layout { Layout }
import ./rental_form { RentalForm }

data RentalRow {
  id: RentalId,
  code: Text,
  renter: Text,
  list: Text,
  starts: Date,
  ends: Date,
  used: Int,
  agreed: Int,
  state: Text,
  is_archived: Bool,
}

RentalRow is fields.Fields

pub view Rentals() at "/rentals" in Layout {
  var is_adding = false
  var shows_archived = false
  live has_archived = books.register.rentals.any(rental => rental.is_archived)
  live ids = if @shows_archived {
    books.register.rental_ids()
  } else {
    books.register.current_ids()
  }

  live rows = @ids.map(id => row_for(id))
  live columns = [
    data_table.column("renter", "Renter", filter: true, also_shows: ["code"]),
    data_table.column("list", "List", filter: true),
    data_table.column("starts", "Handed over"),
    data_table.column("ends", "Ends"),
    data_table.column("used", "Used"),
    data_table.column("state", "State", filter: true),
  ]
  live table = data_table.table(@rows, row => row.code, @columns, default_sort: "-starts")

  // Another tab can take the switch away, and it starts off when it next appears.
  task turn_off_a_switch_that_has_gone {
    run while not @has_archived

    @shows_archived = false
  }

  <title>"Rentals · Decoy Register"</title>
  <header>
    <hgroup>
      <h1>"Rentals"</h1><p>"Each has three decoys, in a combination that no other has."</p>
    </hgroup>
    <button class="primary" on.click={@is_adding = true}>
      <Icon name={icons.plus}/>"Record a rental"
    </button>
  </header>
  <div class="sheet">
    <DataTable
      table={@table}
      label="Rentals"
      empty={
        if @has_archived {
          "Every rental is archived."
        } else {
          "No rentals have been recorded yet."
        }
      }
    >
      view filters() {
        if @has_archived {
          <label>
            <input type="checkbox" role="switch" checked={edit @shows_archived}/>"Show archived"
          </label>
        }
      }
      view cell(row, field) {
        match field {
          "renter" => <span>
            <a class="row-link" href={wording.rental_address(row.id)}>{row.renter}</a> " "
            <span class="code">{row.code}</span>
            if row.is_archived { " " <Tag mark={stamps.archived}/> }
          </span>
          "starts" => "{locale.date(row.starts)}"
          "ends" => "{locale.date(row.ends)}"
          "used" => <span class="used">"{row.used} of {row.agreed}"</span>
          "state" => <Tag mark={stamps.of_state(state_of(books.review.accounts[row.id]))}/>
          else => "{@table.cell_text(row, field)}"
        }
      }
    </DataTable>
  </div>
  if @is_adding { <RentalForm id={none} on.close={@is_adding = false}/> }
}

fn row_for(id: RentalId) -> RentalRow {
  agreement = books.register.rentals[id].agreement
  RentalRow {
    id,
    code: wording.rental_code(id),
    renter: wording.renter_name(id),
    list: wording.list_name(id),
    starts: agreement.starts,
    ends: agreement.ends,
    used: use_count(books.review.accounts[id]),
    agreed: agreement.mail_dates.size,
    state: state_of(books.review.accounts[id]).label,
    is_archived: books.register.rentals[id].is_archived,
  }
}
