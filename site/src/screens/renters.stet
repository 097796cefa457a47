import fields
import icons { Icon }
import extra/data_table { DataTable }
import ../books
import ../changes
import ../parts/forms { EditButton, Editing, FormDialog }
import ../rules/follow_ups { Filed, Usd, total_billed }
import ../rules/records { Renter, RenterId }
import ../rules/refusal { Refusal }
import ../wording
import ./layout { Layout }

data RenterRow {
  id: RenterId,
  name: Text,
  contact: Text,
  rentals: Int,
  breaches: Int,
  missing: Int,
  billed: Usd,
}

RenterRow is fields.Fields

pub view Renters() at "/renters" in Layout {
  var editing: Editing? = none
  live filed = books.register.filed()
  live rows = List.filled_by(books.register.renters.size, id => row_for(id, @filed))
  live columns = [
    data_table.column("name", "Renter"),
    data_table.column("contact", "Contact"),
    data_table.column("rentals", "Rentals"),
    data_table.column("breaches", "Extra or late"),
    data_table.column("missing", "Never arrived"),
    data_table.column("billed", "Billed"),
    data_table.actions_column("Edit"),
  ]
  live table = data_table.table(@rows, row => "{row.id}", @columns, default_sort: "name")

  <title>"Renters · Decoy Register"</title>
  <header>
    <hgroup><h1>"Renters"</h1><p>"Who rents the lists, and their record."</p></hgroup>
    <button class="primary" on.click={@editing = :new}>
      <Icon name={icons.plus}/>"Add a renter"
    </button>
  </header>
  <div class="sheet">
    <DataTable table={@table} label="Renters" empty="No renters have been added yet.">
      view cell(row, field) {
        match field {
          "actions" => <EditButton name={row.name} on.click={@editing = :existing(row.id)}/>
          "breaches" if row.breaches > 0 => <span class="tag" data-tone="bad">
            "{row.breaches}"
          </span>
          "missing" if row.missing > 0 => <span class="tag" data-tone="warning">
            "{row.missing}"
          </span>
          "billed" => "{wording.money(row.billed)}"
          else => "{@table.cell_text(row, field)}"
        }
      }
    </DataTable>
  </div>
  if @editing is some(open) { <RenterForm id={open.id()} on.close={@editing = none}/> }
}

fn row_for(id: RenterId, filed: [Filed]) -> RenterRow {
  rentals =
    books.register.rental_ids().filter(it => books.register.rentals[it].agreement.renter == id)
  entries = rentals.flat_map(rental => books.review.accounts[rental])
  RenterRow {
    id,
    name: books.register.renters[id].name,
    contact: books.register.renters[id].contact,
    rentals: rentals.size,
    breaches: entries.count(entry => entry.standing.is_breach()),
    missing: entries.count(entry => entry.standing == :missing),
    billed: total_billed(filed.filter(it => it.follow_up.billed_use()?.renter == id)) else 0,
  }
}

pub view RenterForm(id: RenterId?, on.close) {
  var was: Renter? = id.map(saved => books.register.renters[saved])
  var draft = @was else Renter { name: "" }
  var problem: Refusal? = none

  fn save() {
    renter = Renter { name: @draft.name.trim(), contact: @draft.contact.trim() }
    changes.save_renter(renter, id, @was)
    on.close()
  }

  <FormDialog
    title={if id is none { "New renter" } else { "Edit renter" }}
    refusal={@problem}
    on.save={save() catch refusal { @problem = refusal }}
    on.close={on.close()}
  >
    <label>"Name" <input value={edit @draft.name}/></label>
    <label>"Contact, if you have one" <input value={edit @draft.contact}/></label>
  </FormDialog>
}
