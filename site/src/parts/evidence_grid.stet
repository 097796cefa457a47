// A grid of rentals against decoys, which shows why each rental is kept or ruled out.
import icons { Icon }
import extra/data_table
import ../books
import ../rules/evidence { Fit, Suspect }
import ../rules/records { DecoyId, Mailing }
import ../rules/review { Case }
import ../wording
import ./stamps { Mark, Tag }

pub view EvidenceGrid(case: Case) {
  live suspects = evidence.suspects(books.register.rentals, case.mailing)
  live decoys = evidence.decoys_in_question(books.register.rentals, case.mailing, case.verdict)
  live columns = [data_table.column("name", "Rental", has_data: false)]
    + @decoys.map(id => data_table.column("{id}", books.register.decoys[id].name, has_data: false))
    + [data_table.column("fit", "Could it be?", sortable: false)]

  // A decoy can be in any number of archived copies, and the one page has to hold them all.
  live query = data_table.Query { page_size: max(1, @suspects.size) }
  live table = data_table.table(@suspects, suspect => "{suspect.rental}", @columns, query: @query)

  <data_table.Table
    table={@table}
    label="Evidence"
    class="evidence"
    empty="No rental has these decoys."
  >
    view cell(suspect, field) {
      if field.to_int() is some(number) and DecoyId.of(number) is some(decoy) {
        <Holding
          has={books.register.rentals[suspect.rental].decoys.has(decoy)}
          was_reached={case.mailing.reached(decoy)}
        />
      } else if field == "fit" {
        <Tag mark={mark_for(suspect.fit)}/>
      } else {
        <a href={wording.rental_address(suspect.rental)}>
          {wording.name_and_code(books.register, suspect.rental)}
        </a>
      }
    }
  </data_table.Table>
}

table mark_for(fit: Fit) -> Mark {
  :explains      => Mark { label: "Yes", tone: :doubt }
  :lacks_a_decoy => Mark { label: "No, lacks a decoy", tone: :quiet }
  :started_later => Mark { label: "No, got the list later", tone: :quiet }
}

view Holding(has: Bool, was_reached: Bool) {
  match (has, was_reached) {
    (true, true) => <span class="holding reached"><Icon name={icons.mail_check}/>"Mailed"</span>
    (true, false) => <span class="holding"><Icon name={icons.circle_dashed}/>"Nothing yet"</span>
    (false, true) => <span class="holding lacks"><Icon name={icons.x}/>"Not in copy"</span>
    (false, false) => <span class="muted">"–"</span>
  }
}
