import fields
import icons { Icon }
import locale
import time { Date }
import extra/data_table { DataTable }
import ../books
import ../parts/stamps { Tag, Tone, Mark }
import ../rules/records { MailingId }
import ../rules/review { Case }
import ../wording
import ./layout { Layout }

data MailRow {
  id: MailingId,
  title: Text,
  sender: Text,
  list: Text,
  arrived: Date,
  pieces: Int,
  source: Text,
  verdict: Text,
  tone: Tone,
}

MailRow is fields.Fields

pub view Mail() at "/mail" in Layout {
  live rows = books.review.cases.map(case => row_for(case))
  live columns = [
    data_table.column("title", "Mailing", cell_class: "wrap", also_shows: ["sender"]),
    data_table.column("list", "List", filter: true, cell_class: "wrap"),
    data_table.column("arrived", "First arrived"),
    data_table.column("pieces", "Pieces"),
    data_table.column("source", "Came from", cell_class: "wrap"),
    data_table.column("verdict", "Verdict", filter: true),
  ]
  live table = data_table.table(@rows, row => "{row.id}", @columns, default_sort: "-arrived")

  <title>"Mail · Decoy Register"</title>
  <header>
    <hgroup>
      <h1>"Mail"</h1>
      <p>"What has come for the decoys. The pieces of one mailing count as one use."</p>
    </hgroup>
    <a class="button primary" href="/log"><Icon name={icons.mail_plus}/>"Log a piece"</a>
  </header>
  <div class="sheet">
    <DataTable table={@table} label="Mailings" empty="No mail has been logged yet.">
      view cell(row, field) {
        match field {
          "title" => <div class="two-lines">
            <a class="row-link" href={wording.mailing_address(row.id)}>{row.title}</a>
            <small>{row.sender}</small>
          </div>
          "arrived" => "{locale.date(row.arrived)}"
          "verdict" => <Tag mark={Mark { label: row.verdict, tone: row.tone }}/>
          else => "{@table.cell_text(row, field)}"
        }
      }
    </DataTable>
  </div>
}

fn row_for(case: Case) -> MailRow {
  mark = stamps.of_case(books.review, case)
  MailRow {
    id: case.id,
    title: case.mailing.title,
    sender: case.mailing.sender,
    list: books.register.lists[books.register.list_id_of(case.mailing)].name,
    arrived: case.mailing.first_arrival(),
    pieces: case.mailing.pieces.size,
    source: wording.source(case.verdict),
    verdict: mark.label,
    tone: mark.tone,
  }
}
