// Says where a mailing came from and whether it was allowed.
import locale
import ../books
import ../rules/records { RentalId }
import ../rules/register { Register }
import ../rules/review { Case }
import ../wording
import ./stamps { Stamp }

pub view VerdictSheet(case: Case) {
  mark = stamps.of_case(books.review, case)

  <div class="sheet verdict" data-tone={mark.tone}>
    <div class="stack">
      match case.verdict {
        :traced(rental) => <Traced case={case} rental={rental}/>
        :ambiguous(candidates) => <Candidates case={case} candidates={candidates}/>
        :unexplained => {
          <h2>"No recorded rental explains it"</h2>
          <p>
            "No one copy of the list had all of these decoys when it was mailed. Copies may have been pooled or leaked, or a piece may be logged with the wrong name, date or mailing."
          </p>
        }
      }
    </div>
    <Stamp mark={mark}/>
  </div>
}

view Traced(case: Case, rental: RentalId) {
  <h2>
    "Traced to "
    <a href={wording.rental_address(rental)}>{wording.name_and_code(books.register, rental)}</a>
  </h2>
  if books.review.entry_of(case) is some(entry) {
    <p>"No other recorded rental explains it. {wording.explain(rental, entry)}"</p>
  }
  if not books.register.is_in_renters_name(case.mailing, rental) {
    <p class="alert warning">
      "The sender is “{case.mailing.sender}”, which isn't the renter's name. Check whether the list was passed on."
    </p>
  }
}

view Candidates(case: Case, candidates: [RentalId]) {
  <h2>"{candidates.size} rentals could explain it"</h2>
  <p>"Nobody is named, and it isn't counted as anyone's use. One more piece could settle it:"</p>
  <ul class="candidates">
    for rental in candidates {
      others =
        books.register.rentals[rental].decoys.filter(decoy => not case.mailing.reached(decoy))
      names =
        locale.list(others.map(decoy => books.register.decoys[decoy].name), list_type: :disjunction)
      <li>
        <a href={wording.rental_address(rental)}>{wording.name_and_code(books.register, rental)}</a>
        ", if it also comes for {names}"
      </li>
    }
  </ul>
}
