// One mailing: its verdict, the evidence for that, and its pieces.
import icons { Icon }
import ../books
import ../parts/envelope { Envelope }
import ../parts/evidence_grid { EvidenceGrid }
import ../parts/verdict { VerdictSheet }
import ../rules/review { Case }
import ./corrections { CorrectMenu, PieceButtons }
import ./follow_up_list { FollowUpList }
import ./layout { Layout, NotFound }

pub view MailingScreen(id: Int) at "/mail/{id}" in Layout {
  live found = books.review.case(id)

  if @found is some(case) {
    <CaseFile key={case.id} case={case}/>
  } else {
    <NotFound what="mailing"/>
  }

  // These outlast the mailing.
  <FollowUpList filed={books.register.filed().filter(it => it.follow_up.subject.mailing() == id)}/>
}

view CaseFile(case: Case) {
  mailing = case.mailing
  list = books.register.lists[books.register.list_id_of(mailing)]

  <title>"{mailing.title} · Decoy Register"</title>
  <header>
    <hgroup><h1>{mailing.title}</h1><p>"From {mailing.sender} to {list.name}"</p></hgroup>
    <div class="row">
      <CorrectMenu case={case}/>
      <a class="button primary" href="/log?like={case.id}">
        <Icon name={icons.mail_plus}/>"Log another piece"
      </a>
    </div>
  </header>
  <VerdictSheet case={case}/>
  <section>
    <hgroup>
      <h2>"The evidence"</h2>
      <p>"These are all the rentals whose copy of the list has a decoy that was mailed."</p>
    </hgroup>
    <div class="sheet"><EvidenceGrid case={case}/></div>
  </section>
  <section>
    <h2>{mailing.pieces.size.with_noun("piece", "pieces")}</h2>
    <ul class="cards">
      for position, piece in mailing.pieces key position {
        <li class="piece">
          <Envelope
            sender={mailing.sender}
            decoy={piece.decoy}
            arrived={piece.arrived}
            postmark={piece.postmark}
          />
          <PieceButtons case={case} piece={piece}/>
        </li>
      }
    </ul>
  </section>
}
