// What the first screen shows until there's a rental: the steps that lead to one.
import icons { Icon }
import ../books
import ./lists { ListForm }
import ./mailboxes { MailboxForm }
import ./rental_form { RentalForm }
import ./renters { RenterForm }

table SetupStep | button: Str       | hint: Str {
  mailbox       | "Add a mailbox"   | "An address where staff collect the decoys' mail. Three or more is best."
  list          | "Add a list"      | "A mailing list that you rent out for its owner."
  renter        | "Add a renter"    | "A business that pays to mail it."
  rental        | "Record a rental" | "The page invents three decoys for you to plant in the renter's copy."
}

fn SetupStep.count(self) -> Size {
  match self {
    :mailbox => books.register.mailboxes.size
    :list => books.register.lists.size
    :renter => books.register.renters.size
    :rental => books.register.rentals.size
  }
}

pub view Welcome() {
  var open: SetupStep? = none
  live next = SetupStep.all.first_where(step => step.count() == 0)

  <header>
    <hgroup>
      <h1>"Set up your register"</h1>
      <p>"After these four steps, log whatever comes for a decoy, and the page traces it."</p>
    </hgroup>
  </header>
  <ol class="steps">
    for step in SetupStep.all {
      <li class="sheet" data-tone={if step.count() > 0 { "good" } else { "quiet" }}>
        <span class="number">
          if step.count() > 0 { <Icon name={icons.check}/> } else { "{Int(step) + 1}" }
        </span>
        <p>
          {step.hint} if step.count() > 0 { " " <b>"You have {step.count()}."</b> }
        </p>
        <button
          class.primary={@next == step}
          disabled={step == :rental and @next != step}
          on.click={@open = step}
        >
          {step.button}
        </button>
      </li>
    }
  </ol>
  match @open {
    some(:mailbox) => <MailboxForm id={none} on.close={@open = none}/>
    some(:list) => <ListForm id={none} on.close={@open = none}/>
    some(:renter) => <RenterForm id={none} on.close={@open = none}/>
    some(:rental) => <RentalForm id={none} on.close={@open = none}/>
    none => {}
  }
}
