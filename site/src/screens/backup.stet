// Where the register is kept, and the ways to copy it or replace it.
import browser
import icons { Icon }
import router
import uploads
import widgets/dialog
import widgets/toasts
import ../books
import ../calendar
import ../rules/register { Register }
import ../saving { Saved }
import ../wording
import ./layout { Layout }

data Replacement { saved: Saved, question: Text, is_backup: Bool }

// A register that will replace this one, if the person agrees.
var replacement: Replacement? = none

pub view Backup() at "/backup" in Layout {
  <title>"Backup · Decoy Register"</title>
  <header>
    <hgroup>
      <h1>"Backup"</h1>
      <p>
        "The register is kept in this browser, and nowhere else. It has {contents(books.register)}."
      </p>
    </hgroup>
  </header>
  <div class="cards">
    <div class="sheet stack">
      <h2>"Keep a copy"</h2>
      <p>"The file has every decoy's name, so keep it away from renters."</p>
      <div>
        <button class="primary" on.click={download_backup()}>
          <Icon name={icons.download}/>"Download a backup"
        </button>
      </div>
    </div>
    <div class="sheet stack">
      <h2>"Restore"</h2>
      <p>"A backup takes the place of all that's here, once it has been checked."</p>
      <div>
        <uploads.FileButton
          accept=".json"
          multiple={false}
          on.files={for file in value { restore(file) }}
        >
          <Icon name={icons.upload}/>"Choose a backup"
        </uploads.FileButton>
      </div>
    </div>
    <div class="sheet stack">
      <h2>"Start over"</h2>
      <p>"Erase all that's here, and begin with nothing or with the sample."</p>
      <div class="row">
        <button on.click={start_empty()}>"Start empty"</button>
        <button on.click={ask_to_replace(saving.first_visit(), "Load the sample?")}>
          "Load the sample"
        </button>
      </div>
    </div>
  </div>
}

// This is at the top of every screen, whenever what's shown isn't the person's own saved register.
pub view StorageNotice() {
  if saving.has_failed {
    <div class="notice" data-tone="bad" role="alert">
      <span>
        if saving.is_out_of_step {
          "This tab is out of step with another, and needs reloading. That will lose its unsaved changes, so download a backup first."
        } else {
          "This browser couldn't save the last change. Download a backup before you close the page."
        }
      </span>
      <button class="small" on.click={download_backup()}>"Download it now"</button>
    </div>
  } else if saving.is_unreadable {
    <div class="notice" data-tone="bad" role="alert">
      <span>
        "The saved register is damaged, so this is the sample. Keep a copy of it, and then restore a backup."
      </span>
      <button
        class="small"
        on.click={Files.download(File([saving.unreadable_text()], "damaged-register.json"))}
      >
        "Download the damaged register"
      </button>
    </div>
  } else if saving.current.is_sample {
    <div class="notice" data-tone="quiet">
      <span>
        "This is a sample. Each rented copy of a list hides three invented names, and their mail shows who used it."
      </span>
      <button class="small" on.click={start_empty()}>"Start your own register"</button>
    </div>
  }
}

fn contents(register: Register) -> Text {
  "{register.rentals.size.with_noun("rental", "rentals")} and {register.mailings.size.with_noun("mailing", "mailings")}"
}

// One with a flaw is still downloaded, since it may be the only copy and can be mended by hand.
fn download_backup() {
  text = saving.backup()
  Files.download(File([text], "decoy-register-{calendar.today}.json"))
  _ = saving.read_backup(text) catch flaw {
    toasts.show("{flaw.reason}, so it can't be restored until that's put right.", kind: :error)
  }
}

action restore(file: File) {
  skip if running

  text = await Files.read_text(file) else ""
  saved = saving.read_backup(text) catch flaw {
    return toasts.show("{flaw.reason}, so nothing was changed.", kind: :error)
  }

  ask_to_replace(saved, "Restore {contents(saved.register)}?", is_backup: true)
}

fn start_empty() {
  ask_to_replace(Saved { register: Register() }, "Start an empty register?")
}

fn ask_to_replace(saved: Saved, question: Str, is_backup: Bool = false) {
  saving.catch_up()
  @replacement = Replacement { saved, question, is_backup }
}

// `dialog.confirm` withdraws a question that follows the choice of a file, so this asks in its
// place.
pub view ReplaceDialog() {
  Replacement { saved, question, is_backup } = @replacement else return
  erased = saving.last_saved()

  <dialog.AlertDialog class="confirm" aria-label={question} on.close={@replacement = none}>
    <h2>{question}</h2>
    <p>"This erases everything that's here now, including {contents(erased.register)}."</p>
    if is_backup {
      <LackingRentals erased={erased} backup={saved.register}/>
    }
    <div class="confirm-buttons">
      <button autofocus on.click={@replacement = none}>"Cancel"</button>
      <button
        class="danger"
        on.click={
          saving.replace_all(saved)
          @replacement = none
          router.push("/")
        }
      >
        "Erase and go on"
      </button>
    </div>
  </dialog.AlertDialog>
}

view LackingRentals(erased: Saved, backup: Register) {
  live lacking = erased.rentals_lacking_from(backup)

  if not @lacking.is_empty() {
    <p class="alert warning">
      "The backup lacks these rentals, so their mail may be put down to someone else:"
    </p>
    <ul class="lacking">
      for id in @lacking {
        <li>{wording.name_and_code(erased.register, id)}</li>
      }
    </ul>
  }
}
