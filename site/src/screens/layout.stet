// The frame around every screen.
import icons { Icon }
import router
import widgets/dialog
import widgets/toasts
import widgets/tooltips
import ./backup { ReplaceDialog, StorageNotice }

pub view Layout(children: view()) {
  <div class="shell side">
    <header>
      <a class="brand" href="/"><Icon name={icons.mail_search}/>"Decoy Register"</a>
      <nav aria-label="Sections">
        <a href="/" aria-current={current("")}><Icon name={icons.stamp}/>"Findings"</a>
        <a href="/mail" aria-current={current("mail") else current("log")}>
          <Icon name={icons.mails}/>"Mail"
        </a>
        <a href="/rentals" aria-current={current("rentals")}>
          <Icon name={icons.handshake}/>"Rentals"
        </a>
        <a href="/lists" aria-current={current("lists")}><Icon name={icons.scroll_text}/>"Lists"</a>
        <a href="/renters" aria-current={current("renters")}><Icon name={icons.users}/>"Renters"</a>
        <a href="/mailboxes" aria-current={current("mailboxes")}>
          <Icon name={icons.mailbox}/>"Mailboxes"
        </a>
      </nav>
      <div class="row">
        <a class="button ghost" href="/backup"><Icon name={icons.archive}/>"Backup"</a>
      </div>
    </header>
    <main class="flow">
      <StorageNotice/>
      children()
    </main>
  </div>
  <ReplaceDialog/>
  <dialog.ConfirmDialog/>
  <tooltips.Tooltips/>
  <toasts.ToastList/>
}

fn current(section: Str) -> Literal? {
  if (router.segments().first() else "") == section { "page" } else { none }
}

pub view NotFound(what: Str) {
  <title>"Not found · Decoy Register"</title>
  <div class="empty">
    <h1>"There's no such {what}"</h1>
    <a class="button" href="/">"Go to the findings"</a>
  </div>
}
