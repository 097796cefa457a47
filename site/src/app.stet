// A mail house's register of rented lists and the decoys that are planted in them.
//
// rules/ has the rules and their claims. Screens read books.stet and change it through
// changes.stet, and saving.stet keeps it in the browser. Each screen that's imported here has an
// address, and parts/ has the views that screens share.
import calls { CallError }
import ./screens/backup
import ./screens/findings
import ./screens/layout { Layout, NotFound }
import ./screens/lists
import ./screens/log
import ./screens/mail
import ./screens/mailboxes
import ./screens/mailing
import ./screens/rental
import ./screens/rentals
import ./screens/renters

view Lost(_: CallError) at else in Layout { <NotFound what="page"/> }
