// What the screens show: the register, and what follows from it as of today.
import ./calendar
import ./rules/docket { docket_of }
import ./rules/review { review_register }
import ./saving

pub live register = saving.current.register
pub live review = review_register(@register, calendar.today)
pub live docket = docket_of(@register, @review)
