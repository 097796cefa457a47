import test_tabs { BrowserTab, css, open_tab }
import ../rules/helpers { agreement, piece }
import ../rules/registers { follow_up, log, log_pair, rented, three_rentals, usual_start }
import ./fixture { counts, draft, give, log_piece, open_with, switch_to }

with test_tabs

test "a rental lists its decoys, and who else has each" {
  tab = open_with(three_rentals(), "/rentals")
  tab.click("Bolt")
  expect tab.texts(css(".terms dd")) == ["Dec 1, 2026", "Apr 30, 2027", "0 of 2"]
  expect tab.texts(css("address b")) == ["Adele Abernack", "Quentin Valdane", "Gilda Larkspur"]
  expect tab.texts(css("address b + span")) == ["1 Elm St", "4 Elm St", "5 Elm St"]
  expect tab.texts(css(".labels small")) == ["Also in R-001", "Also in R-003", "Only in this copy"]
  expect tab.texts(css(".account .two-lines")) == [
    "No decoy arrived for the mailing agreed for Jan 10, 2027.",
    "The mailing agreed for Apr 1, 2027 isn't overdue yet.",
  ]
}

test "the account and the timeline have each use on its day" {
  var register = three_rentals()
  log(edit register, "Acme", "Catalog", piece(2, "2026-10-29"))
  log(edit register, "Acme", "Postcard", piece(2, "2026-12-10"))
  log(edit register, "Acme", "Letter", piece(2, "2027-02-18"))
  tab = open_with(register, "/rentals/1")
  expect tab.texts(css(".terms dd"))[2] == "3 of 1" and tab.texts(css(".stamp")) == ["In breach"]
  expect tab.texts(css(".account a")) == ["Catalog", "Postcard", "Letter"]
  expect tab.texts(css(".account .tag")) == ["Allowed", "Extra use", "Late and extra"]
  expect tab.is_visible("The agreement is for 1 use, and the mail shows 3.")

  // The timeline runs for the 140 days from October 1 to February 18, and the term for 91 of them.
  expect tab.attribute(css(".term"), "style") == "left: 0%; width: 65%;"
  expect tab.attribute("Allowed, Oct 29, 2026", "style") == "left: 20%;"
  expect tab.attribute("Extra use, Dec 10, 2026", "style") == "left: 50%;"
  tab.click("Late and extra, Feb 18, 2027")
  expect tab.texts(css("h1")) == ["Letter"]
}

// Returns each line of a rental's account, with bars between its parts.
fn account_lines(tab: BrowserTab, number: Int) -> List<Text> {
  tab.visit("/rentals/{number}")
  List.filled_by(tab.count(css(".account li")), line => {
    tab.texts(css(".account li:nth-child({line + 1}) :is(.two-lines > *, .tag)")).join(" | ")
  })
}

test "a postmark that's 7 days early fills its date, and one that's 8 early fills an earlier one" {
  (postmark, filled, missing) =
    each(("2026-12-08", "Dec 15", "Oct 15"), ("2026-12-07", "Oct 15", "Dec 15"))
  var register = rented([agreement("2026-10-01", "2026-12-31", ["2026-10-15", "2026-12-15"])])
  log_pair(edit register, "Acme", "Card", "2026-12-10", postmark: postmark)
  expect account_lines(open_with(register, "/"), 1).sorted() == [
    "Card | It counts as the mailing agreed for {filled}, 2026. | Allowed",
    "No decoy arrived for the mailing agreed for {missing}, 2026. | Never arrived",
  ]
}

fn unconfirmed(title: Str, agreed: Str) -> Text {
  "{title} | The mailing agreed for {agreed}, 2026 may have come, but can't be traced to this rental. | Unconfirmed"
}

test "untraced mail excuses the dates that it's on schedule for, and one of each candidate's" {
  var register = rented([
    agreement("2026-10-01", "2026-12-31", ["2026-10-15", "2026-10-29", "2026-11-12"]),
    agreement("2026-10-01", "2026-12-31", ["2026-12-20"]),
  ])
  log(edit register, "Acme", "Card", piece(0, "2026-10-31"))
  log(edit register, "Acme", "Catalog", piece(0, "2026-11-11"))
  tab = open_with(register, "/")
  expect account_lines(tab, 1) == [
    unconfirmed("Card", "Oct 15"),
    unconfirmed("Catalog", "Oct 29"),
    "No decoy arrived for the mailing agreed for Nov 12, 2026. | Never arrived",
  ]
  expect account_lines(tab, 2) == [unconfirmed("Catalog", "Dec 20")]
}

test "an address that has no rental says so" {
  expect open_with(three_rentals(), "/rentals/{each(0, 4)}").is_visible("There's no such rental")
}

const coupon = "- Extra use: “Coupon” from Acme, first received on December 20, 2026."

test "a letter is only offered while a breach isn't settled" {
  var register = usual_start()
  follow_up(edit register, 0, each(:billed(250), :closed))
  tab = open_with(register, "/rentals/1")
  expect tab.is_visible("In breach") and not tab.is_visible("Draft a letter")
}

test "a letter is recorded for just what its draft cited, and the next says when that was" {
  var register = usual_start()
  follow_up(edit register, 0, :billed(250))
  log_pair(edit register, "Acme", "Coupon", "2026-12-20")
  (tab, other) = (open_with(register, "/"), open_tab("/"))
  expect draft(tab) == [coupon]
  tab.click("Copy the letter")
  expect counts(other) == [1, 0, 1]
  log_piece(other, "Adele Abernack", "2026-12-28", title: "Flyer")
  tab.click("Record as sent")
  expect counts(tab) == [1, 1, 1] and tab.has_text(css(".finding"), "Flyer")
  switch_to(tab, :waiting)
  expect tab.has_text(css(".finding"), "Coupon")
  expect draft(tab) == [
    "{coupon} We last wrote to you about this on March 1, 2027.",
    "- Extra use: “Flyer” from Acme, first received on December 28, 2026.",
  ]
}

test "a letter gives the last day that a breach was written about, but no note or amount" {
  var register = usual_start()
  follow_up(edit register, 0, :written_to, date: "2027-01-20")
  follow_up(edit register, 0, :written_to, date: "2027-01-10")
  follow_up(edit register, 0, :billed(777), date: "2027-01-15")
  tab = open_with(register, "/")
  expect draft(tab) == [
    "- Extra use: “Letter” from Acme, first received on December 1, 2026. We last wrote to you about this on January 20, 2027.",
  ]
  expect not ["777", "As agreed"].any(secret => tab.value("The letter").contains(secret))
}

test "a letter is recorded for nothing if another tab has followed up one of its findings" {
  var register = usual_start()
  log(edit register, "Acme", "Coupon", piece(0, "2026-12-20"))
  (tab, other) = (open_with(register, "/"), open_tab("/"))
  expect draft(tab).size == 2
  give(other, each(1, 2), "Billed", amount: "250")
  tab.click("Record as sent")
  expect tab.has_text(css("form"), "changed in another tab, so nothing was saved.")
  expect counts(other) == [1, 0, 1]
}
