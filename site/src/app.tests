import test_tabs { css, open_tab }
import ./rules/helpers { piece }
import ./rules/records { Renter }
import ./rules/register { Register }
import ./screens/fixture { log, open_with, three_rentals }

with test_tabs

const addresses: List<Text> = [
  "/", "/mail", "/mail/1", "/log", "/rentals", "/rentals/1", "/lists", "/renters", "/mailboxes",
  "/backup",
]

test "every screen fits a phone, even with long names" {
  set_time_limit(120s)
  long_name = "Consolidated".repeat(5)
  var register = three_rentals()
  register.save_renter(Renter { name: long_name }, id: 0)
  log(edit register, long_name, long_name, piece(2, "2027-02-18"))
  tab = open_with(register, "/")
  tab.resize(360, 740)
  too_wide = addresses.filter(address => {
    tab.visit(address)
    tab.overflows_horizontally(css("html"))
  })

  expect too_wide == []
}

test "every screen can be drawn with nothing in the register" {
  tab = open_with(Register(), "/")
  for address in addresses {
    tab.visit(address)
    expect tab.count(css("h1")) == 1
  }
}

test "an unknown address leads back to the findings" {
  tab = open_tab("/nowhere")
  tab.click("Go to the findings")
  expect tab.texts(css("h1")) == ["Findings"]
}

test "clicking and typing at random never breaks the page" {
  set_time_limit(120s)
  open_tab(each("/", "/log", "/mail/8", "/rentals/3")).run_random_steps(50)
}
