// Helpers that read a screen, or press its buttons.
import test_tabs { BrowserTab, css }
import server/scenarios { checkpoint }
import ./account { mailed_code }

// The texts in one column of the screen's table, counting from 1.
pub fn column(tab: BrowserTab, number: Int) -> List<Text> {
  tab.texts(css("tbody tr > :nth-child({number})"))
}

pub fn refusals_of(tab: BrowserTab) -> List<Text> { tab.texts(css(".field-error, .form-error")) }

// Finds the screens by following their links, and calls `check_screen` after each. It presses each
// label once, and returns those labels.
pub fn follow_every_link(tab: BrowserTab, check_screen: fn()) -> Set<Text> {
  var pressed = Set<Text>(), to_visit: List<Text> = ["/"]
  while to_visit.pop() is some(address) {
    tab.visit(address)
    for label in tab.texts(css("a")) {
      if not pressed.add(label) { continue }
      tab.click(css("a", text: label))
      check_screen()
      to_visit.push(tab.address())
      tab.visit(address)
    }
  }

  pressed
}

// ## Signing in

pub fn join_by_form(tab: BrowserTab, name: Str) {
  tab.click("Create an account")
  tab.type("Email", "{name}@example.com")
  tab.type("Name", name)
  tab.type("Password", "a-password")
  since = checkpoint()
  tab.click("Join")
  tab.type("Code", mailed_code(name, since))
  tab.click("Join")
}

pub fn sign_in_by_form(tab: BrowserTab, name: Str, password: Str) {
  tab.type("Email", "{name}@example.com")
  tab.type("Password", password)
  tab.click("Sign in")
}

// ## A count's rows

pub fn rows_of(tab: BrowserTab) -> List<Text> { tab.texts(css(".count-row .wrap")) }

// Each row's value, and then their total.
pub fn values_of(tab: BrowserTab) -> List<Text> {
  tab.texts(css(".count-row .number, .count-total .number"))
}

// ## Moving a purchase

pub fn ask_to_move(tab: BrowserTab, description: Str) {
  tab.click("Move {description} to the period before")
}

pub fn confirm_move(tab: BrowserTab) {
  tab.click(css("dialog button", text: "Move to the period before"))
}
