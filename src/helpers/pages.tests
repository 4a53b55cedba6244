// Opening the page, and reading what it shows.
import test_tabs { BrowserTab, css, open_blank_tab }
import server/scenarios { checkpoint }
import ../../share/joining { anyone_may_join }
import ./accounts { invited, mailed_code }

// The texts of the elements that match, with plain spaces in their times.
pub fn read_all(tab: BrowserTab, selector: Str) -> List<Text> {
  tab.texts(css(selector)).map(text => text.replace("\u{202f}", " "))
}

pub fn phone_of(name: Str) -> BrowserTab {
  tab = open_blank_tab(browser: "phone")
  tab.add_touch_screen()
  tab.resize(390, 800)
  tab.visit("/")
  sign_in_by_form(tab, name, "a-password")
  tab
}

pub fn sign_in_by_form(tab: BrowserTab, name: Str, password: Str) {
  tab.type("Email", "{name}@example.com")
  tab.type("Password", password)
  tab.click("Sign in")
}

pub fn join_by_form(tab: BrowserTab, name: Str) {
  if not anyone_may_join {
    _ = invited(name)
    return sign_in_by_form(tab, name, "a-password")
  }

  tab.click("Create an account")
  tab.type("Email", "{name}@example.com")
  tab.type("Name", name)
  tab.type("Password", "a-password")
  since = checkpoint()
  tab.click("Join")
  tab.type("Code", mailed_code(name, since))
  tab.click("Join")
}
