// What the page's number fields take, and what they turn down.
import test_tabs { BrowserTab, css, open_tab }
import ./steps { enter, sizes }

with test_tabs

test "a minimum can be typed in Persian digits, and then stepped" {
  tab = open_tab("/")
  tab.resize(1366, 768)
  enter(tab, "Minimum width", "۴۵۰")
  for _ in 0..2 {
    expect tab.value("Minimum width") == "450" and sizes(tab)[1..3] == ["450 × 572", "420 × 572"]
    expect tab.texts(css("#stage-ltr .measure")) == ["65 ch", "53 ch"]
    tab.reload()
  }

  tab.press_in("Minimum width", "up")
  expect tab.value("Minimum width") == "451" and sizes(tab)[1] == "451 × 572"
}

test "a window and a new screen can be sized in any mix of digits" {
  tab = open_tab("/")
  for typed in ["١٩٢٠", "1۹2۰"] {
    enter(tab, "Window width", "۸۰۰")
    expect sizes(tab) == ["357 × 572", "437 × 572", "800 × 190"]
    expect tab.texts(css("#report")) == ["Files and Glossary fold away."]
    enter(tab, "Window width", typed)
    expect tab.value("Window width") == "1920" and sizes(tab)[1..3] == ["581 × 572", "710 × 572"]
  }

  tab.click("Add a screen")
  tab.type("Screen's name", "Office")
  tab.type("Width", "۱۹۲۰")
  enter(tab, "Height", "۱۰۸۰")
  expect tab.texts(css(".screens figcaption span"))[2] == "1920 × 1080"
}
