import test_tabs { css }
import ../page_helpers { open_pasted, two_readings }

with test_tabs

test "both forms refuse two dates with only a comma or a semicolon between them" {
  (form, button) = each(("Paste readings", "Look for leaks"), ("House and price", "Save"))
  tab = open_pasted(two_readings)
  tab.click(form)
  if form == "Paste readings" { tab.paste("Meter readings", two_readings) }
  for joiner in [", ", ";"] {
    tab.type("Vacant dates", "2026-05-20\n2026-06-02{joiner}2026-06-04")
    expect tab.is_disabled(button)
    expect tab.texts(css("dialog .danger")) == [
      `Line 2 could be two dates or a stretch. Write "to" for a stretch, or give each date its own line.`,
    ]
  }

  tab.type("Vacant dates", "2026-06-02{each(" to ", "\t")}2026-06-04")
  tab.click(button)
  tab.click(form)
  expect tab.value("Vacant dates") == "2026-06-02 to 2026-06-04"
}
