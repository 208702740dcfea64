import test_tabs { css, open_tab }
import ../page_helpers {
  add_watering, headline, label_flush, open_pasted, open_two_days, paste, shown, two_flushes,
}

with test_tabs

test "each leak has its start, its loss and its outlook" {
  tab = open_two_days()
  expect tab.is_visible("1 suspected leak") and tab.has_text(css(".caveats"), "212 L flowed")
  label_flush(tab)
  expect tab.texts(css(".suspect strong")) == ["12.0 L · $0.08", "360 L · $2.34"]
  expect tab.texts(css(".suspect p")) == [
    "Began Tue Jun 2, 03:00 or earlier. 2 refills, about 12 hours apart. At that rate, 30 more days cost $2.33.",
    "Began Tue Jun 2, 12:00. At last look it lost 720 L a day. At that rate, 30 more days cost $140.40.",
  ]
  expect tab.has_text(
    css(".caveats"),
    "200 L flowed in the empty house for no known reason, starting Tue Jun 2, 05:00",
  )
  tab.click("Copy a note for the plumber")
  expect (tab.copied() else "").contains(
    "A steady trickle (360 L · $2.34)\nBegan Tue Jun 2, 12:00."
  )
}

test "a selection says when the leaks in it began, and leaves the others out" {
  tab = open_two_days()
  label_flush(tab)
  expect tab.count(css(".onset")) == 2
  tab.click("Began Tue Jun 2, 12:00")
  expect shown(tab) == "Tue Jun 2, 09:00 – 15:00"
  expect tab.texts(css(".onset")) == ["Steady trickle began Tue Jun 2, 12:00"]
}

test "the sample's two leaks are dated to the minute that they were made to begin" {
  tab = open_tab("/")
  tab.click("Try a sample season")
  label_flush(tab)
  expect tab.texts(css(".suspect button")) == ["Began Wed Jun 24, 11:05", "Began Tue Jul 14, 15:40"]

  // The crack ends up losing 0.62 liters a minute.
  expect tab.has_text(css(".suspect.trickle"), "893 L a day")
}

test "finding nothing comes with what couldn't be looked for" {
  tab = open_pasted("2026-06-01 00:00,1\n2026-06-01 01:00,2", vacant: "")
  expect tab.is_visible("No leak found so far") and tab.has_text(css(".caveats"), "less than a day")
  expect tab.has_text(css(".caveats"), "60 minutes apart")
    and tab.has_text(css(".caveats"), "No vacant date")
  paste(tab, "2026-06-01 00:00,1\n2026-06-02 00:00,2")
  expect tab.has_text(css(".caveats"), "too far apart to search")
}

test "a trickle that has stopped says when, and has no forecast" {
  tab = open_pasted(List.filled_by(24, i => "2026-06-02 {i}:00,{20 * i.clamp(2, 10)}").join("\n"))
  expect tab.texts(css(".suspect p")) == [
    "Began Tue Jun 2, 02:00. At last look it lost 480 L a day. It stopped after Tue Jun 2, 10:00.",
  ]
}

test "the note on water with no known reason suggests a garden timer only until there's one" {
  tab = open_pasted(two_flushes())
  note = "6.0 L flowed in the empty house for no known reason, starting Tue Jun 2, 10:00."
  expect headline(tab) == "No leak found so far"
  expect tab.texts(css(".caveats p"))[0] == "{note} If the garden has a timer, set its times."
  add_watering(tab, "05:00", 10)
  expect tab.texts(css(".caveats p"))[0] == note
}
