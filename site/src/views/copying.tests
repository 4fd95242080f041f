// What the page does when the browser refuses to copy.
import test_tabs { BrowserTab, css, open_tab }
import ../page_helpers { drop_out, in_car, open_told_sample, to_tell }
import ../rules/message_model { expected_messages }
import ../sample

type RefusingCopier {}

RefusingCopier is Copier {
  fn write(self, _text: Str) -> Copier.write { :refused }
}

with test_tabs, Copier = RefusingCopier {}

fn copy_by_hand(tab: BrowserTab, box: Str) {
  tab.press_in(box, "ctrl+a")
  tab.press("ctrl+c")
  tab.click("Close")
}

test "a message that the browser won't copy opens in a box, and isn't marked until it's copied there" {
  set_time_limit(120s)
  tab = open_tab("/")
  tab.click("Copy message for Gordon's car")
  expect tab.is_visible("This browser wouldn't copy the message. Copy it from the box.")
  expect tab.texts(css("dialog h2")) == ["Message for Gordon's car"]
  expect [tab.value("Message text")]
    == expected_messages(sample.wexcombe).filter(it => it.starts_with("Gordon's car"))
  expect tab.count(in_car("Gordon", ".badge")) == 0
  copy_by_hand(tab, "Message text")
  expect tab.texts(in_car("Gordon", ".badge")) == ["Copied"] and tab.count(css("dialog")) == 0
}

test "a note that the browser won't copy opens in a box, and its adult stays listed" {
  set_time_limit(120s)
  tab = open_told_sample()
  drop_out(tab, "Priya")
  tab.click("Copy note for Colin")
  expect tab.is_visible("This browser wouldn't copy the note. Copy it from the box.")
  expect tab.texts(css("dialog h2")) == ["Note for Colin"]
  expect tab.value("Note text")
    == "Colin\nAway at Northgate Rovers, kick-off 15:00\n\nOut: no seat yet.\n\nHome: no seat yet."
  copy_by_hand(tab, "Note text")
  expect to_tell(tab).has("Colin") and tab.count(css("dialog")) == 0
}
