import test_tabs
import ./page_helpers {
  club_file, confirm_replacing, finish_match, nobody_to_tell, nothing_recorded, open_club,
  open_file, replan,
}
import ./rules/helpers { driver, planned_club }

with test_tabs

test "what was told for the last thirty matches is kept" {
  set_time_limit(120s)
  tab = open_club(planned_club([driver(1, "Ann", 100)]))
  var files = List<Text>()
  for _ in 0..31 {
    files.push(club_file(tab))
    tab.click("Everyone's been told")
    finish_match(tab)
    replan(tab)
  }

  for (at, shown) in [(0, nothing_recorded), (1, nobody_to_tell), (30, nobody_to_tell)] {
    open_file(tab, files[at])
    confirm_replacing(tab)
    expect tab.is_visible(shown)
  }
}
