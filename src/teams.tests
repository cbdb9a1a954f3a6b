import test_tabs { css }
import server/scenarios
import ./main { play }
import ./seasons { Cast, in_preseason }

test "a manager renames their team, but not to another's name" with scenarios, test_tabs {
  play(() => {
    Cast { id, bo, .. } = in_preseason()
    tab = bo.open_tab("/leagues/{id}/settings")
    tab.type("Your team's name", "owls")
    tab.click("Rename team")
    expect tab.is_visible("Another team has that name.")
    tab.type("Your team's name", "ELKS")
    tab.click("Rename team")
    tab.click("Lobby")
    expect tab.texts(css(".lobby-teams strong")) == ["ELKS", "Owls", "Rams"]
  })
}
