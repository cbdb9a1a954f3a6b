import test_tabs { css }
import server/scenarios
import ./account { joined }
import ./main { play }

test "someone creates a league, and only they have it listed" with scenarios, test_tabs {
  play(() => {
    tab = joined("Ann").open_tab("/")
    tab.type("League name", "Sunday League")
    tab.type("Your team's name", " ")
    tab.click("Create league")
    expect tab.is_visible("Enter a name of up to 40 characters.")
    tab.type("Your team's name", "Owls")
    tab.click("Create league")
    tab.visit("/")
    expect tab.texts(css(".league-card h2")) == ["Sunday League"]
    expect tab.is_visible("Owls · 1 team") and tab.is_visible("Commissioner")
    expect joined("Bo").send(Server.leagues.mine()).is_empty()
  })
}
