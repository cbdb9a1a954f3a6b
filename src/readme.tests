import test_tabs { css, open_tab }
import server/scenarios
import ./kit/accounts { join_by_form }
import ./main { play }

test "README.md's week plays as it's shown" with scenarios, test_tabs {
  play(() => {
    tab = open_tab("/")
    join_by_form(tab, "Ann")
    tab.type("League name", "Sunday League")
    tab.type("Your team's name", "Owls")
    for button in ["Create league", "Add a computer team", "Start the season", "Start it"] {
      tab.click(button)
    }

    expect tab.texts(css(".stats dd"))[..2] == ["$100 of $100", "6 of 7"]
    wanted = copy tab.texts(css("tbody strong"))
    for i, amount in ["60", "50"] {
      tab.click("Bid on {wanted[i]}")
      tab.type("Your bid", amount)
      tab.click("Place claim")
    }

    expect tab.texts(css(".claim .warning")) == ["Fallback: wins above could leave only $40"]
    tab.click("Close week 1")
    tab.click("Settle the claims")
    expect tab.texts(css(".verdict")) == ["Won", "Not enough left"]
    expect tab.texts(css(".settled small"))
      == ["This filled an open spot.", "After winning {wanted[0]} for $60, you had $40 left."]
  })
}
