import test_tabs { css }
import server/scenarios
import ./main { play }
import ./sample_crews { sample_crew }

test "the crew's table shows what each dancer knows, and what needs them"
    with scenarios, test_tabs {
  play(() => {
    tab = sample_crew().cy.open_tab("/crew")
    expect tab.texts(css("tbody b")) == ["Ann", "Bo", "Crew leader", "Cy", "Di"]
    expect tab.texts(css("td:nth-child(2)")) == ["3", "4", "0", "2", "1"]
    expect tab.texts(css("td:nth-child(3)")) == ["4", "5", "0", "2", "1"]
    expect tab.texts(css("td:nth-child(4)")) == ["5:55", "4:50", "0:00", "3:45", "5:20"]

    // Cy isn't the only one who knows any part, but Kofifi takes three dancers.
    expect tab.texts(css("td:nth-child(5)"))
      == ["Duet, Kofifi", "Kofifi, Solo", "–", "Kofifi", "Taxi"]
  })
}
