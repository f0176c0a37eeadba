// Everyone in the crew.
import ../../src/crew
import ./layout { Shell }

view CrewScreen() at "/crew" in Shell {
  live dancers = await Server.crew.list()

  <title>"Crew"</title>
  <h1>"Crew"</h1>
  <ul class="list">
    for dancer in @dancers { <li>{dancer.name}</li> }
  </ul>
}
