// What someone sees before they're in the crew.
import ./figure { Figure }

// `children` goes beside the poster.
pub view Welcome(children: view()) {
  <main class="welcome">
    <div class="poster dark">
      <h1>"Who can dance " <em>"Saturday?"</em></h1>
      <p>"Say yes or no to the gig, and see which routines the crew can put on."</p>
      <div class="dancers">
        for i in 0..5 key i { <Figure/> }
      </div>
    </div>
    children()
  </main>
}
