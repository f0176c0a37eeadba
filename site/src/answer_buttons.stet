// Where a dancer says yes or no.
import calls
import icons { Icon }
import locale
import widgets/dialog
import ../../src/replies { Question }
import ../../src/stakes { Stakes }
import ./words

pub view AnswerButtons(question: Question, stakes: Stakes) {
  live decision = calls.deciding_on(question)

  <div class="answer">
    <div>
      <strong role="status">
        match question.my_answer {
          none => "Can you dance {words.weekday(question.day)}?"
          some(:yes) => "You're in. Sharp!"
          some(:no) => "You've said you can't."
        }
      </strong>
      if stakes.extra_seconds > 0 {
        <small class="muted">
          "Your yes adds {words.length(stakes.extra_seconds)} min of show."
        </small>
      }
    </div>
    <div class="choices">
      <button
        class="yes"
        aria-pressed={question.my_answer == :yes}
        on.click={await Server.replies.send(@decision.seen, :yes)}
      >
        <Icon name={icons.check}/>"Yes, I'm in"
      </button>
      <button
        class="no"
        aria-pressed={question.my_answer == :no}
        on.click={
          if await is_sure(stakes.would_break) { await Server.replies.send(@decision.seen, :no) }
        }
      >
        <Icon name={icons.x}/>"No, I can't"
      </button>
    </div>
  </div>
}

// Asks first only if the crew is counting on the dancer.
fn is_sure(would_break: List<Text>) -> Bool {
  if would_break.is_empty() { return true }
  detail = "Nobody who has said yes can cover for you, so this breaks {locale.list(would_break)}."
  await dialog.confirm(
    "Pull out of this gig?",
    detail,
    accept: "Pull out",
    decline: "Stay in",
    is_destructive: true,
  )
}
