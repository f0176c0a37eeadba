// Where a dancer says yes or no.
import calls
import icons { Icon }
import ../../src/replies { Question }
import ./words

pub view AnswerButtons(question: Question, extra_seconds: Int) {
  live decision = calls.deciding_on(question)

  <div class="answer">
    <div>
      <strong role="status">
        match question.my_answer {
          none => "Can you dance {words.weekday(question.day)}?"
          some(:yes) => "You're in. Sharp!"
          some(:no) => "You've said you can't."
        }
      </strong>
      if extra_seconds > 0 {
        <small class="muted">"Your yes adds {words.length(extra_seconds)} min of show."</small>
      }
    </div>
    <div class="choices">
      <button
        class="yes"
        aria-pressed={question.my_answer == :yes}
        on.click={await Server.replies.send(@decision.seen, :yes)}
      >
        <Icon name={icons.check}/>"Yes, I'm in"
      </button>
      <button
        class="no"
        aria-pressed={question.my_answer == :no}
        on.click={await Server.replies.send(@decision.seen, :no)}
      >
        <Icon name={icons.x}/>"No, I can't"
      </button>
    </div>
  </div>
}
