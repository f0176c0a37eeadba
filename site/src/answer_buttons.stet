// Where a dancer says yes or no. A Yes is sent by `say_yes`. A No is asked about by `say_no`, and
// then sent by `send_no` until it gets through. `send` in src/replies.stet saves either.
import calls { Seen }
import icons { Icon }
import locale
import widgets/dialog
import widgets/toasts
import ../../src/replies { Answer, Press, Question }
import ../../src/stakes { Stakes }
import ./early_taps
import ./words

var last_pressed: (Answer, Press)? = none

pub view AnswerButtons(gig_title: Str, question: Question, stakes: Stakes) {
  live decision = calls.deciding_on(question)
  var press_count = 0
  var known_day = question.day

  // A new day stops a no only once, so it's known from the next press on. It may also come with the
  // refusal of a no, and is then known as that ends.
  task note_the_day {
    restart on @press_count, send_no.running

    @known_day = question.day
  }

  fn say_yes() {
    @press_count += 1
    await early_taps.carry_out(question.gig_id, :yes, () => {
      send_no.stop()
      receipt = await Server.replies.send(@decision.seen, :yes, next_press(:yes))
      if receipt.is_note_removed { tell_of_removed_note(gig_title) }
    })
  }

  // A handler that waited for the question would dim the button meanwhile.
  action say_no() {
    skip if running

    gig_id = question.gig_id
    is_wanted = await early_taps.ask_first(gig_id, :no, () => is_sure(gig_id, stakes.would_break))
    if not is_wanted { return }

    // The decision stops a press after any change, and only a new day should stop a no. A gig that
    // the dancer has answered can't have moved since.
    has_moved = question.my_answer is none and question.day != @known_day
    @press_count += 1

    // allow(unchecked-edit): a change of time or place mustn't stop a no.
    send_no(if has_moved { @decision.seen } else { Seen.of(question) }, next_press(:no))
  }

  // The page gives up on a call after 30 seconds, even one that has only waited behind a slow yes.
  // It's safe to try again, since the server won't let a no undo a later yes.
  action send_no(seen: Seen<Question>, press: Press) {
    queue if running

    await early_taps.carry_out(question.gig_id, :no, () => {
      loop {
        _ = await Server.replies.send(seen, :no, press) catch error {
          if error.kind is not (:unreachable | :uncertain) { fail error }
          await sleep(2s)
          continue
        }

        return
      }
    })
  }

  <div class="answer">
    <div>
      <strong role="status">
        match question.my_answer {
          none => "Can you dance {words.weekday(question.day)}?"
          some(:yes) => "You're in. Sharp!"
          some(:no) => "You've said you can't."
        }
      </strong>
      if stakes.extra_seconds > 0 {
        <small class="muted">
          "Your yes adds {words.length(stakes.extra_seconds)} min of show."
        </small>
      }
    </div>
    <div class="choices">
      <button
        class="yes"
        data-tap="yes"
        aria-pressed={question.my_answer == :yes}
        on.click={await say_yes()}
      >
        <Icon name={icons.check}/>"Yes, I'm in"
      </button>
      // Stet also dims a button whose aria-busy is "false", so it has to be left out.
      <button
        class="no"
        data-tap="no"
        aria-pressed={question.my_answer == :no}
        aria-busy={if send_no.running { true }}
        on.click={say_no()}
      >
        <Icon name={icons.x}/>"No, I can't"
      </button>
    </div>
  </div>
}

// The same answer again keeps its number, so that the page takes it for another try. The id is
// drawn here, since the server can't draw a screen whose vars need `Random`.
fn next_press(answer: Answer) -> Press {
  (last_answer, last) =
    @last_pressed else (answer, Press { screen_id: Random.below(1 << 53), number: 0 })
  press = if answer == last_answer { last } else { Press { ..last, number: last.number + 1 } }
  @last_pressed = (answer, press)
  press
}

// Asks first only if the crew is counting on the dancer. After an early tap the question comes
// late, and perhaps with another gig's, so it names the gig.
fn is_sure(gig_id: Str, would_break: List<Text>) -> Bool {
  if would_break.is_empty() { return true }
  tapped = early_taps.gig_of_no(gig_id).map(gig => "You tapped No for {gig}. ") else ""
  detail =
    "{tapped}Nobody who has said yes can cover for you, so this breaks {locale.list(would_break)}."
  await dialog.confirm(
    "Pull out of this gig?",
    detail,
    accept: "Pull out",
    decline: "Stay in",
    is_destructive: true,
  )
}

fn tell_of_removed_note(gig_title: Str) {
  message = "You're in for {gig_title}, so your note has been removed."
  toasts.show(message, kind: :warning, duration: 10s)
}
