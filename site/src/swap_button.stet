// Lets a leader tap a dancer in a set list, and give their part to someone else.
import icons { Icon }
import widgets/menus
import ../../src/outlook { Spot }
import ../../src/set_lists { Number }
import ../../src/swaps

pub view SwapButton(gig_id: Str, number: Number, spot: Spot) {
  live name = "{spot.part} in {number.title}"

  <menus.Popover class="plain swap" aria-label="Change who dances {@name}" popup_label={@name}>
    view label() { <Icon name={icons.chevron_down}/> }
    <div class="stack candidates">
      <strong>{@name}</strong>
      <Candidates gig_id={gig_id} routine_id={number.routine_id} part_id={spot.part_id}/>
    </div>
  </menus.Popover>
}

view Candidates(gig_id: Str, routine_id: Str, part_id: Int) {
  live found = Server.swaps.candidates(gig_id, routine_id, part_id)

  dancers = @found else return

  if dancers.is_empty() {
    <p class="muted">"Nobody else who has said yes can take this part."</p>
  }
  for dancer in dancers {
    <button
      on.click={
        await Server.swaps.make(gig_id, routine_id, part_id, dancer.id)
        menus.close_popover()
      }
    >
      "Give it to {dancer.name}"
    </button>
  }
}
