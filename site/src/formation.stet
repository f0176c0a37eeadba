// A routine's parts, drawn as a line of dancers with a ghost wherever there's a gap.
import ../../src/outlook { Spot }
import ./figure { Figure }

// `control` draws anything that goes with a part, such as a menu.
pub view Formation(spots: [Spot], my_id: Str, control: view(Spot)) {
  <ul class="formation">
    for spot in spots {
      <li class.gap={spot.dancer is none}>
        <Figure/>
        <b class.mine={spot.dancer?.id == my_id}>{spot.dancer?.name else "Gap"}</b>
        <small class="muted">{spot.part}</small>
        control(spot)
      </li>
    }
  </ul>
}
