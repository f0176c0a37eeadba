// A routine's parts, drawn as a line of dancers with a ghost wherever there's a gap.
import ../../src/outlook { Spot }
import ./figure { Figure }

pub view Formation(spots: [Spot], my_id: Str) {
  <ul class="formation">
    for spot in spots {
      <li class.gap={spot.dancer is none}>
        <Figure/>
        <b class.mine={spot.dancer?.id == my_id}>{spot.dancer?.name else "Gap"}</b>
        <small class="muted">{spot.part}</small>
      </li>
    }
  </ul>
}
