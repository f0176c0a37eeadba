// Stet drops a second tap for half a second, which is too short on a slow line.
import browser

pub helper second_tap_guard() {
  var spot: DOMRect? = none
  var is_held = false
  var under_way = 0

  // Does the work of the button that was just tapped. Until a second after that ends, another tap
  // on its spot does nothing, whatever has been drawn there since. A tap anywhere else frees the
  // spot.
  pub fn once<E>(work: fn() fails E) {
    @is_held = true
    @under_way += 1
    _ending = on_exit(() => @under_way -= 1)
    await work()
  }

  task release {
    run while @is_held and @under_way == 0

    await sleep(1s)
    @is_held = false
  }

  task listen { window.on_click(event => hear(event), capture: true) }

  fn hear(tap: browser.PointerEvent) {
    if @is_held and @spot is some(box) and is_inside(tap, box) {
      tap.prevent_default()
      tap.stop_immediate_propagation()
    } else {
      @is_held = false
      @spot = tap.target?.as<Element>()?.closest("button")?.get_bounding_client_rect()
    }
  }
}

// A finger needn't land twice on quite the same pixel.
const slack = 8.0

fn is_inside(tap: browser.PointerEvent, box: DOMRect) -> Bool {
  box.left - slack <= tap.client_x <= box.right + slack
    and box.top - slack <= tap.client_y <= box.bottom + slack
}
