// A pallet from the side, with nine boxes that stand for its load.
import ../rules/entries { Count }

const boxes = 9

// Only a full pallet looks full, and one carton is enough to show.
fn boxes_shown(cartons: Int, capacity: Count) -> Int {
  if cartons == capacity { boxes } else { min(boxes - 1, (cartons * boxes).ceil_div(capacity)) }
}

expect [0, 1, 50, 99, 100].map(cartons => boxes_shown(cartons, 100)) == [0, 1, 5, 8, 9]

pub view Pallet(cartons: Int, capacity: Count) {
  live shown = boxes_shown(cartons, capacity)

  <svg class="pallet" class.unused={cartons == 0} viewBox="0 0 26 28" data-cartons={cartons}>
    for box in 0..boxes {
      <rect
        class="box"
        class.gone={box >= @shown}
        x={1 + box % 3 * 8}
        y={15 - box / 3 * 7}
        width="7.4"
        height="6.4"
        rx="0.8"
      />
    }
    <path class="deck" d="M0 22h25.4v2h-1v2h1v1.5H0V26h1v-2H0zM4.5 24v2h6.5v-2zM14.4 24v2h6.5v-2z"/>
  </svg>
}
