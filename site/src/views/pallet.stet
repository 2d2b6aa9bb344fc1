// A pallet from the side, with nine boxes that stand for its load.
import ../rules/entries { Count }

const boxes = 9

// Only a full pallet looks full, and one carton is enough to show.
fn boxes_shown(cartons: Int, capacity: Count) -> Int {
  if cartons == capacity { boxes } else { min(boxes - 1, (cartons * boxes).ceil_div(capacity)) }
}

expect [0, 1, 50, 99, 100].map(cartons => boxes_shown(cartons, 100)) == [0, 1, 5, 8, 9]

// The outline of each number of boxes. One path draws far faster than nine shapes on a full floor.
const stacks = List.filled_by(boxes + 1, count => {
  List.filled_by(count, box => "M{1 + box % 3 * 8} {15 - box / 3 * 7}h7.4v6.4h-7.4z").join("")
})

pub view Pallet(cartons: Int, capacity: Count) {
  live shown = boxes_shown(cartons, capacity)

  <svg class="pallet" class.unused={cartons == 0} viewBox="0 0 26 28" data-cartons={cartons}>
    <path class="space" d={stacks[boxes]}/>
    <path class="load" d={stacks[@shown]}/>
    <path class="deck" d="M0 22h25.4v2h-1v2h1v1.5H0V26h1v-2H0zM4.5 24v2h6.5v-2zM14.4 24v2h6.5v-2z"/>
  </svg>
}
