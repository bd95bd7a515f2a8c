// Draws the official order along a line, with wider gaps for larger cuts. An arc joins each pair
// that a card reversed.
import ../../share/placing { Position }
import ../../share/scoring { Cuts, Official, Pair }

const width = 400
const margin = 26
const least_gap = 62  // so that a cut's number fits between two tags
const arc_foot = -28  // just above the tags, whose middles are at 0

fn x_of(cuts: Cuts, position: Position) -> Int {
  spare = width - 2 * margin - 3 * least_gap
  margin + position * least_gap + spare * cuts.distance_to(position) / cuts.distance_to(3)
}

expect [0, 1, 2, 3].map(at => x_of(Cuts { top: 1, middle: 7, bottom: 1 }, Position(at)))
  == [26, 106, 294, 374]

// How far an arc rises above the tags. One that spans more cuts clears those that span fewer.
fn rise_of(pair: Pair) -> Int { 27 * pair.cuts.size - 3 }

pub view CutsDrawing(official: Official, reversals: List<Pair> = []) {
  live cuts = official.cuts
  live top = arc_foot - (reversals.map(pair => rise_of(pair) + 12).max() else 0)

  <svg
    class="cuts"
    viewBox="0 {@top} {width} {46 - @top}"
    role="img"
    aria-label="The official order is {official.placing.written()}, with cuts of {@cuts.top}, {@cuts.middle} and {@cuts.bottom}."
  >
    for pair in reversals key (pair.better, pair.worse) { <Arc official={official} pair={pair}/> }
    <line class="rail" x1={margin} y1="0" x2={width - margin} y2="0"/>
    for above, cut in @cuts.list() key above {
      x = (x_of(@cuts, above) + x_of(@cuts, above + 1)) / 2
      <g class="cut" transform="translate({x} 0)"><circle r="13"/><text>"{cut}"</text></g>
    }
    for position, animal in official.placing.animals() key position {
      <g class="animal" transform="translate({x_of(@cuts, position)} 0)">
        <path d="M-7-25h14v7l13 9v26q0 5-5 5h-30q-5 0-5-5v-26l13-9z"/>
        <circle cy="-19" r="2.5"/>
        <text y="5">"{animal}"</text>
      </g>
    }
    <text class="end-label" x={margin} y="36">"Best"</text>
    <text class="end-label" x={width - margin} y="36">"Last"</text>
  </svg>
}

view Arc(official: Official, pair: Pair) {
  left = x_of(official.cuts, official.placing.position_of(pair.better))
  right = x_of(official.cuts, official.placing.position_of(pair.worse))
  (middle, rise) = ((left + right) / 2, rise_of(pair))

  // The curve gets three quarters of the way to its control points.
  control = arc_foot - rise * 4 / 3

  <g class="reversal">
    <path d="M{left} {arc_foot}C{left} {control} {right} {control} {right} {arc_foot}"/>
    <rect x={middle - 19} y={arc_foot - rise - 10} width="38" height="20" rx="10"/>
    <text x={middle} y={arc_foot - rise}>"−{pair.cost}"</text>
  </g>
}
