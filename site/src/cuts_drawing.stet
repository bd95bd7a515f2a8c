// Draws the official order along a line, with wider gaps for larger cuts.
import ../../share/placing { Position }
import ../../share/scoring { Cuts, Official }

const width = 400
const margin = 26
const least_gap = 62  // so that a cut's number fits between two tags

fn x_of(cuts: Cuts, position: Position) -> Int {
  spare = width - 2 * margin - 3 * least_gap
  margin + position * least_gap + spare * cuts.distance_to(position) / cuts.distance_to(3)
}

expect [0, 1, 2, 3].map(at => x_of(Cuts { top: 1, middle: 7, bottom: 1 }, Position(at)))
  == [26, 106, 294, 374]

pub view CutsDrawing(official: Official) {
  live cuts = official.cuts

  <svg
    class="cuts"
    viewBox="0 -30 {width} 76"
    role="img"
    aria-label="The official order is {official.placing.written()}, with cuts of {@cuts.top}, {@cuts.middle} and {@cuts.bottom}."
  >
    <line class="rail" x1={margin} y1="0" x2={width - margin} y2="0"/>
    for above, cut in @cuts.list() key above {
      x = (x_of(@cuts, above) + x_of(@cuts, above + 1)) / 2
      <g class="cut" transform="translate({x} 0)"><circle r="13"/><text>"{cut}"</text></g>
    }
    for position, animal in official.placing.animals() key position {
      <g class="animal" transform="translate({x_of(@cuts, position)} 0)">
        <path d="M-7-25h14v7l13 9v26q0 5-5 5h-30q-5 0-5-5v-26l13-9z"/>
        <circle cy="-19" r="2.5"/>
        <text y="5">"{animal}"</text>
      </g>
    }
    <text class="end-label" x={margin} y="36">"Best"</text>
    <text class="end-label" x={width - margin} y="36">"Last"</text>
  </svg>
}
