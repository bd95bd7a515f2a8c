// The first three places, as rosettes.

pub data Placed { place: Int, name: Text, total: Int }

pub fn ordinal(place: Int) -> Text {
  suffix = match (place % 100, place % 10) {
    (11..=13, _) => "th"
    (_, 1) => "st"
    (_, 2) => "nd"
    (_, 3) => "rd"
    else => "th"
  }

  "{place}{suffix}"
}

expect [1, 2, 3, 4, 11, 13, 21, 112].map(ordinal).join(" ")
  == "1st 2nd 3rd 4th 11th 13th 21st 112th"

pub view Rosettes(placed: List<Placed>) {
  <ol class="rosettes">
    for place in 1..=3 {
      holders = placed.filter(it => it.place == place and it.total > 0)
      first = holders.first() else continue
      <li class="card">
        <span class="rosette place-{place}"><span>{ordinal(place)}</span></span>
        <div>
          <h3>{holders.map(it => it.name).join(", ")}</h3>
          <p class="muted">
            {first.total.with_noun("point", "points")} if holders.size > 1 { " each" }
          </p>
        </div>
      </li>
    }
  </ol>
}
