// A contest's first screen lists its pens.
import icons
import ./contest_layout { ContestLayout }
import ./layout { Empty }

view PensScreen(contest_id: Text) at "/contests/{contest_id}" in ContestLayout {
  <Empty icon={icons.fence} title="No pens yet">"They'll appear here as they're added."</Empty>
}
