import server/scenarios
import ./helpers { joined, new_show, play_two_pens }
import ./main { play }

test "only an organizer can download the standings" with scenarios {
  play(() => {
    show = new_show()
    (ann, _) = play_two_pens(show)
    expect show.sheet() == [
      "Place,Name,Age group,Place in age group,Club,Total,Pen 1,Pen 3",
      "1,bo,Senior,1,Wear,96,50,46",
      "1,cy,Senior,1,Tyne,96,47,49",
      "3,ed,Junior,1,TYNE,94,48,46",
      "4,ann,Junior,2,Tyne,84,34,50",
      "5,dee,Junior,3,Tyne,44,44,",
      "6,flo,Senior,3,,0,,",
    ]

    path: Text = "/contests/{show.id}/standings.csv"
    expect ann.get(path).status() == 403
    expect joined("stranger").get(path).status() == 404
  })
}
