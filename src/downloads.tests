import test_tabs
import server/scenarios
import ./lab { a, b, c, d, lab_with_tasks }
import ./main { play }
import ./people { invited }
import ./sessions

test "the spreadsheet has each task of each session that took place" with scenarios, test_tabs {
  play(() => {
    lab = lab_with_tasks()
    _ = lab.add_order([a, b, c, d])
    lab.release(lab.add_order([d, a, c, b], planned: 3))
    lab.aoi.send(Server.sessions.cancel(lab.study, lab.start("P1")))
    _ = lab.start("被験者2")

    tab = lab.open(lab.ben, "/sessions")
    tab.click("Download for analysis")
    file = copy tab.downloads()[0]
    expect file.body.starts_with("\u{feff}")
    lines = file.text().lines().map(line => Text(line))
    expect lines[0] == "session,volunteer,started_utc,order,position,letter,task,follows"
    expect lines[1..].all(line => line.starts_with("2,被験者2,2027-03-01T09:"))
    expect lines[1..].map(line => Text(line.cut_text("Z,").1 else ""))
      == ["2,1,D,Emotion,", "2,2,A,Memory,D", "2,3,C,Gaze,A", "2,4,B,Ratings,C"]
    expect invited("cho").0.send(Server.downloads.sessions(lab.study)) fails e
      and e.kind is :forbidden
  })
}
