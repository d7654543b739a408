// Follows the steps in README.md, so keep the two alike.
import test_tabs { BrowserTab, open_tab }
import server/scenarios { checkpoint }
import ./account { mailed_code, sign_in_by_form, signed_in }
import ./downloads { task_columns }
import ./lab { letters_of, rows_in }
import ./main { play }

fn add_task(tab: BrowserTab, name: Str) {
  tab.click("Add my task")
  tab.type("Name", name)
  tab.type("Minutes", "5")
  tab.click("Add task")
}

test "a new lab gets from an invitation to the download" with scenarios, test_tabs {
  play(() => {
    (admin, since) = (signed_in("admin").open_tab("/"), checkpoint())
    admin.click("People")
    admin.type("Their name", "Aoi")
    admin.type("Their email", "aoi@example.com")
    admin.click("Invite")
    aoi = open_tab("/reset#{mailed_code("aoi", since)}", browser: "private")
    aoi.type("Password", "a-password")
    for button in ["Set password", "Sign in with it"] { aoi.click(button) }
    sign_in_by_form(aoi, "aoi", "a-password")

    for button in ["Studies", "New study"] { admin.click(button) }
    admin.type("Title", "Faces")
    admin.click("Create study")
    for name in ["Ratings", "Gaze"] { add_task(admin, name) }

    aoi.reload()
    aoi.click("Faces")
    add_task(aoi, "Memory")
    aoi.click("Add a restriction to Memory")
    aoi.type("Tasks that mustn't come before it", "Ratings")
    aoi.press("enter")
    aoi.click("Add restriction")

    for button in ["Orders", "Build a set", "Build orders", "Release 6 ready orders"] {
      admin.click(button)
    }

    for number in 1..=6 { expect letters_of(admin, number).replace("B", "") == "CA" }

    aoi.click("Sessions")
    aoi.type("Volunteer's code", "P001")
    for button in ["Start session", "Mark Gaze Failed", "End session", "End with the rest Done"] {
      aoi.click(button)
    }

    for button in ["Sessions", "Download for analysis"] { aoi.click(button) }
    expect rows_in(aoi.downloads()[0].text(), "session,volunteer,order,{task_columns}") == [
      "1,P001,1,1,C,Memory,,done,1,,no",
      "1,P001,1,2,B,Gaze,C,failed,2,C,no",
      "1,P001,1,3,A,Ratings,B,done,3,B,no",
    ]
  })
}
