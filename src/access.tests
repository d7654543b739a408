import calls { Edit, Seen }
import server/access_test { Customer }
import server/request_search
import server/scenarios { anonymous, TestClient }
import server/two_worlds
import ../share/marks { Mark }
import ./account { signed_in }
import ./lab { a, b, c, Lab }
import ./main { play }
import ./orders
import ./people { invited }
import ./state { StudyDetails }
import ./studies
import ./reviews
import ./releases
import ./suggestions
import ./restrictions
import ./tasks

// The lab shares its studies, so this checks the roles: that a visitor, or someone who has left,
// gets nothing, and that a researcher can't use what's for managers. It finds each export by
// itself.
test "each route keeps to its roles" with scenarios {
  set_time_limit(5m)
  access_test.run(play, set_up_users, [:shared("/*")])
}

// The test above lets a `:shared` route send anything. This one plays a scene twice, changing only
// a secret, and fails if any route then sends an outsider something different.
test "only managers can tell what a researcher's email address is" with scenarios {
  set_time_limit(5m)
  two_worlds.run(play, worlds => {
    (admin, (bo, _)) = (signed_in("admin"), invited("bo"))
    _ = worlds.secretly_either(
      owner: admin,
      outsiders: [bo, anonymous()],
      () => admin.post_call(Server.people.invite("Ann", "ann@example.com", :researcher)),
      () => admin.post_call(Server.people.invite("Ann", "amy@example.com", :researcher)),
    )
  })
}

// This sends thousands of made-up requests, and fails if one breaks a rule, panics or gets a 500.
test "no request breaks a rule" (seed: request_search.Seed) with scenarios {
  set_time_limit(10m)
  accounts: [Str] = [
    "POST /_calls/account/join",
    "POST /_calls/account/sign_in",
    "POST /_calls/people/withdraw",
    "POST /_calls/reset/set_password",
  ]
  request_search.run(play, seed, set_up_users, except: accounts, requests: 400)
}

// List what a lower role may use after `except`, so that a route that's added later is refused too.
const only_for_admins = """
  /_calls/people/* except /_calls/people/list /_calls/people/invite /_calls/people/withdraw
  /_calls/people/set_disabled
  """

const only_for_managers = """
  /_calls/orders/* /_calls/releases/* /_calls/suggestions/* except /_calls/orders/board
  /_calls/suggestions/advice
  """

const signed_in_only = """
  /_calls/* except /_calls/account/join /_calls/account/sign_in /_calls/reset/* /_calls/session
  /_calls/sign_out
  """

// This is called for each of two users, on one server. If the test can't make an export work, it
// prints a line to add here, and a release waits for that.
fn set_up_users(name: Str) -> Customer {
  (user, signed_out, admin) = (invited(name).0, invited("old-{name}").0, signed_in("admin"))
  expect signed_out.post("/_calls/sign_out", "").status() == 204
  ((manager, _), (leaver, leaver_id)) =
    (invited("manager-{name}", :manager), invited("left-{name}", :manager))
  admin.send(Server.people.set_disabled(leaver_id, true))
  fill_study(name, manager, user)
  Customer {
    people: [copy user],
    staff: [copy admin, copy manager],
    staff_only: [
      "/_calls/people/*", "/_calls/studies/create", "/_calls/studies/update",
      "/_calls/studies/delete", "/_calls/sessions/replace",
    ],
    refused: [
      (signed_out, signed_in_only),
      (leaver, signed_in_only),
      (user, only_for_managers),
      (manager, only_for_admins),
    ],
  }
}

// These send each route a request that works, for the searches above to start from.
fn fill_study(name: Str, manager: TestClient, researcher: TestClient) {
  create_and_delete_study(name, manager)
  study = manager.send(Server.studies.create(StudyDetails { title: "Study of {name}", notes: "" }))
  lab = Lab { mori: manager, aoi: researcher, ben: researcher, study }
  fill_tasks(name, lab)
  fill_orders(lab)
  fill_sessions(name, lab)
}

fn create_and_delete_study(name: Str, manager: TestClient) {
  first_try = StudyDetails { title: "Mistake of {name}", notes: "" }
  details = StudyDetails { ..first_try, notes: "Not needed" }
  id = manager.send(Server.studies.create(first_try))
  _ = manager.send(Server.studies.update(id, Edit.of(first_try, details)))
  manager.send(Server.studies.delete(Seen.of(studies.StudyRecord { id, details })))
}

fn fill_tasks(name: Str, lab: Lab) {
  for number in 1..=3 { _ = lab.add_task(lab.aoi, "Task {number} of {name}") }
  spare = lab.add_task(lab.aoi, "Spare")
  details = copy lab.aoi.send(Server.tasks.list(lab.study))[spare].details
  longer = Edit.of(details, state.TaskDetails { ..details, minutes: 9 })
  _ = lab.aoi.send(Server.tasks.update(lab.study, spare, longer))
  for is_withdrawn in [true, false, true] {
    lab.aoi.send(Server.tasks.set_withdrawn(lab.study, spare, is_withdrawn))
  }

  lab.restrict(lab.aoi, a, barred: c)
  lab.aoi.send(Server.restrictions.lift(lab.study, a, c))
  lab.restrict(lab.aoi, a, barred: b)
  due = lab.aoi.send(Server.reviews.due(lab.study))
  lab.aoi.send(Server.reviews.confirm(lab.study, a, Seen.of(due[0].versions)))
}

fn fill_orders(lab: Lab) {
  first = lab.add_order([a, b, c], planned: 2)
  lab.release(first)
  lab.mori.send(Server.releases.take_back(first))
  lab.mori.send(Server.releases.release_all(Seen.of([copy lab.order(first).arrangement])))
  lab.mori.send(Server.orders.delete(lab.seen(lab.add_order([c, a, b]))))
  spare = lab.add_order([b, a, c], planned: 1)
  shown = orders.OrderPlan { id: spare, planned: 1, run: 0, is_released: false }
  lab.mori.send(Server.orders.plan_no_more(Seen.of(shown)))
  _ = lab.add_order([a, b, c], planned: 2)
  :swap(suggestion) =
    lab.mori.send(Server.suggestions.advice(lab.study)) else panic("two are alike")
  lab.mori.send(Server.suggestions.accept(Seen.of(suggestion.proposal)))
}

// This leaves spare places, an open session and one to replace, for the searches to work on.
fn fill_sessions(name: Str, lab: Lab) {
  lab.mori.send(Server.orders.set_planned(lab.orders()[0].arrangement.id, 9))
  lab.end(lab.start("R-{name}"), :skipped)
  ended = lab.start("Q-{name}")
  lab.end(ended, :skipped)
  for mark in Mark.all { lab.correct(lab.aoi, ended, a, mark) }
  lab.replace(ended)
  lab.correct_code(lab.aoi, ended, "S-{name}")
  lab.mark(lab.aoi, lab.start("P-{name}"), a, :skipped)
}
