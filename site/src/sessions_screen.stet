// Where a study's team starts a session, above the log of those so far.
import browser
import fields
import icons { Icon }
import locale
import router
import extra/data_table { DataTable, FilterOption }
import ../../share/marks { Status }
import ../../src/downloads
import ../../src/reviews
import ../../src/session_log { ListedSession, SessionLog }
import ../../src/sessions
import ./layout { Field }
import ./mark_views { StatusBadge }
import ./review_views { WaitingForReviews }
import ./study_layout { StudyLayout }

view SessionsScreen(study_id: Text) at "/studies/{study_id}/sessions" in StudyLayout {
  live log = await Server.session_log.list(study_id)
  live due = await Server.reviews.due(study_id)

  if @log.next_order is not none { <WaitingForReviews due={@due}/> }
  <StartCard study_id={study_id} log={@log}/>
  if not @log.sessions.is_empty() { <LogTable study_id={study_id} listed={@log.sessions}/> }
}

view StartCard(study_id: Text, log: SessionLog) {
  <div class="start card">
    if log.next_order is some(next) {
      <hgroup>
        <h2>"A volunteer has arrived"</h2>
        <p>
          "Next is order {next}. The released orders have {log.places_left.with_noun("place", "places")} left."
        </p>
      </hgroup>
      <form
        on.submit={
          number = await Server.sessions.start(study_id, form)
          form.reset()
          router.push("/studies/{study_id}/sessions/{number}")
        }
      >
        <Field
          label="Volunteer's code"
          name="volunteer"
          placeholder="P017, and not a name"
          autocomplete="off"
          data-never-store=""
          required
        />
        <button class="primary"><Icon name={icons.play}/>"Start session"</button>
      </form>
    } else {
      <hgroup>
        <h2>"No released order has sessions left."</h2>
        <p>"A lab manager can release an order, or plan more sessions for one."</p>
      </hgroup>
    }
  </div>
}

// The table searches a row's fields and not its cells, so the status is in the words that are
// shown.
data LogRow { session: ListedSession, status: Text }

LogRow is fields.Fields

view LogTable(study_id: Text, listed: List<ListedSession>) {
  live rows = listed.map(session => LogRow { session, status: session.status.label })
  live statuses =
    Status.all.map(status => FilterOption { value: status.label, label: status.label })

  live columns = [
    data_table.column("session.number", "Session", width: 96),
    data_table.column("session.volunteer", "Volunteer"),
    data_table.column("session.order_number", "Order"),
    data_table.column("session.started_by", "Run by", filter: true),
    data_table.column("session.started_at", "Started"),
    data_table.column("status", "Status", options: @statuses),
  ]
  live table = data_table.table(
    @rows,
    row => "{row.session.number}",
    @columns,
    default_sort: "-session.number",
  )

  action download() {
    skip if running

    var parts = List<Blob>(), after: Text? = none
    loop {
      part = await Server.downloads.sessions(study_id, after)
      parts.push(Blob([part.text]))
      after = part.next
      if after is none { break }
    }

    Files.download(File(parts, "sessions.csv"))
  }

  <DataTable table={@table} label="Sessions so far">
    view buttons() {
      <button on.click={download()}><Icon name={icons.download}/>"Download for analysis"</button>
    }
    view cell(row, field) {
      match field {
        "session.number" => <a
          class="row-link"
          href="/studies/{study_id}/sessions/{row.session.number}"
        >
          "{row.session.number}"
        </a>
        "status" => <StatusBadge status={row.session.status}/>
        "session.started_at" => "{locale.date_time(row.session.started_at)}"
        else => "{@table.cell_text(row, field)}"
      }
    }
  </DataTable>
}
