// Who changed a study's tasks, restrictions and releases.
import avatar { Avatar }
import widgets/relative_time { RelativeTime }
import ../../src/history
import ./study_layout { StudyLayout }

view HistoryScreen(
  study_id: Text,
  before: Text? = none,
) at "/studies/{study_id}/history" in StudyLayout {
  live page = await Server.history.list(study_id, before)

  if @page.entries.is_empty() {
    <p class="empty">
      "Changes to the tasks, the restrictions and what's released will be listed here."
    </p>
  }
  <ul class="list">
    for entry in @page.entries {
      <li class="entry">
        <Avatar name={entry.by}/>
        <div>
          <p class="deeds prose">"{entry.deeds.join(". ")}."</p>
          <small>
            <span class="by">{entry.by}</span>" · "<RelativeTime at={entry.at} is_past/>
          </small>
        </div>
      </li>
    }
  </ul>
  <nav class="row" aria-label="Pages">
    if before is not none { <a href="/studies/{study_id}/history">"Newest"</a> }
    if @page.next is some(next) {
      <a href="/studies/{study_id}/history?before={next}" class="end">"Older"</a>
    }
  </nav>
}
