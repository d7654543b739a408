// Whether researchers have reviewed their restrictions against the other tasks.
import calls
import icons { Icon }
import locale
import ../../src/reviews { AwaitedReview, DueReview }
import ../../src/tasks { TaskLabel }

// The foot of a task's card.
pub view ReviewStatus(study_id: Text, task: TaskLabel, due: List<DueReview>) {
  match due.first_where(review => review.task.id == task.id) {
    none => <p class="review is-done"><Icon name={icons.check}/>"Checked by {task.owner}"</p>
    some(review) if review.is_mine => <ReviewPrompt study_id={study_id} review={review}/>
    some(_) => <p class="review"><Icon name={icons.clock}/>"Waiting for {task.owner} to check"</p>
  }
}

view ReviewPrompt(study_id: Text, review: DueReview) {
  live decision = calls.deciding_on(review.versions)
  live others = locale.list(review.others.map(other => copy other.name))

  <div class="review prompt">
    <p class="prose">"Have you checked it against {@others}?"</p>
    <button
      class="small"
      aria-label="The restrictions on {review.task.name} are complete"
      on.click={await Server.reviews.confirm(study_id, review.task.id, @decision.seen)}
    >
      <Icon name={icons.check}/>
      "The restrictions are complete"
    </button>
  </div>
}

// Draws nothing unless the study's releases are waiting for a review.
pub view ReleasesWaiting(study_id: Text, awaited: List<AwaitedReview>) {
  live mine = awaited.filter(it => it.is_mine).map(it => copy it.task.name)

  if not awaited.is_empty() {
    <div class="held-up alert danger" role="alert">
      <strong>"No order can be released until these tasks have been checked:"</strong>
      <ul>
        for it in awaited key it.task.id { <li>"{it.task.name} ({it.task.owner})"</li> }
      </ul>
      <p>"Each bars a task that has been withdrawn, whose faces may now be in another."</p>
      if not @mine.is_empty() {
        <p>
          <strong>"This study is waiting for you. "</strong>
          <a href="/studies/{study_id}">"Check the restrictions on {locale.list(@mine)}"</a>
        </p>
      }
    </div>
  }
}

// Tells whoever is building the orders, or starting a session, that more restrictions may be on
// their way.
pub view WaitingForReviews(due: List<DueReview>) {
  live by_owner = task_names_by_owner(due)

  if not due.is_empty() {
    <div class="waiting alert warning">
      <strong>"These researchers have yet to confirm their restrictions:"</strong>
      <ul>
        for owner, names in @by_owner key owner { <li>"{owner}, for {locale.list(names)}"</li> }
      </ul>
    </div>
  }
}

fn task_names_by_owner(due: [DueReview]) -> Map<Text, List<Text>> {
  var names = Map<Text, List<Text>>()
  for review in due {
    names.get_or_insert(review.task.owner, []).push(review.task.name)
  }

  names
}
