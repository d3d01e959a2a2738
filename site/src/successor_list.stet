// A module's possible successors, best first.
import ../../src/roster { Roster }
import ./activity_parts { LastReview, RecentCount, WeeklyBars }
import ./lead_buttons { AppointButton }
import ./person_link { PersonHeading }

pub view SuccessorList(module: Roster) {
  <section class="successors">
    <hgroup>
      <h2>"Possible successors"</h2>
      <p>
        "Ranked by their reviews in this module in the last {module.settings.window_days} days."
      </p>
    </hgroup>
    if module.successors.is_empty() {
      <p class="empty">"No successor is ranked yet."</p>
    }
    <ol class="list">
      for i, successor in module.successors {
        <li>
          <span class="rank">"{i + 1}"</span>
          <PersonHeading id={successor.person_id} name={successor.name}>
            <LastReview day={successor.last_review}/>
          </PersonHeading>
          <WeeklyBars counts={successor.weekly_reviews}/>
          <RecentCount count={successor.recent_reviews}/>
          if module.may_manage { <AppointButton successor={successor} module={module}/> }
        </li>
      }
    </ol>
  </section>
}
