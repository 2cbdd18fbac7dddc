// Everything that the staff have changed, newest first.
import ../../src/history
import ./history_list { HistoryList }
import ./layout { Office }

view ActivityScreen(before: Text? = none) at "/activity" in Office {
  live activity = await Server.history.recent(before)

  <title>"Activity"</title>
  <h1>"Activity"</h1>
  <HistoryList changes={@activity.changes}/>
  <div class="row">
    if before is not none { <a href="/activity">"Newest changes"</a> }
    if @activity.older is some(older) { <a href="/activity?before={older}">"Older changes"</a> }
  </div>
}
