import calls
import widgets/relative_time { RelativeTime }
import ../../src/history

// The latest changes to one module's roster, or to them all.
pub view HistoryList(module_id: Text? = none) {
  var cursor = ""
  live latest = Server.history.page(module_id, @cursor)
  live shown = calls.keep_previous(@latest)

  page = @shown.value else return

  <section class="history card">
    <h2>"History"</h2>
    <ol>
      for entry in page.entries {
        <li>
          <p>{entry.sentence}</p>
          <small class="muted">
            if module_id is none {
              <a class="module-name" href="/modules/{entry.module_id}">{entry.module}</a>
              " · "
            }
            <RelativeTime at={entry.at} is_past={true}/>
          </small>
        </li>
      }
    </ol>
    <div class="row">
      if not @cursor.is_empty() {
        <button class="link" on.click={@cursor = ""}>"Newest"</button>
      }
      if page.older is some(older) {
        <button class="link" on.click={@cursor = older}>"Older"</button>
      }
    </div>
  </section>
}
