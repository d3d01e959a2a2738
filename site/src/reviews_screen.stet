// The whole log of reviews, which the server sends a page at a time.
import icons { Icon }
import locale
import extra/data_table { DataTable, FilterOption, Query, column }
import widgets/dialog
import ../../src/account
import ../../src/modules
import ../../src/reviews { ListedReview }
import ./latest_reviews { ImportedBy, ReviewSubject }
import ./layout { Shell }
import ./person_link { PersonLink }
import ./review_form { LogReviewButton }

view ReviewsScreen(
  edit search: Text = "",
  edit filter: Text = "",
  edit sort: Text = "",
  edit page: Int = 1,
  edit page_size: Int = 25,
) at "/reviews" in Shell {
  live found = await Server.reviews.list(Query {
    search: @search,
    filter: @filter,
    sort: @sort,
    page: @page,
    page_size: @page_size,
  })

  live me = await Server.account.me()
  live listed = await Server.modules.list()
  live everyone = await Server.account.everyone()

  live query = Query {
    search: @search,
    filter: @filter,
    sort: @sort,
    page: @page,
    page_size: @page_size,
  }

  live module_options = @listed.map(it => FilterOption { value: it.id, label: it.name })
  live reviewer_options = @everyone.map(it => FilterOption { value: it.id, label: it.name })
  live columns = [
    column("subject", "Review", sortable: false, cell_class: "wrap"),
    column("module", "Module", sortable: false, options: @module_options),
    column("reviewer", "Reviewer", sortable: false, options: @reviewer_options),
    column("done_on", "Date"),
    data_table.actions_column("Actions"),
  ]
  live table = data_table.table(
    @found.rows,
    review => review.id,
    @columns,
    @query,
    default_sort: "-done_on",
    server_total: @found.total,
    is_loading: @found.query != @query,
    on.query: (@search, @filter, @sort, @page, @page_size) = value.parts(),
  )

  <title>"Reviews · Emeritus"</title>
  <main class="flow">
    <header>
      <hgroup>
        <h1>"Reviews"</h1>
        <p>"A review counts only in the module where it was done."</p>
      </hgroup>
      if @me.is_lead {
        <a class="button" href="/reviews/import"><Icon name={icons.file_up}/>"Import reviews"</a>
      }
      if not @listed.is_empty() { <LogReviewButton class="primary"/> }
    </header>
    <DataTable table={@table} label="Reviews" empty="Nobody has logged a review yet.">
      view cell(review, field) {
        match field {
          "subject" => <div><ReviewSubject review={review}/><ImportedBy review={review}/></div>
          "module" => <a class="module-name" href="/modules/{review.module_id}">{review.module}</a>
          "reviewer" => <PersonLink id={review.reviewer_id} name={review.reviewer}/>
          "done_on" => "{locale.date(review.done_on)}"
          else => if review.may_delete { <DeleteButton review={review}/> }
        }
      }
    </DataTable>
  </main>
}

view DeleteButton(review: ListedReview) {
  <button
    class="ghost icon small"
    aria-label="Delete {review.subject}"
    on.click={
      if await dialog.confirm(
        "Delete “{review.subject}”?",
        accept: "Delete",
        is_destructive: true,
      ) {
        await Server.reviews.delete(review.id)
      }
    }
  >
    <Icon name={icons.trash}/>
  </button>
}
