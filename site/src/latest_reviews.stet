import locale
import extra/data_table { Query }
import ../../src/reviews { ListedReview }

// These are the names of the log's filters.
pub type Scope = module | reviewer

// The last few reviews in one module, or by one reviewer.
pub view LatestReviews(scope: Scope, id: Str) {
  live filter = "{scope.name}:{id}"
  live latest = Server.reviews.list(Query { filter: @filter, page_size: 5 })

  page = @latest else return

  <section class="latest-reviews card">
    <h2>"Latest reviews"</h2>
    if page.total == 0 { <p class="muted">"None have been logged yet."</p> }
    <ul class="list">
      for review in page.rows key review.id {
        context = if scope is :module { review.reviewer } else { review.module }
        <li>
          <div class="person">
            <ReviewSubject review={review}/>
            <small>"{context} · {locale.date(review.done_on)}"</small>
            <ImportedBy review={review}/>
          </div>
        </li>
      }
    </ul>
    if page.total > 0 {
      <a href="/reviews?filter={@filter}">
        "See {page.total.with_noun("review", "reviews")} in the log"
      </a>
    }
  </section>
}

pub view ReviewSubject(review: ListedReview) {
  if review.link is some(link) and safe_href(link) is some(href) {
    <a class="subject" href={href} target="_blank" rel="noreferrer">{review.subject}</a>
  } else {
    <span class="subject">{review.subject}</span>
  }
}

pub view ImportedBy(review: ListedReview) {
  if review.imported_by is some(name) {
    <small class="imported-by muted">"Imported by {name}"</small>
  }
}
