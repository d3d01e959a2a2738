// Where a lead loads the code host's export.
import icons { Icon }
import uploads { DropZone, FileButton }
import extra/code_view
import ../../share/import_limits { max_bytes, max_rows, too_many_bytes }
import ../../src/imports { Counts, Preview }
import ./import_preview { PreviewDetails }
import ./layout { Shell }
import ./past_imports { PastImports }

view ImportScreen() at "/reviews/import" in Shell {
  // Anyone but a lead is refused this, and gets the error page.
  live past = await Server.imports.list()

  <title>"Import reviews · Emeritus"</title>
  <main class="flow">
    <header>
      <hgroup>
        <h1>"Import reviews"</h1>
        <p>"Load your code host's export. Reviews that are already here aren't added again."</p>
      </hgroup>
    </header>
    <Importer/>
    <PastImports past={@past}/>
  </main>
}

// The text is kept with its preview, so that what's saved is what was previewed.
data Previewed { title: Text, text: Text, preview: Preview }

view Importer() {
  var pasted = ""
  var previewed: Previewed? = none
  var problem = ""
  var saved: Counts? = none

  fn show_preview(title: Str, text: Str) {
    (@problem, @saved) = ("", none)
    if text.size > max_bytes { return refuse(too_many_bytes) }
    preview = await Server.imports.preview(text) catch e { return refuse(e.message) }
    go_to(Previewed { title, text, preview })
  }

  fn refuse(reason: Str) { (@problem, @saved) = (reason, none) }

  action open(files: List<File>) {
    restart if running

    [file] = files else return refuse("Choose one file at a time.")
    if Files.size(file) > max_bytes { return refuse(too_many_bytes) }
    text =
      await Files.read_text(file) else return refuse("That file couldn't be read as UTF-8 text.")
    await show_preview("Preview of {Files.name(file)}", text)
  }

  fn go_to(next: Previewed?) {
    @previewed = copy next
    Window.focus("import-step")
  }

  <div id="import-step" role="status" tabindex="-1">
    if @previewed is some(previewed) {
      <h2>{previewed.title}</h2>
    } else if @saved is some(counts) {
      <p class="alert success">{report(counts)}</p>
    }
  </div>
  if @previewed is some(previewed) {
    <div class="import-preview stack">
      <PreviewDetails preview={previewed.preview}/>
      <footer class="row">
        <button on.click={go_to(none)}>"Cancel"</button>
        <button
          class="primary"
          disabled={previewed.preview.counts.bad > 0}
          on.click={
            @saved = await Server.imports.save(previewed.text)
            @pasted = ""
            go_to(none)
          }
        >
          "Save the import"
        </button>
      </footer>
    </div>
  } else {
    <div class="import-source columns">
      // The file has email addresses, so it isn't kept on the device.
      <form data-never-store="" on.submit={await show_preview("Preview", @pasted)}>
        <DropZone class="empty" on.files={open(value)}>
          <FileButton accept=".csv,text/csv" multiple={false} on.files={open(value)}>
            <Icon name={icons.file_up}/>"Choose a CSV file"
          </FileButton>
          <small>"or drop one here"</small>
        </DropZone>
        <label>
          "Or paste it" <textarea value={edit @pasted} spellcheck="false" required></textarea>
        </label>
        if not @problem.is_empty() { <p class="alert danger" role="alert">{@problem}</p> }
        <footer><button class="primary">"Preview"</button></footer>
      </form>
      <FileGuide/>
    </div>
  }
}

fn report(counts: Counts) -> Text {
  new = counts.new.with_noun("new review", "new reviews")
  repeats = counts.repeats.with_noun("repeat", "repeats")
  "Imported {new}, and left out {repeats} and {counts.skipped.with_noun("skipped row", "skipped rows")}."
}

const example = """
  reviewer,module,day,subject,link
  ann@example.com,parser,2026-12-21,Tidy up,https://example.com/1
  bo@example.com,docs,2026-12-22T09:30:00Z,"Fix a, b and c",
  """

view FileGuide() {
  <div class="file-guide card stack">
    <h2>"What the file looks like"</h2>
    <code_view.Code text={example} title="reviews.csv" line_numbers={false}/>
    <ul>
      <li>
        <code>"reviewer"</code>" is the email address of an account, or of someone you've invited."
      </li>
      <li><code>"module"</code>" is a module's name."</li>
      <li>
        <code>"day"</code>" is a date, or a time with its zone, which counts for its day in UTC."
      </li>
      <li>
        <code>"subject"</code>" says what was reviewed, and "<code>"link"</code>" is optional."
      </li>
    </ul>
    <small class="muted">
      "The columns can be in any order, and others are ignored. It has to be UTF-8, with up to {max_rows.with_commas()} rows and {max_bytes.with_commas()} bytes."
    </small>
  </div>
}
