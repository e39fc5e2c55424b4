// Brings a chain's own data in, and takes it out again.
import browser
import icons { Icon }
import uploads { FileButton }
import widgets/dialog
import widgets/toasts
import ../layout { Layout }
import ../parts/canceled_transfers { CanceledTransfers }
import ../parts/download
import ../planner
import ../rules/backup
import ../rules/register { Register }
import ../rules/sheets { BadSheet, Sheet }
import ../rules/workspace { Workspace }
import ../sample/sample
import ../saving/unreadable

table about(sheet: Sheet) -> (Str, Str) {
  :stores   => ("Stores", "Each store's place, fixtures and groups. They go into the draft.")
  :products => ("Products", "Each product's case, cost, fixture, collections and extra cases. They go into the draft.")
  :counts   => ("Stock counts", "The units of each product in each store. They're saved at once.")
}

pub view DataFiles() at "/data" in Layout {
  var problem: Text? = none
  var canceled: List<Text> = []

  // Each file gets its own message, which comes into sight even if its words are the same.
  var files_read = 0

  fn report(refusal: Text?) {
    @problem = refusal
    @files_read += 1
  }

  action import_sheet(sheet: Sheet, file: File) {
    queue if running

    contents = await Files.read_text(file)
    @canceled = []
    report(match contents {
      some(text) => load(sheet, text)
      none => "Nothing was imported. Save the sheet as CSV in UTF-8."
    })
  }

  // Returns what was wrong with the sheet, if anything.
  fn load(sheet: Sheet, text: Str) -> Text? {
    @canceled = planner.change(work => load_into(edit work, sheet, text)) catch BadSheet(bad) {
      return "Nothing was imported. {bad.reason}"
    }

    toasts.show("The {sheet.name} were imported.", kind: :success)
    none
  }

  action restore(file: File) {
    queue if running

    found = backup.restore((await Files.read_text(file)) else "")
    report(if found is none { "That isn't a backup from this page." } else { none })
    await replace_with(found else return, "this backup")
  }

  <title>"Data"</title>
  if @problem is some(message) { <RefusedFile message={message} key={@files_read}/> }
  <hgroup>
    <h1>"Data"</h1>
    <p>"Everything is kept in this browser, and nothing is sent anywhere."</p>
  </hgroup>
  if not @canceled.is_empty() { <CanceledTransfers cause="import" lines={@canceled}/> }
  <section class="stack">
    <h2>"Spreadsheets"</h2>
    <p class="muted">
      "Export a CSV sheet to see its columns. An import updates rows by their names, adds the new ones and keeps the rest."
    </p>
    <div class="columns">
      for sheet in Sheet.all {
        <SheetCard sheet={sheet} on.file={import_sheet(sheet, value)}/>
      }
    </div>
  </section>
  <section class="stack">
    <h2>"The whole register"</h2>
    <p class="muted">
      "A backup also has the exceptions, the draft, the transfers and the history."
    </p>
    <div class="row">
      <button on.click={download.offer("assortment.json", backup.write(planner.work))}>
        "Download a backup"
      </button>
      <FileButton accept=".json" multiple={false} on.files={for file in value { restore(file) }}>
        "Restore a backup"
      </FileButton>
      <button class="ghost danger" on.click={await replace_with(sample.workspace(), "the sample")}>
        "Reset to the sample"
      </button>
      <button
        class="ghost danger"
        on.click={await replace_with(Workspace(Register {}), "an empty register")}
      >
        "Start empty"
      </button>
    </div>
  </section>
  if not unreadable.texts.is_empty() { <UnreadableWork/> }
}

view RefusedFile(message: Str) {
  // The top of the page is clear of the warning that sticks there, and farthest from the toasts.
  task come_into_sight {
    Window.scroll("html", 0, 0)
    Window.scroll_into_view("refused-file")
  }

  <p id="refused-file" class="alert danger" role="alert">{message}</p>
}

view UnreadableWork() {
  <section class="stack">
    <h2>"Unreadable work"</h2>
    <p class="muted">
      "This is just as it was saved, and isn't part of a backup. If it can be mended, restore it as one."
    </p>
    for index, text in unreadable.texts key index {
      name = if index > 0 { "unreadable work {index + 1}" } else { "unreadable work" }
      <div class="row">
        <download.RescueButton text={text}>"Download {name}"</download.RescueButton>
        <button class="ghost danger" on.click={await delete_unreadable(text, name)}>
          "Delete {name}"
        </button>
      </div>
    }
  </section>
}

fn delete_unreadable(take text: Text, name: Str) {
  detail = "Undo can't bring it back, so download it first if you may want it."
  if await dialog.confirm(
    "Delete {name}?",
    detail: detail,
    accept: "Delete",
    is_destructive: true,
  ) {
    unreadable.delete(text)
  }
}

view SheetCard(sheet: Sheet, on.file: File) {
  (title, detail) = about(sheet)

  <div class="card stack" data-sheet={sheet}>
    <h3>{title}</h3>
    <p class="muted">{detail}</p>
    <div class="row">
      <FileButton
        aria-label="Import {sheet.name}"
        accept=".csv"
        multiple={false}
        on.files={for file in value { on.file(file) }}
      >
        <Icon name={icons.upload}/>"Import"
      </FileButton>
      <download.ExportButton
        aria-label="Export {sheet.name}"
        on.click={download.offer("{sheet.name}.csv", sheets.write(planner.work, sheet))}
      />
    </div>
  </div>
}

// Returns a line for each transfer that the sheet canceled.
fn load_into(edit work: Workspace, sheet: Sheet, text: Str) -> List<Text> {
  loaded = sheets.load(copy work, sheet, text)
  work = loaded.work
  canceled_transfers.describe(work.current, loaded.canceled)
}

fn replace_with(replacement: Workspace, name: Str) {
  detail = "Undo can bring back what's here now, until you reload the page."
  if await dialog.confirm(
    "Replace everything with {name}?",
    detail: detail,
    accept: "Replace",
    is_destructive: true,
  ) {
    planner.replace_everything(replacement)
    toasts.show("Everything was replaced with {name}.")
  }
}
