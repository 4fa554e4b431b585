// A field for a rate list or a report, which is typed, pasted or read from a file.
import uploads
import extra/code_view { CodeField }

// `children` is the help text, and `height` is in rem. A good file replaces `text` and clears
// `problem`. For one that isn't text, `problem` says to save the `contents` in another way.
pub view SheetField(
  legend: Str,
  label: Str,
  placeholder: Str,
  file_button: Str,
  contents: Str,
  height: Int,
  autofocus: Bool = false,
  edit text: Text,
  edit problem: Text?,
  children: view(),
) {
  action open(file: File) {
    restart if running

    if await Files.read_text(file) is some(found) {
      (@text, @problem) = (found, none)
    } else {
      @problem = "That file isn't text. Save the {contents} as CSV in UTF-8, and try again."
    }
  }

  // In this field Escape frees the Tab key, so it mustn't also close the dialog.
  <fieldset
    style.--code-min-height="{height}rem"
    style.--code-max-height="{height}rem"
    on.keydown.escape={event.prevent_default()}
  >
    <legend>{legend}</legend>
    <CodeField
      autofocus={autofocus}
      aria-label={label}
      placeholder={placeholder}
      value={edit @text}
    />
  </fieldset>
  <div class="sheet-help">
    <small class="muted">children()</small>
    <uploads.FileButton
      class="small"
      accept=".csv,.tsv,.txt"
      multiple={false}
      on.files={for file in value { open(file) }}
    >
      {file_button}
    </uploads.FileButton>
  </div>
}
