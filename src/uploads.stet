// Files that students send. The name that a file came under is never stored, since it often says
// whose it is.
import error
import multipart
import server/attachments
import server/http
import server/rules
import server/saved_state { Tx }
import ./state { database, State }

pub const max_file_bytes = 32 << 20

// For the routes that take a file. The body also has the notes, and the form's own lines.
pub const route_options = http.Options { max_body: max_file_bytes + (1 << 20) }

// The endings that a file keeps, so that its reader can open it. Any other becomes `bin`, as an
// ending can be a name too.
pub type Format =
  | csv
  | tsv
  | txt
  | json
  | xls
  | xlsx
  | ods
  | parquet
  | rds
  | rdata
  | sav
  | dta
  | r
  | rmd
  | qmd
  | py
  | ipynb
  | md
  | html
  | pdf
  | docx
  | odt
  | zip
  | gz
  | bin

fn format_of(file_name: Str) -> Format {
  ending = file_name.cut_last('.').1 else return :bin
  Format.from_name(ending.lower_ascii()) else :bin
}

expect format_of("Ann and Bo.final.CSV") == :csv
expect format_of("heights.by-ann") == :bin
expect format_of("csv") == :bin

pub data Upload { file: attachments.File, format: Format, at: Moment }

pub fn Upload.is_same_file(self, other: Upload) -> Bool {
  @file.sha256 == other.file.sha256 and @format == other.format
}

// Stores the form's file called `field`, and passes it to `save` in a change. The file is deleted
// again unless that puts it in a row.
pub fn receive(
  caller: http.SignedIn<Text>,
  form: multipart.Form,
  field: Literal,
  save: fn(edit State, edit Tx, Upload) -> http.Response fails error.Error,
) -> http.Response {
  sent = form.file(field) else fail error.bad_request("the form needs a file called {field}")
  if sent.content.is_empty() { fail error.bad_request("the file is empty") }
  if sent.content.size > max_file_bytes {
    fail error.new(413, "a file has at most {max_file_bytes} bytes")
  }

  format = format_of(sent.header.client_file_name)
  attachments.create_many(
    rules.caller(caller),
    caller.id,
    database.upload_folder(),
    [sent.content[..]],
    database,
    (state, tx, files) => save(edit state, edit tx, Upload { file: files[0], format, at: tx.now }),
  )
}

pub fn Upload.file_name(self, name: Str) -> Text { "{name}.{@format.name}" }

pub fn Upload.send_as(self, name: Str, request: http.Request, edit out: http.Stream) {
  (folder, file_name) = (database.upload_folder(), @file_name(name))
  attachments.send(request, folder, @file, "application/octet-stream", file_name, edit out)
}
