// Downloads the entries, and opens a file of them.
import browser
import uploads
import ../entries { Unreadable }
import ../rules/entry_file { write_file }
import ../rules/intake { RefusedFile, RefusedLine, Taken }
import ./refusals { explain_fault, unreadable_refusal }

const most_listed = 10

type Outcome = taken(Taken) | refused(List<RefusedLine>) | not_text | unreadable

var outcome: Outcome? = none

pub fn forget_outcome() { @outcome = none }

action open_file(file: File) {
  queue if running

  @outcome = none
  text = await Files.read_text(file) else {
    @outcome = if entries.can_read_saved() { :not_text } else { :unreadable }
    return
  }

  @outcome = Outcome.taken(entries.add_file(text)) catch problem {
    match problem {
      RefusedFile(it) => Outcome.refused(it.lines)
      Unreadable(_) => Outcome.unreadable
    }
  }
}

fn download() {
  text = write_file(entries.ledger, entries.records)
  Files.download(Files.from_bytes("entries.csv", "text/csv", text))
}

pub view FileButtons() {
  <uploads.FileButton
    class="small"
    accept=".csv,text/csv"
    multiple={false}
    on.files={for file in value { open_file(file) }}
  >
    "Open a file"
  </uploads.FileButton>
  <button class="small" disabled={entries.ledger.size() == 0} on.click={download()}>
    "Download"
  </button>
}

pub view FileOutcome() {
  <div class="outcome" role="status">
    match @outcome {
      none => {}
      some(:taken(taken)) => <p class="alert success">
        "Added {taken.added.with_noun("entry", "entries")}. Skipped {taken.skipped.with_commas()}."
      </p>
      some(:refused(lines)) => <RefusedLines lines={lines}/>
      some(:not_text) => <p class="alert danger">
        "Nothing was taken, since that file couldn't be read as text. Save it as CSV in UTF-8."
      </p>
      some(:unreadable) => if entries.is_unreadable {
        <p class="alert danger">{unreadable_refusal}</p>
      }
    }
  </div>
}

view RefusedLines(lines: [RefusedLine]) {
  <div class="alert danger refused">
    <p>
      "Nothing was taken, since {lines.size.with_noun("line was", "lines were")} refused."
      if lines.size > most_listed { " These are the first ten." }
    </p>
    <ul>
      for line in lines[..min(lines.size, most_listed)] key line.number {
        <li><b>"Line {line.number}:"</b> " {explain_fault(line.fault)}"</li>
      }
    </ul>
  </div>
}
