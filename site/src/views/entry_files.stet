// Downloads the entries, and opens a file of them.
import browser
import uploads
import ../entries { Problem }
import ../rules/entry_file { write_file }
import ../rules/intake { RefusedFile, RefusedLine, Taken }
import ./refusals { explain_fault, explain_problem }

const most_listed = 10

type Outcome = taken(Taken) | refused(Problem) | refused_lines(List<RefusedLine>)

var outcome: Outcome? = none

pub fn forget_outcome() { @outcome = none }

action open_file(file: File) {
  queue if running

  @outcome = none
  text = await Files.read_text(file)
  @outcome = Outcome.taken(entries.add_file(text)) catch problem {
    match problem {
      RefusedFile(it) => Outcome.refused_lines(it.lines)
      Problem(it) => Outcome.refused(it)
    }
  }
}

fn download() {
  text = write_file(entries.ledger, entries.records)
  Files.download(Files.from_bytes("entries.csv", "text/csv", text))
}

pub view FileButtons() {
  <uploads.FileButton
    class="small"
    accept=".csv,text/csv"
    multiple={false}
    on.files={for file in value { open_file(file) }}
  >
    "Open a file"
  </uploads.FileButton>
  <button class="small" disabled={entries.ledger.size() == 0} on.click={download()}>
    "Download"
  </button>
}

pub view FileOutcome() {
  <div class="outcome" role="status">
    match @outcome {
      none => {}
      some(:taken(taken)) => <p class="alert success">
        "Added {taken.added.with_noun("entry", "entries")}. Skipped {taken.skipped.with_commas()}."
      </p>
      some(:refused_lines(lines)) => <RefusedLines lines={lines}/>
      some(:refused(problem)) => if explain_problem(problem) is some(reason) {
        <p class="alert danger">{reason}</p>
      }
    }
  </div>
}

view RefusedLines(lines: [RefusedLine]) {
  <div class="alert danger refused">
    <p>
      "Nothing was taken, since {lines.size.with_noun("line was", "lines were")} refused."
      if lines.size > most_listed { " These are the first ten." }
    </p>
    <ul>
      for line in lines[..min(lines.size, most_listed)] key line.number {
        <li><b>"Line {line.number}:"</b> " {explain_fault(line.fault)}"</li>
      }
    </ul>
  </div>
}
