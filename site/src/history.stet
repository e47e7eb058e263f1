// The logbook, as the player reads it.
import fields
import extra/data_table
import widgets/dialog

import ./address
import ./logbook { Entry }
import ./mountain { Grade, MountainId, Number }
import ./play
import ./words

data Row {
  name: Text,
  grade: Grade,
  number: Number,
  scouts: Int,
  answers: Int,
  result: Text,
  stars: Int,
}

Row is fields.Fields

fn row_of(entry: Entry) -> Row {
  Row {
    name: words.mountain_name(entry.id),
    grade: entry.id.grade,
    number: entry.id.number,
    scouts: entry.moves.count(move => move is :scout(_)),
    answers: entry.moves.count(move => move is :ask(answer) and answer.is_paid()),
    result: match entry.outcome {
      some(outcome) => if outcome.has_summited { "Summit" } else { "Turned back" }
      none => "In cloud"
    },
    stars: entry.outcome?.stars else 0,
  }
}

pub view LogbookDialog(on.close) {
  live rows = play.logbook.entries.reversed().map(row_of)
  live summits = play.logbook.entries.count(entry => entry.outcome?.has_summited == true)
  live columns = [
    data_table.column("name", "Mountain", width: 190),
    data_table.column("grade", "Grade", width: 114),
    data_table.column("result", "Result", width: 104),
    data_table.column("scouts", "Scouts", width: 88, numeric: true),
    data_table.column("answers", "Answers", width: 96, numeric: true),
    data_table.column("stars", "Stars", width: 80, numeric: true),
  ]
  live table =
    data_table.table(@rows, row => "{row.grade.name} {row.number}", @columns, is_paged: false)

  <dialog.Dialog class="logbook" aria-label="Logbook" on.close={on.close()}>
    <h2>"Logbook"</h2>
    <p class="totals">
      "{@summits.with_noun("summit", "summits")} and {@rows.sum(row => row.stars).with_noun("star", "stars")}"
    </p>
    <data_table.Table
      table={@table}
      label="Mountains"
      empty="Send a scout, and the mountain will be written in here."
      style.max-height="55vh"
    >
      view cell(row, field) {
        match field {
          "name" => <a
            href={address.of(MountainId { grade: row.grade, number: row.number })}
            on.click={on.close()}
          >
            {row.name}
          </a>
          "grade" => "{row.grade.title} no. {row.number}"
          "stars" => <span class="stars" role="img" aria-label="{row.stars} of 3">
            {"★".repeat(row.stars) + "☆".repeat(3 - row.stars)}
          </span>
          else => "{@table.cell_text(row, field)}"
        }
      }
    </data_table.Table>
    <footer><button on.click={on.close()}>"Close"</button></footer>
  </dialog.Dialog>
}
