// The sheet of returns, with a line for each village and one for the district.
import fields
import extra/data_table
import widgets/dialog
import ./rules/count { Candidate }
import ./rules/returns { Return }

data Line { place: Text, ballots: Int, rhododendron: Int, blue_poppy: Int, leader: Candidate? }

Line is fields.Fields

fn Line.new(place: Str, counted: Return) -> Line {
  Line {
    place,
    ballots: counted.ballots(),
    rhododendron: counted.rhododendron,
    blue_poppy: counted.blue_poppy,
    leader: counted.leader(),
  }
}

fn lines_for(winner: Candidate) -> List<Line> {
  villages = returns.by_village(winner).map(counted => {
    Line(counted.villages.map(village => village.title).join(" and "), counted)
  })

  villages + [Line("The district", returns.for_district(winner))]
}

pub view ReturnsSheet(winner: Candidate, on.close) {
  live columns = [
    data_table.column("place", "Village", sortable: false),
    data_table.column("ballots", "Ballots", sortable: false, numeric: true),
    data_table.column("rhododendron", Candidate.rhododendron.title, sortable: false, numeric: true),
    data_table.column("blue_poppy", Candidate.blue_poppy.title, sortable: false, numeric: true),
    data_table.column("leader", "Led by", sortable: false),
  ]
  live table = data_table.table(lines_for(winner), line => line.place, @columns)

  <dialog.Dialog class="returns" aria-label="The returns" on.close={on.close()}>
    <header>
      <h2>"The returns"</h2>
      <button on.click={on.close()}>"Close"</button>
    </header>
    <p class="note">
      "The House Beyond has one voter. Her ballot is counted with Last Barley’s, so that it stays secret."
    </p>
    <data_table.Table table={@table} label="Votes by village" cards={false} class="ledger">
      view cell(line, field) {
        if field == "leader" {
          <span class="leader {line.leader?.name else "tie"}">{line.leader?.title else "Tie"}</span>
        } else {
          "{@table.cell_text(line, field)}"
        }
      }
    </data_table.Table>
  </dialog.Dialog>
}
