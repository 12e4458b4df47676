// The table of figures that the route report uses for both routes and flights.
import fields
import extra/data_table
import ../money { dollars }
import ../rules/report { Figures }
import ../rules/roles { Role, Verdict }
import ./result { Result }

// `at` is the line's position in its caller's list.
pub data Line {
  at: Int,
  label: Text,
  full: Int,
  on_paper: Int,
  feed: Int,
  verdict: Verdict,
  adds: Int?,
}

pub Line is fields.Fields

pub fn Line.new(at: Int, label: Str, figures: Figures, role: Role) -> Line {
  Line {
    at,
    label,
    full: figures.percent_full(),
    on_paper: figures.on_paper(),
    feed: figures.feed,
    verdict: role.verdict,
    adds: role.adds,
  }
}

pub view ReportTable(lines: List<Line>, subject: Str, order: Str, on.pick: Int) {
  live columns = [
    data_table.column("label", subject),
    data_table.column("full", "Full"),
    data_table.column("on_paper", "On paper"),
    data_table.column("feed", "Feeds"),
    data_table.column("verdict", "Role"),
  ]
  live table =
    data_table.table(lines, line => "{line.at}", @columns, default_sort: order, is_paged: false)

  <data_table.Table
    table={@table}
    label="{subject} report"
    class="report"
    cards={false}
    empty="There are no flights."
  >
    view cell(line, field) {
      match field {
        "label" => <button class="link" on.click={on.pick(line.at)}>{line.label}</button>
        "full" => "{line.full}%"
        "on_paper" => <Result amount={line.on_paper}/>
        "feed" => "{dollars(line.feed)}"
        else => {
          <span class="verdict is-{line.verdict.name}">{line.verdict.title}</span>
          if line.adds is some(adds) {
            <small class="adds">"adds "<span>{dollars(adds)}</span></small>
          }
        }
      }
    }
  </data_table.Table>
}
