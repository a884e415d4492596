// Every movement of credits, a page at a time.
import locale
import extra/data_table { DataTable, Query }
import ../../src/statement { Line }

pub view LedgerTable(page: data_table.ServerPage<Line>, query: Query, on.query: Query) {
  live columns = [
    data_table.column("member", "Member", sortable: false),
    data_table.column("movement", "What happened", sortable: false),
    data_table.column("amount", "Credits", sortable: false),
    data_table.column("at", "When", sortable: false, numeric: true),
  ]
  live table = data_table.table(
    page.rows,
    line => "{line.number}",
    @columns,
    query,
    server_total: page.total,
    is_loading: page.query != query,
    on.query: on.query(value),
  )

  <DataTable table={@table} label="Ledger" class="ledger" empty="No credits have moved yet.">
    view cell(line, field) {
      match field {
        "member" => "{line.member}"
        "movement" => <Description line={line}/>
        "amount" => <SignedAmount line={line}/>
        else => <span class="muted">{locale.date_time(line.at)}</span>
      }
    }
  </DataTable>
}

view Description(line: Line) {
  <span>
    {line.movement.label}
    if line.day is some(day) { ", " <a href="/ramp/{day}">"day {day}"</a> }
  </span>
}

// A deposit is still its member's, so putting one up or getting it back has no sign.
view SignedAmount(line: Line) {
  amount = line.amount.with_commas()

  if line.movement.source is :pot {
    <span class="success">"+{amount}"</span>
  } else if line.movement.target is :pot {
    <span>"−{amount}"</span>
  } else {
    <span class="muted">{amount}</span>
  }
}
