// Where the cooperative's credits are.
import extra/data_table { Query }
import widgets/dialog
import ../../src/account
import ../../src/credits { Holder }
import ../../src/statement
import ./credit_dialogs { GiveBackDialog, GrantDialog }
import ./layout { Figure, Shell }
import ./ledger_table { LedgerTable }

view CreditsScreen(
  edit search: Text = "",
  edit page: Int = 1,
  edit page_size: Int = 10,
) at "/credits" in Shell {
  live me = await Server.account.me()
  live lines =
    await Server.statement.lines(Query { search: @search, page: @page, page_size: @page_size })
  live holdings = await Server.credits.holdings()
  live balances = @holdings.holders.sum(holder => holder.balance)
  live deposits = @holdings.holders.sum(holder => holder.deposit)
  var is_granting = false
  var is_giving = false

  <title>"Credits"</title>
  <main class="flow">
    <header>
      <hgroup>
        <h1>"Credits"</h1>
        <p>"They only move between members and the common pot, so the total never changes."</p>
      </hgroup>
      <button on.click={@is_giving = true}>"Give back"</button>
      if @me.is_postmaster {
        <button class="primary" on.click={@is_granting = true}>"Grant credits"</button>
      }
    </header>
    <dl class="stats">
      <Figure label="In the common pot" value={@holdings.pot}/>
      <Figure label="With members" value={@balances}/>
      <Figure label="Held as deposits" value={@deposits}/>
      <Figure label="Total" value={@holdings.pot + @balances + @deposits}/>
    </dl>
    <HolderTable holders={@holdings.holders} is_postmaster={@me.is_postmaster}/>
    <section>
      <h2>"Ledger"</h2>
      <LedgerTable
        page={@lines}
        query={Query { search: @search, page: @page, page_size: @page_size }}
        on.query={(@search, @page, @page_size) = (value.search, value.page, value.page_size)}
      />
    </section>
    if @is_granting {
      <GrantDialog holders={@holdings.holders} on.close={@is_granting = false}/>
    }
    if @is_giving { <GiveBackDialog on.close={@is_giving = false}/> }
  </main>
}

view HolderTable(holders: List<Holder>, is_postmaster: Bool) {
  live columns = [
    data_table.column("name", "Member"),
    data_table.column("balance", "Balance"),
    data_table.column("deposit", "Deposit"),
  ]
  live table = data_table.table(
    holders,
    holder => holder.id,
    @columns,
    default_sort: "-balance",
    is_paged: false,
  )

  <data_table.Table table={@table} label="Members' credits" class="holders" cards={false}>
    view cell(holder, field) {
      match field {
        "name" => <HolderName holder={holder} is_postmaster={is_postmaster}/>
        "balance" => "{holder.balance.with_commas()}"
        else => "{holder.deposit.with_commas()}"
      }
    }
  </data_table.Table>
}

view HolderName(holder: Holder, is_postmaster: Bool) {
  <span class="row">
    {holder.name}
    if holder.has_left {
      <span class="badge">"Left"</span>
      if is_postmaster and holder.balance > 0 { <ReclaimButton holder={holder}/> }
    }
  </span>
}

view ReclaimButton(holder: Holder) {
  <button
    class="small"
    aria-label="Return {holder.name}'s credits"
    on.click={
      if await dialog.confirm("Return {holder.name}'s balance to the pot?", accept: "Return") {
        await Server.credits.reclaim(holder.id)
      }
    }
  >
    "Return to pot"
  </button>
}
