// Where the cooperative's credits are.
import extra/data_table
import ../../src/credits { Holder }
import ./layout { Figure, Shell }

view CreditsScreen() at "/" in Shell {
  live holdings = await Server.credits.holdings()
  live balances = @holdings.holders.sum(holder => holder.balance)
  live deposits = @holdings.holders.sum(holder => holder.deposit)

  <title>"Credits"</title>
  <main class="flow">
    <header>
      <hgroup>
        <h1>"Credits"</h1>
        <p>"They only move between members and the common pot, so the total never changes."</p>
      </hgroup>
    </header>
    <dl class="stats">
      <Figure label="In the common pot" value={@holdings.pot}/>
      <Figure label="With members" value={@balances}/>
      <Figure label="Held as deposits" value={@deposits}/>
      <Figure label="Total" value={@holdings.pot + @balances + @deposits}/>
    </dl>
    <HolderTable holders={@holdings.holders}/>
  </main>
}

view HolderTable(holders: List<Holder>) {
  live columns = [
    data_table.column("name", "Member"),
    data_table.column("balance", "Balance"),
    data_table.column("deposit", "Deposit"),
  ]
  live table = data_table.table(
    holders,
    holder => holder.id,
    @columns,
    default_sort: "-balance",
    is_paged: false,
  )

  <data_table.Table table={@table} label="Members' credits" class="holders" cards={false}/>
}
