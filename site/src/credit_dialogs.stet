// The forms that move credits outside a round.
import text_search
import widgets/combobox { MultiSelect, Option }
import widgets/dialog { Dialog }
import ../../src/credits { Holder }
import ./layout { Field }

pub view GrantDialog(holders: List<Holder>, on.close) {
  var chosen: List<Option> = []
  var search = ""
  live everyone = holders
    .filter(holder => not holder.has_left)
    .map(holder => Option { value: holder.id, label: holder.name })
  live matches = @everyone.filter(option => text_search.contains(option.label, @search))

  <Dialog aria-label="Grant credits from the pot" on.close={on.close()}>
    // allow(unchecked-edit): A grant only adds, and replaces nothing that the form shows.
    <form
      on.submit={
        await Server.credits.grant(form)
        on.close()
      }
    >
      <h2>"Grant credits from the pot"</h2>
      <div class="stack tight">
        <div class="row">
          <label for="recipients">"Members"</label>
          <button type="button" class="link end" on.click={@chosen = @everyone}>
            "Choose everyone"
          </button>
        </div>
        <MultiSelect
          id="recipients"
          name="member_ids"
          chosen={@chosen}
          options={@matches}
          on.search={@search = value}
          on.change={@chosen = value}
        />
      </div>
      <Field label="Credits for each" name="amount" inputmode="numeric" required/>
      <p class="muted">
        "Everyone will see this in the ledger. If you grant too much, the member can give it back."
      </p>
      <footer>
        <button type="button" on.click={on.close()}>"Cancel"</button>
        <button class="primary">"Grant"</button>
      </footer>
    </form>
  </Dialog>
}

pub view GiveBackDialog(on.close) {
  <Dialog aria-label="Give credits back to the pot" on.close={on.close()}>
    <form
      on.submit={
        await Server.credits.give_back(form)
        on.close()
      }
    >
      <h2>"Give credits back to the pot"</h2>
      <Field label="Credits to give" name="amount" inputmode="numeric" required/>
      <footer>
        <button type="button" on.click={on.close()}>"Cancel"</button>
        <button class="primary">"Give"</button>
      </footer>
    </form>
  </Dialog>
}
