// The house rules, for members.
import icons { Icon }
import ../../share/results { bounce_limit_percent }
import ../../share/terms { deposit_per_block, least_price }
import ./layout { Shell }

view RulesScreen() at "/rules" in Shell {
  <title>"House rules"</title>
  <main class="flow">
    <hgroup>
      <h1>"House rules"</h1>
      <p>"Receivers only trust a new server slowly, so each day's room is auctioned."</p>
    </hgroup>
    <div class="columns rules">
      <div class="card stack">
        <h2><Icon name={icons.lock}/>"1. Seal a bid"</h2>
        <p>
          "Say how many messages you want to send, up to the day's allowance, and the most you'd pay for each 100. Your balance has to cover that, plus a deposit of {deposit_per_block} credits per 100."
        </p>
        <p>
          "You can change or withdraw it until the round closes. Everyone else, including the postmaster, sees only how many bids there are."
        </p>
      </div>
      <div class="card stack">
        <h2><Icon name={icons.gavel}/>"2. The highest bids win"</h2>
        <p>
          "Bids fill the allowance from the highest price down, and the last one in may be cut short. A tie goes to the bid that was sealed first. Changing a bid seals it anew."
        </p>
        <p>
          "Every winner pays the pot the same price, which is that of the highest bid that didn't wholly fit. If they all fit, it's {least_price} credit per 100."
        </p>
        <p>
          "Each winner is mailed at the close, and the postmaster who closed the round gets a copy. Only your own mail says what will be left of your standing bid."
        </p>
      </div>
      <div class="card stack">
        <h2><Icon name={icons.shield_check}/>"3. Send a clean list"</h2>
        <p>
          "If no more than {bounce_limit_percent}% of your messages bounce, your deposit comes back. So it does if you send nothing, though what you paid doesn't."
        </p>
        <p>
          "Otherwise your list is dirty, and the day's clean senders share your deposit equally. Whatever can't be shared goes to the pot."
        </p>
      </div>
      <div class="card stack">
        <h2><Icon name={icons.trending_up}/>"4. The server warms up"</h2>
        <p>
          "After a clean day, the allowance grows by half of what was sent, rounded up to the next 100, until it reaches the goal."
        </p>
        <p>
          "A day with any dirty list cuts it to three quarters, rounded down, but never below 100 messages."
        </p>
      </div>
      <div class="card stack">
        <h2><Icon name={icons.repeat}/>"Bid once for a whole mailing"</h2>
        <p>
          "Tick “Keep bidding until it's sent” to make a standing bid. Give your price, the messages left to send and, if you like, a daily limit. Those last two may be more than the allowance."
        </p>
        <p>"As each day opens, or when you save it, it bids for the least of:"</p>
        <ul>
          <li>"what's left, rounded up to 100"</li>
          <li>"your daily limit"</li>
          <li>"the day's allowance"</li>
          <li>"the most hundreds that your balance can pledge"</li>
        </ul>
        <p>
          "That's your one bid for the day. In a tie, it counts as sealed when you last changed it. Saving it only keeps that place if neither its terms nor the day's bid changes."
        </p>
        <p>
          "Others only see each day's bid, at the close. But it's in the public count, and repeats a price that the last close showed, so they may infer it."
        </p>
      </div>
      <div class="card stack">
        <h2><Icon name={icons.circle_stop}/>"When a standing bid ends"</h2>
        <p>
          "Each day's results take what you sent, bounces included, off what's left. It then bids again, even if it won nothing, unless:"
        </p>
        <ul>
          <li>"nothing is left"</li>
          <li>"its list was dirty"</li>
          <li>"it won room, and you sent nothing"</li>
          <li>"your account is disabled"</li>
          <li>"you can't pledge 100 messages"</li>
        </ul>
        <p>"The Auction page then tells you why it ended. It never restarts by itself."</p>
        <p>
          "You can change it while bidding is open, and stop it at any time. During bidding, that withdraws the day's bid. After the close, your award stands."
        </p>
      </div>
    </div>
  </main>
}
