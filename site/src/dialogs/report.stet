// The cooperative's report at the end of the year.
import fields
import extra/data_table
import ../panels/progress { Progress }
import ../rules/game { Game }
import ../rules/goals { stars }
import ../rules/valley { Grower }
import ./modal { Modal }

// One grower's year. Each load that they cut was milled, made no sugar, or is left over. The player
// knows the second kind as "Soured": those that were written off, or got to the mill too late.
data Account { grower: Text, milled: Int, made_no_sugar: Int, left_over: Int, sacks: Int }
Account is fields.Fields

fn account_of(game: Game, grower: Grower) -> Account {
  receipts = game.receipts.filter(receipt => receipt.load.grower == grower)
  Account {
    grower: grower.title,
    milled: receipts.count(receipt => receipt.sacks > 0),
    made_no_sugar: receipts.count(receipt => receipt.sacks == 0),
    left_over: (game.waiting + game.aboard).count(load => load.grower == grower),
    sacks: receipts.sum(receipt => receipt.sacks),
  }
}

table verdict(earned: Int) -> Str {
  0    => "A bitter year"
  1    => "A fair year"
  2    => "A sweet year"
  else => "The sweetest year in memory"
}

pub view Report(game: Game, on.close, on.play_again) {
  live earned = stars(game)

  <Modal label="The year's report" on.close={on.close()}>
    <p class="stars" role="img" aria-label="{@earned} of 3 stars">
      "{"★".repeat(@earned)}{"☆".repeat(3 - @earned)}"
    </p>
    <h2 tabindex="-1" autofocus>{verdict(@earned)}</h2>
    <Progress game={game}/>
    <p class="passengers">
      <b>{game.market.arrived().with_noun("passenger", "passengers")}</b>
      " arrived at market, and "
      <b>"{game.market.missed()}"</b>
      " missed it."
    </p>
    <Accounts accounts={Grower.all.map(grower => account_of(game, grower))}/>
    <footer>
      <button on.click={on.close()}>"Look at the valley"</button>
      <button class="primary" on.click={on.play_again()}>"Play again"</button>
    </footer>
  </Modal>
}

view Accounts(accounts: List<Account>) {
  live columns = [
    data_table.column("grower", "Grower", sortable: false),
    data_table.column("milled", "Loads milled", sortable: false, numeric: true),
    data_table.column("made_no_sugar", "Soured", sortable: false, numeric: true),
    data_table.column("left_over", "Left over", sortable: false, numeric: true),
    data_table.column("sacks", "Sacks", sortable: false, numeric: true),
  ]
  live table = data_table.table(accounts, account => account.grower, @columns)

  <data_table.Table table={@table} label="Each grower's harvest" cards={false} class="accounts"/>
}
