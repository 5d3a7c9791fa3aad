// Every coin that's owned, and the sheet for noting, correcting or removing one.
import fields
import icons { Icon }
import extra/data_table
import widgets/dialog
import ../rules/coin_terms { merged_names, other_terms, read_number_search }
import ../rules/coins { Correction }
import ../rules/dies { Side }
import ../state/cabinet
import ../state/sheets
import ../state/taps
import ./sheet_parts { DieSummary, SheetBody }

pub data CoinRow { number: Int, front: Text, back: Text, note: Text, other_terms: Text }
pub CoinRow is fields.Fields

pub view CoinList() {
  var query = data_table.Query {}
  live merged = merged_names(cabinet.owned)
  live asked = read_number_search(@query.search)
  live rows = cabinet.owned.coins.reversed().map(coin => CoinRow {
    number: coin.number,
    front: cabinet.owned.name(coin.front.die),
    back: cabinet.owned.name(coin.back.die),
    note: coin.note,
    other_terms: other_terms(coin, @merged, @asked).join(" "),
  })

  live columns = [
    data_table.column("number", "No.", sortable: false),
    data_table.column("front", "Dies", sortable: false, also_shows: [
      "back", "note", "other_terms",
    ]),
    data_table.column("edit", "Edit", sortable: false, has_data: false),
  ]
  live table =
    data_table.table(@rows, row => "{row.number}", @columns, @query, on.query: @query = value)

  <SheetBody title="My coins">
    <data_table.Search table={@table} label="Search coins"/>
    <data_table.Table
      table={@table}
      label="Coins"
      class="coins"
      cards={false}
      empty="Coins that you keep are listed here."
    >
      view cell(row, field) {
        match field {
          "number" => "{row.number}"
          "front" => {
            <strong>"{row.front} + {row.back}"</strong><small>{row.note}</small>
          }
          else => <button
            aria-label="Edit coin {row.number}"
            on.click={sheets.open(:coin(row.number, Correction { note: row.note }))}
          >
            <Icon name={icons.pencil}/>
          </button>
        }
      }
    </data_table.Table>
    if @table.page_count > 1 { <data_table.Footer table={@table}/> }
  </SheetBody>
  <div class="pair"><button class="primary" on.click={sheets.close()}>"Done"</button></div>
}

pub view CoinSheet(number: Int, draft: Correction) {
  live found = cabinet.owned.coins.first_where(it => it.number == number)
  var note = draft.note
  var is_asking = false

  fn save() {
    sheets.save_coin(number, Correction { ..draft, note: @note.trim() })
  }

  // As a task, this takes its question with it if another tab's change closes the sheet.
  task remove {
    run while @is_asking

    await ask_and_remove(number)
    @is_asking = false
  }

  coin = @found else return
  typed = Correction { ..draft, note: @note }
  shown = coin.corrected(typed)

  <form class.edited={shown != coin} on.submit={save()}>
    <SheetBody title="Coin No. {number}">
      for side in Side.all {
        <div class="face">
          <DieSummary id={shown.die(side)}/>
          <button type="button" on.click={sheets.open(:change_die(number, typed, side))}>
            "Change {side.name}"
          </button>
        </div>
      }
      <label>
        "Note" <input autocomplete="off" placeholder="Condition, price, dealer" value={edit @note}/>
      </label>
      <button type="button" class="danger" on.click={@is_asking = true}>"Remove this coin"</button>
    </SheetBody>
    <div class="pair">
      <button type="button" on.click={sheets.open(:coins)}>"Cancel"</button>
      <button class="primary">"Save"</button>
    </div>
  </form>
}

fn ask_and_remove(number: Int) {
  asked_about = copy cabinet.owned
  coin = asked_about.coins.first_where(it => it.number == number) else return
  note = if coin.note.is_empty() { "no note" } else { "the note “{coin.note}”" }
  taps.settle()
  is_sure = await dialog.confirm(
    "Remove coin No. {number}?",
    detail: "{asked_about.name(coin.front.die)} + {asked_about.name(coin.back.die)}, with {note}.",
    accept: "Remove it",
    decline: "Leave it",
    is_destructive: true,
  )
  taps.settle()
  if not is_sure { return }
  sheets.open(:coins)
  _ = cabinet.make(:remove_coin(number), asked_about: asked_about)
}
